# Loud Jobs and Quiet Jobs

A work planner for an acoustics lab. Researchers list jobs with a room, a noise score and a tolerance, and a manager enters the noise that's lost between rooms. The app proposes the earliest half-day session for each job, oldest first, and names the conflict behind each wait. The manager confirms sessions, and researchers mark their jobs finished or as needing another try.

[SPEC.md](SPEC.md) is the brief, and [NOTES.md](NOTES.md) has the lab's rules and the open questions.

## Starting it
It's written in Stet. Its tests and `stet run --watch` need Node 22.15 or later, and test/big_lab.py needs Python 3.

    ADMIN_EMAIL=you@example.com ADMIN_PASSWORD=a-long-password stet run --watch

Sign in at http://127.0.0.1:8081, add the rooms and their losses, set the lab's hours, and invite people. With no mail settings, each invitation's link is printed in the terminal. The server also starts with no settings at all, but nobody can sign in until there's an admin. Any admin can demote or disable another.

    stet prove              # proves the claims
    stet test --scripts     # runs the tests, and then the scripts in test/ on the built server
    stet accept             # records the saved types, after they change

## What's proved
For every mutation, including any that's added later (src/rules.stet):
- Jobs that are confirmed for one session are in different rooms, and each one's noise, less the loss, is within the other's tolerance. For confirming, that follows from the planner's proof. A new loss is checked on every call, and refused if it would cause a clash.
- A confirmed job's room, scores and date don't change.
- Only a manager confirms a job, moves someone else's, or changes the rooms, the losses or the calendar.
- Only its researcher edits a job or writes its notes. No job is deleted or changes hands, and no entry in its history is rewritten.

For the planner, given any queue (src/planner.stet):
- Each job gets the earliest open session that it can share with the confirmed jobs and those ahead of it, and no confirmed job moves.
- Each open session that a job passes over has a conflict to name, and each job that's named really clashes with it.

Only a job's researcher and the managers can open its saved notes (src/access.stet).

The proofs take the store and the sign-in code on trust, and don't show that a call ends or never panics.

## What's only tested
- That the planner is given the queue oldest first, from the right session. A test compares the whole plan with a slow model.
- Which sessions are open or have begun, and the lab's time zone.
- That a job is confirmed before its session begins and finished after, that a closed session has no confirmed jobs, and that a retired room has no jobs to run. These are also checked on every change.
- That a manager confirms just the jobs that they saw, and that allowed calls succeed.
- That visitors see nothing, and that no reply gives a researcher someone else's notes or email address.
- Calls at the same time, lost replies and restarts.
- Everything on the page, and the wording and sums of each conflict.

The plan is worked out afresh for each query, in time that grows with the square of the queue. Reading a queue of 1,000 waiting jobs took 0.03 s, and one of 3,000 took 0.2 s.

## Finding your way
- share/noise.stet says when two jobs can share a session, and src/planner.stet places them. Start there.
- src/state.stet is what's saved, src/rules.stet is what every change has to keep, and src/access.stet says who may do what to a job.
- src/routes.stet lists the files whose queries and mutations the page calls. The page is in site/src/, with a file for each screen.
- The .tests files are beside what they test, and src/lab.tests has the lab that the scenes share.

The page uses Stet's look, data table, dialogs, toasts, tabs, combobox and icons. The week's plan and the queue are lists and not data tables, since their order is the planner's, and their rows hold cards and sentences. The table of losses doesn't use the data table's `grid`, which edits a row's fields, since its columns are rooms and each loss belongs to two rows.

## Putting it online
Stet's pages are experimental.

For a hosting service, run `stet release --verify --target x86_64-linux-gnu` and then `stet deploy docker`, which adds a Dockerfile and out/backup. Ship everything in out/, and give it these settings. `stet doc DEPLOY BACKUPS` has the rest.
- HOST=0.0.0.0 serves other machines, and PORT is 8080 by default. HOSTS lists the names that people call it by, separated by commas, such as notes.example.com or a router's nas.lan or nas.fritz.box. The server refuses any other, apart from an address or a local name such as localhost.
- STET_BEHIND_PROXY=https says that a proxy in front of it handles TLS. With no proxy, as on a local network, set it to `none`. Passwords and cookies then travel unencrypted.
- DATA is the folder that it saves in, which has to be on a disk that lasts. After the first start, set DATA_THERE=1, so that it won't start empty if that disk is missing. Back it up with `out/backup --from FOLDER --to NEW_FOLDER`, and never with cp.
- ADMIN_EMAIL and ADMIN_PASSWORD add an admin. Use an address that's yours, since its mail can reset the password. If no admin can sign in, a new address adds another.
- SMTP is the mail relay's HOST:PORT, and SMTP_LOGIN is user:password@HOST if it needs a login. MAIL_FROM is the sender's address, and SITE_URL is where a mail's links lead.
