# Loud Jobs and Quiet Jobs

This is a work planner for an acoustics lab, where a loud experiment can spoil a quiet one next door. Researchers list jobs, each with a room, the noise that it makes and the noise that it can tolerate. A manager enters how much noise is lost between the rooms.

The app proposes the earliest half-day session for each job, oldest first, and names the conflict behind each wait. It never needs one person in two rooms at once, and it plans around people's time away. The manager confirms each session, and researchers then report whether their jobs finished or need another try.

[SPEC.md](SPEC.md) is the brief, and [NOTES.md](NOTES.md) has the lab's rules.

## Starting it
You need Stet, and Node 22.15 or later. This starts the app with you as its admin, who can do all that a manager or a researcher can:

    ADMIN_EMAIL=you@example.com ADMIN_PASSWORD=a-long-password stet run --watch

Open http://127.0.0.1:8081, and sign in with that address and password.

## Planning a first session
1. Open **Rooms**. Type `Anechoic` in "New room" and press **Add room**. Add `Reverb` in the same way.
2. Press either **Not set** in the table, type `40` and press **Save**. That says that 40 points of noise are lost between the two rooms.
3. Open **Plan** and press **List a job**. Enter the title `Fan`, the room Reverb, noise `90` and tolerance `100`, and press **Add to the queue**.
4. List another job, with the title `Mic`, the room Anechoic, noise `0` and tolerance `30`.
5. Open **Queue**. Fan is proposed for the next open session. Mic has the one after that, and its row says why:

   > Needs quiet #1 Fan would send 50 (90 less 40) to this job, which tolerates only 30.

6. Press the session in Fan's row, and then **Confirm 1 job**. The session now says "Confirmed", and Fan's room and scores are locked. Once the session has begun, Fan's screen offers **Finished** and **Needs another try**.

For a real lab, set the time zone under **Hours**, and invite the others under **People**. With no mail settings, each invitation's link is printed in the terminal.

## What's proved
A job's *scores* are its room, its noise, its tolerance and whether its researcher has to attend it. To *report* on a job is to mark it finished or as needing another try.

These hold for every change to the saved data, including any kind that's added later (src/rules/):
- Jobs that are confirmed for one session are in different rooms, and each one's noise, less the loss, is within the other's tolerance. A job that has been reported on no longer counts, but nothing more is confirmed for its session.
- Nobody has two attended jobs confirmed for one session, and no job is confirmed for a session that's closed or that its researcher is away for.
- A job is confirmed or taken out only before its session begins, and reported on only after. Its scores and date don't change while it's confirmed, and a session that has begun with confirmed jobs stays begun.
- Only a manager confirms a job, or changes the rooms, the losses or the calendar. Only a manager withdraws, takes out or reports on someone else's job. Only its researcher edits a job or writes its notes.
- No job is deleted or changes hands, and a finished or withdrawn one stays that way. Each step and each change of scores adds one true entry to its history, which is never rewritten.
- No change raises one person's waiting and confirmed jobs to more than 200.
- Only that person or a manager enters or cancels an absence. It's entered before it begins, and is never edited.
- Nobody gets a name that someone else has, and no person or room gets a new name that fails the check for ordinary characters.

For a new loss, new hours and a name's characters, that's because the rule is checked on every call, and a call that would break it is refused.

These hold for the plan and the server's replies, given any saved jobs and absences:
- The queue has just the waiting jobs, oldest first. Each gets the earliest open session that hasn't begun, isn't before its date, that its researcher isn't away for, and that it can share with the confirmed jobs and the older ones.
- A job's wait gives that session, and names just the absences that cover an open session on the way. A job's own screen names every conflict on the way, and the queue and the form name the earliest. A session's "Kept out" counts just the jobs that pass over it while their researcher isn't away.
- Confirm books just the jobs and scores that the page sends. It's accepted if, and only if, those are what the plan proposes and there's at least one. Reopen and a new absence take out just the jobs that the page sends, and cancelling an absence changes no saved job.
- "Open through…" opens just the sessions asked for that a manager closed with that reason, and changes nothing else.
- Saving a copy lists one new job or nothing, and changes no other saved job. It gets the original's notes just if that person may read them.
- Only their owner and the managers can open a job's notes or an absence's reason. Nobody else learns anything of them by saving notes, by copying a job, or from the queries in src/privacy.stet, which are all of today's that let a researcher read the lab.

The proofs take the store, the sign-in code and the time zones on trust, and don't show that a call ends or never panics. They stop at the server's replies, and say nothing of timing. Nor do they vouch for data that an earlier release saved.

## What's only tested
Four more rules aren't proved, but a change that breaks one saves nothing. A job that's still to run has a room that's in use, only a manager sets someone else's name, and an unaccepted invitation's sender can still invite people. One person's absences don't overlap, and each belongs to someone in the lab.

Everything else is only tested, much of it by comparing the server with a slow model on drawn labs and drawn mixes of calls. That includes:
- Each allowed call succeeds and saves what was entered, and each other is refused without a server error.
- The page shows what the server sends, and sends the jobs that it shows. So the week's plan, the order and wording of conflicts, their sums, a wait's closures and date, and what each job hears are only tested.
- Visitors see nothing, only the right people invite others or give out roles, and a researcher sees nobody else's email address. No other mutation gives away notes or a reason.
- Disabling or demoting someone deletes just the unaccepted invitations that they last sent.
- The right characters count as ordinary, the right spellings count as one name, and no two rooms have one name.
- The lab's clock follows its time zone, and nothing is arranged over a year ahead.
- The server copes with calls at the same time, lost replies and restarts, and opens an earlier release's data.

## Limits
- One person can have 200 jobs waiting or confirmed.
- The plan is worked out afresh for each query, in time that grows with the square of the queue. Reading a queue of 3,000 jobs took 0.25 s when their 15 researchers had 20 absences each, and 0.45 s when each had a separate one for every session of the year ahead.
- Names that only look alike count as different. "Mia" with a Cyrillic "а" is another name, and so is "Mia" with a mark or a letter that's faint or blank in the reader's font.

## Working on it
    stet prove              # proves the claims
    stet test --scripts     # runs the tests, and then the scripts in test/, which need Python 3
    stet accept             # records the saved types, after they change

- share/noise.stet says when two jobs can share a session, and src/planner.stet places them. Start there.
- src/state.stet is what's saved, src/rules.stet leads to each table's rules, and src/access.stet says who may do what to a job or an absence.
- src/routes.stet lists the files whose queries and mutations the page calls.
- The page is in site/src/, where each screen has a file, and the pieces that they share have their own.
- The .tests files are beside what they test, and src/lab.tests has the helpers that scenes share. src/model.tests is a slow model of the plan, and src/ledger.tests is one of who may do what. src/readme.tests plays the example above.

The page uses Stet's look, data table, dialogs, toasts, tabs, combobox and icons. The week's plan and the queue are lists and not data tables, since their order is the planner's, and their rows hold cards and sentences. The table of losses doesn't use the data table's `grid`, since each loss belongs to two rows. A manager picks who's away from a plain select, since the combobox's `SelectField` is for more options than a lab has people.

## Putting it online
Stet's pages are experimental.

**The server's clock has to be right,** since it decides which sessions have begun. While it's ahead, sessions begin early, so they can't be confirmed, and their jobs can be reported on before they've run. One such report leaves that job's session, and every one before it, begun for good. Only restoring a backup from before the report undoes that. While the clock is behind, jobs are placed in sessions that have really passed.

**Backups are untried,** since `stet deploy docker`, which makes the backup program, needs another tool that we didn't have. Try a backup and a restore before you rely on them.

**An invitation that can't be delivered looks as if it was sent.** People lists that person as invited, and only the server's log says that the mail was given up on.

**Look through People when someone leaves.** Any admin can demote or disable another. That deletes the unaccepted invitations that the person last sent, and People says who sent each. But an account that has been accepted stays, whoever invited it. So does an invitation from a release that didn't record senders, which has none until it's sent again.

**Take a backup before you upgrade,** since a release from before invitations had senders can't read the data that this one saves. At its first start, the server checks older data for confirmed jobs that clash or are in a closed session or an absence, and for jobs still to run in a retired room. It doesn't check the history, or look for a room that was booked again after a report. People keep names that are shared or have hidden characters until they change them, and so do rooms. Someone who has over 200 jobs keeps them all, and jobs from before the box "I have to be in the room" are unattended.

For a hosting service, run `stet release --verify --target x86_64-linux-gnu` and then `stet deploy docker`, which adds a Dockerfile and out/backup. Ship everything in out/, and give it these settings. `stet doc DEPLOY BACKUPS` has the rest.
- HOST=0.0.0.0 serves other machines, and PORT is 8080 by default. HOSTS lists the names that people call it by, separated by commas, such as notes.example.com or a router's nas.lan or nas.fritz.box. The server refuses any other, apart from an address or a local name such as localhost.
- STET_BEHIND_PROXY=https says that a proxy in front of it handles TLS. With no proxy, as on a local network, set it to `none`. Passwords and cookies then travel unencrypted.
- DATA is the folder that it saves in, which has to be on a disk that lasts. After the first start, set DATA_THERE=1, so that it won't start empty if that disk is missing. Back it up with `out/backup --from FOLDER --to NEW_FOLDER`, and never with cp.
- ADMIN_EMAIL and ADMIN_PASSWORD add an admin, and nobody can sign in until there is one. Use an address that's yours, since its mail can reset the password. If no admin can sign in, a new address adds another. Each is called "Admin", or the first of "Admin 2", "Admin 3" and so on that's free.
- SMTP is the mail relay's HOST:PORT, and SMTP_LOGIN is user:password@HOST if it needs a login. MAIL_FROM is the sender's address, and SITE_URL is where a mail's links lead.
