# Loud Jobs and Quiet Jobs

A work planner for an acoustics lab. Researchers list jobs with a room, a noise score and a tolerance, and a manager enters the noise that's lost between rooms. The app proposes the earliest half-day session for each job, oldest first, and names the conflict behind each wait. It never needs one person in two rooms at once, and plans around the time away that people enter. The manager confirms sessions, and researchers mark their jobs finished or as needing another try. Anyone can copy a job to run it again.

[SPEC.md](SPEC.md) is the brief, and [NOTES.md](NOTES.md) has the lab's rules.

## Starting it
It's written in Stet. Its tests and `stet run --watch` need Node 22.15 or later, and test/big_lab.py needs Python 3.

    ADMIN_EMAIL=you@example.com ADMIN_PASSWORD=a-long-password stet run --watch

Sign in at http://127.0.0.1:8081, add the rooms and their losses, set the lab's hours, and invite people. With no mail settings, each invitation's link is printed in the terminal. The server also starts with no settings at all, but nobody can sign in until there's an admin. Any admin can demote or disable another.

Disabling or demoting someone deletes the unaccepted invitations that they were the last to send, and People says who sent each. That has two limits, so look through People when someone leaves. An account that has been accepted stays, whoever invited it. So does an invitation from a release that didn't record senders, which People lists with no sender until it's sent again.

A new name, a person's or a room's, may have only letters, marks, digits, punctuation and spaces of any alphabet, ASCII symbols, and the joiners U+200C and U+200D. It must have a letter or a digit that shows, by Unicode's list of invisible characters. Nobody can take a name that someone else has, ignoring case, extra spaces and those invisible characters, and the same goes for rooms.

That doesn't catch names that only look alike. "Mia" with a Cyrillic "а" counts as another name, and so does "Mia" with a mark or a letter that's faint or blank in the reader's font. Names that were saved before this rule stay as they are, hidden characters included, until they're changed.

    stet prove              # proves the claims
    stet test --scripts     # runs the tests, and then the scripts in test/ on the built server
    stet accept             # records the saved types, after they change

## What's proved
A job's *scores* are its room, its noise, its tolerance and whether it's *attended*, which means that its researcher has to be in the room. Its *date* is the day that it can't run before. To *report* on a job is to mark it finished or as needing another try.

For every change to the saved data, including any kind that's added later (src/rules.stet):
- Jobs that are confirmed for one session are in different rooms, and each one's noise, less the loss, is within the other's tolerance. A new loss is checked on every call, and refused if it would break that. A job that has been reported on no longer counts.
- Nobody has two attended jobs confirmed for one session, and no job is confirmed for a session that its researcher is away for.
- Once a job has been reported on, nothing more is confirmed for its session, whatever the hours become. So no room is booked twice for one session.
- A job is confirmed or taken out only before its session begins, and reported on only after. A finished or withdrawn job stays that way, and a closed session has no confirmed jobs.
- A session that has begun with confirmed jobs stays begun. New hours or a new zone are checked on every call, and refused if they would undo that.
- A confirmed job's scores and date don't change.
- Only a manager confirms a job, or changes the rooms, the losses or the calendar. Only a manager withdraws, takes out or reports on someone else's job.
- Only its researcher edits a job or writes its notes. No job is deleted or changes hands, and a new one is numbered after all the others.
- Listing, changing the scores of, confirming, taking out, reporting on or withdrawing a job adds one entry to its history, which records that change, who made it and when. No other entry is added, and none is rewritten.
- No change raises the number of one person's waiting and confirmed jobs to more than 200.
- Only the person who's away, or a manager, enters or cancels an absence. It's entered before its first session begins, and never edited. It's only removed before its last session begins, or along with that person, as when their invitation is deleted. Its reason is saved as that person's, and is removed with it.
- Nobody takes, or is given, a name that someone else has. Which spellings count as one name is only tested.
- No person or room gets a new name that fails the check for ordinary characters, which is made on every call. Which characters pass it is only tested, on every code point.

Those rules are about what's saved. That an edit, a report, a loss, a closure or new hours are saved just as they were entered is only tested.

For the plan, given any saved jobs and absences (src/schedule.stet, src/planner.stet and src/calendar.stet):
- The queue has every waiting job and no other, oldest first.
- Each job gets the earliest open session that hasn't begun, isn't before its date, that its researcher isn't away for, and that it can share with the confirmed jobs and the older ones. No confirmed job moves.
- No attended job is proposed for a session that has another attended job of that person's. The conflict is "Same person" just when the two jobs' rooms and noise would have let them share.
- A job only passes over an open session that it's ready for if its researcher is away, or a confirmed or an older job there clashes with it.
- A session is open on a weekday and closed at a weekend, unless a manager has said otherwise. It has begun once the lab's clock shows its start, or a job in it or in a later session has been reported on.

For what people are told and can decide (src/waits.stet, src/job_file.stet, src/session_file.stet, src/confirming.stet and src/away.stet):
- A waiting job's *wait* is shown in the queue, under "Why this session" on its screen, and under "Where it would go" on a job's form. It gives the planner's session, and counts every conflict on the way there, leaving out sessions that the researcher is away for.
- A job's screen names all of those conflicts, and the queue and the form name the earliest. Each has the right job's number, session and kind of clash. Their order and titles are only tested, as is that the form doesn't name one twice.
- A wait names just those of the researcher's absences that cover an open session on the way. Their order and the person's name are only tested.
- A session's "Kept out" counts just the jobs that pass over it while their researcher isn't away. For the oldest 20, it names just the jobs that kept each one out.
- Confirm books just the jobs and scores that the manager's page sends. It's accepted if, and only if, those are what the plan proposes and there's at least one. Reopen moves just the jobs that the page sends.
- Saving an absence saves the sessions that the form sends, and takes out just the jobs that it sends, each with a history entry. It's only accepted if those are all of that person's confirmed jobs in those sessions. Cancelling an absence changes no saved job.

That the page sends the same jobs that it shows is only tested. So is a job's session wherever else it's shown, including the week's plan and the "Session" at the top of a job's screen.

For "Open through…" (src/opening.stet):
- It opens just those sessions, from the chosen one through the end of the chosen day, that a manager closed with the reason that the page sends. It changes nothing else, so no confirmed job moves and no ordinary weekend is opened.
- A manager's call is accepted if, and only if, the chosen session was closed with that reason and hasn't begun, and the day is neither before it nor over 366 days ahead.

For a copy (src/copying.stet):
- Saving it lists one waiting job of that person's, with the details that were sent and one history entry, or else changes nothing. No other job, the original included, has its stage, confirmed session, scores, notes or history changed.
- It gets the original's notes, as they are then, if that person is its researcher or a manager. Anyone else's copy is given none.

For what's private (src/access.stet and src/privacy.stet):
- Only a job's researcher and the managers can open its notes. The notes on a manager's copy are that manager's own, even if they're later demoted.
- Only the person who's away and the managers can open an absence's reason.
- Nobody else learns anything of those notes or reasons by reading the lab, trying to save notes or copying a job. A query that's added later isn't covered until it's listed in src/privacy.stet.

The proofs take the store, the sign-in code and the time zones on trust, and don't show that a call ends or never panics. They stop at the server's replies, and say nothing of timing.

The proofs about changes don't vouch for data that an earlier release saved. When the server starts, it checks that data for confirmed jobs that clash or are in a closed session or an absence, and for jobs still to run in a retired room. It doesn't check the history, or look for a room that was booked again after a report, people who share a name, hidden characters in a name, or someone who has over 200 jobs.

## What's checked on every change
These aren't proved, but a change that breaks one saves nothing.
- A job that's still to run has a room that's in use.
- Only a manager sets someone else's name.
- An unaccepted invitation's sender, if it has one, is a manager or an admin who isn't disabled.
- One person's absences don't overlap, and each absence is of someone who has an account or an invitation.

## What's only tested
- That each allowed call succeeds, and each other is refused without a server error. src/drawn_calls.tests plays drawn mixes of listing, copying, editing, writing notes, withdrawing, confirming, taking out, reopening, reporting, new losses, retired rooms, closing and opening runs of sessions, new hours, absences, cancellations, stale screens, restarts and passing time. After each call, it compares the server with a model.
- A conflict's sums, the closures and the date that a wait mentions, and what each job hears. src/schedule.tests compares those with a slow model, on drawn labs.
- What a copy's form starts with, that a copy is refused just when a new job would be, and that it leaves the original's proposed session alone.
- The jobs that the week's plan and a person's own lists show, the details on each job's card, and whether a session is shown as under way or over.
- Which absences Away lists and in what order, who a session says is away, and that a person and the managers do get the reason.
- That an ordinary name is refused just when someone else has it, the words of that refusal, and the name that a new admin gets. src/drawn_names.tests compares those with a plain list of accounts.
- That disabling or demoting someone deletes just the unaccepted invitations that they last sent, and which links then work. src/drawn_invitations.tests compares those, and the senders that People gives, with a plain list of accounts.
- What time it is in the lab's zone, that the end of summer time brings back no session, the limit of a year ahead, and that no two rooms have one name.
- That visitors see nothing, who may invite people and give out roles, and that no reply gives a researcher someone else's email address. Also that no other mutation gives away a job's notes or an absence's reason.
- That a job is refused just at the limit of 200, and that the limit refuses nothing else. Also that older data opens with more, or with two people who have one name, and that its jobs are unattended.
- Calls at the same time, lost replies and restarts.
- That Save on a job's form saves all that was typed or nothing, whenever the job is confirmed or taken out (src/edit_screen.tests).
- That a session or a date is named with its year, unless that's the lab's present one (src/years.tests).
- Everything on the page, and the wording of each conflict and history entry. src/interruptions.tests leaves the forms for jobs, rooms, sessions and absences half typed while the lab changes.

The plan is worked out afresh for each query, in time that grows with the square of the queue. Reading a queue of 3,000 waiting jobs, which takes at least 15 people, took 0.25 s with 20 absences each. Each wait names all of its absences, so with a separate one for everyone in every session of the year ahead, the server took 0.45 s.

## Finding your way
- share/noise.stet says when two jobs can share a session, and src/planner.stet places them. Start there.
- src/state.stet is what's saved, src/rules.stet is what every change has to keep, and src/access.stet says who may do what to a job or an absence.
- share/slots.stet names sessions and dates, given the lab's date, which a screen gets from `board.today`. src/looks.stet says what a person or a room may be called.
- src/routes.stet lists the files whose queries and mutations the page calls. The page is in site/src/, with a file for each screen.
- The .tests files are beside what they test, and src/lab.tests has the lab that the scenes share. src/model.tests is a slow model of the plan, and src/ledger.tests is one of who may do what.
- test/ has the scripts that run the built server. test/play.sh starts its browser through dev/chromium, which says why.

The page uses Stet's look, data table, dialogs, toasts, tabs, combobox and icons. The week's plan and the queue are lists and not data tables, since their order is the planner's, and their rows hold cards and sentences. The table of losses doesn't use the data table's `grid`, which edits a row's fields, since its columns are rooms and each loss belongs to two rows. A manager picks who's away from a plain select and not the combobox's `SelectField`, which is for more options than a lab has people.

## Putting it online
Stet's pages are experimental.

**The server's clock has to be right,** since it decides which sessions have begun. While it's ahead, sessions begin early, so they can't be confirmed, and their jobs can be reported on before they've run. One such report leaves that job's session, and every one before it, begun for good. Putting the clock right doesn't undo that: jobs can only be planned for later sessions, however far off those are, unless you restore a backup from before the report. While the clock is behind, jobs are placed in sessions that have really passed.

**A release from before invitations had senders can't read the data that this one saves.** Take a backup before you upgrade, if you may need to go back.

For a hosting service, run `stet release --verify --target x86_64-linux-gnu` and then `stet deploy docker`, which adds a Dockerfile and out/backup. Ship everything in out/, and give it these settings. `stet doc DEPLOY BACKUPS` has the rest.
- HOST=0.0.0.0 serves other machines, and PORT is 8080 by default. HOSTS lists the names that people call it by, separated by commas, such as notes.example.com or a router's nas.lan or nas.fritz.box. The server refuses any other, apart from an address or a local name such as localhost.
- STET_BEHIND_PROXY=https says that a proxy in front of it handles TLS. With no proxy, as on a local network, set it to `none`. Passwords and cookies then travel unencrypted.
- DATA is the folder that it saves in, which has to be on a disk that lasts. After the first start, set DATA_THERE=1, so that it won't start empty if that disk is missing. Back it up with `out/backup --from FOLDER --to NEW_FOLDER`, and never with cp.
- ADMIN_EMAIL and ADMIN_PASSWORD add an admin. Use an address that's yours, since its mail can reset the password. If no admin can sign in, a new address adds another. Each is called "Admin", or the first of "Admin 2", "Admin 3" and so on that's free.
- SMTP is the mail relay's HOST:PORT, and SMTP_LOGIN is user:password@HOST if it needs a login. MAIL_FROM is the sender's address, and SITE_URL is where a mail's links lead.
