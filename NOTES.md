# Notes

## Open questions
None.

## Rules that must always hold
Sharing a session
- Two jobs never share a session in the same room.
- Two jobs only share a session if each one's noise, less the loss between their rooms, is within the other's tolerance. Exactly at the tolerance is within it.
- Nobody has two attended jobs proposed or confirmed for one session. An unattended job may run beside any of theirs.
- No job is proposed or confirmed for a session in which its researcher is away, even an unattended one.
- Jobs are placed oldest first, each in the earliest open session where its researcher isn't away, and it can coexist with the confirmed jobs and the older ones. A waiting job never moves a confirmed one.
- Every open session that a job has to pass over has either an absence or a conflict to name, and never both.

Confirmed sessions
- Only a manager confirms a session, and they confirm just the jobs and scores that they were shown.
- Nobody changes a job's room, noise, tolerance or tick while it's in a confirmed session. The tick counts as a score everywhere.
- Save on a job's form never succeeds while dropping a change that was typed there.
- Nothing is confirmed in a session that is closed, has begun or has been reported on.
- A job is only marked finished, or as needing another try, once its session has begun. It's only taken out before then.
- A confirmed session that has begun stays begun, whatever the hours or the zone become.

Closures
- Opening a closure changes no session outside the days asked for, and none that was closed for another reason.

Who may see and do what
- A **visitor** sees nothing but the sign-in form. People join by invitation.
- A **researcher** sees the plan, the rooms, who's away when, and everyone's jobs and scores. They list jobs in their own name, and edit, withdraw and report on their own.
- A **manager** may also set up rooms, losses and the calendar, confirm sessions, and invite or disable researchers. They may withdraw, take out or report on anyone's job, but never edit it.
- An **admin** is a manager who also gives out roles.
- A job's private notes are seen only by its researcher and the managers, and nobody else gets them by copying it. Email addresses are seen only by managers.
- Only that person and the managers can enter or cancel an absence, or learn its reason.
- Once someone is disabled or demoted, no invitation that they were the last to send can be accepted.
- Nobody can take, or be given, a name that someone else has.
- A new name, a person's or a room's, has only the characters that README.md lists.
- No change raises the number of one person's waiting and confirmed jobs to more than 200, whatever their role.
- A job is never deleted or handed to someone else, and its history is never rewritten.
- Listing a job, changing its scores and each later step add one entry to its history, which says truly what happened, who did it and when. Nothing else adds one.

Copying a job
- Copying never changes the original: its stage, its session, its scores, its notes or its history.
- One save lists one whole copy, or nothing.
- A researcher's copy of someone else's job starts with no notes, and the form says so.
- A manager's copy of someone else's job starts with its notes. They're then the notes of the manager's own job, so that person can still read them if they stop being a manager.

## Other rules that a user would notice
- Noise, tolerance and loss are whole points from 0 to 100. A loss is the same in both directions.
- Nothing is lost between two rooms that the manager hasn't measured, and the conflict says that the loss is missing.
- Two noisy neighbors don't add up. Each is judged alone.
- A job is attended if "I have to be in the room" is ticked, as it is on a new job's form. Jobs that were saved before there was a tick are unattended.
- Two attended jobs of one person's have a "Same person" conflict, as in "#1 Fan needs Ann in Reverb.", unless they also clash over room or noise. Then they have just that conflict.
- The history says "attended" with an attended job's scores, and "unattended" only in the entry that unticks it.
- A new loss that would make two confirmed jobs clash is refused, and names them. The manager takes one out of the session first.
- A job that needs another try keeps its age, so it goes ahead of jobs that were listed after it. So does a waiting job that is edited.
- Sessions are mornings and afternoons, Monday to Friday, by the lab's clock. They begin at 09:00 and 13:00 UTC until a manager sets the hours. A manager can close any of them, or open one at a weekend, up to a year ahead.
- New hours, or a new zone, can put a session that has begun ahead of the clock again. If it has confirmed jobs, the change is refused until its new start has passed or one of its jobs has been reported on, even for a manager who is mending a wrong zone. If it has no jobs, it can be planned again.
- Once any job has been reported on in a session, it has begun for good, and so has every session before it. That holds even if the server's own clock was far ahead at the time, since giving a used room to another job would be worse.
- A session or a "not before" date is named with its year unless that's the present year by the lab's clock, as in "Thu 2 Mar 2028, morning". That goes for refusals, the history and the plan's days too. A week's heading always ends with its year.
- When summer time ends, the lab's clock stands still through the hour that's repeated.
- A session can be confirmed or reopened until it begins, and not even a minute later. If it wasn't confirmed by then, its jobs move on to later ones, so that each gets a whole half-day.
- A researcher may take their own job out of a confirmed session until it begins. They can then change its scores, and the manager has to confirm it again.
- If a job is confirmed while its form is open, the form locks its room, scores and date as they were typed, and says so above the fields. If any of them was changed, or half typed, Save is refused and saves nothing, not even the title, until the job is taken out. Cancel discards the changes, and a reload fills the locked fields from what's saved. A new title alone still saves.
- A newer job that fits a confirmed session is proposed for it, and the manager confirms the addition.
- A job can have a "not before" date, up to a year ahead. It's locked along with the scores.
- A confirmed job stays in its session until someone reports on it, however long ago that was.
- A finished or withdrawn job stays that way. To run it again, copy it or list a new one, at the back of the queue.
- Anyone who is signed in can copy any job, at any stage. The form starts with its title, room, scores, tick and date, and all can be changed. A retired room is left blank, and so is a date before today by the lab's clock. Once it's open, the form doesn't follow edits to the original.
- A copy is an ordinary new job of whoever saves it, and is refused as one would be. It goes to the back of the queue, and its history is just "Listed".
- A copy starts with the original's notes as they are when it's saved, if whoever saves it may read them then. After that, each job's notes are its own.
- Someone who has 200 jobs waiting or confirmed can't list another, and is told "You can have at most 200 jobs waiting or confirmed. Finish or withdraw one first." The form keeps what they typed. The limit refuses nothing else, and someone who was saved with more keeps them all.
- A report can have a remark, which the whole lab sees. A job's private notes can be changed at any stage.
- A room can be retired once it has no waiting or confirmed jobs. No two rooms have the same name, ignoring case, extra spaces and invisible characters.
- A session with confirmed jobs can't be closed.
- On a session that a manager has closed, any manager can choose "Open through…" and a day. That opens it and each later session, through the end of that day, that a manager closed with the same reason, letter for letter. Other closures and ordinary weekends stay closed, and no confirmed job moves. Its dates are refused as a closure's are, and it's refused if the session's reason is no longer the one that was shown.
- An absence runs from a first session through a last, and covers all between, including any that's opened later. Either end may be a closed session. It may have a reason, of up to 60 characters.
- An absence is refused if its first session has begun, if its last is before its first or more than a year ahead, or if it overlaps another of that person's. The form says why, and keeps its typing.
- Before saving, the form names that person's confirmed jobs in those sessions. Saving takes just those out, with the usual history entries, by whoever saved. If they're no longer the jobs that it named, nothing is saved. A job with a new title is still the same job.
- Jobs keep their age through an absence, and newer jobs may use the sessions that they leave.
- An absence can't be edited. It can be cancelled, as a whole, until its last session has begun. That moves no confirmed job, and confirms none again.
- Away lists everyone's absences, soonest first, each until its last session has ended. The plan and a session's screen say who's away in each open session, even a past one.
- A wait names each absence that covers an open session that the job passed over. The job has no conflicts in those sessions, and isn't among their "Kept out".
- Every wait gives its date, its closures and its absences before its conflicts.
- A manager can enter an absence for an invited or a disabled person too. Deleting an invitation deletes that person's absences.
- Disabling or demoting someone deletes each unaccepted invitation that they were the last to send, just as Delete does. An admin who becomes a manager is demoted, and enabling or promoting them again brings none back. Accounts that were accepted stay.
- People says who last sent each unaccepted invitation. Changing an invited person's role, or their asking for a new link, isn't sending it.
- People's names are compared as rooms' are. A change of name or an invitation that asks for someone else's is refused at the name's field, with "Someone here is already called Mia.", spelled as its holder wrote it. It saves and mails nothing.
- A name with other characters gets "Use ordinary letters, digits and punctuation.", whether or not it's also taken, and saves and mails nothing. A digit is a decimal one, so "²" and "Ⅲ" are refused, as are tabs. Saving a name exactly as it already is, or sending an invitation again with it, isn't a new name.
- Invited and disabled accounts hold their names. A name is free again once its holder takes another, or their invitation is deleted. The plan and the history show today's names.
- Your own name is never in your way, in any spelling that's allowed, and nor is an invited person's when their invitation is sent again. So two people who were saved with one name keep it until one of them changes it.
- An admin who is added by ADMIN_EMAIL gets the first free name of "Admin", "Admin 2", "Admin 3" and so on.
- The jobs of someone whose account is disabled stay in the queue until a manager withdraws them.
