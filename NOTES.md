# Notes

## Open questions
None.

## Rules that must always hold
The plan
- Two jobs only share a session in different rooms, and only if each one's noise, less the loss between their rooms, is within the other's tolerance. Exactly at the tolerance is within it.
- Nobody has two attended jobs proposed or confirmed for one session. An unattended job may run beside any of theirs.
- No job is proposed or confirmed for a session that's closed, or that its researcher is away for, even an unattended one.
- Jobs are placed oldest first, each in the earliest session that it can share with the confirmed jobs and the older ones. A waiting job never moves a confirmed one.
- Every open session that a job has to pass over has either an absence or a conflict to name, and never both.
- Opening a closure changes no session outside the days asked for, and none that was closed for another reason.

Confirmed sessions
- Only a manager confirms a session, and they confirm just the jobs and scores that they were shown.
- Nobody changes a job's scores or its "not before" date while it's confirmed. Its scores are its room, its noise, its tolerance and whether it's attended.
- Save on a job's form never succeeds while dropping a change that was typed there.
- Jobs are confirmed for a session, or taken out of it, only until it begins, and reported on only from then. A session that has begun with confirmed jobs stays begun, whatever the hours or the zone become. After a report, that session and every earlier one have begun for good.

Jobs
- A job is never deleted or handed to someone else, and a finished or withdrawn one stays that way.
- Listing a job, changing its scores and each later step add one entry to its history, which says truly what happened, who did it and when. Nothing else adds one, and none is rewritten.
- No change raises the number of one person's waiting and confirmed jobs to more than 200, whatever their role.
- Saving a copy lists one whole new job or nothing, and never changes the original: its stage, its session, its scores, its notes or its history.
- A job's private notes are seen only by its researcher and the managers. So a copy starts with the original's notes, as they are when it's saved, just if whoever saves it may read them then, and the form says which. They're then the copy's own, so a manager who is demoted can still read those on their copy.

People
- A **visitor** sees nothing but the sign-in form. People join by invitation.
- A **researcher** sees the plan, the rooms, who's away when, and everyone's jobs and scores. They list jobs in their own name, and edit, withdraw, take out and report on their own.
- A **manager** may also set up rooms, losses and the calendar, confirm sessions, and invite or disable researchers. They may withdraw, take out or report on anyone's job, but never edit it. Only managers see email addresses.
- An **admin** is a manager who also gives out roles.
- Only that person and the managers can enter or cancel an absence, or learn its reason.
- Disabling or demoting someone, even from admin to manager, deletes each unaccepted invitation that they were the last to send, and nothing brings it back. Changing an invited person's role, or their asking for a new link, isn't sending it.
- A new name, a person's or a room's, is both free and ordinary.
  - It's free if no other person has it, or for a room no other room, ignoring case, extra spaces and invisible characters. Invited and disabled people and retired rooms hold their names. Someone's own name is never in their way, in any ordinary spelling.
  - It's ordinary if it has only letters, marks, decimal digits, punctuation and spaces of any alphabet, ASCII symbols, and the joiners U+200C and U+200D, with at least one letter or digit that shows. So "²", "Ⅲ" and tabs are refused. A name that's saved again exactly as it is, or sent again with its invitation, isn't new.

## Other rules that a user would notice
Rooms and noise
- Noise, tolerance and loss are whole points from 0 to 100. A loss is the same in both directions.
- Nothing is lost between two rooms that the manager hasn't measured, and the conflict says that the loss is missing.
- Two noisy neighbors don't add up. Each is judged alone.
- A new loss that would make two confirmed jobs clash is refused, and names them.
- A room can be retired once it has no waiting or confirmed jobs.

Jobs
- A job is attended if "I have to be in the room" is ticked, as it is on a new job's form. The history says "attended" with an attended job's scores, and "unattended" only in the entry that unticks it.
- Two attended jobs of one person's have a "Same person" conflict, as in "#1 Fan needs Ann in Reverb.", unless they also clash over room or noise. Then they have just that conflict.
- A job keeps its age when it's edited, is taken out or needs another try, so it goes ahead of jobs that were listed after it.
- A wait gives its date, its closures and its absences before its conflicts. It names just the absences that cover an open session on the way, and the job isn't among the "Kept out" of those sessions.
- If a job is confirmed while its form is open, the form locks its scores and date as they were typed, and says so above the fields. If any of them was changed, or half typed, Save is refused and saves nothing, not even the title, until the job is taken out. Cancel discards the changes, and a reload fills the locked fields from what's saved.
- A job's title can be changed while it's confirmed, and its private notes at any stage. A report can have a remark, which the whole lab sees.
- Anyone can copy any job, at any stage. The form starts with its title, scores and date, and doesn't follow later edits to the original. A retired room is left blank, and so is a date before today. The copy is an ordinary new job of whoever saves it, so it goes to the back of the queue, and its history is just "Listed".
- Someone who has 200 jobs waiting or confirmed can't list another, and is told "You can have at most 200 jobs waiting or confirmed. Finish or withdraw one first." The form keeps what they typed.

Sessions
- Sessions are mornings and afternoons, Monday to Friday, by the lab's clock. They begin at 09:00 and 13:00 UTC until a manager sets the hours. When summer time ends, the lab's clock stands still through the hour that's repeated.
- If a session begins unconfirmed, its jobs move on to later ones. A confirmed job stays in its session until someone reports on it, however long ago that was.
- New hours, or a new zone, can put a session that has begun ahead of the clock again, and an empty one can then be planned. If it has confirmed jobs, the change is refused until its new start has passed or one of them has been reported on, even if it would mend a wrong zone.
- A newer job that fits a confirmed session is proposed for it. A manager has to confirm the addition, as they do a job that was taken out.
- A manager can close any session that hasn't begun and has no confirmed jobs, or open one at a weekend.
- On a session that a manager has closed, any manager can choose "Open through…" and a day. That opens it and each later session, through the end of that day, that a manager closed with the same reason, letter for letter. Its dates are refused as a closure's are, and so is a reason that's no longer the one that was shown.
- A "not before" date, a closure, an opening or an absence can reach at most 366 days ahead.
- A session or a "not before" date is named with its year unless that's the present year by the lab's clock, as in "Thu 2 Mar 2028, morning". That goes for refusals, the history and the plan's days too. A week's heading always ends with its year.

Time away
- An absence runs from a first session through a last, and covers all between, including any that's opened later. Either end may be a closed session. It may have a reason, of up to 60 characters.
- An absence is refused if its first session has begun, if its last is before its first, or if it overlaps another of that person's. The form says why, and keeps its typing.
- Before saving, the form names that person's confirmed jobs in those sessions, and saving takes those out, in the name of whoever saved. If they're no longer the jobs that it named, nothing is saved. A job with a new title is still the same job.
- An absence can't be edited. It can be cancelled, as a whole, until its last session has begun.
- Away lists everyone's absences, soonest first, each until its last session has ended. The plan and a session's screen say who's away in each open session, even a past one.
- A manager can enter an absence for an invited or a disabled person too. Deleting an invitation deletes that person's absences, and frees their name.

People
- A name that isn't ordinary gets "Use ordinary letters, digits and punctuation.", whether or not it's free. A person's that's taken gets "Someone here is already called Mia." at the name's field, spelled as its holder wrote it. Either way, nothing is saved or mailed.
- The plan and the history show today's names.
- The jobs of someone whose account is disabled stay in the queue until a manager withdraws them.
