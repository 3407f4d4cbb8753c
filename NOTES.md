# Notes

## Open questions
None.

## Rules that must always hold
Sharing a session
- Two jobs never share a session in the same room.
- Two jobs only share a session if each one's noise, less the loss between their rooms, is within the other's tolerance. Exactly at the tolerance is within it.
- Jobs are placed oldest first, each in the earliest open session where it can coexist with the confirmed jobs and the older ones. A waiting job never moves a confirmed one.
- Every open session that a job has to pass over has a conflict to name.

Confirmed sessions
- Only a manager confirms a session, and they confirm just the jobs and scores that they were shown.
- Nobody changes a job's room, noise or tolerance while it's in a confirmed session.
- Nothing is confirmed in a session that is closed, has begun or has been reported on.
- A job is only marked finished, or as needing another try, once its session has begun. It's only taken out before then.
- A confirmed session that has begun stays begun, whatever the hours or the zone become.

Who may see and do what
- A **visitor** sees nothing but the sign-in form. People join by invitation.
- A **researcher** sees the plan, the rooms, and everyone's jobs and scores. They list jobs in their own name, and edit, withdraw and report on their own.
- A **manager** may also set up rooms, losses and the calendar, confirm sessions, and invite or disable researchers. They may withdraw, take out or report on anyone's job, but never edit it.
- An **admin** is a manager who also gives out roles.
- A job's private notes are seen only by its researcher and the managers. Email addresses are seen only by managers.
- Nobody can take, or be given, a name that someone else has.
- No change raises the number of one person's waiting and confirmed jobs to more than 200, whatever their role.
- A job is never deleted or handed to someone else, and its history is never rewritten.
- Listing a job, changing its scores and each later step add one entry to its history, which says truly what happened, who did it and when. Nothing else adds one.

## Other rules that a user would notice
- Noise, tolerance and loss are whole points from 0 to 100. A loss is the same in both directions.
- Nothing is lost between two rooms that the manager hasn't measured, and the conflict says that the loss is missing.
- Two noisy neighbors don't add up. Each is judged alone.
- A new loss that would make two confirmed jobs clash is refused, and names them. The manager takes one out of the session first.
- A job that needs another try keeps its age, so it goes ahead of jobs that were listed after it. So does a waiting job that is edited.
- Sessions are mornings and afternoons, Monday to Friday, by the lab's clock. They begin at 09:00 and 13:00 UTC until a manager sets the hours. A manager can close any of them, or open one at a weekend, up to a year ahead.
- New hours, or a new zone, can put a session that has begun ahead of the clock again. If it has confirmed jobs, the change is refused until its new start has passed or one of its jobs has been reported on, even for a manager who is mending a wrong zone. If it has no jobs, it can be planned again.
- Once any job has been reported on in a session, it has begun for good, and so has every session before it. That holds even if the server's own clock was far ahead at the time, since giving a used room to another job would be worse.
- When summer time ends, the lab's clock stands still through the hour that's repeated.
- A session can be confirmed or reopened until it begins, and not even a minute later. If it wasn't confirmed by then, its jobs move on to later ones, so that each gets a whole half-day.
- A researcher may take their own job out of a confirmed session until it begins. They can then change its scores, and the manager has to confirm it again.
- A newer job that fits a confirmed session is proposed for it, and the manager confirms the addition.
- A job can have a "not before" date, up to a year ahead. It's locked along with the scores.
- A confirmed job stays in its session until someone reports on it, however long ago that was.
- A finished or withdrawn job stays that way. To run it again, list a new one, at the back of the queue.
- Someone who has 200 jobs waiting or confirmed can't list another, and is told "You can have at most 200 jobs waiting or confirmed. Finish or withdraw one first." The form keeps what they typed. The limit refuses nothing else, and someone who was saved with more keeps them all.
- A report can have a remark, which the whole lab sees. A job's private notes can be changed at any stage.
- A room can be retired once it has no waiting or confirmed jobs. No two rooms have the same name, ignoring case, extra spaces and invisible characters.
- A session with confirmed jobs can't be closed.
- People's names are compared as rooms' are. A change of name or an invitation that asks for someone else's is refused at the name's field, with "Someone here is already called Mia.", spelled as its holder wrote it. It saves and mails nothing.
- Invited and disabled accounts hold their names. A name is free again once its holder takes another, or their invitation is deleted. The plan and the history show today's names.
- Your own name is never in your way, in any spelling, and nor is an invited person's when their invitation is sent again. So two people who were saved with one name keep it until one of them changes it.
- An admin who is added by ADMIN_EMAIL gets the first free name of "Admin", "Admin 2", "Admin 3" and so on.
- The jobs of someone whose account is disabled stay in the queue until a manager withdraws them.
