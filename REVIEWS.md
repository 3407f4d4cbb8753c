# Reviews
The first review's bug has since been fixed, and so have points 1 and 2 of each review. The owner chose to leave the other points as they are.

## 2027-01-09, of f0aba6c
One bug was found. Nothing wrong was seen in the plan, in the lock on confirmed scores, or in who can read notes.

### What was tried
- **The built server:** a visitor's calls, odd names and titles, scores and dates at and past their limits, odd zones, and inviting or deleting someone of a higher rank. Also 230 copies from 16 callers at once (just 200 were listed), one call repeated six times at once, and a kill and a restart.
- **The page, in scenes:** leaving, going back to and reloading the copy form. Editing, confirming, reporting, writing notes and entering an absence while someone else changes the same job. Lost and late replies, a double click, a session that begins while its screen is open, a demotion, bad addresses, and long text at a phone's width.
- **Size and time:** with 3,000 jobs that all clash, the queue and the last job's screen each loaded in Chromium in about a second or less. Over 400 days in eight zones with awkward summer times, the lab's clock never brought a session back.

Data from an earlier release wasn't tried.

### Bug: an invisible character lets one person take another's name
- **Input.** Mia is a manager. Bo, a researcher, opens Your account and saves `Mia` followed by U+FFFC, or by U+FFF9, as his name. Or he saves U+202E, `aiM`, U+202C.
- **Right answer.** It's refused, with "Someone here is already called Mia." README.md says that nobody can take someone else's name, "ignoring case, extra spaces and invisible characters", and excepts only letters from other alphabets. `Mia` with U+200B in it is refused.
- **What it did.** Each was saved. In Chromium, Ann's queue then shows Mia's job as "Anechoic · Mia · Attended" and Bo's as "Booth · Mia · Attended", with nothing to tell the two names apart.
- **Also accepted:** `Mia` followed by U+2800, which is drawn as a space, or by U+0000, U+0001 or U+007F. So is a name of U+2800 alone, and a room called `Reverb` followed by U+2800 or U+0001, beside Reverb.

It takes a member who means to do it, and gives them none of Mia's rights.

### For the owner to decide
Each of these was seen, and may be what you want.
1. **A corrected score is dropped if the job is confirmed meanwhile, and Save then succeeds.** Ann edits Fan and types noise 95 over 70. Mia confirms its session, and Ann's form goes back to 70. She presses Save, and lands on Fan's screen with no refusal. The lock is right, but nothing says that her 95 was dropped, and at a phone's size (390 × 700) the notice about the lock is off the screen, below Save. Fan's neighbors stay planned around 70.
2. **A session's name has no year.** On 1 Mar 2027, Ann enters an absence through 1 Mar 2028. The queue says "Ann is away from Mon 1 Mar, afternoon through Wed 1 Mar, afternoon", and gives her job "Thu 2 Mar, morning", which reads like tomorrow. A long queue's dates are years off in the same way.
3. **A wrong zone can't always be put right at once** (in NOTES.md). Just after 09:00, with that afternoon confirmed, Mia saves Asia/Tokyo by mistake, with no warning. The afternoon has now begun, and going back to UTC is refused until 13:00 or a report. Until then its jobs can't be taken out, and by then it has really begun.
4. **One report while the server's clock is ahead blocks every session before it** (in README.md). With the clock a week fast, Ann reports on a job. With it right again on Mon 1 Mar, the first session on offer is Tue 9 Mar. Only a backup undoes that.
5. **A manager's copy keeps someone else's notes after a demotion** (an open question in NOTES.md). Mia copies Ann's job, and is made a researcher. She can't read Ann's notes any more, but reads the same text on her copy.
6. **A lost reply and then a reload can lead to two copies.** Ann changes a copy's noise to 5 and saves. The reply is lost, and she reloads. The copy is listed, but she gets the form again, with the original's noise of 70 and "your text may not have been saved". Saving that lists a second copy, with 70.
7. **A disabled person's jobs keep their sessions** (in NOTES.md). After Ann is disabled, her job is still proposed and keeps Bo's waiting. The queue doesn't say that she's gone.
8. **Letters that only look alike make another name** (in README.md). Bo can be "Mia" with a Cyrillic "а". Full-width "Ｍｉａ" is accepted too.

## 2027-01-09, of 84bba42
No new bug was found. This looked where the review above didn't. No code has changed since that one, so its bug and its questions are still open.

### What was tried
- **Upgrades:** data that 0b1c271 and 6e39280 saved, opened by this release, with their pages still open. Jobs, notes, history, rooms, people, sign-ins and an unused invitation were all kept. The old pages' saves were refused as out of date, and the old servers wouldn't start on the new data.
- **Accounts:** invitations that were sent again, expired, disabled or deleted, odd addresses, an old reset link, and ADMIN_EMAIL naming a member. Two admins demoted each other at once, 60 times, and one was always left. A mail relay refused some addresses, deferred others, and was down until after a restart.
- **The built page, in Chromium:** half-typed dates, odd numbers as losses, markup in titles and notes, leaving unsaved notes, and two tabs on one job's notes. Also signing out or losing a session on a shared computer, plain http on a local name, searching and paging both tables, 40 rooms, and scrolling through a queue of 150 at two widths. In scenes, two managers edited the hours, and one loss, at once.
- **Size:** 30,000 withdrawn jobs and 3,000 waiting ones. With the queue open in 15 people's tabs, a save was answered at once, and an edit reached every tab within 3 s. All 384 sessions were then confirmed, and a year's absence took out one person's 200 jobs.
- **The data folder:** reached through a link, missing, in use by another server, and with each of the store's files cut short. No loss went unreported.

Backups weren't tried, since `stet deploy docker`, which makes out/backup, needs a tool that wasn't installed.

### For the owner to decide
Each of these was seen, and may be what you want.
1. **A disabled admin's invitations still work.** Eve, an admin, invites "Sam" as an admin, at an address of her choice. Another admin then disables her. Sam's link still sets a password, and Sam reads Ann's private notes and disables the first admin. People lists Sam as "admin, invited", but doesn't say who invited him. So removing an admin also means checking every invitation.
2. **A long closure can only be undone a session at a time.** Mia closes Mon 1 Mar, afternoon, through 3 Dec where she meant 3 Mar. It's saved with no warning, and Ann's job moves to 6 Dec. Putting that right takes "Open this session" on 394 separate screens.
3. **An invitation that can't be delivered looks as if it was sent.** When the relay refuses the address, or can't take one such as josé@example.com, Invite succeeds and the person is listed as invited. Only the server's log says that the mail was given up on. An expired invitation is also listed like any other.
4. **Searching Away for a date finds nothing.** With Ann away on "Tue 12 Jan", searching for "12 Jan" or "Jan" gives "No results", which can read as nobody being away then. The box just says "Search", and only finds names and reasons.
5. **A forgotten report holds up a corrected loss** (in NOTES.md). Two jobs shared a session eight days ago, and nobody reported on them. Mia's new loss of 20, in place of 40, is refused until one is reported on, and new jobs are still paired by 40. The refusal first suggests taking one out, which can't be done by then.
6. **A confirmed job can be retitled with no trace.** After Mia confirms Fan, Ann calls it "Shotgun". Its scores are locked, but its history now reads as if Mia had confirmed Shotgun.
7. **Two noisy neighbors don't add up** (in NOTES.md). Mic tolerates 30, and gets 30 from each of two jobs. All three share a session, whose screen names only one: "Hears 30 from #1 Fan, with 0 to spare."
8. **A slow server clock books sessions that have begun** (in README.md). At 14:00, with the clock two hours behind, Mia can confirm that afternoon for a job that was listed at 14:00. Once the clock is right, it needs a report.
9. **Look-alikes from the first release stay** (README.md says so of people). After the upgrade, Ann and "ann" both keep their names, and the job form offers two rooms that both read "Reverb". The start isn't refused, and a manager can rename the room but not the person.
