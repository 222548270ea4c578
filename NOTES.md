# Notes

## Open questions
None.

## Rules that always hold
Who may do what:
- Only a performer can choose or change their own limit, or mark and clear their own days off. A manager or an admin can't.
- Only the performer whom a job was proposed to can accept it, decline it or withdraw from it.
- Only its performer adds, changes or removes own work.
- Only managers and admins propose jobs. Only the manager who proposed a job, or an admin, can change or cancel it.
- Only admins invite people, give roles, disable accounts and choose the time zone. Nobody joins without an invitation.
- Nobody but an admin sets a name.

Who may see what:
- A performer sees their own limit, days off and jobs, and nothing of another performer's.
- Managers and admins see every performer's limit, days off and jobs, whichever manager proposed them.
- The note on a day off is seen only by the performer who wrote it.
- Managers and admins learn nothing of own work but each day's total, and other performers learn nothing at all.
- Only admins see email addresses, since a performer's may give away who is behind the character.
- The board never filters by a search that can't be seen and cleared.

The voice:
- Nobody accepts a job that takes any three days in a row over their limit, counting their own work and the accepted work from every manager. Reaching the limit exactly is allowed.
- No points of own work are added to a day after today, if that day is off or one of its stretches would then be over the limit, counting the same work.
- Nobody has an accepted job on a day off.
- A performer is only ever booked for the job that they read and accepted. If a manager changes anything about it, it's a proposal again.
- If a manager changes a proposal while a performer's screen shows it, no button accepts or declines it until a press has been stopped and the performer has been told.
- "Accept all that fit" never declines anything, and changes no limit, day off, own work or other performer's job. Its message gives the true number and points of the jobs that the press accepted.
- A limit that isn't saved never looks as if it were.
- Singing scores more than talking for the same time and the same extra points.
- The date that's offered in place of one that doesn't fit is the nearest on which the job does fit, and is never in the past.

The record:
- No job is proposed or accepted for a day that has passed, and accepted work on such a day can't be changed. It still counts toward the days after it.
- Once its day has begun, accepted work stops counting only if its own performer withdraws from it that day. No manager or admin can change, move or cancel it.
- A change of time zone never changes which accepted jobs have begun or are done.
- Own work isn't added, changed or removed once its date is more than two days past.
- No job is ever deleted or handed to someone else. Each step in it is recorded, and that record is never changed.

People who leave:
- Every waiting or accepted job for today or later whose performer has left is on the list of someone who can sign in. Someone has left while they're disabled, or while their role no longer lets them do their part in the job.

## Other rules that a user would notice
- An admin can correct anyone's name under People, their own too. Everyone else's account shows their name, and says that an admin can change it. A job's history shows each person's present name.
- A name that another account has, even a disabled one, is refused there and in an invitation, ignoring capitals and spaces at its ends. Names that already match stay until an admin changes one, and an address can be invited again under its own name.
- A long name wraps or is shortened wherever it's shown.
- An admin who is added by ADMIN_EMAIL is named Admin, even if another is.
- A day starts at the agency's midnight. An admin chooses its time zone, which is UTC until then.
- Each kind of work has a fixed rate per hour, in share/scoring.stet. The manager adds points for a job that's harder than usual.
- There's no default limit. A performer isn't on the board, and can't be proposed a job, until they've chosen one. It may be 0, for complete rest.
- While the box for a limit differs from what's saved, its card says "Not saved. Your limit is still 14.", with their own number, or just "Not saved." if they have none yet. A reload keeps what was typed, with that notice.
- A performer may lower their limit below what they've accepted. Those jobs stand, the stretches that are now over the limit are marked for them and for the managers, and nothing more can be accepted there.
- To take off a day on which they've accepted a job, a performer first withdraws from it, so that its manager finds out.
- Marking several days off keeps the notes that they have, and gives the new note to the rest. Marking one day alone with a note replaces its note, and clearing a day erases it.
- On the board and the calendars, a waiting proposal names its manager, whether or not it fits. If the board is too wide for the screen, it says that the week goes on.
- The board offers "Find a performer" when it has more than eight. Once it's been used, the box stays until they leave that screen, however few there then are.
- A proposal holds no room. If two compete for the same room, the one that's accepted first gets it.
- A manager may send a proposal that doesn't fit, since the performer may make room. Both are shown why it doesn't.
- Jobs and days off can be from today to 365 days ahead, and the nearest date is looked for in that time. On other days, the board and the calendars show no room and no button.
- If an earlier and a later date are equally near, the later one is offered, since it gives more notice.
- A manager's change stops one answer to that job, and the next goes through if nothing more has changed. It does so however long ago it was made, even if it was undone, and after a link to another screen, but not after a reload. So does a change to an accepted job on its own screen. What the performer does in that tab stops no press, and nor does a proposal that has only just appeared, or another job's change.
- A performer who declines may ask for another date, and needn't give a reason. What they write there is seen by the managers.
- A job that was declined, withdrawn from or never answered can be proposed again. One that was canceled can't.
- A job's history keeps each step's date and points, but not an earlier title or brief.
- "Needs your attention", on a manager's board, lists their own jobs that were turned down, don't fit or were never answered, until they're proposed again or canceled, or a week after their date.
- It also lists their waiting or accepted jobs for today or later whose performer has left, and says so. Those can only be canceled, and today's accepted ones can't be.
- When a manager has left, every admin's list also has all that the manager's would have had, naming that manager. The list is soonest first, with each job once.
- Once a job's performer has left, its screen says so, and neither offers a change nor asks for a withdrawal.
- Leaving changes no job. If the person comes back, the lists are as if they had never left.
- A performer's schedule lists what managers have changed or canceled in the last week. No mail is sent about jobs.
- Changing the time zone can move "today". It's refused if anyone has an accepted job on the old date, the new one or one between, so a busy agency has to change it at an hour when both zones have the same date. Own work never holds it up.
- While a form for a job or for own work waits for the server, it shows no verdict.
- A search ignores spaces at its ends. One of over 8,000 bytes is refused.

"Accept all that fit":
- A performer has this button beside "Waiting for your answer" while two or more of the proposals there fit. Managers and admins have none, and their call is refused.
- It's for the proposals that the screen showed as fitting, from any manager, and today's too. Any other goes on waiting and gains no step, even if it has arrived or come to fit since.
- They're accepted soonest first, and on one day in the order that they were first proposed. So an earlier small job can take the room of a later large one, and a performer who wants the large one accepts it alone first. Each becomes an ordinary accepted job, with its own Accept in its history.
- The message is as in "Accepted 3 jobs, 12 points." If any had no room by its turn, or its day had been marked off, it goes on waiting too, and the message adds how many those are.
- If one of them has been changed, canceled or answered since the screen showed it, or its day has passed, nothing is accepted. The performer is told, and can press again.
- A press is stopped once in the same way if any that it would accept was changed on the open screen, or has appeared there. That's so whether or not it fitted then or the button was there, and even during a save of the performer's own. The stop counts as telling them of each proposal that fits, and so does a stopped press of that job's own button.
- It's also stopped once if anything outside that tab changes in another way which proposals fit, as canceling a job can, unless that brought the button or came during the performer's own save.

Own work, which is the streams and practice that a performer schedules for themselves:
- A performer who has a limit adds it from the top of their schedule. An entry has a title, date, kind, hours and extra points, bounded and scored as a job's are. It has no manager or history, and isn't in the list of jobs.
- It counts at once wherever accepted points do.
- From tomorrow to 365 days ahead, it's refused on a day off or if it overloads a stretch. The form shows the verdict and the nearest date, which is looked for from today on, as a job's is.
- For today and the two days before, it's saved even over the limit or on a day off, with no cap on its entries or points. The form only warns, and offers no other date. The day stays off, accepted jobs stand, and stretches are marked as when a limit is lowered. Earlier dates are refused.
- A change is judged as a new entry, without the old one. One that keeps the date and adds no points is always allowed.
- A new entry for tomorrow or later can repeat weekly until a chosen date, which can't be before the first or over 365 days ahead. Saving adds the dates that fit then, even if the first doesn't, and says which were skipped and why. If none fits, it's refused.
- An entry stays in its series when it's changed. "Remove this and later ones" goes by the dates that the entries now have, so one that was moved to this date or an earlier one stays.
- Marking days off is refused if one after today has own work, unless "Remove my own work on these days" is ticked. Today's entries stay either way. An accepted job still prevents it, and then nothing is removed. The refusal names the first day that's in the way.
- The performer sees each entry on their calendar. Managers and admins see one "Own work" item on that day, with its total.
- A performer who is given another role keeps their entries, which only they can read, and can't change them.
