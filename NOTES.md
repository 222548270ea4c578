# Notes

## Rules that always hold
Who may do what:
- Only a performer changes their own limit, days off and own work, or accepts, declines or withdraws from their own jobs.
- Only managers and admins propose jobs, and only a job's own manager or an admin changes or cancels it.
- Only admins invite people, set names, give roles, disable accounts and choose the time zone. Nobody joins without an invitation.

Who may see what:
- A performer sees nothing of another performer's. Managers and admins see every performer's limit, days off and jobs.
- The note on a day off is seen only by its writer. So is own work, of which managers and admins learn just each day's total.
- Only admins see email addresses, since a performer's may give away who is behind the character.
- The board never filters by a search that can't be seen and cleared.

The voice:
- Nobody accepts a job that takes any three days in a row over their limit, counting their own work and the accepted jobs from every manager. Reaching the limit exactly is allowed.
- No points of own work are added to a day after today, if that day is off or one of its stretches would then be over the limit.
- Nobody has an accepted job on a day off.
- A performer is only ever booked for the job that they read and accepted. If a manager changes anything about it, it's a proposal again. If their screen was showing it, no button accepts or declines it until a press has been stopped and they've been told.
- "Accept all that fit" changes nothing but the jobs that it accepts, and its message gives their true number and points.
- A limit that isn't saved never looks as if it were.
- Singing scores more than talking for the same time and the same extra points.
- The date that's offered in place of one that doesn't fit is the nearest on which the job does fit, and is never in the past.

The record:
- No job is proposed or accepted for a day that has passed.
- Once its day has begun, an accepted job stops counting only if its performer withdraws that day. Nobody can change, move or cancel it, and no change of time zone alters which jobs have begun or are done.
- Own work isn't added, changed or removed once its date is more than two days past.
- No job is ever deleted or handed to someone else. Each step in it is recorded, and that record is never changed.
- Every waiting or accepted job for today or later whose performer has left is on the list of someone who can sign in.

## Other rules that a user would notice
Days and limits:
- A day starts at midnight in the agency's time zone, which is UTC until an admin chooses one. A change of zone that moves "today" is refused if anyone has an accepted job on the old date, the new one or one between. Own work never holds it up.
- Jobs and days off can be from today to 365 days ahead, and the nearest date is looked for in that time. Of two that are equally near, the later is offered. On other days, the board and the calendars show no room and no button.
- A performer isn't on the board, can't be proposed a job and can't add own work until they've chosen a limit. It may be 0.
- While the box for a limit differs from what's saved, its card says "Not saved." and gives any saved limit, after a reload too.
- A limit may be lowered below what's been accepted. Those jobs stand, the stretches that are over are marked for the performer and the managers, and nothing more can be accepted there.
- A day that has an accepted job can't be marked off until its performer withdraws. Nor can a day after today that has own work, unless "Remove my own work on these days" is ticked, which never removes today's. A refusal names the first day that's in the way, and removes nothing.
- Marking several days off keeps the notes that they have, and gives the new note to the rest. Marking one day alone with a note replaces its note.

Jobs:
- A proposal holds no room, so of two that compete, the first to be accepted gets it. One that doesn't fit may still be sent, and both people are shown why it doesn't.
- A performer who declines or withdraws may ask for another date, and needn't give a reason. The managers see what they write.
- A job that was declined, withdrawn from or never answered can be proposed again. One that was canceled can't.
- A job's history keeps each step's date and points, but not an earlier title or brief.
- A performer's schedule lists what managers have changed or canceled in the last week. No mail is sent about jobs.
- "Needs your attention" lists a manager's jobs that were turned down or never answered, and their proposals that don't fit, soonest first. Each stays until it's proposed again or canceled, or a week after its date.

"Accept all that fit":
- A performer has this button while two or more of their proposals fit. It's for just those that the screen showed as fitting.
- They're accepted soonest first, and on one day in the order that they were first proposed, so an earlier small job can take the room of a later large one. One that no longer fits by its turn goes on waiting, and the message counts those too.
- If one of them has been changed, canceled or answered since the screen showed it, or its day has passed, none is accepted.

Stopped presses:
- A manager's change to a job on a performer's screen stops one press that would answer it, whether of the job's own button or of "Accept all that fit". It does so however old it is, even if it was undone or came during their own save, and after a link to another screen, but not after a reload. A stopped "Accept all that fit" counts for every proposal that fits.
- "Accept all that fit" is also stopped once by a proposal that it would take and that has appeared on the open screen. So it is if anything else outside that tab changes which proposals fit, unless that brought the button or came during their own save. Nothing that they do in that tab stops a press.

Own work:
- An entry has a title, date, kind, hours and extra points, bounded and scored as a job's are. It has no manager or history, and isn't in the list of jobs. Managers see one "Own work" item on its day.
- From tomorrow to 365 days ahead, it has to fit. For today and the two days before, any amount is saved even over the limit or on a day off, and the form only warns. The day stays off, accepted jobs stand, and stretches that are over are marked.
- A change is judged as a new entry, without the old one. One that keeps the date and adds no points is always allowed.
- A new entry for tomorrow or later can repeat weekly until a chosen date, up to 365 days ahead. Saving adds the dates that fit, even if the first doesn't, and says which were skipped and why. If none fits, it's refused.
- An entry stays in its series when it's changed. "Remove this and later ones" goes by the dates that the entries now have.

People:
- A name that another account has, even a disabled one, is refused in an invitation or a renaming, ignoring capitals and spaces at its ends. The exception is an admin who is added by ADMIN_EMAIL, who is always named Admin. Every screen, a job's history too, shows a person's present name, wrapped or shortened if it's long.
- Someone has left while they're disabled, or while their role doesn't let them do their part in a job. That changes no job, and if they come back, the lists are as if they had never left.
- Once a performer has left, their waiting and accepted jobs for today or later are under "Needs your attention", and can only be canceled, unless they've begun. Those cards and each job's screen say so. If it's a manager who has left, every admin gets their list, with that manager named.
- A performer who is given another role can still read their own work, but can't change it.

Screens:
- On the board and the calendars, a waiting proposal names its manager. If the board is too wide for the screen, it says that the week goes on.
- The board offers "Find a performer" when it has more than eight. Once it's been used, the box stays until they leave that screen.
- While a form for a job or for own work waits for the server, it shows no verdict.
- A search ignores spaces at its ends. One of over 8,000 bytes is refused.
