# Room for the Voice

An assignment board for a virtual performer agency. Each performer chooses how many effort points their voice can take in any three days in a row, and marks their days off. Managers propose streams, songs and recordings, and see as they type which stretch a job would overload and the nearest date on which it fits. Only the performer can accept, and only what fits, counting the work from every manager. One press accepts all the proposals that fit. Performers add their own streams and practice too, once or weekly. That counts just the same, and managers see only each day's total.

NOTES.md has the rules, and the questions that the brief left open.

## Starting it
    ADMIN_EMAIL=you@example.com ADMIN_PASSWORD=choose-a-long-one stet run

Open the address that it prints, and sign in. Under People, choose the agency's time zone and invite the performers and managers. `stet run` prints each invitation's link in place of mailing it. The server also starts with no settings, but then has no admin to invite anyone. It needs Node 22.15 or later.

    stet test      # the rules, and scenes that drive the real page and server
    stet prove     # the claims

## What's proved
The proofs are about the server, but for one: every button that accepts or declines a single job gets what it sends from the page's record of what the performer has read. That this record is right is only tested, as is the rest of the page. A *stretch* is any three days in a row, and a job's *terms* are its title, brief, date, kind, hours and extra points.

### Whatever is saved
These hold for every kind of save, including any that's added later. They're also checked on every write.
- No job is accepted that leaves one of its stretches over the performer's limit. That counts their own work, and the jobs accepted from every manager.
- Nobody has an accepted job on a day off.
- A day after today gains no points of own work if it's off, or if one of its stretches would then be over the limit. Nor is it marked off while it has own work.
- Only its performer adds, changes or removes own work, and not once its date is over two days past.
- Only a performer changes their own limit and days off, or answers their own jobs. A job is accepted only as it was proposed, and can't be edited while it stays accepted.
- Only a manager or an admin proposes a job, and only its own manager or an admin changes or cancels it.
- Each proposal and each entry of own work is scored by its kind, hours and extra points.
- No job is deleted or handed to someone else, or changed once it's canceled.
- No job is proposed or accepted for a day before today, and accepted work on such a day isn't changed.
- From the start of its day, the only change to an accepted job is its own performer's withdrawal that day.
- A step in a job's history is never edited or removed. It names who saved it and when, and agrees with the job's status, date and points at that time. That every change to a job gets a step of its own is checked on every write, but not proved. A step's note, and that no extra step is added, are only tested.
- Only an admin sets a name. Nobody is given one that another account has, ignoring capitals and spaces at its ends. The exception is an admin who is added by ADMIN_EMAIL, who starts as Admin.
- Only an admin chooses the time zone. A change of zone doesn't change which accepted work has begun or is done.

### What each action does
These hold for the actions that there are now. A new one needs claims of its own.

Jobs:
- Accept succeeds exactly when the job is the performer's own, is still waiting, has the terms that were sent and no step in its history since, isn't past or on a day off, and has room. It books them only for the terms and the score that were sent with the press.
- Declining, withdrawing, proposing, changing, moving and canceling each succeed whenever they should. Declining and withdrawing are refused, as Accept is, if the job has gained a step since it was read.
- A proposal or a change saves the terms that the manager sent. A change to any of them, even the brief alone, makes the job a proposal again. Saving it as it was keeps an acceptance, and canceling keeps its terms.
- None of these changes another job, a limit, a day off or own work.
- With the same hours and extra points, each kind that's marked as singing scores more than each that isn't.

"Accept all that fit", to which the page sends a list of jobs:
- It succeeds only for a performer, and only if every job on the list is their own, is waiting, isn't past, and has gained no step in its history since it was shown. If so, and they have a limit, it does succeed. That a job with no new step hasn't changed is only checked on every write.
- All that it does is accept jobs on the list. It changes none of their terms, no other job, and no limit, day off or own work.
- A job on the list goes on waiting only if it's on a day off or has no room. Which of two that compete gets the room is only tested.
- The number and the points that it reports to the page are those of the jobs that it accepted.

Own work:
- Adding an entry succeeds exactly when the performer has a limit, and its date is today or one of the two days before, or is up to 365 days ahead and has room.
- A change is judged the same way, without the old entry. It also succeeds if it keeps the date and adds no points.
- Each saves what was sent, and changes no other entry. Removing an entry succeeds whenever it should, and removes just that one.
- A weekly series is refused only if its dates are out of range, none of them has room, or the caller isn't a performer with a limit. Each date gets a true verdict, and the points are added on just the dates that fit.
- "Remove this and later ones" removes just that entry, and those of its series with a later date. That a series' entries are saved as one series is only tested.
- None of these changes a job, a limit or a day off.

Limits and days off:
- Setting a limit, and marking or clearing days off, each succeed whenever they should. The limit that's saved is the one that was sent, and the days that are marked or cleared are just those that were asked for.
- Marking days off never loses a note, unless that day is marked alone with a new one. When several are marked, the new note goes to each that had none. Clearing a day changes no other.
- Marking days off removes own work only if the box is ticked, and then just the performer's entries on those days after today. Clearing a day removes none.
- Setting a limit changes no job, day off or own work. Marking or clearing days changes no job or limit.

Names and the time zone:
- Renaming saves the name that was sent, for just that person. It's refused only if there's no such person, the name is taken, or their name has changed since the form was opened.
- A time zone is refused only if there's no such zone, or if it would change which accepted work has begun or is done.

### What people are shown
These hold whenever the server answers. That it does answer those who may ask, and the names that it puts on jobs and rows, are only tested.
- A job's screen and "Waiting for your answer" get the job's terms as they're saved. It's shown as Accepted or Done exactly when it's saved as accepted.
- "Waiting for your answer" has all of that performer's proposals for today or later, and no other job.
- Whether work fits, and the five days and three stretches around it, agree with what's saved. That's so for a proposal, and in the forms for a job, for own work and for a series. A form leaves out just the work that's being changed.
- For work that doesn't fit, the date that's offered is the nearest that does, from today to 365 days ahead, and the later of two that are equally near. None is offered only if there is none.
- The form for own work is told exactly when an entry can be saved whether or not it fits.

The rest are proved of the functions that the server builds its answers from. That it calls them rightly, and sends nothing else, is only tested.
- A row of the board or a calendar has each day's true points, total of own work and three-day totals. Its "Room for" is the largest job that has room. Which jobs and entries it lists, how they're marked, and which days show their room are only tested.
- "Needs your attention" has exactly the jobs that were turned down or never answered, the proposals that don't fit, and the waiting or accepted jobs for today or later whose performer has left. An accepted job isn't listed for being over the limit. It has them until a week after their date, for the job's manager, and for every admin while that manager has left. Its order, and that no job is there twice, are only tested.
- A performer's schedule, jobs and their histories are given out only to them, a manager or an admin.
- A day off's note and an entry of own work are opened only for their writer. That doesn't cover how many entries a day has, or which of them repeat. It's only tested that managers aren't told those.
- The list of jobs never reads a search, a filter or an order of over 8,000 bytes.

### What the proofs take on trust
They take the word of Stet's store and accounts, as for who is calling, that saves take turns, and that an edit is up to date. They say nothing of a call that panics or whose write fails, and "today" in them is whatever src/calendar.stet works out.

## What's only tested
- The page, including that a brief gets from the manager's form to the performer's screen, that the form's verdict is for what's now in it, and that the longest names stay on the screen.
- That a manager's change stops a performer's next press, and that nothing they do in that tab does (src/reading.tests). That a limit which isn't saved says so, and that the board hides nobody by a search that's out of sight. Each is played over random sessions.
- Working out today in the agency's time zone.
- The wording of refusals, with the stretch and the date that they name. That a job's screen knows when its performer has left. A performer's news, and the searchable list of jobs.
- That no reply tells a performer of another's work, anyone else of a day off's note, a manager or an admin of more than each day's total of own work, or anyone but an admin of an email address. Each is tested by playing a scene with and without the secret (src/access.tests). That doesn't cover how long a reply takes.
- That only admins manage accounts, and that nobody joins without an invitation.
- That calls which race end as if they had taken turns, in a few hundred orders (src/races.tests). Screens that are out of date, lost replies, crashes and restarts.
- That the whole server agrees with a plain model of the brief, over random weeks (src/model.tests).
- That the built server answers each list of jobs with 36,000 of them saved, all with the longest brief (test/large_agency.py, which needs Python). "Needs your attention" is sent whole. It's tested with 7,200 such jobs on one person's list, and at about 15,000 it outgrows a request's memory, which takes their board with it. The script accepts 720 such jobs in one call. Measured by hand, 30,000 jobs take 1.2 seconds, and a call for over about 37,000 is refused as too large. The script also fills a year with 121,212 entries of own work, which is about all that the highest limit allows, and marks it off in one call. That takes about 3 seconds, and other saves wait for it. The only limit on one account's calls is Stet's own, of 100,000 recent saves. There's no cap on the entries that it records for today and the two days before.

## Finding your way
- src/state.stet has the saved data and lists its rules, which src/rules.stet spells out. src/access.stet says who may see and do what.
- src/schedule.stet has the arithmetic of the limit, and share/scoring.stet the points for each kind of work.
- src/fit.stet works out what people are told about a job's fit, and src/fit_spec.stet says what that has to be.
- src/proposals.stet is what managers do, and src/answers.stet what performers do. src/own_work.stet is their own work, which src/entry.stet describes as it's saved.
- site/ is the page, which starts in site/src/app.stet. site/src/reading.stet keeps track of what a performer has read, and sends their answers.

The board and the lists of jobs and people are extra/data_table, and the dialogs, menus, tabs, toasts, tooltips and time zone picker are Stet's widgets. The four-week calendar is a plain grid, since its cells are days and it has no records to sort. On a phone the board scrolls sideways, and says so. It doesn't use the table's cards, since managers compare performers down a day's column. The board doesn't use extra/sortable: a day's jobs have no order, and moving one undoes an acceptance, which a slip of a drag shouldn't do. Stet has no part for charts here, so those are drawn by hand.

## Putting it online
Stet's pages are experimental.

For a hosting service, run `stet release --verify --target x86_64-linux-gnu` and then `stet deploy docker`, which adds a Dockerfile and out/backup. Ship everything in out/, and give it these settings. `stet doc DEPLOY BACKUPS` has the rest.
- HOST=0.0.0.0 serves other machines, and PORT is 8080 by default. HOSTS lists the names that people call it by, separated by commas, such as notes.example.com or a router's nas.lan or nas.fritz.box. The server refuses any other, apart from an address or a local name such as localhost.
- STET_BEHIND_PROXY=https says that a proxy in front of it handles TLS. With no proxy, as on a local network, set it to `none`. Passwords and cookies then travel unencrypted.
- DATA is the folder that it saves in, which has to be on a disk that lasts. After the first start, set DATA_THERE=1, so that it won't start empty if that disk is missing. Back it up with `out/backup --from FOLDER --to NEW_FOLDER`, and never with cp.
- ADMIN_EMAIL and ADMIN_PASSWORD add an admin. Use an address that's yours, since its mail can reset the password. If no admin can sign in, a new address adds another.
- SMTP is the mail relay's HOST:PORT, and SMTP_LOGIN is user:password@HOST if it needs a login. MAIL_FROM is the sender's address, and SITE_URL is where a mail's links lead.
- Any admin can demote or disable another.
