# Room for the Voice

This is an assignment board for an agency of virtual performers. Several managers may hand one performer work at once, and the board keeps them from wearing out that performer's voice between them.

Each performer chooses how many effort points they can take in any three days in a row, which is called a *stretch*, and marks their days off. Managers propose dated jobs, and see which stretch a job would overload and the nearest date on which it would fit. Only the performer can accept a job, and only if it fits. Performers also add their own streams and practice, called *own work*. It counts just the same, but managers see only each day's total.

An hour scores 1 point for a chat stream, 2 for a game stream, 3 for a voice recording, 4 for a singing stream, 5 for a song recording and 6 for a live concert. A manager can add extra points for a job that's harder than usual. NOTES.md has the rest of the rules.

## Trying it
You need Stet, and Node 22.15 or later. Start the server with an admin's account:

    ADMIN_EMAIL=you@example.com ADMIN_PASSWORD=choose-a-long-one stet run

An admin can do all that a manager can, so this example needs just one more person. Its dates are in March 2027. If it's later than March 1 of that year, use next week's Wednesday and Thursday, and the points will be the same.

1. Open http://127.0.0.1:8080, and sign in with that address and password. Under People, press "Invite someone", and invite Luna, at luna@example.com, as a performer. A real agency also chooses its time zone on that screen.
2. The server prints her invitation's link in place of mailing it. Open the link in a private window, set a password, and sign in as Luna. Enter a limit of 14, and press "Save limit".
3. As the admin, go to Board and press "Propose a job". Choose Luna, the title "Karaoke", "Singing stream" and Wednesday, March 3, and leave the hours at 2. The form shows 8 effort points, and says "Fits, with 6 points to spare." Press "Send proposal".
4. The proposal appears on Luna's schedule. Press Accept there.
5. As the admin, propose "Single" in the same way, as a "Song recording" on Thursday, March 4. That's 10 points, so the three stretches around it come to 18, 18 and 10 of her 14. The form says "Overloads Tue 2 – Thu 4 by 4 points. The nearest date that fits is Sat, Mar 6." Send it anyway.
6. Luna has no Accept for this one. Press "Ask for Sat, Mar 6" in her window, and then "Propose for Sat, Mar 6" in the admin's.
7. Luna's proposal now says "Fits, with 4 points to spare." Press Accept. Both jobs are on her calendar, and Saturday has "Room for 4".

`stet test` runs the tests, which include this example, and `stet prove` proves the claims.

## What's proved
The brief's own rules are proved of the server, for every input.
- **Only a performer changes their own limit and days off, or accepts their own jobs.**
- **No job is accepted on a day off, or if it takes any stretch over the limit.** That counts own work, and the jobs accepted from every manager.
- **A proposal that fits can be accepted,** so long as it's for today or later and hasn't changed since its performer read it. They're booked for just the terms and points that their page sent back.
- **The stretches that are shown for a proposal have their true totals.** If it doesn't fit, the date that's offered is the nearest that does, from today to 365 days ahead. None is offered only if there is none.
- **Singing scores more than talking,** for the same hours and extra points.

The first two hold for every kind of save, including any that's added later, and are checked on every write too. So do these:
- Only managers and admins propose jobs, and only a job's manager or an admin changes or cancels it. A job can't be edited while it stays accepted.
- No job is deleted, and no step in its history is altered. Once an accepted job's day has begun, only its performer's withdrawal that day can change it.
- Only its performer changes own work, and none is added to a day after today that has no room for it.
- Only an admin sets a name or the time zone.

These are proved of the actions that there are now:
- Each action on a job, own work, a limit or days off succeeds when it should, and leaves the other jobs, own work, limits and days off alone. The exception is that marking days off removes own work if its box is ticked.
- "Accept all that fit" accepts only the proposals that the page listed, leaves none of them waiting that still has room, and counts them truly.
- "Waiting for your answer" and "Needs your attention" have exactly the jobs that they should, and a row of the board has each day's true points and room.
- A performer's schedule and jobs are looked up only for them, a manager or an admin. An entry of own work or a day off's note is opened only for its writer.

The last two are mostly proved of the functions that the server builds its replies from. That it calls those rightly, and sends nothing else, is only tested. All the proofs trust Stet's store and accounts, and say nothing of a call that panics or whose write fails. That each change to a job adds a step to its history is checked on every write, but isn't proved, and "Accept all that fit" relies on it to notice a change.

## What's only tested
- The page is only tested, including that a manager's change stops a performer's next press. Its one proof is that a job's own buttons for accepting and declining send what the page has recorded as read.
- Tests cover working out today in the agency's time zone, the wording of refusals, the order of lists, a performer's news, and which jobs a day on the board lists.
- Tests check that only admins manage accounts, that nobody joins without an invitation, and that no reply gives away another's work, note or email address. They don't cover how long a reply takes.
- Random weeks are compared with a plain model of the brief. Other tests make calls race, lose replies and crash the server.
- test/large_agency.py, which needs Python, runs the built server with 36,000 jobs and 121,212 entries of own work.

## Known limits
- A performer who has left is still offered work on their calendar and their declined jobs, though it's then refused.
- An accepted job that's now over the limit isn't under "Needs your attention".
- "Ask for…" declines a job in one press, and clearing a day off erases its note in one.
- Inviting an address that's still invited replaces its name and role. Two names can look alike.
- Searching the time zones for "GMT+9" finds one that's behind UTC, and a change of zone can reopen own work that was too old to change.
- The date that's offered has no year.
- Very large lists fail. With the longest briefs, a list of about 15,000 jobs that need attention outgrows a request's memory, and takes that manager's board with it. "Accept all that fit" is refused for over about 37,000 jobs.

## Finding your way
The server is in src/, and the page is in site/, where it starts in site/src/app.stet. AGENTS.md says what to keep to when you change them.
- src/state.stet has the saved data and lists its rules, which src/rules.stet spells out. src/access.stet says who may see and do what.
- A day's *load* is its accepted jobs, which are called *booked*, and its own work. src/loads.stet adds those up, src/schedule.stet has the arithmetic of the limit, and share/scoring.stet has the points.
- src/fit.stet works out how a job or own work fits, and src/fit_spec.stet says what that has to be.
- src/proposals.stet is what managers do with jobs, and src/answers.stet is what performers do. Both save by src/bookings.stet. src/own_work.stet is what performers do with own work, and saves by src/entries.stet.
- site/src/reading.stet keeps track of what a performer has read, and sends their answers.

The board and the lists of jobs and people are extra/data_table, and the dialogs, menus, tabs, toasts, tooltips and time zone picker are Stet's widgets. The four-week calendar is a plain grid, since its cells are days and it has no records to sort. On a phone the board scrolls sideways, and says so. It doesn't use the table's cards, since managers compare performers down a day's column. The board doesn't use extra/sortable: a day's jobs have no order, and moving one undoes an acceptance, which a slip of a drag shouldn't do. Stet has no part for charts here, so those are drawn by hand.

## Putting it online
Stet's pages are experimental.

For a hosting service, run `stet release --verify --target x86_64-linux-gnu` and then `stet deploy docker`, which adds a Dockerfile and out/backup. Ship everything in out/, and give it these settings. `stet doc DEPLOY BACKUPS` has the rest.
- HOST=0.0.0.0 serves other machines, and PORT is 8080 by default. HOSTS lists the names that people call it by, separated by commas, such as notes.example.com or a router's nas.lan or nas.fritz.box. The server refuses any other, apart from an address or a local name such as localhost.
- STET_BEHIND_PROXY=https says that a proxy in front of it handles TLS. With no proxy, as on a local network, set it to `none`. Passwords and cookies then travel unencrypted.
- DATA is the folder that it saves in, which has to be on a disk that lasts. After the first start, set DATA_THERE=1, so that it won't start empty if that disk is missing. Back it up with `out/backup --from FOLDER --to NEW_FOLDER`, and never with cp.
- ADMIN_EMAIL and ADMIN_PASSWORD add an admin. Use an address that's yours, since its mail can reset the password. If no admin can sign in, a new address adds another.
- SMTP is the mail relay's HOST:PORT, and SMTP_LOGIN is user:password@HOST if it needs a login. MAIL_FROM is the sender's address, and SITE_URL is where a mail's links lead.
- Any admin can demote or disable another.
