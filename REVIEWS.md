# Reviews

## January 9, 2027
I found two small bugs, both on the page. I found no way past a limit or a day off, no wrong count or date, and nobody seeing or changing what isn't theirs.

### What I tried
- **The built server:** a stranger, another performer's ids, dates from the year 0 to 9999, extreme page numbers, look-alike names, and 120 Accepts, "Accept all" calls and entries racing for one performer's room. Also two admins demoting each other at once, a kill and a restart, and ADMIN_EMAIL set to a member's, an invited and a new address.
- **Chromium:** double clicks, double taps and a held Enter on Accept, half-typed and impossible dates for a series, the longest text at 320, 390 and 1,280 pixels, 34 performers on the board, and 720 proposals drawn and accepted. I also watched what one performer's page is sent while another adds own work, which is nothing.
- **Scenes:** midnight on an open screen, lost replies, a crash during "Accept all that fit", hidden and offline tabs, an answer while a manager edits, and whether text that's typed for one performer comes back in another's form.

### Bugs
In these, it's March 1, 2027. Luna is a performer with a limit of 14, and Mori is a manager.

**1. "Accept all that fit" isn't stopped by a change that's made while her last save is on its way.**
- **Input.** Luna has proposals of 2 points for March 4, 11 and 18. She presses Accept on the first, and the request is slow: `tab.set_network(:late_request(1s), only: "accept")`. In that second, Mori changes the second from 2 hours to 12. Once her Accept is through, she presses "Accept all that fit".
- **Right answer.** That press accepts nothing, and she's told of the change, as happens when Mori makes it just before her Accept. NOTES.md says that the next press is stopped "when someone else changes which proposals an open screen shows as fitting".
- **What it did.** It said "Accepted 2 jobs, 14 points", with no warning. If Mori instead adds a new job of 12 points in that second, it says "Accepted 3 jobs, 16 points". Both also happen if her phone is offline for ten seconds during the Accept. The new terms had been drawn by then, and the limit held, but nothing pointed them out.

**2. The board can go on hiding performers, by a search whose box has gone.**
- **Input.** There are nine performers. Mori types "Ben" in "Find a performer". An admin then disables one of the other eight.
- **Right answer.** The board either keeps the search in sight, or shows all eight. Otherwise it says that the agency has one performer.
- **What it did.** The search box vanished, and the board showed only Ben, with nothing to say that it was filtered or to clear it. It stayed so after "Later" and after a press on "Board", until a reload.

### For the owner to decide
I saw each of these. Most are gaps that README.md or NOTES.md names.
1. **A small job can shut out a large one.** With 1 point proposed for March 4 and 14 for March 5, both show as fitting, and "Accept all that fit" accepts only the 1. She's told afterward. This is the open question in NOTES.md.
2. **An accepted job that's now over the limit isn't under "Needs your attention".** Luna accepts 12 points for March 20, and lowers her limit to 4. Mori's list stays empty, so he finds out only by looking at that week. If all the open days of an overloaded stretch are days off, the board has no mark either, and only her chart does.
3. **One press erases a day off's note, with no question and no way back.** A Clear that arrives a second late also erases a newer note, written meanwhile on another device.
4. **Two screens still offer work to a performer who has left.** Her declined job under "Needs your attention" doesn't say that she has left, and offers Change and "Propose for Tue, Mar 9". That gets "That person isn't one of the agency's performers." Her calendar doesn't say so either, and offers "Propose a job".
5. **Two people can have names that look the same.** Beside "luna", an admin can save "Luna" with a zero-width space, as pasted text may have, or with a Cyrillic "а". A second admin who is added by ADMIN_EMAIL is "Admin" too.
6. **A change of time zone can reopen own work.** At 02:00 UTC on March 4, an entry for March 1 is fixed. Once an admin chooses America/Los_Angeles, it's offered for change again.
7. **Very large lists fail.** With 16,000 of the longest briefs waiting and not fitting, Mori's board says "Something went wrong", and the performer's own list of proposals gets 507 too. Both answered with 12,000. "Accept all that fit" gets 413 for 40,000 proposals. An account that has made 100,000 recent saves can't even lower its limit. No real agency should come near these.

### What's called proved
I planted four slips, and `stet prove` passed with all of them. README.md now says that these are only tested.
- A new mutation added an Accept by an admin to the history of a job that was already accepted.
- A new query told an admin how many entries of own work a performer has on a day.
- "Needs your attention" refused every manager.
- A job's card named the wrong person as its manager.

## January 9, 2027, second review
I looked where the review above didn't, and found three bugs, all on the page. In two, a performer answers a job that a manager has just changed, with no warning. The limit held throughout, and I found no lost data and no leak. The code hasn't changed since that review, so its two bugs stand.

### What I tried
- **The built server:** data from the release before own work, upgraded after a kill, and then going back to that release. Each data file cut short or removed, the folder reached through a link, and a second server on it. Invitations that are repeated, disabled or sent while the mail relay is down, odd addresses and zones, and 50 performers with 6,000 proposals and 16 open screens.
- **Chromium:** a change that arrives just before a press, a manager and an admin editing one job, and saving a job with odd text as it was. A demotion or the end of a session under an open screen or dialog, two people on one browser, and ten tabs. Reload and Back in a form, searching, sorting and paging the jobs, five other languages and device zones, and dark mode.
- **Scenes:** sending a form again after two minutes of lost replies, a late change of role, and an entry that becomes fixed while its form is open.
- **Not tried:** out/backup and the Dockerfile, since `stet deploy docker` needs a tool that wasn't installed.

### Bugs
I saw these in Chromium, on the built server. It's January 9, 2027. Luna is a performer with a limit of 14 and has her schedule open, and Mori is a manager.

**1. A change that swaps Accept and "Ask for…" doesn't stop her press, so she gives the opposite answer.**
- **Input.** The screen is 1,280 pixels wide. Luna has own work of 8 points on January 12.
  - (a) Mori has proposed 8 points for January 13, which doesn't fit. She points at the right end of "Ask for Fri, Jan 15". Mori changes the job to 14 points on January 29, with a new brief, and she clicks 0.3 seconds later.
  - (b) Mori has proposed 2 points for January 13, which fits. She points at Accept. Mori changes it to 8 points, and she clicks 0.3 seconds later.
- **Right answer.** Nothing is saved, and she's told that the job has changed, as she is if Mori changes (b) to 4 points. NOTES.md says that a performer "is only ever booked for the job that they read and accepted".
- **What it did.** The other button had taken the place under her pointer. In (a) she was booked for the 14 points and the new brief. In (b) the job was declined, with no message, and she can't undo that. Both happen after 1.5 seconds too. At 390 pixels, the click in (b) missed the new button.

**2. "Accept all that fit" takes a rewritten job with no warning, if the job didn't fit or the button wasn't there when it was rewritten.** Unlike bug 1 of the review above, this needs no slow save or close timing.
- **Input.** Mori has proposed 2 points for January 13, with the brief "Quiet chat". While her screen is open, he changes it to 12 points and "Scream".
  - (a) January 13 is a day off, and she has two other proposals of 2 points that fit. After his change, she clears the day off in her calendar, and presses "Accept all that fit".
  - (b) It's her only proposal, and it fits. After his change, Mori proposes 2 points for January 21. The button appears, and she presses it.
- **Right answer.** That press accepts nothing, and she's told of the change. That's what the card's own Accept does in (a), and what this button does if the day wasn't off. The rule is the one in bug 1. For (b), NOTES.md also says that the next press is stopped "when someone else changes which proposals an open screen shows as fitting".
- **What it did.** It said "Accepted 3 jobs, 16 points" in (a), and "Accepted 2 jobs, 14 points" in (b). The card had the new terms by then, but nothing stopped the press.

**3. The time zone search finds nothing if there's a space at either end.** This one is small.
- **Input.** Under People, an admin types "Tokyo " or "New York ", as a phone's keyboard does when it completes a word.
- **Right answer.** Asia/Tokyo or America/New_York. The field says "Find a city, such as Tokyo".
- **What it did.** It said "No matches".

### For the owner to decide
I saw each of these.
1. **"Ask for Sat, Mar 6" declines the job in one press, and doesn't say so.** There's no question or message, and the card just goes. If she then makes room on the first date, she can't accept until the manager proposes it again.
2. **Searching the zones for "GMT+9" or "+9" offers only Etc/GMT+9, which is nine hours *behind* UTC.** That's the zone's standard name, but it's 18 hours from Tokyo. When I chose it at 08:33 UTC on January 9, the agency's today became January 8. The screen never shows the time in the chosen zone.
3. **The diagram of five days gives no figure for own work on a day off.** With 12 points recorded on today's day off, a job of 4 for tomorrow shows "0", "Off" and "+4" over "16 of 14". The total is right, and the day has a bar.
4. **Inviting an address that's still invited replaces its name and role, with no warning.** Inviting it again is the only way to resend an invitation, and that form starts at Performer. So an invited admin became a performer, and an invitation for Cy to Bo's address took Bo off the list.
5. **A limit that was typed but never saved looks saved after a reload.** Luna types 6 over her 14, and reloads. "Your limit" shows 6 with no notice, while 14 still applies, as only the chart below says.
6. **The date that's offered has no year.** With every day off from January 9, 2027 to January 8, 2028, a job for "Sun, Jan 10" is offered "Sun, Jan 9". That's in 2028, but reads as the day before.
