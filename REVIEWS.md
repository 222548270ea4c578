# Reviews

## January 9, 2027
I found two small bugs, both on the page. I found no way past a limit or a day off, no wrong count or date, and nobody seeing or changing what isn't theirs.

### What I tried
- **The built server:** a stranger, another performer's ids, dates from the year 0 to 9999, extreme page numbers, look-alike names, and 120 Accepts, "Accept all" calls and entries racing for one performer's room. Also two admins demoting each other at once, a kill and a restart, and ADMIN_EMAIL set to a member's, an invited and a new address.
- **Chromium:** double clicks, double taps and a held Enter on Accept, half-typed and impossible dates for a series, the longest text at 320, 390 and 1,280 pixels, 34 performers on the board, and 720 proposals drawn and accepted. I also watched what one performer's page is sent while another adds own work, which is nothing.
- **Scenes:** midnight on an open screen, lost replies, a crash during "Accept all that fit", hidden and offline tabs, an answer while a manager edits, and whether text that's typed for one performer comes back in another's form.

### Bugs
In these, it's March 1, 2027. Luna is a performer with a limit of 14, and Mori is a manager.

**1. "Accept all that fit" isn't stopped by a change that's made while her last save is on its way.**
- **Input.** Luna has proposals of 2 points for March 4, 11 and 18. She presses Accept on the first, and the request is slow: `tab.set_network(:late_request(1s), only: "accept")`. In that second, Mori changes the second from 2 hours to 12. Once her Accept is through, she presses "Accept all that fit".
- **Right answer.** That press accepts nothing, and she's told of the change, as happens when Mori makes it just before her Accept. NOTES.md says that the next press is stopped "when someone else changes which proposals an open screen shows as fitting".
- **What it did.** It said "Accepted 2 jobs, 14 points", with no warning. If Mori instead adds a new job of 12 points in that second, it says "Accepted 3 jobs, 16 points". Both also happen if her phone is offline for ten seconds during the Accept. The new terms had been drawn by then, and the limit held, but nothing pointed them out.

**2. The board can go on hiding performers, by a search whose box has gone.**
- **Input.** There are nine performers. Mori types "Ben" in "Find a performer". An admin then disables one of the other eight.
- **Right answer.** The board either keeps the search in sight, or shows all eight. Otherwise it says that the agency has one performer.
- **What it did.** The search box vanished, and the board showed only Ben, with nothing to say that it was filtered or to clear it. It stayed so after "Later" and after a press on "Board", until a reload.

### For the owner to decide
I saw each of these. Most are gaps that README.md or NOTES.md names.
1. **A small job can shut out a large one.** With 1 point proposed for March 4 and 14 for March 5, both show as fitting, and "Accept all that fit" accepts only the 1. She's told afterward. This is the open question in NOTES.md.
2. **An accepted job that's now over the limit isn't under "Needs your attention".** Luna accepts 12 points for March 20, and lowers her limit to 4. Mori's list stays empty, so he finds out only by looking at that week. If all the open days of an overloaded stretch are days off, the board has no mark either, and only her chart does.
3. **One press erases a day off's note, with no question and no way back.** A Clear that arrives a second late also erases a newer note, written meanwhile on another device.
4. **Two screens still offer work to a performer who has left.** Her declined job under "Needs your attention" doesn't say that she has left, and offers Change and "Propose for Tue, Mar 9". That gets "That person isn't one of the agency's performers." Her calendar doesn't say so either, and offers "Propose a job".
5. **Two people can have names that look the same.** Beside "luna", an admin can save "Luna" with a zero-width space, as pasted text may have, or with a Cyrillic "а". A second admin who is added by ADMIN_EMAIL is "Admin" too.
6. **A change of time zone can reopen own work.** At 02:00 UTC on March 4, an entry for March 1 is fixed. Once an admin chooses America/Los_Angeles, it's offered for change again.
7. **Very large lists fail.** With 16,000 of the longest briefs waiting and not fitting, Mori's board says "Something went wrong", and the performer's own list of proposals gets 507 too. Both answered with 12,000. "Accept all that fit" gets 413 for 40,000 proposals. An account that has made 100,000 recent saves can't even lower its limit. No real agency should come near these.

### What's called proved
I planted four slips, and `stet prove` passed with all of them. README.md now says that these are only tested.
- A new mutation added an Accept by an admin to the history of a job that was already accepted.
- A new query told an admin how many entries of own work a performer has on a day.
- "Needs your attention" refused every manager.
- A job's card named the wrong person as its manager.
