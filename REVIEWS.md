# Reviews

## 2027-01-08, at aa58406
I ran the built program and its real desk, through a dialer that limits the speed, adds delay, drops
calls and times them itself. The settings are demo/keeper.json's, and only the satellite has a
signal, unless a case says otherwise.

### Bugs, worst first
1. **A check-in that isn't due for hours stops an affordable deadline, with no warning.**
   - Input: `budget` 16.50, which leaves 1.50 outside the reserve. With `run` going, give
     `check-in fine`, and then `photo a.jpg --within 2m`, of 104,000 bytes. demo/dial shows it.
   - Right: one call for 1.50, in time, as the forecast says and as happens without the check-in.
     By NOTES.md, a deadline that needs an expensive link gets it (rule 5), and "nothing goes ahead
     of an urgent item if that would leave it short of money or data". The check-in has six hours,
     and 15.00 of its own.
   - Seen: it prints `by satellite it would take about 58s and cost 1.50`, dials nothing, and then
     logs `a.jpg is overdue`. A waiting automatic check-in does the same.
   - Data does it too. With the full budget and an `allowance_bytes` of 106,000, a check-in of 1,500
     letters stops a draft of 4,000 bytes `--within 2m`, though check-ins have their own 100,000.

2. **A routine draft on mobile takes the money of a deadline that the satellite is sending.**
   - Input: `budget` 18.00, and mobile's `allowance_bytes` 10,000. Queue a photograph of 220,000
     bytes `--within 3m`, and a routine draft of 4,000. The satellite runs at about its set speed,
     and mobile gets a signal 15 s after the start.
   - Right: the photograph is in time for 3.00, as it is without the draft. By NOTES.md, nothing
     goes ahead of an urgent item if that would leave it short of money.
   - Seen: mobile is dialed for the draft, for 0.05. The satellite then hangs up at 56 s. The
     photograph is overdue and stranded at 115,855 bytes, with 1.50 spent on it and 1.45 left.

3. **A photograph spends the check-ins' reserve.**
   - Input: `budget` 15.00, so all of it is reserved. The satellite runs at its set speed, with a
     round trip of 1 s. Check in `--within 0s`. At 55 s after CONNECT, check in `--within 0s` again,
     and queue a photograph of 30,000 bytes `--within 48h`.
   - Right: the second check-in is confirmed at 57 s, and the call ends there for 1.50, as it does
     without the photograph. SPEC.md says "Photographs never spend the money reserved for
     check-ins", and NOTES.md gives up a booked unit that hasn't begun if nothing would pay for it.
   - Seen: the call goes on to 76 s, and `Spent on check-ins` is 2.00. The fourth unit began after
     both check-ins were confirmed, and was used for the photograph.
   - On mobile, a routine photograph of 3,000,000 bytes does the same: 0.10 for 0.05. On a link that
     bills 0.03 by the second, it needs no timing. One check-in costs 0.03 alone, and 0.06 with a
     photograph of 6,000 bytes waiting `--within 48h`.

4. **With a round trip of over 4 s, a transfer crawls, and she pays for it.**
   - Input: a photograph of 100,000 bytes `--within 3m`. The link carries a steady 2,050 bytes a
     second, and loses nothing, but delays each direction by 2.1 s.
   - Right: about a minute, in time, for 2.00 at most. The bytes take 49 s, and the offer and the
     confirmation a round trip each.
   - Seen: a call of 5m36s for 8.50, and the deadline missed by 2m34s. A delay of 1.75 s took 1m39s
     and 2.50, and one of 1 s took 56 s and 1.50.

5. **If her folder is replaced during a run, the keeper runs on and sees nothing new.**
   - Input: mobile has a signal, and `check_in_every` is 80s. With `run` going, do
     `mv field old; cp -a old field`, as in restoring a backup. Then queue a draft `--within 20s`.
   - Right: it sends the draft, or stops and says why.
   - Seen: no dial and no line in the log, even when the deadline passed. It only stopped, saying
     that the ledger had changed, at its next automatic check-in. That can be 4.5 hours at the
     demo's interval.

### For the owner to decide
I saw each of these. README.md or NOTES.md names or allows them, but they could hurt her.
- **Should a call to ask stay to hear of what's waiting?** I added a free link with a `unit` of 1s
  and a round trip of 0.6 s. Six calls in a row were told that there was news, and hung up before
  the list came. Each counted as answered, so mobile was never tried, and an urgent warning never
  came or showed in `inbox`. Staying would have cost nothing.
- **Should she be told when asking stops?** With `reply_budget` spent, a warning waited, nothing was
  logged, and `links` still said `May dial every 5s to ask for replies: mobile`.
- **Should an item be begun on a link whose data can't finish it?** A video of 524 MB used all of
  mobile's 500 MB but the check-ins' part, with no warning. At a smaller scale, a photograph that
  would have fitted was stranded behind such a file. A routine photograph that fills a check-in's
  call can likewise leave no data for her next deadline.
- **Should a cheap link risk the money of a deadline that's under way?** Take bug 2 with mobile's
  full allowance and no draft. Mobile was dialed for the photograph itself, was slow, and dropped
  after 8 s. That 0.05 stranded the photograph in the same way.
- **Should two versions of a file keep their order?** A corrected draft with a deadline arrived as
  s.txt, and the older routine one as 2-s.txt, which looks like the later. A short urgent reply does
  the same to an older, longer one of its name.
- **Should a stuck check-in buy one unit if it can't afford a new call?** Behind a photograph, or a
  reply, on a link that slowed, it stayed unsent with 1.00 of the reserve left. She is told.
- **Should a deadline wait so long for a dial?** With a `deadline_margin` of 5s, a satellite that
  didn't answer held it for 48 s while a slower link was idle. It was 1m4s late.
- **Is it enough to warn of a freeze, or of a damaged last line?** A keeper frozen for 80 s let a
  photograph's call take 1.00 of the reserve. Cutting five bytes off the ledger then removed that
  charge, and `ledger` didn't say that a line was dropped.

### What held
- Five kills in mid-transfer, in both directions. Both files resumed and matched, and each call was
  charged. A second keeper on the folder was refused.
- Four editors and four queuers at once, with 100 files each way. 5,000 items took 28 s, and 524 MB
  each way took 13 s.
- Empty files, names of 255 bytes or with spaces at their ends, names and contents that look like
  the protocol, and deadlines in the years 0 and 9999.
- `ask_every` at 999ms, 1s and 292 years. Asking with a silent desk, unanswered dials, drops and a
  probe that hangs. Urgent replies of 1,000 and 1,001 bytes behind a map.
- A cut outbox file, a replaced ledger, a pipe given as a draft, and an inbox or outbox that's a
  link to somewhere outside the folder are all refused with a message.
