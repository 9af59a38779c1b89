# Reviews
Bugs 1, 3, 6, 7 and 8 have since been fixed, and so has 11, apart from its case of six small drafts.
She is now also told when there's no money to ask. The other bugs and questions haven't been taken
up.

## 2027-01-08, at aa58406
I ran the built program and its real desk, through a dialer that limits the speed, adds delay, drops
calls and times them itself. The settings are demo/keeper.json's, and only the satellite has a
signal, unless a case says otherwise.

### Bugs, worst first
1. **A check-in that isn't due for hours stops an affordable deadline, with no warning.**
   - Input: `budget` 16.50, which leaves 1.50 outside the reserve. With `run` going, give
     `check-in fine`, and then `photo a.jpg --within 2m`, of 104,000 bytes. demo/dial shows it.
   - Right: one call for 1.50, in time, as the forecast says and as happens without the check-in.
     By NOTES.md, a deadline that needs an expensive link gets it (rule 5), and "nothing goes ahead
     of an urgent item if that would leave it short of money or data". The check-in has six hours,
     and 15.00 of its own.
   - Seen: it prints `by satellite it would take about 58s and cost 1.50`, dials nothing, and then
     logs `a.jpg is overdue`. A waiting automatic check-in does the same.
   - Data does it too. With the full budget and an `allowance_bytes` of 106,000, a check-in of 1,500
     letters stops a draft of 4,000 bytes `--within 2m`, though check-ins have their own 100,000.

2. **A routine draft on mobile takes the money of a deadline that the satellite is sending.**
   - Input: `budget` 18.00, and mobile's `allowance_bytes` 10,000. Queue a photograph of 220,000
     bytes `--within 3m`, and a routine draft of 4,000. The satellite runs at about its set speed,
     and mobile gets a signal 15 s after the start.
   - Right: the photograph is in time for 3.00, as it is without the draft. By NOTES.md, nothing
     goes ahead of an urgent item if that would leave it short of money.
   - Seen: mobile is dialed for the draft, for 0.05. The satellite then hangs up at 56 s. The
     photograph is overdue and stranded at 115,855 bytes, with 1.50 spent on it and 1.45 left.

3. **A photograph spends the check-ins' reserve.**
   - Input: `budget` 15.00, so all of it is reserved. The satellite runs at its set speed, with a
     round trip of 1 s. Check in `--within 0s`. At 55 s after CONNECT, check in `--within 0s` again,
     and queue a photograph of 30,000 bytes `--within 48h`.
   - Right: the second check-in is confirmed at 57 s, and the call ends there for 1.50, as it does
     without the photograph. SPEC.md says "Photographs never spend the money reserved for
     check-ins", and NOTES.md gives up a booked unit that hasn't begun if nothing would pay for it.
   - Seen: the call goes on to 76 s, and `Spent on check-ins` is 2.00. The fourth unit began after
     both check-ins were confirmed, and was used for the photograph.
   - On mobile, a routine photograph of 3,000,000 bytes does the same: 0.10 for 0.05. On a link that
     bills 0.03 by the second, it needs no timing. One check-in costs 0.03 alone, and 0.06 with a
     photograph of 6,000 bytes waiting `--within 48h`.

4. **With a round trip of over 4 s, a transfer crawls, and she pays for it.**
   - Input: a photograph of 100,000 bytes `--within 3m`. The link carries a steady 2,050 bytes a
     second, and loses nothing, but delays each direction by 2.1 s.
   - Right: about a minute, in time, for 2.00 at most. The bytes take 49 s, and the offer and the
     confirmation a round trip each.
   - Seen: a call of 5m36s for 8.50, and the deadline missed by 2m34s. A delay of 1.75 s took 1m39s
     and 2.50, and one of 1 s took 56 s and 1.50.

5. **If her folder is replaced during a run, the keeper runs on and sees nothing new.**
   - Input: mobile has a signal, and `check_in_every` is 80s. With `run` going, do
     `mv field old; cp -a old field`, as in restoring a backup. Then queue a draft `--within 20s`.
   - Right: it sends the draft, or stops and says why.
   - Seen: no dial and no line in the log, even when the deadline passed. It only stopped, saying
     that the ledger had changed, at its next automatic check-in. That can be 4.5 hours at the
     demo's interval.

### For the owner to decide
I saw each of these. README.md or NOTES.md names or allows them, but they could hurt her.
- **Should a call to ask stay to hear of what's waiting?** I added a free link with a `unit` of 1s
  and a round trip of 0.6 s. Six calls in a row were told that there was news, and hung up before
  the list came. Each counted as answered, so mobile was never tried, and an urgent warning never
  came or showed in `inbox`. Staying would have cost nothing.
- **Should she be told when asking stops?** With `reply_budget` spent, a warning waited, nothing was
  logged, and `links` still said `May dial every 5s to ask for replies: mobile`.
- **Should an item be begun on a link whose data can't finish it?** A video of 524 MB used all of
  mobile's 500 MB but the check-ins' part, with no warning. At a smaller scale, a photograph that
  would have fitted was stranded behind such a file. A routine photograph that fills a check-in's
  call can likewise leave no data for her next deadline.
- **Should a cheap link risk the money of a deadline that's under way?** Take bug 2 with mobile's
  full allowance and no draft. Mobile was dialed for the photograph itself, was slow, and dropped
  after 8 s. That 0.05 stranded the photograph in the same way.
- **Should two versions of a file keep their order?** A corrected draft with a deadline arrived as
  s.txt, and the older routine one as 2-s.txt, which looks like the later. A short urgent reply does
  the same to an older, longer one of its name.
- **Should a stuck check-in buy one unit if it can't afford a new call?** Behind a photograph, or a
  reply, on a link that slowed, it stayed unsent with 1.00 of the reserve left. She is told.
- **Should a deadline wait so long for a dial?** With a `deadline_margin` of 5s, a satellite that
  didn't answer held it for 48 s while a slower link was idle. It was 1m4s late.
- **Is it enough to warn of a freeze, or of a damaged last line?** A keeper frozen for 80 s let a
  photograph's call take 1.00 of the reserve. Cutting five bytes off the ledger then removed that
  charge, and `ledger` didn't say that a line was dropped.

### What held
- Five kills in mid-transfer, in both directions. Both files resumed and matched, and each call was
  charged. A second keeper on the folder was refused.
- Four editors and four queuers at once, with 100 files each way. 5,000 items took 28 s, and 524 MB
  each way took 13 s.
- Empty files, names of 255 bytes or with spaces at their ends, names and contents that look like
  the protocol, and deadlines in the years 0 and 9999.
- `ask_every` at 999ms, 1s and 292 years. Asking with a silent desk, unanswered dials, drops and a
  probe that hangs. Urgent replies of 1,000 and 1,001 bytes behind a map.
- A cut outbox file, a replaced ledger, a pipe given as a draft, and an inbox or outbox that's a
  link to somewhere outside the folder are all refused with a message.

## 2027-01-08, at 58a1641
The same code, so the bugs above stand. I looked at two links competing, links that slow or keep
dropping, lost confirmations, and a desk that fails. The dialer is of the same kind as above. The
settings are demo/keeper.json's, and **both links have a signal,** unless a case says otherwise.
Numbered rules are those of NOTES.md.

### Bugs, worst first
6. **Two expensive links are dialed and hung up in a loop, which is paid for and sends nothing.**
   - Input: remove mobile, and after the satellite list `{"name": "roaming", "dial_delay": "1s",
     "unit": "1s", "unit_price": 0.03, "bytes_per_second": 2000}`. With `run` going, give
     `check-in fine`, and then `draft d.txt --within 1m`, of 80,000 bytes. demo/dial shows it.
   - Right: it's delivered in time (rule 5). Without the check-in, one call does that.
   - Seen: each second, both links dial for the draft. Roaming connects, the satellite's dial is
     given up, and roaming hangs up too. After five minutes there had been 594 dials, 10.53 was
     spent, and neither item was delivered. 4,000 bytes `--within 10s` does the same.

7. **Four minutes of dropped calls spend most of her money on a photograph that could have waited.**
   - Input: only the satellite has a signal. For five minutes, each call drops 3 s after CONNECT.
     Queue a photograph of 1,000,000 bytes `--within 1h`, quoted at 13.00, and a draft of 6,000
     `--within 2m`.
   - Right: once the draft is through, the photograph waits, as it does on a steady link. It has an
     hour, and at 1.50 for about 6,000 bytes, no money of hers could finish it on such calls. By
     NOTES.md, "for a deadline, the money has to cover the item".
   - Seen: 21 calls for the photograph, 5 s apart, cost 31.50 and sent 122,710 bytes. When the link
     recovered, the rest needed 11.50 and only 10.50 was left, so it was stranded.
   - A slow link does it too. With `budget` 24.00 and the satellite at 200 bytes a second, queue
     200,000 bytes `--within 25m`, and check in `--within 0s`. After a minute at that speed, the
     photograph bought 7.50 of units, and was given up at 67,296 bytes.

8. **One lost confirmation nearly doubles the editors' wait for a check-in, unnoticed.**
   - Input: `check_in_every` 2m, and `deadline_margin` 5s. Give `check-in fine`. Mobile drops after
     the desk has saved it but before DONE gets back, and then has no signal.
   - Right: the editors get another within 2m, "the longest that the editors should wait". If DONE
     gets back, they wait 1m51s.
   - Seen: just before the interval ends, the satellite is dialed for the old check-in. That costs
     1.50, brings the editors nothing, and starts a new interval. They waited 3m39s, and the ledger
     says `met` for both. At the demo's interval, that would be nearly 12 hours.

9. **A link that connects but carries nothing stops every check-in.**
   - Input: `check_in_every` 1m, `deadline_margin` 5s, and the satellite's `allowance_bytes` and
     `check_in_bytes` both 2,000. Check in with 1,500 letters, for which only mobile has the data.
     Mobile prints CONNECT, but never reaches the desk, and either drops or stalls.
   - Right: an automatic check-in goes by satellite, as it does if mobile's dials go unanswered.
     Rule 9 is "A check-in that can't be sent never stops one that can."
   - Seen: in six intervals, none was written, and the satellite was never dialed.

10. **One file that the desk can't save blocks the files behind it, and makes a check-in late.**
    - Input: only mobile has a signal. The desk can't write a file of over 200,000 bytes (I set its
      RLIMIT_FSIZE). Queue routine photographs of 300,000 and then 20,000 bytes. After 100 s, check
      in `--within 1m`.
    - Right: the small photograph and the check-in go, since the link works and the desk can take
      them. Items that are damaged or unreadable, and replies that can't be saved, are set aside.
    - Seen: seven calls for the large one ended as `dropped`, and the small one was never begun.
      The check-in missed by 3m1s, while the link rested. By NOTES.md, such rests grow to an hour.
    - On the satellite alone, such a photograph with a deadline spent 6.00 in two minutes, and then
      a check-in `--within 0s` wasn't dialed in the 90 s that I waited.

11. **A deadline is missed on a slow mobile link while the satellite is idle.**
    - Input: mobile is sending a routine photograph of 5,000,000 bytes. After 20 s it slows to 1,100
      bytes a second. A second later, give `check-in help --within 1m`.
    - Right: it's in time (rule 5). The satellite, or a new mobile call, needs a few seconds.
    - Seen: it waited 2m10s behind the photograph, and missed by 1m10s. Nothing else was dialed. A
      draft of 4,000 bytes `--within 2m` missed by 14 s.
    - Small files do it too. With mobile at 150 bytes a second, six drafts of 4,000 bytes
      `--within 2m` took 28 s each, yet the satellite was only dialed with 14 s to go, and one
      missed by 19 s. Six of 4,200 bytes were all delivered in a minute.

12. **A paid satellite call stops sending, sits idle, and is then dialed again for the same file.**
    - Input: mobile runs at 150 bytes a second. Queue a draft of 48,000 bytes `--within 3m`.
    - Right: once the satellite is up, it finishes the draft in about 22 s of its paid minute, for
      1.50. SPEC.md has the keeper fill the minutes that it has bought.
    - Seen: the desk's copy stopped at 40,274 bytes, with over 30 s of paid time left. The satellite
      hung up, and was dialed 11 s later for 4 s of work. It cost 3.00, in each of two runs.

13. **The order of the links in keeper.json decides whether a needless satellite call is made.**
    - Input: list the satellite first, with a `dial_delay` of 30s. Mobile has `bytes_per_second`
      3,000 and `unit_price` 0.01, and `probe_every` is 2s. Queue a photograph of 100,000 bytes
      `--within 5m`. Mobile only gets its signal 3 s after the start.
    - Right: the satellite's dial is given up, and mobile delivers it at 38 s for 0.01, as it does
      when it's listed first. "A deadline is left to the cheapest link that would meet it."
    - Seen: the dial went on for 24 s while mobile was sending. The satellite then took the
      photograph over, and delivered it at 43 s, for 1.51 in all. With mobile listed first and a
      `unit` of 35s, the same happens.

### For the owner to decide
- **Should `desk` refuse a folder that's missing, or is hers?** With `newsrom` mistyped in the
  dialer, it made that folder. With `field`, it used her own inbox. Either way, a draft and a
  check-in showed as delivered and left her outbox. `reply` refuses both folders.
- **Should a forecast count the other deadlines?** With `budget` 18.00 and only the satellite, three
  photographs of 100,000 bytes were queued by one command, `--within 90s`. Each was quoted at 56s
  and 1.50, with no warning. The second was late, and there was no money for the third.
- **Should a check-in's call stay to ask?** On a free link with a `unit` of 1s and no `ask_every`,
  five check-ins made five calls, and none heard of an urgent warning.
- **Should queuing a reply again retry it?** A warning couldn't be read at the newsroom for 5 s, and
  was set aside. The editors queued it again during the same call, and it still didn't come.
- **Is being a little less late worth the satellite?** With 20 overdue photographs of 200,000 bytes,
  it was dialed for 1.50 and delivered none. Mobile delivered them all in 100 s, for 0.10.
- **Should a dial that's given up be followed by a rest?** For 100 photographs of 10,000 bytes
  `--within 5m`, the satellite was dialed and given up 88 times in 19 s. Mobile sent them in 44 s.
  With a `dial_delay` of 0s, it answered, and cost 1.50.
- **Should one slow minute commit a distant deadline?** With only the satellite, a check-in's call
  ran at a tenth of its speed for a minute. A photograph of 500,000 bytes `--within 1h` began to buy
  units, and went on after the link recovered, for 6.50. It could have waited for mobile.
- **Should she be told when a deadline is removed?** Queuing a file again without `--within`, as
  `photo *.jpg` would, makes it routine, and only prints `queued`.

### What held
- Sixty random runs of 140 s, with up to three links, bad conditions, replies and cancellations. No
  panic, damaged file, or overspent budget or allowance. The units matched the dialer's own count,
  apart from calls that ended within 10 ms of a unit's start. One run led to bug 6.
- Hidden, odd and non-UTF-8 names in both directions, a folder or a draft reached through a link, a
  dialer with a space in its path, and a torn last line of replies.jsonl.
- Canceling an item whose last bytes are in flight, and SIGHUP under `nohup`.
- Prices with three decimals, a setting given twice, and a time with no zone are refused.
