# Notes

## Rules that must always hold
README.md's limits say where the program is known to fall short of these.

1. Only check-ins spend my reserve. Photographs, drafts, replies and asking never use the money or
   the data kept for my check-ins, however the link's speed changes, and whoever booked the unit.
2. The keeper never buys more than my budget, or more than `reply_budget` for replies and asking,
   and never sends more than a link's data allowance.
3. Every call is charged in whole billing units, and at least its minimum, even if it drops or the
   keeper crashes.
4. A paid link with nothing left to send is closed before its next unit begins, and my dialer always
   gets its chance to put the line down by then.
5. I never pay an expensive link for a routine item, and I do for a deadline that needs it, if the
   money would finish it on calls like the latest ones.
6. Nothing leaves my outbox, or shows as delivered, until the desk has confirmed every byte.
7. A broken transfer resumes where it stopped.
8. A check-in that can't be sent never stops one that can.
9. A lost confirmation never puts off my next check-in.
10. Neither a reply nor work that will be late anyway ever costs me a check-in or a deadline that
    the keeper estimates it could meet.
11. A reply shows as received, at either end, only once it's whole and safe in my inbox, and it
    lands there once.
12. The keeper only dials just to ask on a cheap link, with `ask_every` set, and within one run
    never sooner than that after the last answered ask.

## Other rules
### What goes first, and on which link
- Check-ins go first, then items by deadline, and then routine drafts and photographs, oldest first.
  But an expensive link starts with the deadline that's paying for it, and nothing goes ahead of an
  urgent item, even a check-in that can wait, if that would leave it short of money or data.
- Routine items are paid for only on the cheapest cheap link that's working and can be afforded.
- A deadline is left to the cheapest link that would meet it, or else to the quickest. A dial that's
  under way for a later item doesn't count as paid for. An item that an expensive call should get
  through in time only leaves it for a link with time to spare.
- For a deadline or an urgent reply, a link whose calls have been failing gives way to one whose
  calls haven't. A deadline overlooks one failure if both would be late. A cheap link that has
  failed is still tried beside the expensive one, for a reply only if the money covers both.
- A link isn't counted on for a deadline unless the money covers the item and `hang_up_time`, even
  if the bill would be less, and the data covers its requests and responses too.
- Work that will be late anyway dials if the money can pay for all of it, but waits while that would
  leave too little for a deadline on another link. It also lets a later deadline pass if the money
  or the data wouldn't cover both, even if it then can't be finished. Work that no link can finish
  counts as late anyway, and goes behind all the deadlines that a link is counted on for.
- A deadline that another link will meet only passes late work on a cheap link that would be counted
  on if the late work weren't there.

### What's bought
- A call starts by buying its minimum, or enough units to outlast `hang_up_time` if that's more. A
  link isn't counted on unless the money left covers those.
- Check-ins spend the reserve before the rest of the budget. Each unit is put down to the item that
  made it necessary, so work that fills a check-in's call is free, and so is the reverse.
- The item that a unit was bought for goes on paying to its end, unless its deadline is put off, and
  does so again once the new deadline has needed a unit. A draft or a photograph also buys units on
  an open call, however far off its deadline, if that call has the money and the data to finish it
  and no later one on a working link would.
- A check-in or an urgent reply that the money can't finish buys nothing, even on a cheap link. Such
  a check-in fills paid time that no other item is paying for, after any check-in that can be
  finished, and after replies.
- A check-in is waiting behind a draft, a photograph or a reply while the desk has yet to answer for
  that on the call, even if it's since been canceled. That item or reply buys the next unit if it
  would in its own right. So does a reply, within `reply_budget`, if the check-in couldn't afford a
  new call, unless it's routine on an expensive link. Otherwise the check-in goes first on a new
  call, with no rest between them, even if that call's minimum costs more than the unit would have.
- An idle call stays open for the time that's already charged, in case more work comes. A unit
  that's booked but hasn't begun is given up as soon as nothing would pay for it, unless it's within
  100 ms. If the dialer is too slow for that, the unit is charged and goes unused.
- Whatever keeps a call for the units that a check-in booked buys them all at once. If it can't, the
  call ends. A reply doesn't keep a call for a unit that one of her items booked and no longer
  needs, but dials again.
- A dial is given up if its item is delivered, canceled or taken by another call meanwhile, or on an
  expensive link, if it's made routine or put off until it can wait. A reply's dial is given up if a
  cheaper link turns up, but goes on, at the replies' cost, if a check-in or a deadline needs it.
- The budget and the allowances don't renew. She tops them up by raising them in keeper.json.

### Links that fail
- After a failed call a link rests for 5 s, doubling up to 80 s. After calls that cost money and
  delivered nothing, it rests for 15 s, 1 min, 4 min, 16 min and then an hour at a time. If the call
  was only for a reply, it only rests from replies. Failures lapse ten minutes after the link's
  rest, unless two wasted money.
- After two calls fail with work to do, a link's speed is taken to be what they got through, over
  their time with dials and rests, until it has worked for a minute or ten have passed. Calls that
  got nothing through only count so on a cheap link, and only until it gets something through.
- A call that stalls or is garbled counts as dropped, whatever it was dialed for. One that drops
  with none of her items in flight is taken to have had the link's speed. An unanswered dial isn't a
  call, and a restart forgets them all. A slow call's speed counts even if it's the only one.
- A stuck call is given up once waiting would lose any link that could still be in time, allowing
  for `deadline_margin`. Its link then counts one failure, but doesn't rest. Work that will be late
  anyway doesn't end a call that another deadline is counting on.

### Check-ins
- The first check-in is due one interval after the keeper first runs. If the clock is set back to
  over a minute before the last one, another is due at once.
- Her check-in stays due when it was at queuing, even if another is delivered before it.
- Beside her own, an automatic check-in is only written once every link has been probed. A link
  that's resting still has its signal. One that isn't answering doesn't make it worth writing by
  itself. A dial that the keeper gave up for want of anything to send doesn't count as unanswered,
  and an answer or a restart clears the count.
- A check-in with the time and words of one that was delivered gets a number, as in ...Z-2.txt.

### Files and crashes
- A file with the name and contents of one that was delivered isn't sent again. A name can't have a
  line break, a tab or any other byte below a space.
- The desk replaces nothing in its inbox: a second story.txt becomes 2-story.txt.
- An item that arrives damaged twice, or can't be read, is set aside until it's queued again or the
  keeper restarts. An automatic check-in is also tried again in place of writing the next, unless
  its own file is damaged. Then it no longer counts as waiting.
- A call that a crash cuts off is charged all the units and data that were booked for it, even if it
  hadn't been answered. Until the keeper next runs, the commands take that call to be open, and say
  nothing of its link's shortages.
- If the ledger can't be written, the keeper hangs up and exits. It won't start on a ledger that's
  damaged anywhere but in its last line.
- A progress figure in the ledger that's above its item's size counts as nothing sent, and the
  desk's answer settles where it resumes. One that's negative or above 2^56 is a damaged line.

### Replies
- Queuing a reply again without `--urgent` makes it routine. The newsroom's RECEIVED is when the
  desk had the confirmation, and hers is when the reply was saved.
- A deadline can't wait once it would dial, and on an expensive call it then goes on to its end. A
  reply only passes work that's paying if every deadline on that link that can still be met can wait
  for all of it.
- A reply that buys nothing still passes work, or another reply, that would, if they all fit in the
  paid time with half as much again to spare. One that bought the latest units may use them.
- The 1,000 bytes that let an urgent reply pass are its whole size, and not what's left of it. The
  longer reply that it passes goes on paying for the call.
- What replies and asking leave each queued deadline and check-in is the money and the data for a
  new call, even if it's late, or its link has no signal or keeps dropping. If the money is that
  tight, the deadline goes first.
- A long list of replies comes a page at a time, urgent ones first. While work is paying, or an
  urgent reply is coming, each ask only brings one page. But a long urgent reply waits until all the
  urgent ones are listed.
- A reply that was whole when the keeper stopped lands at its next start, and is logged with no
  link.
- A damaged line of the newsroom's replies.jsonl is skipped, and that reply has to be queued again.
- A reply is also damaged twice if noise on the line spoils it twice at the same byte.
- If her disk fills while a reply is coming, what has come is thrown away, to leave the ledger room.

### Dialing to ask
- A link is passed over if it's resting, even just from replies, or lacks the data to ask and hear
  of one reply. After two failures in a row, it gives way to a cheap link with fewer.
- The keeper also waits for a call that's hanging up, or that another link is about to dial. The
  dial is given up if another call's ask is answered first, or if a deadline or a check-in comes to
  need its money or data.
- Any answer counts, even the desk's saying that it can't read its list, or one whose list is then
  cut off. A call that drops after that has failed, but hasn't wasted its money.
- A call whose first units run out with no answer, and nothing else through, rests the link from
  replies. But the ledger says `hung up`, and her deadlines still count on that link.
- Units that were booked only to outlast `hang_up_time` are kept until the answer and the first page
  of the list have come, and then given up if nothing would pay for them.
