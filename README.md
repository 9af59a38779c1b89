# Field Link Budget Keeper
Keeps a correspondent in touch over patchy mobile and costly satellite links. It watches her outbox
and all her links at once, holds routine items for a cheap link, dials an expensive one for a
deadline or a check-in, and fills the time that it has bought with other work. Broken transfers
resume on any link, and a ledger shows what each call cost and what the newsroom has confirmed.
The same calls bring back her editors' replies.

## Try it
Build it with `stet build`. The demo's links are pretend, and its newsroom is a local folder.

    export KEEPER="$PWD/tmp/main" DEMO="$PWD/demo"
    cd "$(mktemp -d)" && mkdir field newsroom && cp "$DEMO/keeper.json" field
    echo "The bridge is open again." > story.txt
    head -c 300000 /dev/urandom > bridge.jpg
    echo "Who says so?" > query.txt && "$KEEPER" newsroom reply query.txt

    touch signal-satellite                         # there's no mobile signal
    "$KEEPER" field run --dialer "$DEMO/dial" &
    "$KEEPER" field photo bridge.jpg               # routine, so it waits
    "$KEEPER" field draft story.txt --within 2m    # this dials, and the photograph rides along
    sleep 10; kill $!; wait
    "$KEEPER" field ledger
    ls newsroom/inbox field/inbox

## Commands
Each begins with the folder that has keeper.json, or for the last three, with the newsroom's. They
work whether or not `run` is running.

| Command | What it does |
|-|-|
| `run --dialer PROGRAM` | Sends what's queued, and fetches replies. Ctrl-C, Ctrl-Z or SIGTERM hangs up and stops it |
| `draft FILE...`, `photo FILE...` | Queues copies of the files. `--within 45m` or `--by 2027-06-04T18:00:00Z` sets a deadline, and prints what it may cost. Queue a file again to change its deadline |
| `check-in MESSAGE` | Queues a check-in. It's due when the editors next expect one, unless you give it an earlier deadline |
| `cancel NAME` | Takes the items of that name out of the outbox |
| `outbox`, `links`, `ledger` | List what's waiting, the prices and the data left, and the costs and deliveries |
| `inbox` | Lists the replies that the keeper has heard of, and how much of each it has fetched |
| `desk` | At the newsroom, answers one call on standard input and output, and saves what arrives in the folder's inbox/ |
| `reply FILE... [--urgent]` | At the newsroom, queues copies of the files for her. Queue one again to change its priority |
| `replies` | At the newsroom, lists the replies, and when each was confirmed |

If no check-in is waiting in the last quarter of the interval, the keeper writes an automatic one.
It also does if a link with a signal has the money and the data for that, and no link with a signal
has them for any check-in that's waiting. Two automatic ones never wait, and yours stays queued
until it can go. A link whose last two dials went unanswered doesn't hold up the automatic one.
None of a check-in is sent on a link whose data can't finish it, even in paid time.
That's an estimate, so on a link far slower than its settings one can be begun and then left.

The interval runs from the last check-in's confirmation. But if the desk already had it, as after a
lost confirmation, or if it's over ten seconds since the desk said that it didn't, the keeper can't
know when it arrived. The interval then runs from when it was written, unless that would make the
next one due sooner than it already was.

If a link has no call open, and lacks the money or the data to send the rest of a check-in alone on
a new one, you're told so, signal or not: `sat has too little money left for NAME`, or `data` if
only that's short. `check-in` prints these lines for the new one, `outbox` for all, and `run` logs
each once.

A draft or a photograph that will be late anyway lets a later deadline pass, even in mid-transfer,
if that one can still be met and otherwise wouldn't be. Then it resumes, and is still paid for. If
both are lost, or the later is safe, the order stays, and check-ins still go first. **The keeper's
estimates decide:** the dial, three seconds for each item, and the bytes at the link's speed as
lately measured, or else as set, with no margin. If they're wrong, a deadline can still be missed.
A deadline also passes lost work on a cheap link if that meets it and spares an expensive call.

A draft or a photograph buys nothing on an expensive link unless the money would finish it on calls
like the latest ones. That's at the speed last measured, or **after two dropped calls,** on calls of
their average length and bytes, each with its minimum. It still fills paid time. It's judged afresh
**ten minutes** after the last drop or measurement, or as soon as a call outlasts both of those that
dropped. Check-ins try regardless.

An item whose deadline you put off still fills paid time, but buys another unit only if its new
deadline needs it: if it can't wait, or the money or the data wouldn't stretch to a later call.

A unit that a check-in booked and no longer needs is given up, unless something else buys it from
outside the reserve, or it's too late: in the last 100 ms, or if your dialer is slow to hang up.

If a link slows, a check-in can get stuck behind work that's already on its way. It never pays to
wait there: unless that work is worth the next unit itself, the keeper hangs up and dials again.

A check-in or a deadline that can't wait stops counting on a call once something that it's stuck
behind has gone unanswered for **ten seconds.** The keeper hangs up, and sends it on a new call. It
may dial both that link and another, in case the first is dead. It keeps the call if the money
wouldn't pay for a new one, or if it's expensive, no other link would do and the item is late
anyway.

## Replies
**Update the desk first.** An old desk ends the call when it's asked for replies, so routine work
wouldn't get through. **A newsroom folder's replies are for one correspondent,** and go to whichever
keeper asks, so give each her own folder.

The keeper asks what's waiting on every answered call, and every 20 seconds, as paid time and data
allow. It never buys another unit just to ask or confirm, and **without `ask_every`, even an urgent
reply waits for your next call.** Asking and fetching go after check-ins, and savable deadlines that
can't wait, and before your other work. Urgent replies of 1,000 bytes at most go first, even in
mid-transfer, then other urgent ones, then the rest, each oldest first. A broken one resumes on any
link. Once it's whole and checked, it's saved in your folder's inbox/, replacing nothing, and is
confirmed to the desk. One that's damaged twice, or can't be read or saved, is set aside until the
keeper restarts.

Any reply fills spare paid time for free. Within `reply_budget`, a routine one is also paid for as a
routine draft is. An urgent one buys units or dials at once, on the working link that would finish
it cheapest, if the money would finish it. A reply only passes work that would buy the next unit if
it would buy that unit instead, or is urgent and 1,000 bytes at most. It leaves queued deadlines the
money and data that they need, and a check-in never pays to wait behind it. Both directions count
against the allowance, and none of a reply is fetched on a link whose data can't finish it.

With `ask_every`, the keeper dials the cheapest cheap link that's working, just to ask, when the
desk hasn't answered an ask for that long, or at all since `run` started. It waits while any call is
open or being dialed. That buys just the units that a call starts with, **from `reply_budget`, so
set that too** unless the link is free. From there it's a call like any other. If it fails, the link
rests from replies and asking, but not from your items.

If a cheap link's first units cost more than is left of `reply_budget`, or for anything, `links`
says `mobile has too little money left to ask for replies`, and `run` logs that once, when the link
has no call open. That takes no account of what's queued, which can also keep a link from asking.

## Limits
- A check-in that's stuck behind work doesn't buy a unit, even if the money would pay for one more
  but not for a new call's minimum. It then waits for a cheaper link or a larger budget.
- A check-in never pays to wait behind a reply either. A reply that can't pay aims to be off the
  line by then, but can strand a check-in in the same way if the link suddenly slows.
- The ten seconds are for waiting behind something else. An item that's itself crawling has
  `patience` for each response, and otherwise only moves once the link's speed has been measured.
- Asking can use up `reply_budget`. Then only a free link is dialed to ask.
- A call to ask has its first units, less `hang_up_time`, to get its answer. With short units and no
  minimum, that can be a second, which may be too little to sign in.
- A deadline waits until the last safe moment for the link that it counts on. If that link doesn't
  answer, only `deadline_margin` is left for a slower one.
- Work can wait out those ten minutes, and miss its deadline, on a link that has already recovered.
  If the link hasn't, work that can't wait may buy two more calls each time to find that out.
- Only the keeper knows when a call's paid time ends. While it's frozen the call runs on, and the
  carrier's extra units can break into the reserve or pass either budget.
- Work that fills a call keeps no data for later deadlines, and can use all but `check_in_bytes`.
  Replies keep none for those that you have yet to queue.
- A damaged last line of the ledger is dropped, with any charge in it.

## Settings
[demo/keeper.json](demo/keeper.json) is a sample. Restart `run` after a change.

| Setting | Meaning |
|-|-|
| `budget`, `check_in_reserve` | The money for the whole assignment, and the part of it that only check-ins may spend |
| `reply_budget` (0) | The most that replies may cost in all, dials to ask and dropped calls included. It's spent from what's left for anything, and sets nothing aside |
| `ask_every` (never) | How long to go without an answered ask before dialing a cheap link to ask for replies. At least 1s. `links` names those that it may dial |
| `check_in_every` | The longest that the editors should wait between check-ins |
| `cheap_price_per_mb` | A link is cheap if a megabyte costs no more than this at its full speed |
| `deadline_margin` (5m) | How early an item should arrive. Half its sending time is allowed on top |
| `hang_up_time` (4s) | How long before a unit begins to start hanging up. The dialer is killed after three quarters of it |
| `probe_every` (10s) | How often to ask whether an idle link has a signal |
| `patience` (45s) | How long to wait for the desk's response, or for a dial that's overdue. It has to cover the desk's copying and checking your largest file |
| A link's `name`, `dial_delay`, `bytes_per_second` | What the dialer calls it, how long it takes to answer, and the speed at which it usually moves a file. Forecasts are only as true as that |
| Its `unit`, `unit_price`, `minimum_units` (1) | Its billing unit, the price of one, which may be 0, and its minimum charge. They're counted from the answer |
| Its `allowance_bytes` (no limit), `check_in_bytes` | The data that it may carry in all, and the part of that kept for check-ins. Unless you give a figure, which may be 0, that's a tenth, rounded down, and 100,000 at most. What ssh or PPP adds isn't counted, so leave room |

## The dialer
The keeper opens no connections itself. You supply a program, such as [demo/dial](demo/dial), that's
run in two ways:
- `PROGRAM probe LINK` exits with 0, within 10 s, if the link has a signal. It mustn't cost money.
- `PROGRAM call LINK` dials, and prints a line `CONNECT` at the moment that charging starts. Then it
  joins its input and output to the newsroom's `desk` command over that link, by ssh for example,
  which also does the signing in and the encryption. It hangs up at SIGTERM, and exits only once the
  line is down.

The charges are only as true as that. Stop the keeper before the computer sleeps. If the computer
or its disk freezes during a call, the hang-up is late.

Whenever the keeper ends a call, the dialer gets SIGTERM and three quarters of `hang_up_time`,
however much is unsent and even if it has stopped reading. Only then is it killed.

## How we know it works
These are **proved,** for every input. Each ends with what's only tested. The planner is the part
that chooses what each link sends, and its payer: the item, reply or ask that the call is kept for.
That the keeper sends what the planner chose is only tested. [REVIEWS.md](REVIEWS.md) has known bugs
in what isn't proved.

- **The budget.** No purchase of units takes the total past the budget. A call's first units are
  journaled before it's dialed, and each later one as it's bought. Closing a call that ended within
  its paid time takes nothing more. Only the bill for one that ran over can. The ledger refuses no
  purchase that the payer's money covers, though the planner may not ask for it. Reading the journal
  back after a crash is tested.
- **The reserve.** Each unit is put down to its payer when it's bought, which is `hang_up_time`
  before it begins. One for anything but a check-in leaves the whole reserve to check-ins, and one
  for a reply or an ask keeps within `reply_budget`. When a check-in pays, the planner picks a
  check-in to send, and the keeper never buys it another unit while it's stuck behind work or a
  reply. If a check-in bought a call's latest units, and one can still be given up, the keeper only
  decides to keep the call if a check-in is paying, or the new payer has bought units from them
  within its own money. That it buys all of those and no others, and dialing again for a check-in
  that was stuck, are tested.
- **Whole units.** When the keeper sees an answered call end, it bills the fewest whole units that
  cover it and its minimum, whether it was hung up or dropped. It bills none for a dial that it sees
  go unanswered. The totals are the sum of the calls. Spotting the dialer's CONNECT and its exit is
  tested. So is charging a call that a crash cut off, which pays for all that it had bought.
- **Hanging up.** The keeper always plans to look at an answered call while there's still
  `hang_up_time` left of what's paid for. At that point it buys just enough to go on if an item or a
  reply is paying and the money allows, and otherwise hangs up. With no payer, it decides to end the
  call at once if a unit that it has bought is still more than 100 ms away. Her items only pay for a
  link that has one of them to send, and none that was delivered is still waiting. That a reply only
  pays while there's one to fetch, that the keeper wakes when it means to, that it acts on that
  early ending, and that the dialer gets its signal and its time, are tested.
- **Routine items.** An expensive link is only dialed, or given another unit, for a check-in, an
  item with a deadline or an urgent reply, and the planner never asks for its dial to go on for
  anything else. Giving that dial up, which links count as cheap, and sending routine items on them,
  are tested.
- **Deadlines and check-ins.**
  - Once an item can't wait, the planner gives it a link, provided that a working link has the money
    and the data for it and for all the check-ins and deadlines ahead of it. **For a draft or a
    photograph, all of those have to fit outside what's kept for check-ins,** and on an expensive
    link, the money has to finish it on calls like the latest ones. That a check-in which can wait
    needn't fit too is only tested.
  - If that link would send them all in time, by the estimates, the item gets a link that would be
    in time for it alone.
  - Its link gets a payer, unless it's being dialed for something else, a check-in is stuck on it,
    or lost work comes first on it while another link has work that can be in time.
  - Apart from the payer, no item goes ahead of a link's first urgent one, unless that one's money
    and data would cover both, or it's lost and has to yield. **Another link can still spend its
    money.**
  - The planner is given the ledger's money and data for her items. When the keeper considers an
    idle link, it dials if there's a payer whose money can start the call.
  - In the last quarter of the interval the keeper writes a check-in, unless one is waiting or it
    wrote one within a quarter. Once it has run, her own is saved with a deadline within the current
    interval.
  - Considering each link in good time, its signal, speed, failures, rests and bytes in flight, the
    order of the items, when the next check-in is due, choosing the cheapest link and really
    arriving in time are tested. So are buying no more for a deadline that's put off, judging the
    latest calls, buying nothing for work that they wouldn't finish, giving up a stuck call, and
    that two links don't keep trading an item.
- **Lost confirmations.** A check-in that's recorded as possibly having arrived earlier never moves
  the start of the interval back, or past the time when it was written. Telling which those are, and
  sending the next in time, are tested.
- **Long check-ins.** The planner never picks a check-in for a link whose data, by its estimate,
  wouldn't cover the rest of it. The keeper only writes an automatic one after a search of the
  outbox has found none. That search, writing one while hers can't go, buying nothing for one that
  the money can't finish, and the warnings are tested.
- **Lost deadlines.** Work is lost if the planner expects it to be late anyway. It never counts a
  check-in as lost, nor work that a link with the data and the money, even on calls like its latest,
  would deliver in time, with half its sending time to spare. Once it has found that a later
  deadline has to pass on a link, it picks none of the lost work before that one for the link.
  Adding up what's ahead of an item without the lost work, finding which have to pass, and when lost
  work has to leave its money to another link, are tested.
- **Allowances.** Every request, including those about replies, is counted with the longest response
  that the desk can give, and those bytes are booked in the journal before it's sent. No request
  takes a link's total, over all its calls, past the allowance, and none for work or replies takes
  it into the part that's kept for check-ins. That part is your figure, or else a tenth and 100,000
  at most. Closing a call keeps the total. Carrying it from one run to the next is tested.
- **Resuming.** An item goes on from the byte that the desk answers its offer with. Until it's next
  offered, it never goes back, and only skips what the desk says that it has. Each chunk is sent
  with the bytes that were read for it. The desk adds bytes only at their own offset, and asks for
  the rest from the end of what it has synced. A progress figure above an item's size counts as
  nothing sent. Reading the outbox's files, and the lines' wording and parsing, are tested.
- **Deliveries.** The running keeper only records a delivery after the desk's DONE for that item's
  id, and only removes an item whose delivery is recorded. The desk only says DONE, or puts an item
  in the inbox, once it has a receipt, and only writes one after its checksum has matched. Hashing
  the right file, never replacing one in the inbox, and surviving kills, power cuts and failing
  disks are tested.
- **Replies' turn.** The planner gives replies none of a call while a check-in is paying for it, or
  a check-in or a savable deadline needs that link at once, and doesn't change who pays for those.
  The exception is an item that a cheap link's call was bought for. It never picks a reply whose
  remaining bytes are more than the link's data outside `check_in_bytes`. Its step for choosing
  among the replies that a call could fetch never picks a longer one over an urgent one of 1,000
  bytes at most. That exception, giving the planner the right sizes, finding those replies, acting
  on that step's choice, the rest of their order, which pays, its link, asking every 20 seconds, and
  leaving later deadlines their time, money and data are tested.
- **Dialing to ask.** The keeper only dials just to ask with `ask_every` set, on a cheap link, while
  no link has a call, and at least `ask_every` after the last answer that it has noted in this run.
  It never buys such a call another unit just to ask. Spotting the desk's answer and keeping its
  time, dialing when an ask is due, choosing the link, buying only a call's first units, resting the
  link, and leaving queued items their money and data are tested.
- **Receiving.** The keeper only records a reply as received on its checker's word, which is only
  given once the code that the desk also uses has said DONE for it. It only owes the desk a
  confirmation for one that's recorded, and the desk only records one when it's told of that id.
  Hearing of, saving and recording a reply change no charge or delivery, and don't move the last
  contact. Passing the checker's word between tasks, sending just the confirmations that are owed,
  resuming, landing once through crashes, and setting a reply aside are tested.

Most of the tests run the real keeper and desk against simulated carriers that work out their own
bills. The scripts in test/ use real processes, signals and large files. It hasn't been tried with a
real modem.

**Checked at run time:** the settings, the form of the journal's lines, each item's checksum, and
indexes and overflow. Nothing proves that the keeper never panics, and most claims are about calls
that return.

## Where things are
| In src/ | What it has |
|-|-|
| tariff, ledger, meter | The money: billing units, the budget, and when to hang up |
| planner, backlog, check_ins | What to send, when, and on which link |
| reply_planner, incoming | The same for replies |
| keeper, calls, line, call, dialer, notices | The running loop, and each link's state and child processes |
| fetching, checker | A reply's way to her inbox |
| call_rules, planner_rules, planner_lemmas | The terms and steps of the proofs about calls and deadlines |
| wire, transfer, desk | The protocol and its two ends |
| reply_wire, fetcher, mailbag | The same for replies |
| item, reply, outbox, inbox, history, journal, books | What's saved |
| main, commands, config, report, words | The command line, the settings and the tables |
