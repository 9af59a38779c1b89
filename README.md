# Field Link Budget Keeper
The keeper is for a correspondent who is far from reliable internet, with a patchy mobile link, a
costly satellite link and editors who expect to hear from her. You queue your drafts, photographs
and check-ins, and it decides when a call is worth its price. It holds routine items for a cheap
link, dials an expensive one for a deadline or a check-in, and fills the time that it has bought
with other work. A broken transfer resumes on any link, and the same calls bring back your editors'
replies. A ledger shows what each call cost and what the newsroom has confirmed.

## Try it
Run this in the project's folder. The demo's links are pretend, and its newsroom is a local folder.

    stet build
    export KEEPER="$PWD/tmp/main" DEMO="$PWD/demo"
    cd "$(mktemp -d)" && mkdir field newsroom && cp "$DEMO/keeper.json" field
    echo "The bridge is open again." > story.txt
    head -c 300000 /dev/urandom > bridge.jpg
    echo "Who says so?" > query.txt && "$KEEPER" newsroom reply query.txt

    touch signal-satellite                         # there's no mobile signal
    "$KEEPER" field run --dialer "$DEMO/dial" &
    "$KEEPER" field photo bridge.jpg               # routine, so it waits
    "$KEEPER" field draft story.txt --within 2m    # this dials, and the photograph rides along
    sleep 10; kill $!; wait
    "$KEEPER" field ledger
    ls newsroom/inbox field/inbox

The ledger shows one satellite call, for 1.50. The story and the photograph are at the newsroom, and
the editors' query is in your inbox.

## Set it up
You need a folder with your settings in it, and a dialer for your links. The newsroom needs the same
program and a folder of its own for you. Then you leave `run` going, and queue things as you work.

### The settings
Write these in your folder's keeper.json, starting from [demo/keeper.json](demo/keeper.json). The
defaults are in brackets. Restart `run` after a change.

| Setting | Meaning |
|-|-|
| `budget`, `check_in_reserve` | The money for the whole assignment, and the part of it that only check-ins may spend |
| `reply_budget` (0) | The most that replies may cost in all, dials to ask and dropped calls included. It's spent from what's left for anything, and sets nothing aside |
| `ask_every` (never) | How long to go without an answered ask before dialing a cheap link to ask for replies. At least 1s. `links` names those that it may dial |
| `check_in_every` | The longest that the editors should wait between check-ins |
| `cheap_price_per_mb` | A link is cheap if a megabyte costs no more than this at its full speed. Any other link is expensive |
| `deadline_margin` (5m) | How early an item should arrive. Half its sending time is allowed on top |
| `hang_up_time` (4s) | How long before a unit begins to start hanging up, or else to buy that unit |
| `probe_every` (10s) | How often to ask whether an idle link has a signal |
| `patience` (45s) | How long to wait for the desk's response, or for a dial that's overdue. It has to cover the desk's copying and checking your largest file |
| A link's `name`, `dial_delay`, `bytes_per_second` | What the dialer calls it, how long it takes to answer, and the speed at which it usually moves a file. Forecasts are only as true as that |
| Its `unit`, `unit_price`, `minimum_units` (1) | Its billing unit, the price of one, which may be 0, and its minimum charge. They're counted from the answer |
| Its `allowance_bytes` (no limit), `check_in_bytes` | The data that it may carry in all, in both directions, and the part of that kept for check-ins. Unless you give a figure, which may be 0, that's a tenth, rounded down, and 100,000 at most. What ssh or PPP adds isn't counted, so leave room |

### The dialer
The keeper opens no connections itself. You supply a program, such as [demo/dial](demo/dial), that
it runs in two ways:
- `PROGRAM probe LINK` exits with 0, within 10 s, if the link has a signal. It mustn't cost money.
- `PROGRAM call LINK` dials, and prints a line `CONNECT` at the moment that charging starts. Then it
  joins its input and output to the newsroom's `desk` command over that link, by ssh for example,
  which also does the signing in and the encryption. It hangs up at SIGTERM, and exits only once the
  line is down.

**Check the folder that your dialer gives `desk`.** It accepts a mistyped folder, or your own, and
items then show as delivered that no editor has. Send a draft, and ask an editor if it came.

The ledger counts a call from CONNECT until the dialer exits, so its charges are only as true as
those. Whenever the keeper ends a call, the dialer gets SIGTERM and three quarters of
`hang_up_time`, however much is unsent and even if it has stopped reading. Only then is it killed.
Stop the keeper before the computer sleeps.

## Commands
Each command begins with your folder, or for the last three, with the newsroom's. They work whether
or not `run` is running.

| Command | What it does |
|-|-|
| `run --dialer PROGRAM` | Sends what's queued, and fetches replies. Ctrl-C, Ctrl-Z or SIGTERM hangs up and stops it |
| `draft FILE...`, `photo FILE...` | Queues copies of the files. `--within 45m` or `--by 2027-06-04T18:00:00Z` sets a deadline, and prints what it may cost. Without one they're routine. Queue a file again to change its deadline |
| `check-in MESSAGE` | Queues a check-in. It's due when the editors next expect one, unless you give it an earlier deadline |
| `cancel NAME` | Takes the items of that name out of the outbox |
| `outbox`, `links`, `ledger` | List what's waiting, the prices and the data left, and the costs and deliveries |
| `inbox` | Lists the replies that the keeper has heard of, and how much of each it has fetched |
| `desk` | At the newsroom, answers one call on standard input and output, and saves what arrives in the folder's inbox/ |
| `reply FILE... [--urgent]` | At the newsroom, queues copies of the files for you. An editor queues one again to change its priority |
| `replies` | At the newsroom, lists the replies, and when each was confirmed |

## How it decides
### Deadlines
A deadline waits as long as it safely can before it dials an expensive link, since a cheap one may
yet turn up. If you put it off, the item still fills paid time. It only buys another unit if it
can't wait, or if the money or the data wouldn't stretch to a later call.

A draft or a photograph that will be late anyway lets a later deadline pass, even in mid-transfer,
if that one can still be met and otherwise wouldn't be. On a cheap link, it also does if that meets
the later deadline and spares an expensive call. Then it resumes, and is still paid for. **The
keeper's estimates decide.** They count the dial, three seconds for each item, and the bytes at the
link's speed as lately measured, or else as set, with no margin. If they're wrong, a deadline can
still be missed.

A draft or a photograph buys nothing on an expensive link unless the money would finish it on calls
like the latest ones. The keeper goes by the speed that it last measured, or after two dropped
calls, by their average length and bytes, each with its minimum. It judges afresh ten minutes after
the last drop or measurement, or as soon as a call outlasts both drops. Meanwhile the item still
fills paid time, and check-ins try regardless.

A call is **stuck** once something ahead of a check-in or a deadline has gone unanswered for ten
seconds. If that item can't wait, the keeper hangs up and sends it on a new call. It may dial both
that link and another, in case the first is dead. It keeps the call if the money wouldn't pay for a
new one, or if the call is expensive, no other link would do and the item is late anyway.

### Check-ins
If no check-in is waiting in the last quarter of the interval, the keeper writes an automatic one,
which says that it doesn't show that you are well. It also does if a link with a signal has the
money and the data for that, and no such link has them for one that's waiting. A link whose last two
dials went unanswered doesn't hold it up. Two automatic ones never wait, and yours stays queued
until it can go.

The interval runs from the last check-in's confirmation. But the keeper can't know when it arrived
if the desk already had it, as after a lost confirmation, or if it's over ten seconds since the desk
said that it didn't. The interval then runs from when it was written, unless that would make the
next one due sooner than it already was.

None of a check-in is sent on a link whose data can't finish it, even in paid time. That's an
estimate, so on a link far slower than its settings one can be begun and then left. If a link has no
call open, and lacks the money or the data to send the rest of a check-in alone on a new one, you're
told so, signal or not. The line is `sat has too little money left for NAME`, or `data` if only
that's short. `check-in` prints it for the new one, `outbox` for all, and `run` logs each once.

A check-in never pays to wait behind work or a reply that's already on its way. Unless that is worth
the next unit itself, the keeper hangs up and dials again. A unit that a check-in booked and no
longer needs is given up, unless something else buys it from outside the reserve.

### Replies
**Update the desk first.** An old desk ends the call when it's asked for replies, so routine work
wouldn't get through. **A newsroom folder's replies are for one correspondent,** since they go to
whichever keeper asks.

The keeper asks what's waiting on every answered call, and every 20 seconds, as paid time and data
allow. It never buys another unit just to ask or confirm, and **without `ask_every`, even an urgent
reply waits for your next call.** Asking and fetching go after check-ins, and after deadlines that
can be met but can't wait. They go before your other work. Urgent replies of 1,000 bytes at most go
first, even in mid-transfer, then other urgent ones, then the rest, each oldest first. Once a reply
is whole and checked, it's saved in your folder's inbox/, replacing nothing, and is confirmed to the
desk. One that's damaged twice, or can't be read or saved, is set aside until the keeper restarts.

Any reply fills spare paid time for free. Within `reply_budget`, a routine one is also paid for as a
routine draft is. An urgent one buys units or dials at once, on the working link that would finish
it cheapest, if the money would finish it. A reply only passes work that would buy the next unit if
it would buy that unit instead, or is urgent and 1,000 bytes at most. It leaves queued deadlines the
money and data that they need, and none of it is fetched on a link whose data can't finish it.

With `ask_every`, the keeper dials the cheapest cheap link that's working, just to ask, when the
desk hasn't answered an ask for that long, or at all since `run` started. It waits while any call is
open or being dialed. That buys just the units that a call starts with, **from `reply_budget`, so
set that too** unless the link is free. From there it's a call like any other. If it fails, the link
rests from replies and asking, but not from your items.

Asking can use up `reply_budget`. If a cheap link's first units cost more than is left of that, or
for anything, `links` says `mobile has too little money left to ask for replies`, and `run` logs it
once, when the link has no call open. That takes no account of what's queued, which can also keep a
link from asking.

## Limits
The worst come first.
- **`desk` accepts a mistyped folder, or yours,** so items can show as delivered that no editor has.
- **Check-ins can be held up.** A link that connects but carries nothing can hold up automatic ones.
  A file that the desk can't save blocks the files behind it, and delays check-ins.
- **A round trip of over about 3 s makes a transfer crawl,** and cost more.
- **A cheap call can take the last money of a deadline** that's under way on another link.
- **The satellite can be paid for needlessly.** A large batch with a close deadline can buy a call
  that it didn't need. With the demo's settings, 40 photographs of 100,000 bytes `--within 5m` cost
  1.60, though mobile delivered them all in 101 s. A batch that's already late can do the same. A
  dial can also go on after a cheap link has turned up, depending on the links' order in
  keeper.json, and beside a slow cheap link, a paid call can sit idle and then be dialed again. One
  slow minute can make a distant deadline start paying, and it then pays to its end.
- **If your folder is replaced during a run,** as in restoring a backup, the keeper sees nothing new
  and says nothing until it next writes to the ledger. Restart it.
- **A slow link can make things late while another is idle.** A check-in or other item that's
  crawling by itself stays on its call, since a slow sign-in would look the same. It has `patience`
  for each response, and otherwise only moves once the link's speed has been measured. Drafts of
  about 4,000 bytes or less can be too small to measure it by, so a run of them can be late too.
- **Two expensive calls that get nothing through hold a deadline back for ten minutes,** even a
  short draft's, and even if the link has recovered. Other dropped or slow calls can too. If it
  hasn't recovered, work that can't wait may buy two more calls each time to find that out.
- **A deadline waits until the last safe moment** for the link that it counts on. If that link
  doesn't answer, only `deadline_margin` is left for a slower one.
- **A check-in can be stranded with money left.** If it's waiting behind work, or behind a reply on
  a link that suddenly slows, it doesn't buy a unit, even if the money would pay for one more but
  not for a new call's minimum. It then waits for a cheaper link or a larger budget.
- **Charges can run over, or be lost.** While the computer or its disk is frozen, a call runs on,
  and its extra units can break into the reserve or pass either budget. A damaged last line of the
  ledger is dropped without a word, with any charge in it.
- **Work can use up a link's data,** all but `check_in_bytes`, with no warning. A routine item is
  begun even if the data can't finish it, and work that fills a call keeps none for later deadlines.
  Replies keep none for those that you have yet to queue.
- **A call can end before it hears of an urgent reply.** It has only its paid time, less
  `hang_up_time`. With short units and no minimum that can be a second, even on a free link or a
  call that's just to ask, which may be too little to sign in or to get the list.
- **Queuing can mislead.** A forecast ignores your other deadlines. Queuing a file again with no
  deadline makes it routine, and only prints `queued`. A corrected file or reply can overtake the
  older one, which then arrives as 2-NAME and looks like the later. Queuing a reply again doesn't
  retry one that was set aside.
- **A dial that's given up has no rest,** so a link can be dialed and given up several times, free.

## What's proved, and what's only tested
A proof holds for every input, and a test for those that it tries. Many of these proofs are about
what the keeper decides, by its own estimates. That it then sends what it decided on is only tested.

- **Your budget.** It's proved that the keeper never buys a unit that takes the total past your
  budget. It records a call's first units before it dials, and each later one as it's bought. A call
  that ends within its paid time costs nothing more, but one that runs over can. Reading the ledger
  back after a crash is only tested.
- **Your reserve.** It's proved that a unit bought for anything but a check-in leaves the whole
  reserve, and that one bought for a reply or to ask keeps within `reply_budget`. A check-in never
  buys another unit while it's waiting behind work or a reply. If check-ins have booked a unit that
  can still be given up, the keeper only decides to keep the call for a check-in, or for something
  that has bought units from them with its own money. That it buys just the right ones, and that it
  dials again for a check-in that was waiting, are only tested.
- **Whole units.** It's proved that when the keeper sees an answered call end, hung up or dropped,
  it charges the fewest whole units that cover the call and its minimum. It charges nothing for a
  dial that it sees go unanswered, and the totals are the sum of the calls. Noticing the dialer's
  CONNECT and its exit, and charging a call that a crash cut off, are only tested.
- **Hanging up.** It's proved that the keeper plans to look at each answered call while there's
  still `hang_up_time` left of what's paid for. It then buys just enough to go on if an item or a
  reply needs the call and the money allows, and otherwise hangs up. It never decides to pay for
  your items on a link with none of them to send, and none that was delivered is still waiting. If
  nothing needs a call, it decides to give up any unit beyond the minimum that's over 100 ms away.
  That it acts on that, that it wakes when it means to, that it only pays for replies while there's
  one to fetch, and that the dialer gets its signal and its time, are only tested.
- **Routine items.** It's proved that an expensive link is only dialed, or given another unit, for a
  check-in, a deadline or an urgent reply. Which links count as cheap, sending routine items on
  them, and giving up a dial that's no longer needed are only tested.
- **Deadlines.** It's proved that once a check-in or a deadline can't wait, the keeper picks a link
  for it, provided that a working link has the money and the data for it and for all the check-ins
  and deadlines ahead of it. For a draft or a photograph, all of those have to fit outside what's
  kept for check-ins, and on an expensive link the money has to finish it on calls like the latest.
  - If that link should send them all in time, the one that's picked should be in time for the item
    alone.
  - The keeper then decides to pay for the link that it picked, and dials if it finds it idle. The
    exceptions are when it's being dialed for something else, when a check-in is waiting behind
    something on it, and when this item or one ahead of it will be late anyway while another link
    has work that can be in time.
  - None of your items is put ahead of the first that can't wait on a link, unless the money and the
    data would cover both, or the call is being paid for that item, or the first will be late
    anyway. Another link can still spend its money.
  - A check-in is never written off as late anyway. Nor is work that some link could send in time
    after what's ahead of it, with half its sending time to spare, if it has the data and the money
    even on calls like its latest. Once the keeper has found that a later deadline has to pass on a
    link, it picks none of the late work ahead of it there.
  - **Really arriving in time is only tested.** So are looking at each link in good time, judging
    its signal, speed, failures and latest calls, the order of your items, adding up what's ahead of
    one, choosing the cheapest link, finding which deadlines have to pass, putting one off, giving
    up a stuck call, and buying nothing for what the money wouldn't finish.
- **Check-ins.** It's proved that in the last quarter of the interval the keeper writes a check-in,
  unless one is waiting or it wrote one within a quarter, and only after a search of the outbox has
  found no automatic one. Once the keeper has run, your own is saved with a deadline within the
  current interval. None is picked for a link whose data, by the estimate, wouldn't finish it. One
  that's recorded as perhaps having arrived earlier never moves the interval's start back, or on
  past the time when it was written. Telling which those are, when the next is due, that search,
  writing one while yours can't go, and the warnings are only tested.
- **Your data.** It's proved that every request is counted, with the longest response that the desk
  can give, and recorded before it's sent. None takes a link past its allowance, and none for work
  or replies takes it into the part that's kept for check-ins. That part is the size that the
  settings above describe. Carrying the count from one run to the next is only tested.
- **Resuming.** It's proved that an item goes on from the byte that the desk asks for. Until it's
  next offered to the desk, it never goes back, and only skips what the desk says that it has. The
  desk only adds bytes in their right place, and asks for the rest from the end of what's safely on
  its disk. Reading the outbox's files, and the wording that the two ends use, are only tested.
- **Deliveries.** It's proved that the running keeper only records a delivery after the desk has
  confirmed that very item, and only removes an item whose delivery is recorded. The desk only
  confirms an item, or puts it in its inbox, once its checksum has matched. Checking the right file,
  never replacing one in the inbox, and surviving kills, power cuts and failing disks are only
  tested.
- **Replies and your work.** It's proved that the keeper gives replies none of a call that a
  check-in is paying for, or that a check-in or a deadline that can still be met needs at once. An
  item that a cheap link's call was bought for is left out of that proof. It never picks a reply
  whose rest is more than the link's data outside `check_in_bytes`. Among the replies that it has
  found a call could fetch, it never picks a longer one over an urgent one of 1,000 bytes at most.
  Finding those and their sizes, the rest of their order, which link and which reply to pay for,
  asking every 20 seconds, and leaving later deadlines their time, money and data are only tested.
- **Dialing to ask.** It's proved that the keeper only dials just to ask with `ask_every` set, on a
  cheap link, while no link has a call, and at least `ask_every` after the last answer that it has
  noted in this run. It never buys another unit just to ask. Noticing the answer, dialing when an
  ask is due, choosing and resting the link, and leaving your items their money and data are only
  tested.
- **Receiving.** It's proved that a reply is only recorded as received on the word of the same check
  that the desk uses, and only a recorded one is put down to be confirmed. The desk only records one
  that it's told of. Hearing of, saving and recording a reply change no charge or delivery, and
  don't move your next check-in. Passing on the check's word, sending the confirmations, resuming,
  landing once through crashes, and setting a reply aside are only tested.

Most of the tests run the real keeper and desk against simulated carriers that work out their own
bills. The scripts in test/ use real processes, signals and large files. **It hasn't been tried with
a real modem.** To run it all, use `stet prove --thorough` and `stet test --thorough --scripts`.

The settings, the form of the ledger's lines, each item's checksum, and indexes and overflow are
checked as the program runs. Nothing proves that the keeper never crashes, and most of the proofs
say nothing of a step that does.

## Where things are
[NOTES.md](NOTES.md) has the rules that must always hold, and the finer ones that this page omits.

| In src/ | What it has |
|-|-|
| tariff, ledger, meter | The money: billing units, the budget, and when to hang up |
| planner, deadline_plan, backlog, check_ins | What to send, when, and on which link |
| reply_planner, ask_planner, incoming | The same for replies, and for asking |
| route, forecast | One link's estimates, for the planner and for the commands |
| keeper, automatic_check_in, planner_view, notices | The running loop, its check-ins, what it tells the planner, and its log |
| calls, call, line, failed_calls, dialer | Each link's call, its memory of earlier ones, and its child processes |
| fetching, checker | A reply's way to your inbox |
| call_rules, planner_rules, planner_lemmas | The terms and steps of the proofs about calls and deadlines |
| wire, transfer, desk | The protocol and its two ends |
| reply_wire, fetcher, mailbag | The same for replies |
| item, reply, outbox, inbox, history, journal, books | What's saved |
| main, commands, config, report, words | The command line, the settings and the tables |
| field.tests, setup.tests, samples.tests | The simulated carriers, and the settings and values that tests share |
