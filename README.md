# Field Link Budget Keeper
Keeps a correspondent in touch over patchy mobile and costly satellite links. It watches her outbox
and all her links at once, holds routine items for a cheap link, dials an expensive one for a
deadline or a check-in, and fills the time that it has bought with other work. Broken transfers
resume on any link, and a ledger shows what each call cost and what the newsroom has confirmed.

## Try it
Build it with `stet build`. The demo's links are pretend, and its newsroom is a local folder.

    export KEEPER="$PWD/tmp/main" DEMO="$PWD/demo"
    cd "$(mktemp -d)" && mkdir field && cp "$DEMO/keeper.json" field
    echo "The bridge is open again." > story.txt
    head -c 300000 /dev/urandom > bridge.jpg

    touch signal-satellite                         # there's no mobile signal
    "$KEEPER" field run --dialer "$DEMO/dial" &
    "$KEEPER" field photo bridge.jpg               # routine, so it waits
    "$KEEPER" field draft story.txt --within 2m    # this dials, and the photograph rides along
    sleep 10; kill $!; wait
    "$KEEPER" field ledger
    ls newsroom/inbox

## Commands
Each begins with the folder that has keeper.json. They work whether or not `run` is running.

| Command | What it does |
|-|-|
| `run --dialer PROGRAM` | Sends what's queued. Ctrl-C, Ctrl-Z or SIGTERM hangs up and stops it |
| `draft FILE...`, `photo FILE...` | Queues copies of the files. `--within 45m` or `--by 2027-06-04T18:00:00Z` sets a deadline, and prints what it may cost. Queue a file again to change its deadline |
| `check-in MESSAGE` | Queues a check-in. It's due when the editors next expect one, unless you give it an earlier deadline |
| `cancel NAME` | Takes the items of that name out of the outbox |
| `outbox`, `links`, `ledger` | List what's waiting, the prices and the data left, and the costs and deliveries |
| `desk` | At the newsroom, answers one call on standard input and output, and saves what arrives in the folder's inbox/ |

If no check-in is waiting in the last quarter of the interval, the keeper writes an automatic one.

If a link slows, a check-in can get stuck behind work that's already on its way. It never pays to
wait there: unless that work is worth the next unit itself, the keeper hangs up and dials again.

## Settings
[demo/keeper.json](demo/keeper.json) is a sample. Restart `run` after a change.

| Setting | Meaning |
|-|-|
| `budget`, `check_in_reserve` | The money for the whole assignment, and the part of it that only check-ins may spend |
| `check_in_every` | The longest that the editors should wait between check-ins |
| `cheap_price_per_mb` | A link is cheap if a megabyte costs no more than this at its full speed |
| `deadline_margin` (5m) | How early an item should arrive. Half its sending time is allowed on top |
| `hang_up_time` (4s) | How long before a unit begins to start hanging up. The dialer is killed after three quarters of it |
| `probe_every` (10s) | How often to ask whether an idle link has a signal |
| `patience` (45s) | How long to wait for the desk's reply, or for a dial that's overdue. It has to cover the desk's copying and checking your largest file |
| A link's `name`, `dial_delay`, `bytes_per_second` | What the dialer calls it, how long it takes to answer, and its usual speed |
| Its `unit`, `unit_price`, `minimum_units` (1) | Its billing unit, the price of one, which may be 0, and its minimum charge. They're counted from the answer |
| Its `allowance_bytes` (no limit), `check_in_bytes` (0) | The data that it may carry in all, and the part of that kept for check-ins. What ssh or PPP adds isn't counted, so leave room |

## The dialer
The keeper opens no connections itself. You supply a program, such as [demo/dial](demo/dial), that's
run in two ways:
- `PROGRAM probe LINK` exits with 0, within 10 s, if the link has a signal. It mustn't cost money.
- `PROGRAM call LINK` dials, and prints a line `CONNECT` at the moment that charging starts. Then it
  joins its input and output to the newsroom's `desk` command over that link, by ssh for example,
  which also does the signing in and the encryption. It hangs up at SIGTERM, and exits only once the
  line is down.

The charges are only as true as that. Stop the keeper before the computer sleeps. If the computer
or its disk freezes during a call, the hang-up is late, and the carrier's extra units can break
into the reserve or pass the budget.

Whenever the keeper ends a call, the dialer gets SIGTERM and three quarters of `hang_up_time`,
however much is unsent and even if it has stopped reading. Only then is it killed.

## How we know it works
**Proved,** for every input:
- No purchase of units takes the total past the budget. One for drafts or photographs leaves the
  whole reserve to check-ins, and none that fits is refused.
- An answered call is billed the fewest whole units that cover it and its minimum, whether it was
  hung up or dropped. One that wasn't answered is billed none. The totals are the sum of the calls.
- Once only the time to hang up is left of what's paid for, the meter says to hang up a call that
  nothing needs, and otherwise to buy just enough to go on. It never asks to be left past that point.
- The planner only asks for an expensive call, or another unit of one, for an item with a deadline.
  It never asks to pay for a link that has nothing to send, and when it has a check-in pay, the item
  that it picks to send is a check-in.
- The running keeper never buys another unit of a call for a check-in while its record of that call
  has a draft or a photograph that the desk has yet to answer for.
- The step that dials has first bought the call's units and saved that. A transfer reports a delivery
  only when the desk confirms that item's id. The step that handles one saves it before it removes
  the item.

**Only tested:** that the running keeper acts on those answers, and in time; that the dialer gets
its time to hang up; keeping that record of what's unanswered, and dialing again for the check-in;
meeting deadlines and choosing links; regular check-ins; keeping to data allowances; resuming; the
desk's checks; and recovering from kills, power cuts and failing disks. Most of those tests run the
real keeper and desk against simulated carriers that work out their own bills. The scripts in test/
use real processes, signals and large files. It hasn't been tried with a real modem.

## Where things are
| In src/ | What it has |
|-|-|
| tariff, ledger, meter | The money: billing units, the budget, and when to hang up |
| planner, backlog, check_ins | What to send, when, and on which link |
| keeper, calls, line, call, dialer, notices | The running loop, and each link's state and child processes |
| wire, transfer, desk | The protocol and its two ends |
| item, outbox, history, journal, books | What's saved |
| main, commands, config, report, words | The command line, the settings and the tables |
