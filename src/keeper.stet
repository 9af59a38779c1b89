// The running keeper. One loop owns all the state, and waits at once for the outbox, each link's
// probe, each call and the clock. So every link can be busy together, and none holds up another.
import cli
import error
import exec
import file_watch
import sockets
import tasks
import unix
import ./backlog { Backlog }
import ./books { Books }
import ./call { Ending, LiveCall, Payer }
import ./check_ins
import ./checker { Arrival, Arrivals, Checked, Verdicts }
import ./config { Config, Link }
import ./dialer { Dialer }
import ./fetcher { Piece, Tidings }
import ./history { Delivery }
import ./inbox { Inbox }
import ./incoming { Incoming, Wanted }
import ./item { Id, Item, Kind }
import ./ledger { Call, Ledger, Purpose }
import ./line { Line }
import ./meter
import ./notices { Notices, say }
import ./outbox { Outbox }
import ./planner { Funds, Job, Order, ReplyOrder, Route, Turn }
import ./reply { Reply }
import ./reply_wire { Query }
import ./report
import ./transfer { News, Transfer }
import ./wire
import ./words

part automatic_check_in, planner_view, calls, fetching, call_rules

// The longest that the loop sleeps. Deadlines are on the wall clock, which can jump.
const tick = 1s

type Keeper {
  settings: Config,
  outbox: Outbox,
  backlog: Backlog,
  inbox: Inbox,
  incoming: Incoming,
  books: Books,
  dialer: Dialer,
  lines: List<Line>,
  wrote_check_in_at: MonotonicTime = MonotonicTime.distant_past(),
  ask_answered_at: MonotonicTime? = none,  // the latest in this run, on any link
  reported_shortages: Set<(Id, Text)> = Set(),
  reported_ask_shortages: Set<Text> = Set(),
}
  claim @books.budget == @settings.budget

  // Nothing that has been delivered is still waiting, so it can't make a link worth paying for.
  claim every item in @backlog.items { not @books.past.deliveries.has(item.id) }

  // Each open call has an entry in the ledger, for its link and at that link's price.
  claim every line in @lines {
    if line.call is some(live) {
      is_entry_for(line.link, @books.past.ledger.calls, live.number)
    }
  }

  // It has never used more data than that entry has booked.
  claim every line in @lines {
    if line.call is some(live) {
      live.bytes_used <= @books.past.ledger.calls[live.number].bytes
    }
  }

  // No two calls share an entry.
  claim every one in 0..@lines.size {
    every other in 0..@lines.size {
      if @lines[one].call is some(first) and @lines[other].call is some(second) {
        one == other or first.number != second.number
      }
    }
  }

// Runs until a signal or a failure. Either way, it hangs up before it returns.
pub fn run(folder: Path, settings: Config, program: cli.Setting) {
  // These are only reached through the functions named, whose claims therefore cover the whole run.
  claim never uses Ledger.open except [Keeper.dial_if_worthwhile]
  claim never uses Dialer.call except [Keeper.dial_if_worthwhile]
  claim never uses Ledger.extend except [Keeper.tend_call]
  claim never uses Books.close_call except [Keeper.end_call]
  claim never uses Books.book_bytes except [Keeper.transmit]
  claim never uses Dialer.send except [Keeper.transmit]
  claim never uses Keeper.transmit except [Keeper.send, Keeper.fetch]
  claim never uses Keeper.finish_item except [Keeper.hear]
  claim never uses Books.note_delivery except [Keeper.finish_item]
  claim never uses Outbox.remove except [Keeper.finish_item, Keeper.load_item]
  claim never uses Books.note_received except [Keeper.finish_reply]
  claim never uses Incoming.owe_confirmation except [Keeper.take_up]

  var keeper = Keeper {
    settings,
    books: Books.open(folder, settings.budget, Clock.now()),
    outbox: Outbox.open(folder),
    backlog: Backlog.new(),
    inbox: Inbox { folder },
    incoming: Incoming.new(),
    dialer: Dialer.new(program, settings.hang_up_time),
    lines: settings.links.map(link => Line.new(link)),
  }

  with Notices = notices.new_queue(),
      Arrivals = checker.new_queue<Arrival>(),
      Verdicts = checker.new_queue<Checked>() {
    // Ctrl-Z stops it too, since a suspended keeper would leave its calls open.
    sockets.receive_signals([:int, :term, :hup, :quit, :tstp], signals => {
      tasks.cancel_when(
        () => tasks.cancel_when(
          () => keeper.run(signals),
          () => checker.check_all(Inbox { folder }),
        ),
        notices.print_all,
      )
    })
  }
}

fn Keeper.run(edit self, signals: sockets.SignalQueue) {
  @watch(signals) catch e {
    // The journal may be what failed, so these calls are left for the next run to find cut off.
    for at in 0..@lines.size { @hang_up(at, :unwanted) }
    for at in 0..@lines.size { @dialer.wait_until_down(at) }
    notices.finish()
    fail e
  }

  notices.finish()
}

fn Keeper.watch(edit self, signals: sockets.SignalQueue) {
  // The watch begins before the first listing, so that no item can arrive unseen between the two.
  var watch = file_watch.watch_tree(@outbox.folder, [])
  @load_all_items()
  @load_replies()
  loop {
    @write_check_in_if_needed()
    for name in @backlog.newly_late(@check_in_due(), Clock.now()) { say("{name} is overdue") }
    @report_shortages()
    pause = @tend_lines()
    (changes, signal) = tasks.limit_waits(pause, () => @wait(edit watch, signals))
    for change in changes { @handle_change(change) }
    @handle_dialer_events()
    while checker.next() is some(checked) { @finish_reply(checked) }
    if signal is not none { return @end_all_calls() }
  }
}

// Waits until a dialer has news, the outbox changes, a reply is checked or a signal arrives.
fn Keeper.wait(
  edit self,
  edit watch: file_watch.TreeWatch,
  signals: sockets.SignalQueue,
) -> (List<unix.Change>, unix.SignalKind?) {
  var signal: unix.SignalKind? = none
  changes = tasks.cancel_when_with(
    edit @dialer.children,
    () => tasks.cancel_when_with(
      edit signal,
      () => tasks.cancel_when(() => watch.next() else [], checker.wait),
      (edit received) => { received = signals.next() },
    ),
    (edit children) => children.wait(),
  )

  (changes, signal)
}

fn Keeper.end_all_calls(edit self) {
  for at in 0..@lines.size { @hang_up(at, :unwanted) }
  while @lines.any(line => line.call is not none) {
    @dialer.children.wait()
    @handle_dialer_events()
  }
}

fn Keeper.load_all_items(edit self) {
  @backlog.clear()
  for id in @outbox.ids() { @load_item(id) }
}

fn Keeper.load_item(edit self, id: Id) {
  claim before Outbox.remove(_, removed) { (old @books.past.deliveries).has(removed) }

  // A crash may have come between recording a delivery and removing the item.
  if @books.past.deliveries.has(id) { return @outbox.remove(id) }
  found = @outbox.get(id) catch e {
    say("skipped an item that can't be read: {e}")
    none
  }

  if found is some(item) { @backlog.put(item) } else { @backlog.remove(id) }
}

fn Keeper.report_shortages(edit self) {
  for item in @backlog.items {
    for line in report.shortages(item, @books.past, @settings) {
      if @reported_shortages.add((item.id, line)) { say(line) }
    }
  }

  for line in @lines {
    if line.call is not none { continue }
    warning = report.shortage_for_asking(line.link, @books.past.ledger, @settings) else continue
    if @reported_ask_shortages.add(warning) { say(warning) }
  }
}

fn Keeper.handle_change(edit self, change: unix.Change) {
  match change.kind {
    :events_lost => @load_all_items()
    :watch_ended => fail error.other("the outbox has been moved or removed")
    else => if Id.of(change.name.utf8_lossy()) is some(id) { @load_item(id) }
  }
}

fn Keeper.handle_dialer_events(edit self) {
  while @dialer.children.next() is some(event) {
    match event {
      :exited(:probe(at), result) => @end_probe(at, result.status)
      :exited(:call(at), _) => {
        last_piece = @live(at).fetcher.last_piece()
        if last_piece is some(piece) { @keep_piece(at, piece) }
        @end_call(at)
      }
      :output(:call(at), bytes) => @hear(at, bytes)
      :output(:probe(_), _) | :error(_, _) | :writable(_) => {}
    }
  }
}

fn Keeper.end_probe(edit self, at: Size, status: exec.ExitStatus) {
  edit line = @lines[at]
  if line.has_signal is none and status is :not_runnable | :failed(_) {
    fail error.other("the dialer can't be run")
  }

  has_signal = status is :exited(0)
  if line.has_signal != has_signal {
    say("{line.link.name}: {if has_signal { "has a signal" } else { "has no signal" }}")
  }

  line.has_signal = has_signal
  line.probe_at = Clock.monotonic() + @settings.probe_every
}

// Does whatever each link needs now, and returns how long they can all be left alone.
fn Keeper.tend_lines(edit self) -> Duration {
  // No call is left past the moment when it has to start hanging up.
  claim if succeeds {
    last Clock.monotonic returned now
      and every at in 0..@lines.size { can_be_left_until(self, at, instant(now) + result.micros()) }
  }

  var wake_at = Clock.monotonic() + tick
  for at in 0..@lines.size {
    invariant every done in 0..at { can_be_left_until(self, done, instant(wake_at)) }

    if @lines[at].call is not none {
      if @tend_call(at) is some(time) { wake_at = min(wake_at, time) }
    } else if not @dialer.is_probing(at) {
      // A link is never probed and dialed at once, since both may need the modem.
      @tend_idle_line(at)
    }
  }

  wake_at - Clock.monotonic()
}

fn Keeper.tend_idle_line(edit self, at: Size) {
  claim leaves_other_calls(old self, self, at)
  claim if hang_up_by(old self, at) is none { hang_up_by(self, at) is none }

  if Clock.monotonic() >= @lines[at].probe_at { return @dialer.probe(at, @lines[at].link) }

  // Until every link has been probed, a cheaper one may be about to report its signal.
  is_ready = @lines[at].stage(Clock.monotonic()) is :idle
  if is_ready and @lines.all(line => line.has_signal is not none) { @dial_if_worthwhile(at) }
}
