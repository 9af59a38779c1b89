// A simulated field for the keeper's scenes: a dialer that leads to the real desk, and carriers
// that bill each call by their own clocks and arithmetic.
import io
import sockets
import system
import tasks
import server/scenarios { HostProcess, read_file, run_command, start_command, wait, write_file }
import ./desk
import ./main
import ./setup { Carrier, Settings }
import ./wire

// How a link is behaving. A call keeps the conditions that it was dialed in, apart from the speed.
pub data Conditions {
  has_signal: Bool = true,
  probe_takes: Duration = 0s,
  answers: Bool = true,
  speed: Int? = none,         // at 0, the dialer stops reading
  round_trip: Duration = 0s,  // how long each of the desk's responses to an item is held up
  drops_after: Duration = forever,
  garbles_after: Duration = forever,
  fades_at_done: Bool = false,  // the desk's first DONE is lost, with the call and the signal
  hangs_up_in: Duration = 0s,   // how long the dialer takes to put the line down, from SIGTERM
}

pub type CallSeconds = Int where 0 <= it <= 150

// The conditions that a drawn day goes through.
pub type Weather = clear | none_at_all | slow | drops(CallSeconds) | unanswered

pub fn Weather.conditions(self) -> Conditions {
  match self {
    :clear => Conditions {}
    :none_at_all => Conditions { has_signal: false }
    :slow => Conditions { speed: 300 }
    // Half a second keeps a drop away from a unit's edge, where two clocks may fairly disagree.
    :drops(seconds) => Conditions { drops_after: 1s * seconds + 500ms }
    :unanswered => Conditions { answers: false }
  }
}

// An answered call, as its carrier saw it.
pub data Bill {
  carrier: Carrier,
  from: MonotonicTime,
  to: MonotonicTime,
  bytes: Int = 0,
  bytes_back: Int = 0,                     // from the desk
  was_put_down: Bool = false,              // its dialer lived to end it
  answered_ask_at: MonotonicTime? = none,  // the latest
}

pub fn Bill.units(self) -> Int {
  var units = @carrier.minimum
  while @from + @carrier.unit * units < @to { units += 1 }
  units
}

pub shared port Field = Carriers {
  set,
  conditions,
  answer,
  carry,
  carry_back,
  answer_ask,
  put_down,
  bills,
  save,
  saves,
}

pub type Carriers {
  links: Map<Carrier, Conditions> = Map(),
  calls: List<Bill> = [],
  saved_at: Map<Text, MonotonicTime> = Map(),
}

pub fn Carriers.new() -> Carriers { Carriers {} }
pub fn Carriers.set(edit self, carrier: Carrier, to: Conditions) { @links[carrier] = to }
pub fn Carriers.bills(self) -> List<Bill> { @calls }

pub fn Carriers.conditions(self, carrier: Carrier) -> Conditions {
  @links.get(carrier) else Conditions { has_signal: false }
}

pub fn Carriers.answer(edit self, carrier: Carrier, now: MonotonicTime) -> Size {
  @calls.push(Bill { carrier, from: now, to: now })
  @calls.size - 1
}

// Notes that the call is still up.
pub fn Carriers.carry(edit self, call: Size, bytes: Int, now: MonotonicTime) {
  @calls[call].bytes += bytes
  @calls[call].to = now
}

pub fn Carriers.carry_back(edit self, call: Size, bytes: Int) { @calls[call].bytes_back += bytes }

pub fn Carriers.answer_ask(edit self, call: Size, now: MonotonicTime) {
  @calls[call].answered_ask_at = now
}

pub fn Carriers.save(edit self, confirmation: Text, now: MonotonicTime) {
  _ = @saved_at.get_or_insert(confirmation, now)
}

// Returns when the desk first had each item, whatever the keeper heard.
pub fn Carriers.saves(self) -> List<MonotonicTime> { @saved_at.values() }

pub fn Carriers.put_down(edit self, call: Size, now: MonotonicTime) {
  @calls[call].to = now
  @calls[call].was_put_down = true
}

// Delivers the keeper's bytes to the desk, and the desk's to the keeper, at the link's speed.
type SlowLink { call: Size, carrier: Carrier }

// Waits until the link is moving. Returns none if the call ends first.
fn SlowLink.speed(self) -> Int? {
  loop {
    speed = Field.conditions(@carrier).speed else @carrier.speed
    if speed > 0 { return speed }
    if tasks.sleep(1s) is not :woke { return none }
  }
}

SlowLink is Stdout {
  forward write, flush

  fn write_unbuffered(self, bytes: [u8], more_ms: Int) -> Stdout.write_unbuffered {
    if bytes.starts_with("NEWS ") { Field.answer_ask(@call, Clock.monotonic()) }
    if bytes.starts_with("DONE ") {
      Field.save(bytes.utf8_lossy(), Clock.monotonic())
      if Field.conditions(@carrier).fades_at_done {
        Field.set(@carrier, Conditions { has_signal: false })
        return :canceled
      }
    }

    round_trip = Field.conditions(@carrier).round_trip
    if round_trip > 0s and (bytes.starts_with("HAVE ") or bytes.starts_with("DONE ")) {
      if tasks.sleep(round_trip) is not :woke { return :canceled }
    }

    var rest = bytes
    while not rest.is_empty() {
      var size = rest.size

      // A single line crosses while the desk is already reading the next request.
      if bytes.size > wire.max_response_bytes {
        speed = @speed() else return :canceled
        size = min(size, speed.ceil_div(2))
        if tasks.sleep(1s * size / speed) is not :woke { return :canceled }
      }

      Field.carry_back(@call, size)
      written = Stdout.write_unbuffered(rest[..size], more_ms)
      if written is not :done { return written }
      rest = rest[size..]
    }

    :done
  }
}

SlowLink is Stdin {
  fn read(self, max_bytes: Int) -> Stdin.read {
    speed = @speed() else return :canceled
    input = Stdin.read(min(max_bytes, speed))
    if input is :ok(bytes) {
      if tasks.sleep(1s * bytes.size / speed) is not :woke { return :canceled }
      Field.carry(@call, bytes.size, Clock.monotonic())
    }

    input
  }

  fn read_into(self, edit into: [u8]) -> Stdin.read_into {
    speed = @speed() else return :canceled
    input = Stdin.read_into(edit into[..min(into.size, speed)])
    if input is :ok(size) {
      if tasks.sleep(1s * size / speed) is not :woke { return :canceled }
      Field.carry(@call, size, Clock.monotonic())
    }

    input
  }

  fn open_file(self) -> Stdin.open_file { :stream }
  fn stat_file(self) -> Stdin.stat_file { :stream }
}

// Keeps noting that the call is up, since a dialer that's killed can't say when it ended.
fn hold_line(call: Size, garbles_after: Duration) {
  garbles_at = Clock.monotonic() + garbles_after
  while tasks.sleep(500ms) is :woke {
    Field.carry(call, 0, Clock.monotonic())
    if Clock.monotonic() >= garbles_at {
      io.write_stdout("~noise~\n") catch _ {}
    }
  }
}

fn place_call(carrier: Carrier, conditions: Conditions) {
  if tasks.sleep(if conditions.answers { carrier.dial_delay } else { 1h }) is not :woke { return }

  // A dialer's one promise is that charging starts with this line. No keeper could tell a charge
  // without it from a dial that wasn't answered.
  io.write_stdout("CONNECT\n") catch _ { return }
  call = Field.answer(carrier, Clock.monotonic())
  tasks.limit_waits(
    conditions.drops_after,
    () => tasks.cancel_when(
      () => with Stdin = SlowLink { call, carrier }, Stdout = SlowLink { call, carrier } {
        desk.serve("news") catch _ {}
      },
      () => hold_line(call, conditions.garbles_after),
    ),
  )

  Field.put_down(call, Clock.monotonic())
}

fn dial() -> u8 {
  [verb, name] = Env.args() else panic("the dialer takes a verb and a link")
  carrier = Carrier.from_name(name) else panic("the link is in the settings")
  conditions = Field.conditions(carrier)
  if not conditions.has_signal { return 1 }
  if verb == "probe" {
    return if tasks.sleep(conditions.probe_takes) is :woke { 0 } else { 1 }
  }

  sockets.receive_signals(
    [:term],
    signals => tasks.cancel_when(
      () => place_call(carrier, conditions),
      () => if signals.next() is not none { _ = tasks.sleep(conditions.hangs_up_in) },
    ),
  )

  0
}

pub fn in_the_field(settings: Settings = setup.usual, scene: fn()) {
  config = settings.json()
  files: [(Str, [u8])] = [("field/keeper.json", config)]
  scenarios.run(main.main, autostart: false, files: files, other_programs: _ => dial(), scene)
}

pub fn give_signal(carriers: [Carrier]) {
  for carrier in carriers { Field.set(carrier, Conditions {}) }
}

pub fn start_keeper() -> HostProcess { start_command("field run --dialer dial") }

// Stops the keeper, which has to have been running until now.
pub fn stop(keeper: HostProcess) {
  expect keeper.exit_code() is none
  keeper.signal(:term)
  expect keeper.wait_for_exit(10s) == 0
}

// Unlike one long `wait`, this never makes the clock jump.
pub fn pass_minutes(minutes: Int) {
  for _ in 0..minutes { wait(1m) }
}

fn contents(name: Str, size: Size) -> Text {
  var text = ""
  while text.size < size { text.add("{name} {text.size}\n") }
  text.first_bytes(size)
}

// `command` is such as "photo a.jpg --within 5m".
pub fn enqueue(command: Str, size: Size) {
  name = command.words().get(1) else panic("the command names a file")
  write_file(name, contents(name, size))
  expect run_command("field {command}").exit_code == 0
}

pub fn check_in_now(message: Str) {
  expect run_command("field check-in '{message}' --within 0s").exit_code == 0
}

pub fn has_arrived(name: Str, size: Size) -> Bool {
  read_file("news/inbox/{name}") == contents(name, size)
}

// `arguments` is such as "warning --urgent".
pub fn queue_reply(arguments: Str, size: Size) {
  name = arguments.cut(' ').0
  write_file(name, contents(name, size))
  write_file("news/.folder", "")
  expect run_command("news reply {arguments}").exit_code == 0
}

pub fn has_received(name: Str, size: Size) -> Bool {
  read_file("field/inbox/{name}") == contents(name, size)
}

pub fn at_newsroom() -> Text { run_command("news replies").stdout }

pub fn bytes_fetched() -> Int { Field.bills().sum(bill => bill.bytes_back) }

pub fn printed_by(command: Str) -> Text { run_command("field {command}").stdout }

pub fn bills_of(carrier: Carrier) -> List<Bill> {
  Field.bills().filter(bill => bill.carrier == carrier)
}

pub fn units_billed(carrier: Carrier) -> List<Int> { bills_of(carrier).map(bill => bill.units()) }

pub fn cents_billed() -> Int { Field.bills().sum(bill => bill.units() * bill.carrier.cents) }

// Reads a line of the ledger's totals, such as "Spent on check-ins".
pub fn cents_in_ledger(label: Str) -> Int {
  report = printed_by("ledger")
  line =
    report.lines().first_where(each => each.starts_with(label)) else panic("it's in the ledger")
  line.trim_prefix(label).trim().replace(".", "").to_int() else panic("it's an amount")
}

// What the ledger has for her check-ins, drafts and photographs. Replies have a line of their own.
pub fn cents_on_her_items() -> Int {
  cents_in_ledger("Spent on check-ins") + cents_in_ledger("Spent on drafts and photos")
}
