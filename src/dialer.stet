// Runs the operator's dialer, which is the keeper's only way to reach a link.
//
//   DIALER probe LINK  exits with 0 if the link has a signal, and costs nothing
//   DIALER call LINK   dials, prints CONNECT when charging starts, and then joins its input and
//                      output to the desk's. It hangs up at SIGTERM, and exits once the line is down
import children
import cli
import exec { Exec }
import ./config { Link }

// A link is named by its position in the settings.
pub type Child = probe(line: Size) | call(line: Size)

pub type Dialer {
  program: cli.Setting,
  grace: Duration,  // how long it has to put the line down before it's killed
  pub children: children.Children<Child>,
}

const probe_time_limit = 10s

pub fn Dialer.new(program: cli.Setting, hang_up_time: Duration) -> Dialer {
  // A dialer that ignores SIGTERM is killed while there's still time before the next unit.
  grace = hang_up_time * 3 / 4

  // A Transfer limits what's in flight, so the queue needs no limit of its own.
  Dialer { program, grace, children: children.Children<Child>.new(Size.max_items()) }
}

pub fn Dialer.is_probing(self, line: Size) -> Bool { @children.has(:probe(line)) }

pub fn Dialer.probe(edit self, line: Size, link: Link) {
  options = exec.Start { error: :inherit, group: :tree(0s) }
  started = exec.start("{@program.setting()} probe {exec.any_argument(link.name)}", options)
  if not @children.add(:probe(line), started, probe_time_limit) { panic("a link has one probe") }
}

pub fn Dialer.call(edit self, line: Size, link: Link) {
  options = exec.Start {
    input: :pipe,
    output: :pipe,
    error: :inherit,
    input_permit: exec.any_input(),
    // The dialer may be a script, and the line is only down once all that it started has ended.
    group: :tree(0s),
    // It has to hang up even if the keeper is killed.
    parent_death_signal: :term,
    ends_group: :after(@grace),
  }

  started = exec.start("{@program.setting()} call {exec.any_argument(link.name)}", options)
  if not @children.add(:call(line), started) { panic("a link has one call") }
}

// If the dialer has stopped reading, its exit or its silence will end the call.
pub fn Dialer.send(edit self, line: Size, bytes: [u8]) { _ = @children.send(:call(line), bytes) }

// Sends SIGTERM, and has the dialer killed if it outlasts its grace. `Children.stop` and `stop_all`
// won't do for a call, since they kill a child at once if any of its input is still unwritten.
pub fn Dialer.hang_up(edit self, line: Size) {
  child = @children.child(:call(line)) else return

  // SIGCONT lets a suspended dialer act. If a signal is lost, the time limit still ends the call.
  _ = Exec.signal(child, :term, group: true)
  _ = Exec.signal(child, :cont, group: true)
  @children.set_time_limit(:call(line), @grace)
}

// Waits for a call's dialer to exit, and drops every child's news meanwhile.
pub fn Dialer.wait_until_down(edit self, line: Size) {
  while @children.has(:call(line)) {
    @children.wait()
    while @children.next() is not none {}
  }
}
