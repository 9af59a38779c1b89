// The running keeper's commentary. A task of its own prints it, so that a terminal that's paused or
// a pipe that nobody reads can't keep a paid call open.
import io
import printf
import queue
import tasks
import ./words

pub shared port Notices = queue.Queue<Text> { handle }

const max_waiting = 10_000

fn lines(take request: queue.Request<Text>) -> queue.Response<Text> { Notices.handle(request) }

// The line is dropped if too many are waiting. The ledger is the record, and this is only a
// courtesy.
pub fn say(message: Str) {
  _ = queue.try_put(lines, "{words.moment(Clock.now())} {printf.replace_control_chars(message)}\n")
}

pub fn new_queue() -> queue.Queue<Text> { queue.Queue<Text>.new(max_waiting) }

pub fn print_all() {
  while queue.pop(lines) is :ok(line) {
    io.write_stdout(line) catch _ {}
  }
}

// Lets `print_all` end, and gives it a moment to do so.
pub fn finish() {
  queue.close(lines)
  _ = tasks.sleep(2s)
}
