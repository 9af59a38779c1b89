// Checks each reply that has all come, and moves it to her inbox. A task of its own does that, so
// that a long one can't keep a paid call open.
import cores
import queue
import ./inbox { Inbox }
import ./wire { Offer }

// `link` brought its last byte, unless that was in an earlier run.
pub data Arrival { offer: Offer, link: Text? }

pub type Verdict = safe | damaged | unsaved(reason: Text)
pub data Checked { arrival: Arrival, verdict: Verdict }

pub shared port Arrivals = queue.Queue<Arrival> { handle }
pub shared port Verdicts = queue.Queue<Checked> { handle }

fn arrivals(take request: queue.Request<Arrival>) -> queue.Response<Arrival> {
  Arrivals.handle(request)
}

fn verdicts(take request: queue.Request<Checked>) -> queue.Response<Checked> {
  Verdicts.handle(request)
}

// A reply is only in one queue at a time, so they need no limit of their own.
pub fn new_queue<T>() -> queue.Queue<T> { queue.Queue<T>.new(Size.max_items()) }

pub fn submit(arrival: Arrival) {
  if not queue.try_put(arrivals, arrival) { panic("the queue is never full or closed") }
}

pub fn check_all(box: Inbox) {
  while queue.pop(arrivals) is :ok(arrival) {
    verdict = cores.without_blocking(() => check(box, arrival.offer)) catch _ { return }
    if not queue.put(verdicts, Checked { arrival, verdict }) { return }
  }
}

fn check(box: Inbox, offer: Offer) -> Verdict {
  claim if result is :safe { Inbox.receive(_, offer) returned :done(_) }

  box.make_folders() catch e { return :unsaved("{e}") }
  response = box.receive(offer, 0, []) catch e { return :unsaved("{e}") }
  if response is :done(_) { :safe } else { :damaged }
}

pub fn wait() { _ = queue.wait_for_item(verdicts) }

pub fn next() -> Checked? {
  :ok(checked) = queue.try_pop(verdicts) else return none
  checked
}
