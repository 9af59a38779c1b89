// When the editors expect to hear from her, and what they hear if she writes nothing.
import ./item { Item }
import ./words

// A clock that's set back by more than this can't say how long ago the last check-in was.
const clock_tolerance = 1m

pub fn next_due(last_contact: Moment, every: Duration, now: Moment) -> Moment {
  require every >= 0s

  // No clock, however wrong it once was, puts a check-in off for much more than one interval.
  claim result - now <= every + clock_tolerance

  if last_contact - now > clock_tolerance { now } else { last_contact + every }
}

// A check-in is due when the editors expect one, unless she has asked for it sooner.
pub fn deadline(item: Item, check_in_due: Moment?) -> Moment? {
  if item.kind is :check_in { sooner(item.deadline, check_in_due) } else { item.deadline }
}

pub fn sooner(own: Moment?, check_in_due: Moment?) -> Moment? {
  due = check_in_due else return own
  min(own else due, due)
}

// An automatic check-in is written this long before it's due, so that a cheap link or a call for
// something else has a chance to carry it.
pub fn lead_time(every: Duration) -> Duration { every / 4 }

// Returns the file that the editors get.
pub fn contents(message: Str, now: Moment) -> Text { "Written at {words.moment(now)}\n{message}\n" }

// It mustn't pass for a sign that she is safe. These words are also all that marks a saved check-in
// as automatic.
const automatic_words =
  "Automatic check-in. It shows that her computer is running, and not that she is well.\n"
    + "Waiting to be sent: "

// Longer than any automatic check-in.
pub const max_automatic_bytes = 200

pub fn is_automatic(text: [u8]) -> Bool {
  text.cut('\n').1 is some(message) and message.starts_with(automatic_words)
}

pub fn automatic_message(waiting: [Item]) -> Text {
  drafts = waiting.count(item => item.kind is :draft).with_noun("draft", "drafts")
  photos = waiting.count(item => item.kind is :photo).with_noun("photo", "photos")
  "{automatic_words}{drafts} and {photos}."
}

test "a check-in is due one interval after the last, or at once if that's in the future" {
  now = Moment.epoch() + 100h
  expect next_due(now - 2h, 6h, now) == now + 4h and next_due(now - 9h, 6h, now) == now - 3h
  expect next_due(now + 1s, 6h, now) == now + 6h + 1s and next_due(now + 24h, 6h, now) == now
}
