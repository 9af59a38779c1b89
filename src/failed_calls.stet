// What a link's failed calls say about its next ones. The planner asks two things of a poor link,
// and the same calls can't answer both.
//
// A `BadSpell` says how long work will take. Unanswered dials and rests lose time too, so it counts
// them, and leaves out calls that had nothing to send. It's timed from the end of the link's rest,
// or a long rest would wipe it out.
//
// `Drops` say what work will cost. Only answered calls are charged, each with its minimum, so what
// matters is how long they last. They're timed from the last drop, since they hold work back, and
// that mustn't last as long as a rest can.
import ./planner { CallLength, Record }

// Conditions change, so a measured speed or a failure only counts for this long.
pub const memory = 10m

// A bad spell ends at its first progress. After one of its calls has made some and then failed, it
// takes a call that's still making progress after this long.
const steady_time = 1m

// Calls that failed with work to do: what they got through, and the time that they took, with their
// dials and rests.
pub type BadSpell { calls: Size = 0, pub readonly bytes: Int = 0, time: Duration = 0s }

pub fn BadSpell.new() -> BadSpell { BadSpell {} }

pub fn BadSpell.add_call(edit self, bytes: Int, time: Duration) {
  @calls += 1
  @bytes += bytes
  @time += time
}

// A call has made progress, this long after it was answered.
pub fn BadSpell.is_ended_by_progress(self, elapsed: Duration) -> Bool {
  elapsed >= steady_time or @bytes == 0
}

// Returns how quick its calls have been all told, once there have been two.
pub fn BadSpell.speed(self) -> Int? {
  if @calls < 2 { none } else { max(@bytes * 1000 / @time.ms(), 1) }
}

// An answered call that the keeper didn't choose to end.
pub data Drop { length: CallLength, bytes: Int }

pub type Drops {
  latest: List<Drop> = [],  // two at most
  dropped_at: MonotonicTime = MonotonicTime.distant_past(),
}

pub fn Drops.new() -> Drops { Drops {} }

pub fn Drops.are_recent(self, now: MonotonicTime) -> Bool { now - @dropped_at < memory }

pub fn Drops.are_outlasted_by(self, length: Duration) -> Bool {
  @latest.all(drop => length > drop.length)
}

pub fn Drops.add(edit self, drop: Drop, dialed_at: MonotonicTime, now: MonotonicTime) {
  @latest = if @are_recent(dialed_at) { @latest.last_items(1) + [drop] } else { [drop] }
  @dropped_at = now
}

pub fn Drops.note_hang_up(edit self, length: Duration) {
  if @are_outlasted_by(length) { @latest = [] }
}

// Returns the average of the last two, if there have been two lately.
pub fn Drops.pattern(self, now: MonotonicTime) -> Record? {
  [one, other] = @latest else return none
  if not @are_recent(now) { return none }

  // A call's last bytes are only confirmed on the next, so the first may seem worse than it was.
  as_other = other.bytes * min(one.length, other.length).ms() / other.length.ms()
  :dropping((one.length + other.length) / 2, (max(one.bytes, as_other) + other.bytes) / 2)
}
