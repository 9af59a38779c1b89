// What the keeper knows about one link: its signal, its recent record and its call. It uses no
// ports.
import ./call { LiveCall }
import ./config { Link }
import ./ledger
import ./planner { Stage }

// Conditions change, so a measured speed is only believed for this long.
const speed_memory = 10m

// How long a link rests after each failure in a row. The last repeats. Calls that cost money and
// delivered nothing are spaced much further apart, or a desk that's down would drain the budget.
const rests = [5s, 10s, 20s, 40s, 80s]
const rests_after_waste = [15s, 1m, 4m, 16m, 1h]

pub type Line {
  pub readonly link: Link,
  pub has_signal: Bool? = none,  // none until the first probe has ended
  pub probe_at: MonotonicTime = MonotonicTime.distant_past(),
  pub call: LiveCall? = none,
  pub readonly failures: Size = 0,
  wasted_calls: Size = 0,
  resting_until: MonotonicTime = MonotonicTime.distant_past(),
  measured: (Int, MonotonicTime)? = none,
}

pub fn Line.new(link: Link) -> Line { Line { link } }

pub fn Line.stage(self, now: MonotonicTime) -> Stage {
  live = @call
    else return if @has_signal == true and now >= @resting_until { :idle } else { :unusable }
  if live.ending is not none { return :unusable }
  match live.answered_at {
    some(at) => :online(now - at)
    none => :dialing(max(live.dialed_at + @link.dial_delay - now, 0s))
  }
}

pub fn Line.speed(self, now: MonotonicTime) -> Int {
  if @measured is some((speed, at)) and now - at < speed_memory { speed } else { @link.speed }
}

// The desk has confirmed bytes that it didn't have, so the link works.
pub fn Line.note_progress(edit self, now: MonotonicTime) {
  (@failures, @wasted_calls) = (0, 0)
  if edit @call is some(live) {
    live.has_delivered_bytes = true
    if live.transfer.take_speed_sample() is some(speed) { @measured = (speed, now) }
  }
}

fn nth_rest(schedule: [Duration], count: Size) -> Duration {
  schedule[min(count, schedule.size) - 1]
}

// Ends the call, and returns its bill. `booked` is the ledger's entry for it.
pub fn Line.end_call(edit self, booked: ledger.Call, now: MonotonicTime) -> ledger.Call {
  live = @call.take() else panic("only a call that was dialed can end")
  bill = live.bill(booked, @link.tariff, now)
  @probe_at = now
  if live.ending is some(:hung_up) { return bill }

  @failures += 1
  if bill.cost() > 0 and not live.has_delivered_bytes {
    @wasted_calls += 1
    @resting_until = now + nth_rest(rests_after_waste, @wasted_calls)
  } else {
    @resting_until = now + nth_rest(rests, @failures)
  }

  bill
}
