// What the keeper knows about one link: its signal, its recent record and its call. It uses no
// ports.
import ./call { LiveCall }
import ./config { Link }
import ./failed_calls { BadSpell, Drop, Drops, memory }
import ./ledger
import ./planner { Record, Stage }

// How long a link rests after each failure in a row. The last repeats. Calls that cost money and
// delivered nothing are spaced much further apart, or a desk that's down would drain the budget.
const rests = [5s, 10s, 20s, 40s, 80s]
const rests_after_waste = [15s, 1m, 4m, 16m, 1h]

pub type Line {
  pub readonly link: Link,
  pub has_signal: Bool? = none,  // none until the first probe has ended
  pub probe_at: MonotonicTime = MonotonicTime.distant_past(),
  pub call: LiveCall? = none,
  failures: Size = 0,
  wasted_calls: Size = 0,
  unanswered_dials: Size = 0,  // in a row
  resting_until: MonotonicTime = MonotonicTime.distant_past(),
  // Calls for replies have their own rests, which mustn't keep her items from the link.
  wasted_reply_calls: Size = 0,
  unanswered_asks: Size = 0,  // calls to ask whose time ran out
  replies_resting_until: MonotonicTime = MonotonicTime.distant_past(),
  measured: (Int, MonotonicTime)? = none,
  bad_spell: BadSpell = BadSpell.new(),
  drops: Drops = Drops.new(),
}

pub fn Line.new(link: Link) -> Line { Line { link } }

pub fn Line.stage(self, now: MonotonicTime) -> Stage {
  live = @call
    else return if @has_signal == true and now >= @resting_until { :idle } else { :unusable }
  if live.ending is not none { return :unusable }
  match live.answered_at {
    some(at) => :online(now - at)
    none => :dialing(max(live.dialed_at + @link.dial_delay - now, 0s))
  }
}

pub fn Line.speed(self, now: MonotonicTime) -> Int {
  while_up = @measured_speed(now) else @link.speed
  min(while_up, @speed_over_bad_spell(now) else while_up)
}

fn Line.measured_speed(self, now: MonotonicTime) -> Int? {
  if @measured is some((speed, at)) and now - at < memory { speed } else { none }
}

// Two drops set the pattern, until a call outlasts them both.
pub fn Line.record(self, now: MonotonicTime) -> Record {
  is_outlasted = @call?.answered_at is some(at) and @drops.are_outlasted_by(now - at)
  if not is_outlasted and @drops.pattern(now) is some(pattern) { return pattern }
  :steady(@measured_speed(now) else return :unknown)
}

// A link that keeps failing is only as quick as its calls have been all told. An expensive one that
// got nothing through is left out, or it would seem so slow that it's dialed days before a
// deadline. So is one whose drops no longer count against its price.
fn Line.speed_over_bad_spell(self, now: MonotonicTime) -> Int? {
  if not @has_failed_lately(now) { return none }
  if not @link.is_cheap and (@bad_spell.bytes == 0 or not @drops.are_recent(now)) { return none }
  @bad_spell.speed()
}

// Returns the failures that still count against the link. They lapse, or it might never be tried
// again, unless trying it has been wasting money.
pub fn Line.recent_failures(self, now: MonotonicTime) -> Size {
  if @has_failed_lately(now) or @wasted_calls >= 2 { @failures } else { 0 }
}

fn Line.has_failed_lately(self, now: MonotonicTime) -> Bool { now - @resting_until < memory }

pub fn Line.rests_from_replies(self, now: MonotonicTime) -> Bool { now < @replies_resting_until }

// Says whether its last two dials went unanswered.
pub fn Line.is_not_answering(self) -> Bool { @unanswered_dials >= 2 and @call?.answered_at is none }

// The call has got something done, so the link works.
fn Line.note_success(edit self, now: MonotonicTime) {
  (@failures, @wasted_calls, @wasted_reply_calls, @unanswered_asks) = (0, 0, 0, 0)
  @replies_resting_until = now
  edit live = @call else return
  live.has_been_useful = true
  elapsed = now - (live.answered_at else now)
  if @bad_spell.is_ended_by_progress(elapsed) { @bad_spell = BadSpell.new() }
  if live.transfer.take_speed_sample() is some(speed) { @measured = (speed, now) }
}

// The other end has gained this many bytes, or has confirmed an item, which may have needed none.
pub fn Line.note_progress(edit self, bytes: Int, now: MonotonicTime) {
  if edit @call is some(live) { live.new_bytes += bytes }
  @note_success(now)
}

// The answer is all that a call to ask was for. Any other has yet to do its job.
pub fn Line.note_ask_answered(edit self, now: MonotonicTime) {
  if @call is some(live) and live.paid_for is :ask { @note_success(now) }
}

// Ends the call, and returns its bill. `booked` is the ledger's entry for it.
pub fn Line.end_call(edit self, booked: ledger.Call, now: MonotonicTime) -> ledger.Call {
  live = @call.take() else panic("only a call that was dialed can end")
  bill = live.bill(booked, @link.tariff, now)
  @probe_at = now
  if live.answered_at is not none { @note_answered_call(live, bill.length, now) }
  if setback_of(live, booked) is some(setback) {
    @note_setback(setback, live, is_wasted: bill.cost() > 0 and not live.has_been_useful, now: now)
  }

  bill
}

fn Line.note_answered_call(edit self, live: LiveCall, length: Duration, now: MonotonicTime) {
  @unanswered_dials = 0
  if live.ending is some(:unwanted | :stuck) { return @drops.note_hang_up(length) }

  // A call that dropped with nothing to send only shows how long they last.
  speed = @measured_speed(now) else @link.speed
  is_idle = live.transfer.waiting_since() is none
  bytes = if is_idle { speed * length.ms() / 1000 } else { live.new_bytes }
  @drops.add(Drop { length: max(length, 1ms), bytes }, live.dialed_at, now)
}

// The ways in which a call can go wrong.
type Setback =
  | ask_ran_out  // its first units were over before the desk answered
  | stuck
  | failed_for_replies  // like `failed`, but none of its units were for her items
  | failed              // it went unanswered, dropped, stalled or was garbled

fn setback_of(live: LiveCall, booked: ledger.Call) -> Setback? {
  match live.ending {
    some(:unwanted) => {
      was_asking = live.paid_for is :ask and live.answered_at is not none
      if was_asking and not live.has_been_useful { :ask_ran_out } else { none }
    }
    some(:stuck) => :stuck
    some(:stalled | :garbled) | none => if booked.reply_units == booked.units() {
      :failed_for_replies
    } else {
      :failed
    }
  }
}

// A call `is_wasted` if it cost money, and got nothing done.
fn Line.note_setback(
  edit self,
  setback: Setback,
  live: LiveCall,
  is_wasted: Bool,
  now: MonotonicTime,
) {
  match setback {
    // That can happen on a link that works, so it doesn't count against her items.
    :ask_ran_out => {
      @unanswered_asks += 1
      @rest_from_replies(is_wasted, now)
    }
    // The link is tried again at once, but another is counted on in case it's dead.
    :stuck => @count_failure(live, now)
    :failed_for_replies => {
      @count_failure(live, now)
      @rest_from_replies(is_wasted, now)
    }
    :failed => {
      @count_failure(live, now)
      @rest_from_everything(is_wasted, now)
      @add_to_bad_spell(live)
    }
  }
}

fn Line.count_failure(edit self, live: LiveCall, now: MonotonicTime) {
  if live.answered_at is none { @unanswered_dials += 1 }
  if not @has_failed_lately(now) { @bad_spell = BadSpell.new() }
  @failures += 1

  // Failures lapse from the end of the rest, even if that has no length.
  @resting_until = now
}

fn nth_rest(schedule: [Duration], count: Size) -> Duration {
  schedule[min(count, schedule.size) - 1]
}

fn Line.rest_from_replies(edit self, is_wasted: Bool, now: MonotonicTime) {
  if is_wasted {
    @wasted_reply_calls += 1
    @replies_resting_until = now + nth_rest(rests_after_waste, @wasted_reply_calls)
  } else {
    @replies_resting_until = now + nth_rest(rests, @failures + @unanswered_asks)
  }
}

fn Line.rest_from_everything(edit self, is_wasted: Bool, now: MonotonicTime) {
  if is_wasted {
    @wasted_calls += 1
    @resting_until = now + nth_rest(rests_after_waste, @wasted_calls)
  } else {
    @resting_until = now + nth_rest(rests, @failures)
  }
}

// The call's time includes its rest, so that has to be set first.
fn Line.add_to_bad_spell(edit self, live: LiveCall) {
  was_idle = live.answered_at is not none and live.transfer.waiting_since() is none
  if was_idle { return }
  bytes = if live.has_been_useful { live.bytes_used - live.traffic_in_flight() } else { 0 }
  @bad_spell.add_call(bytes, @resting_until - live.dialed_at)
}
