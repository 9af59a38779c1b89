// The calls that were made, and what they cost. Every unit is bought here, within the budget.
import json { Json }
import time
import ./config { Budget, Link }
import ./item { Kind }
import ./tariff { Amount, Money }

// What a unit is bought for. Drafts and photographs are work.
pub type Purpose = check_in | work | reply

pub fn purpose_of(kind: Kind) -> Purpose {
  claim (result is :check_in) == (kind is :check_in) and result is not :reply

  match kind {
    :check_in => :check_in
    :draft | :photo => :work
  }
}

pub table Outcome | text: Str {
  open            | "open"
  hung_up         | "hung up"
  dropped         | "dropped"
  stalled         | "stalled"
  unanswered      | "not answered"
  cut_off         | "cut off"  // the keeper was killed during the call
}

// While a call is open, its units and bytes are the most that it may use before they're next
// raised. So a call that a crash leaves open is never undercharged.
pub data Call is Json {
  link: Text,
  dialed_at: Moment,
  unit_price: Amount,
  check_in_units: Size = 0,
  work_units: Size = 0,
  reply_units: Size = 0,
  bytes: Size = 0,
  length: time.Milliseconds = 0s,
  outcome: Outcome = :open,
}

pub fn Call.units(self) -> Int { @check_in_units + @work_units + @reply_units }
pub fn Call.cost(self) -> Money { @check_in_cost() + @work_cost() + @reply_cost() }
pub fn Call.check_in_cost(self) -> Money { @unit_price * @check_in_units }
fn Call.work_cost(self) -> Money { @unit_price * @work_units }
fn Call.reply_cost(self) -> Money { @unit_price * @reply_units }

// Returns the call with this many more units.
fn Call.extended(self, units: Size, purpose: Purpose) -> Call {
  match purpose {
    :check_in => Call { ..self, check_in_units: @check_in_units + units }
    :work => Call { ..self, work_units: @work_units + units }
    :reply => Call { ..self, reply_units: @reply_units + units }
  }
}

// Returns the call with exactly this many units. The difference falls first on the purpose that
// the latest units were bought for.
pub fn Call.settled(self, units: Size, latest: Purpose) -> Call {
  claim result.units() == units

  // Units that never began only come off, and any beyond those that were bought go to `latest`.
  claim result.check_in_units <= @check_in_units or (latest is :check_in and units > @units())
  claim result.work_units <= @work_units or (latest is :work and units > @units())
  claim result.reply_units <= @reply_units or (latest is :reply and units > @units())
  claim if units >= @units() { has_no_more_units(self, result) }

  if units >= @units() { return @extended(units - @units(), latest) }
  check_in_units = match latest {
    :work | :reply => min(@check_in_units, units)
    :check_in => max(units - @work_units - @reply_units, 0)
  }

  others = units - check_in_units
  work_units = match latest {
    :check_in | :reply => min(@work_units, others)
    :work => max(others - @reply_units, 0)
  }

  Call { ..self, check_in_units, work_units, reply_units: others - work_units }
}

// No purpose has more units in `call` than in `other`.
pub spec fn has_no_more_units(call: Call, other: Call) -> Bool {
  call.check_in_units <= other.check_in_units
    and call.work_units <= other.work_units
    and call.reply_units <= other.reply_units
}

// A call's number is its position in `calls`.
pub type Ledger {
  pub readonly calls: List<Call> = [],
  pub readonly spent_on_check_ins: Money = 0,
  pub readonly spent_on_work: Money = 0,
  pub readonly spent_on_replies: Money = 0,
  bytes_by_link: Map<Text, Int> = Map(),
}
  claim @spent_on_check_ins == @calls.sum(call => call.unit_price * call.check_in_units)
  claim @spent_on_work == @calls.sum(call => call.unit_price * call.work_units)
  claim @spent_on_replies == @calls.sum(call => call.unit_price * call.reply_units)
  claim every link: Text { (@bytes_by_link.get(link) else 0) == bytes_on(@calls, link) }

// All the bytes that these calls have on one link.
pub spec fn bytes_on(calls: [Call], link: Str) -> Int {
  calls.sum(call => if call.link == link { call.bytes } else { 0 })
}

pub fn Ledger.new() -> Ledger { Ledger {} }

pub fn Ledger.spent(self) -> Money { @spent_on_check_ins + @spent_on_work + @spent_on_replies }

// Check-ins use up the reserve before they touch the rest of the budget.
pub fn Ledger.reserve_left(self, budget: Budget) -> Money {
  max(min(budget.reserve - @spent_on_check_ins, budget.total - @spent()), 0)
}

// Returns how much more may be spent for this purpose.
pub fn Ledger.funds(self, budget: Budget, purpose: Purpose) -> Money {
  // Check-ins may have all that's left, and work all that's outside the reserve. So may replies, up
  // to their own budget.
  spec on_others = @spent_on_work + @spent_on_replies
  spec unreserved = budget.total - max(budget.reserve, @spent_on_check_ins) - on_others
  claim if purpose is :check_in {
    result == max(budget.total - @spent_on_check_ins - on_others, 0)
  }

  claim if purpose is :work { result == max(unreserved, 0) }
  claim if purpose is :reply {
    result == max(min(unreserved, budget.replies - @spent_on_replies), 0)
  }

  left = max(budget.total - @spent(), 0)
  match purpose {
    :check_in => left
    :work => left - @reserve_left(budget)
    :reply => min(left - @reserve_left(budget), max(budget.replies - @spent_on_replies, 0))
  }
}

pub fn Ledger.bytes_used(self, link: Str) -> Int {
  claim result == bytes_on(@calls, link)

  @bytes_by_link.get(link) else 0
}

pub fn Ledger.has_open_call(self, link: Str) -> Bool {
  @calls.last_where(call => call.link == link)?.outcome is some(:open)
}

// Adds a call, or replaces the one that has this number. It records what has already happened, so
// it asks nothing of the budget.
pub fn Ledger.put(edit self, number: Size, take call: Call) {
  require number <= @calls.size
  claim @calls
    == if number == old @calls.size {
      old @calls + [call]
    } else {
      (old @calls).with_item_at(number, call)
    }

  @spent_on_check_ins += call.check_in_cost()
  @spent_on_work += call.work_cost()
  @spent_on_replies += call.reply_cost()
  @bytes_by_link.get_or_insert(call.link, 0) += call.bytes
  if number == @calls.size { return @calls.push(call) }

  before = replace(edit @calls[number], call)
  @spent_on_check_ins -= before.check_in_cost()
  @spent_on_work -= before.work_cost()
  @spent_on_replies -= before.reply_cost()
  @bytes_by_link.get_or_insert(before.link, 0) -= before.bytes
}

// Buys a new call's first units, and returns its number, or none if the budget doesn't allow it.
pub fn Ledger.open(
  edit self,
  budget: Budget,
  link: Link,
  units: Size,
  purpose: Purpose,
  now: Moment,
) -> Size? {
  claim (result is not none)
    == (link.tariff.unit_price * units <= (old self).funds(budget, purpose))
  claim if result is none { identical(self, old self) }
  claim if result is some(number) {
    number == old @calls.size and @calls[number].units() == units
  }

  claim if result is not none {
    is_charged(old self, self, link.tariff.unit_price * units, purpose)
  }

  claim keeps_budget(old self, self, budget)
  claim keeps_reply_budget(old self, self, budget)
  claim if purpose is not :check_in { keeps_reserve(old self, self, budget) }

  unit_price = link.tariff.unit_price
  if unit_price * units > @funds(budget, purpose) { return none }
  number = @calls.size
  @put(number, Call { link: link.name, dialed_at: now, unit_price }.extended(units, purpose))
  number
}

// Buys more units for a call. Returns false if the budget doesn't allow it.
pub fn Ledger.extend(
  edit self,
  budget: Budget,
  number: Size,
  units: Size,
  purpose: Purpose,
) -> Bool {
  require number < @calls.size
  claim result == (old @calls[number].unit_price * units <= (old self).funds(budget, purpose))
  claim if not result { identical(self, old self) }
  claim if result {
    @calls[number].units() == (old @calls[number]).units() + units
  }

  claim if result {
    is_charged(old self, self, old @calls[number].unit_price * units, purpose)
  }

  claim keeps_budget(old self, self, budget)
  claim keeps_reply_budget(old self, self, budget)
  claim if purpose is not :check_in { keeps_reserve(old self, self, budget) }

  if @calls[number].unit_price * units > @funds(budget, purpose) { return false }
  @put(number, @calls[number].extended(units, purpose))
  true
}

// Has another purpose buy some of the units that check-ins booked for a call. Returns false if the
// budget doesn't allow it, even with their price given back.
pub fn Ledger.hand_over(
  edit self,
  budget: Budget,
  number: Size,
  units: Size,
  purpose: Purpose,
) -> Bool {
  require number < @calls.size, units <= @calls[number].check_in_units, purpose is not :check_in
  spec price = old @calls[number].unit_price * units
  spec was = old @calls[number]
  claim if result {
    @spent_on_check_ins == old @spent_on_check_ins - price
      and @calls == (old @calls).with_item_at(
        number,
        Call { ..was, check_in_units: was.check_in_units - units }.extended(units, purpose),
      )
  } else {
    @calls == old @calls
  }

  claim keeps_budget(old self, self, budget)
  claim keeps_reply_budget(old self, self, budget)
  claim keeps_reserve(old self, self, budget)

  booked = copy @calls[number]
  @put(number, Call { ..booked, check_in_units: booked.check_in_units - units })
  if @extend(budget, number, units, purpose) { return true }
  @put(number, booked)
  false
}

// The cost was put down to this purpose, and nothing to the others.
spec fn is_charged(before: Ledger, after: Ledger, cost: Money, purpose: Purpose) -> Bool {
  on_check_ins = after.spent_on_check_ins - before.spent_on_check_ins
  on_work = after.spent_on_work - before.spent_on_work
  on_replies = after.spent_on_replies - before.spent_on_replies
  match purpose {
    :check_in => on_check_ins == cost and on_work == 0 and on_replies == 0
    :work => on_work == cost and on_check_ins == 0 and on_replies == 0
    :reply => on_replies == cost and on_check_ins == 0 and on_work == 0
  }
}

// Either nothing was spent, or the total is within the budget. A budget that she has lowered may
// already be exceeded.
pub spec fn keeps_budget(before: Ledger, after: Ledger, budget: Budget) -> Bool {
  total = after.spent_on_check_ins + after.spent_on_work + after.spent_on_replies
  total <= budget.total
    or total == before.spent_on_check_ins + before.spent_on_work + before.spent_on_replies
}

// Either nothing was spent on replies, or all that they have cost is within their budget.
pub spec fn keeps_reply_budget(before: Ledger, after: Ledger, budget: Budget) -> Bool {
  after.spent_on_replies <= budget.replies or after.spent_on_replies == before.spent_on_replies
}

// None of it was put down to check-ins, and if anything was spent, the whole reserve is still
// theirs.
pub spec fn keeps_reserve(before: Ledger, after: Ledger, budget: Budget) -> Bool {
  after.spent_on_check_ins <= before.spent_on_check_ins and leaves_reserve(before, after, budget)
}

// Either nothing was spent on work or replies, or all that they have cost is outside the reserve.
pub spec fn leaves_reserve(before: Ledger, after: Ledger, budget: Budget) -> Bool {
  (after.spent_on_work == before.spent_on_work
      and after.spent_on_replies == before.spent_on_replies)
    or after.spent_on_work + after.spent_on_replies + budget.reserve <= budget.total
}

// No purpose has been charged any more.
pub spec fn spends_no_more(before: Ledger, after: Ledger) -> Bool {
  after.spent_on_check_ins <= before.spent_on_check_ins
    and after.spent_on_work <= before.spent_on_work
    and after.spent_on_replies <= before.spent_on_replies
}
