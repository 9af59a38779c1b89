// The terms that the claims about calls use. None of this runs.
part of keeper

spec fn is_entry_for(link: Link, calls: [Call], number: Int) -> Bool {
  0 <= number < calls.size
    and calls[number].link == link.name
    and calls[number].unit_price == link.tariff.unit_price
    and calls[number].units() >= link.tariff.minimum_units
}

// The link has no answered call, or else what's been bought for it lasts until this time.
spec fn is_paid_for(keeper: Keeper, at: Int, time: MonotonicTime) -> Bool {
  line = keeper.lines.get(at) else return true
  live = line.call else return true
  answered_at = live.answered_at else return true
  units = keeper.books.past.ledger.calls[live.number].units()
  (time - answered_at).micros() <= units * line.link.tariff.unit.micros()
}

// The link's call would be charged all that's been bought for it, even if it ended at this time.
spec fn owes_all_its_units(keeper: Keeper, at: Int, time: MonotonicTime) -> Bool {
  line = keeper.lines.get(at) else return false
  live = line.call else return false
  answered_at = live.answered_at else return false
  units = keeper.books.past.ledger.calls[live.number].units()
  meter.are_all_owed(line.link.tariff, units, (time - answered_at).micros())
}

// The call's latest units aren't check-ins', or else it's too late to give any of them up.
spec fn spares_check_ins(keeper: Keeper, at: Int) -> Bool {
  keeper.lines.get(at)?.call?.purpose is not some(:check_in)
    or any Clock.monotonic returned now { owes_all_its_units(keeper, at, now) }
}

spec fn is_going_on(keeper: Keeper, at: Int, answered_at: MonotonicTime) -> Bool {
  keeper.lines.get(at) is some(line)
    and line.call is some(live)
    and live.answered_at == answered_at
    and live.ending is none
}

spec fn purpose_for(payer: Payer) -> Purpose {
  :item(item) = payer else return :reply
  if item.kind is :check_in { :check_in } else { :work }
}

spec fn would_buy(payer: Payer?) -> Bool { payer is some(:item(_) | :reply(_)) }

// Whatever was spent was put down to the payer's kind. Unless that's a check-in, the reserve is
// untouched. Replies keep to their budget, and with no payer nothing was spent.
spec fn is_charged_to(payer: Payer?, before: Books, after: Books) -> Bool {
  (was, now) = (before.past.ledger, after.past.ledger)
  spares_work = now.spent_on_work == was.spent_on_work
  spares_replies = now.spent_on_replies == was.spent_on_replies
  buyer = payer
    else return spares_work and spares_replies and now.spent_on_check_ins == was.spent_on_check_ins
  match purpose_for(buyer) {
    :check_in => spares_work and spares_replies
    :work => spares_replies and ledger.keeps_reserve(was, now, before.budget)
    :reply => spares_work
      and ledger.keeps_reserve(was, now, before.budget)
      and ledger.keeps_reply_budget(was, now, before.budget)
  }
}

// The payer is the one in the planner's orders for this link.
spec fn is_charged_to_payer(before: Keeper, after: Keeper, at: Size) -> Bool {
  is_charged_to(none, before.books, after.books)
    or any Keeper.choose(_, line) returned choice {
      line == at and is_charged_to(choice.payer, before.books, after.books)
    }
}

// The link's call has the planner's payer as the one that bought its latest units.
spec fn is_bought_by_payer(keeper: Keeper, at: Size) -> Bool {
  any Keeper.choose returned choice {
    choice.payer is some(payer) and is_bought_by(payer, keeper, at)
  }
}

spec fn is_bought_by(payer: Payer, keeper: Keeper, at: Size) -> Bool {
  keeper.lines.get(at) is some(line)
    and line.call is some(live)
    and live.paid_for == payer
    and live.purpose == purpose_for(payer)
}

// Nothing was bought or given back, and the link's call is on the same terms as before.
spec fn has_same_terms(before: Keeper, after: Keeper, at: Int) -> Bool {
  was = before.books.past.ledger
  now = after.books.past.ledger
  now.spent_on_check_ins == was.spent_on_check_ins
    and now.spent_on_work == was.spent_on_work
    and now.spent_on_replies == was.spent_on_replies
    and before.lines.get(at) is some(line)
    and line.call is some(first)
    and after.lines.get(at) is some(later)
    and later.call is some(second)
    and second.purpose == first.purpose
    and second.paid_for == first.paid_for
    and identical(later.link, line.link)
    and second.answered_at == first.answered_at
    and second.ending == first.ending
    and hang_up_by(after, at) == hang_up_by(before, at)
    and leaves_other_calls(before, after, at)
}

// A reading of the clock, as a number of microseconds.
spec fn instant(time: MonotonicTime) -> Int { (time - MonotonicTime.distant_past()).micros() }

// Returns the last instant at which the link's call can start hanging up within what's paid for.
// It's none if there's no answered call, or it's already hanging up.
spec fn hang_up_by(keeper: Keeper, at: Int) -> Int? {
  line = keeper.lines.get(at) else return none
  live = line.call else return none
  answered_at = live.answered_at else return none
  if live.ending is not none { return none }
  units = keeper.books.past.ledger.calls[live.number].units()
  instant(answered_at)
    + units * line.link.tariff.unit.micros()
    - keeper.settings.hang_up_time.micros()
}

spec fn can_be_left_until(keeper: Keeper, at: Int, time: Int) -> Bool {
  time <= (hang_up_by(keeper, at) else time)
}

spec fn leaves_other_calls(before: Keeper, after: Keeper, at: Int) -> Bool {
  after.lines.size == before.lines.size and every other in 0..before.lines.size {
    other == at or hang_up_by(after, other) == hang_up_by(before, other)
  }
}

spec fn is_answered(keeper: Keeper, at: Int) -> Bool {
  keeper.lines.get(at) is some(line) and line.call is some(live) and live.answered_at is not none
}

// All the bytes that the ledger has for the link, which a crash would leave it charged with.
spec fn bytes_booked(keeper: Keeper, at: Int) -> Int {
  line = keeper.lines.get(at) else return 0
  ledger.bytes_on(keeper.books.past.ledger.calls, line.link.name)
}

// All the bytes of the link's earlier calls, and those that its open call has used so far.
spec fn bytes_carried(keeper: Keeper, at: Int) -> Int {
  line = keeper.lines.get(at) else return 0
  live = line.call else return bytes_booked(keeper, at)
  ledger.bytes_on(keeper.books.past.ledger.calls.without(live.number), line.link.name)
    + live.bytes_used
}

// Whatever was sent or booked for this purpose is within the link's allowance. If that's work or
// replies, it leaves all of the part that's kept for check-ins.
spec fn keeps_allowance(before: Keeper, after: Keeper, at: Int, purpose: Purpose) -> Bool {
  line = before.lines.get(at) else return true
  allowance = line.link.allowance else return true
  limit = if purpose is :check_in {
    Int(allowance)
  } else {
    allowance - line.link.check_in_allowance
  }

  bytes_carried(after, at) <= max(bytes_carried(before, at), limit)
    and bytes_booked(after, at) <= max(bytes_booked(before, at), limit)
}

// No work, and no part of a reply or of their list, is ahead of whatever's sent next.
spec fn is_clear(line: Line) -> Bool {
  live = line.call else return true
  live.transfer.unanswered_work() is none and not live.fetcher.is_busy()
}

spec fn is_dialing(line: Line) -> Bool { line.call is some(live) and live.answered_at is none }

// The route has the link's settings, the data that it has finished carrying, what's unanswered, and
// the units that its call has bought.
spec fn is_route_of(keeper: Keeper, at: Int, route: Route) -> Bool {
  line = keeper.lines.get(at) else return false
  route.link == line.link
    and route.hang_up_time == keeper.settings.hang_up_time
    and (line.call is not none or route.stage is :idle | :unusable)
    and (route.stage is not :dialing(_) or is_dialing(line))
    and (route.unanswered is :nothing) == is_clear(line)
    and route.bytes_used == bytes_carried(keeper, at) - (line.call?.traffic_in_flight() else 0)
    and match line.call {
      some(live) => route.units_bought == keeper.books.past.ledger.calls[live.number].units()
      none => route.units_bought == 0
    }
}

// Nothing was charged or delivered, and her next check-in hasn't moved.
spec fn leaves_her_items(before: Keeper, after: Keeper) -> Bool {
  identical(after.backlog, before.backlog)
    and identical(after.books.past.ledger, before.books.past.ledger)
    and identical(after.books.past.deliveries, before.books.past.deliveries)
    and after.books.past.last_contact == before.books.past.last_contact
}

// She has set `ask_every`, and that long has passed since any answer. The link is cheap, and none
// has a call.
spec fn may_dial_to_ask(keeper: Keeper, at: Int) -> Bool {
  keeper.settings.ask_every is some(interval)
    and keeper.lines.get(at) is some(line)
    and line.link.is_cheap
    and keeper.lines.all(each => each.call is none)
    and if keeper.ask_answered_at is some(answered_at) {
      any Clock.monotonic returned now { now - answered_at >= interval }
    }
}
