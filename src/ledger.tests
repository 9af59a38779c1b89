import ./tariff { Tariff }

const budget = Budget { total: 10, reserve: 4 }

fn link_at(unit_price: Amount) -> Link {
  Link {
    name: "satellite",
    dial_delay: 30s,
    tariff: Tariff { unit: 1m, unit_price, minimum_units: 1 },
    speed: 300,
    allowance: none,
    check_in_allowance: 0,
    is_cheap: false,
  }
}

fn Ledger.dial(edit self, units: Size, purpose: Purpose, unit_price: Amount = 1) -> Size? {
  @open(budget, link_at(unit_price), units, purpose, Moment.epoch())
}

test "work stops exactly at the reserve, which check-ins can still spend" {
  var ledger = Ledger.new()
  expect ledger.dial(7, :work) is none
  expect ledger.dial(5, :work) == 0 and ledger.extend(budget, 0, 1, :work)
  expect not ledger.extend(budget, 0, 1, :work)
  expect ledger.extend(budget, 0, 4, :check_in)
  expect ledger.dial(1, :check_in) is none and ledger.spent() == 10
}

test "check-ins spend the reserve first, and then what work has left" {
  var ledger = Ledger.new()
  expect ledger.dial(3, :check_in) == 0
  expect ledger.reserve_left(budget) == 1 and ledger.funds(budget, :work) == 6
  expect ledger.dial(3, :check_in) == 1
  expect ledger.reserve_left(budget) == 0 and ledger.funds(budget, :work) == 4
}

test "work only takes over a check-in's units with money from outside the reserve" {
  // With five, check-ins have gone past the reserve, and hold the last of work's money.
  booked: Size = each(4, 5)
  var ledger = Ledger.new()
  expect ledger.dial(5, :work) == 0 and ledger.dial(booked, :check_in) == 1
  expect not ledger.hand_over(budget, 1, 2, :work) and not ledger.hand_over(budget, 1, 1, :reply)
  expect ledger.calls[1].check_in_units == booked
  expect ledger.hand_over(budget, 1, 1, :work) and ledger.spent_on_work == 6
  expect ledger.spent() == Money.units(500 + booked * 100)
}

test "a free link can be dialed when the budget is overspent" {
  var ledger = Ledger.new()
  ledger.put(0, Call { link: "old", dialed_at: Moment.epoch(), unit_price: 1, work_units: 12 })
  expect ledger.dial(1, :check_in) is none
  expect ledger.dial(1, :work, unit_price: 0) == 1
}

test "replacing a call replaces its cost and its bytes" {
  var ledger = Ledger.new()
  call = Call { link: "satellite", dialed_at: Moment.epoch(), unit_price: 1.50, work_units: 2 }
  ledger.put(0, Call { ..call, bytes: 900 })
  ledger.put(1, Call { ..call, bytes: 50 })
  ledger.put(0, Call { ..call, work_units: 1, bytes: 400 })
  expect ledger.spent() == 4.50 and ledger.bytes_used("satellite") == 450
}

test "a unit that never began is returned to the purpose that bought it" {
  call = Call {
    link: "satellite",
    dialed_at: Moment.epoch(),
    unit_price: 1,
    check_in_units: 3,
    work_units: 2,
  }

  expect call.settled(4, :work) == Call { ..call, work_units: 1 }
  expect call.settled(4, :check_in) == Call { ..call, check_in_units: 2 }
  expect call.settled(6, :work) == Call { ..call, work_units: 3 }
  expect call.settled(0, each(Purpose.all)).cost() == 0
}

test "replies stop at their own budget or at the reserve, and set nothing aside" {
  with_replies = Budget { ..budget, replies: 3 }
  var ledger = Ledger.new()
  expect ledger.dial(1, :reply) is none and ledger.dial(1, :work) == 0
  expect ledger.funds(with_replies, :work) == 5 and not ledger.extend(with_replies, 0, 4, :reply)
  expect ledger.extend(with_replies, 0, 2, :reply) and ledger.funds(with_replies, :reply) == 1
  expect ledger.extend(with_replies, 0, 3, :work) and not ledger.extend(with_replies, 0, 1, :reply)
  expect ledger.reserve_left(with_replies) == 4
}

test "on a call that all three paid for, the latest gains or loses a unit" {
  call = Call {
    link: "satellite",
    dialed_at: Moment.epoch(),
    unit_price: 1,
    check_in_units: 3,
    work_units: 2,
    reply_units: 1,
  }

  latest = each(Purpose.all)
  expect call.settled(7, latest) == call.extended(1, latest)
  expect call.extended(1, latest).settled(6, latest) == call
}
