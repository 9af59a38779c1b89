// Describes the keeper's items, money and links to the planner, and turns its orders into a choice.
// `at` is always a link's position in `lines`.
part of keeper

// What's to be done with a link, for her items and the replies together.
data Choice { payer: Payer?, cargo: Item?, wanted: Wanted?, turn: Turn? }

fn Keeper.choose(self, at: Size) -> Choice {
  // The payer is the one that the planner has named.
  claim last Keeper.order_for(_, at) returned own
    and last Keeper.reply_order_for(_, at, own) returned for_replies
    and match result.payer {
      some(:reply(reply)) => for_replies.payer is some(job) and reply == @incoming.wanted[job].reply
      some(:item(item)) =>
        for_replies.payer is none and own.payer is some(job) and item == @backlog.items[job]
      some(:ask) | none => for_replies.payer is none and own.payer is none
    }

  claim if result.payer is some(:item(item)) and item.kind is :check_in { is_clear(@lines[at]) }
  claim if result.payer is some(:ask) and @lines[at].call is none { may_dial_to_ask(self, at) }

  // An expensive link is only dialed, or kept open, for a check-in, a deadline or an urgent reply.
  claim @lines[at].link.is_cheap or match result.payer {
    some(:item(item)) => item.kind is :check_in or item.deadline is not none
    some(:reply(reply)) => reply.is_urgent
    some(:ask) => false
    none => true
  }

  own = @order_for(at)
  for_replies = @reply_order_for(at, own)
  Choice {
    payer: for_replies.payer.map(job => Payer.reply(@incoming.wanted[job].reply))
      else own.payer.map(job => Payer.item(@backlog.items[job]))
      else (if @is_needed_to_ask(at) { Payer.ask } else { none }),
    cargo: if for_replies.cargo is none { own.cargo.map(job => @backlog.items[job]) } else { none },
    wanted: for_replies.cargo.map(job => @incoming.wanted[job]),
    turn: for_replies.turn,
  }
}

fn Keeper.order_for(self, at: Size) -> Order {
  // A check-in is never asked to pay while it's behind other work or a reply.
  claim if result.payer is some(payer) and @backlog.items[payer].kind is :check_in {
    is_clear(@lines[at])
  }

  // An expensive link is only dialed, or kept open, for a check-in or a deadline.
  claim if result.payer is some(payer) and not @lines[at].link.is_cheap {
    @backlog.items[payer].kind is :check_in or @backlog.items[payer].deadline is not none
  }

  // The order is the planner's, for the true items, money, links and data.
  claim last planner.order_for returned order and order == result
  claim before planner.order_for(this, jobs, routes, funds, margin) {
    this == at
      and margin == @settings.deadline_margin
      and last Backlog.jobs returned listed
      and jobs == listed
      and funds.for_check_ins == @books.past.ledger.funds(@settings.budget, :check_in)
      and funds.for_work == @books.past.ledger.funds(@settings.budget, :work)
      and routes.size == @lines.size
      and every line, route in routes { is_route_of(self, line, route) }
  }

  planner.order_for(at, @jobs(), @routes(), @funds(), @settings.deadline_margin)
}

// Says whether the link's call should be given up, for holding back what can't wait.
fn Keeper.is_stuck(self, at: Size, cargo: Item?) -> Bool {
  claim if result {
    LiveCall.is_stuck_for returned true and planner.needs_new_call returned true
  }

  next = cargo else return false
  if not @live(at).is_stuck_for(next.id, Clock.monotonic()) { return false }
  planner.needs_new_call(at, @jobs(), @routes(), @funds(), @settings.deadline_margin)
}

fn Keeper.jobs(self) -> List<Job> { @backlog.jobs(@books.past, @check_in_due(), Clock.now()) }

fn Keeper.funds(self) -> Funds {
  spending = @books.past.ledger
  Funds {
    for_check_ins: spending.funds(@settings.budget, :check_in),
    for_work: spending.funds(@settings.budget, :work),
    for_replies: spending.funds(@settings.budget, :reply),
  }
}

fn Keeper.routes(self) -> List<Route> {
  claim result.size == @lines.size and every at, route in result { is_route_of(self, at, route) }

  List.filled_by(@lines.size, at => @route(at))
}

fn Keeper.route(self, at: Size) -> Route {
  claim is_route_of(self, at, result)

  line = @lines[at]
  now = Clock.monotonic()
  route = Route {
    link: line.link,
    stage: line.stage(now),
    speed: line.speed(now),
    record: line.record(now),
    failures: line.recent_failures(now),
    bytes_used: @bytes_used(line),
    hang_up_time: @settings.hang_up_time,
    rests_from_replies: line.rests_from_replies(now),
  }

  live = line.call else return route
  item: Item? = if live.paid_for is :item(payer) { payer } else { none }
  paid_for_reply = if live.paid_for is :reply(payer) { @incoming.position(payer.id) } else { none }
  Route {
    ..route,
    bytes_used: route.bytes_used - live.traffic_in_flight(),
    units_bought: @books.call(live.number).units(),
    carrying: @backlog.position(live.carrying),
    fetching: @incoming.position(live.fetching),
    accepted: @backlog.position(live.transfer.accepted()),
    paid_for: @backlog.position(item?.id),
    is_put_off: item is some(payer) and @backlog.is_put_off(payer),
    is_for_reply: live.purpose is :reply,
    paid_for_reply,
    reply_bytes: paid_for_reply.map(job => @incoming.wanted[job].bytes_left()) else 0,
    unanswered: match live.transfer.unanswered_work() {
      some(id) => :work(@backlog.position(id))
      none if live.fetcher.is_busy() => :reply(@incoming.position(live.fetcher.unanswered_reply()))
      none => :nothing
    },
  }
}

// The ledger has what's booked for an open call, which is more than it has used.
fn Keeper.bytes_used(self, line: Line) -> Int {
  booked = @books.past.ledger.bytes_used(line.link.name)
  live = line.call else return booked
  booked - @books.call(live.number).bytes + live.bytes_used
}
