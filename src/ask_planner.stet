// Decides which link to dial just to ask for replies, once an ask is due.
part of planner

// Asking has the same money and data as a reply would.
fn Route.can_ask(self, share: Share, money: Money) -> Bool {
  @link.is_cheap
    and @stage is :idle
    and not @rests_from_replies
    and @next_price() <= money
    and fetcher.ask_traffic + share.kept_bytes <= room(@link, @bytes_used, :reply)
}

// One failure is overlooked, since that may be a call that dropped after it had been answered.
fn Route.is_better_for_asking(self, other: Route) -> Bool {
  (failures, others) = (max(@failures, 1), max(other.failures, 1))
  if failures == others { @link.is_cheaper_than(other.link) } else { failures < others }
}

fn Spare.route_to_ask(self, routes: [Route]) -> Size? {
  var best: Size? = none
  for at, route in routes {
    if not route.can_ask(@shares[at], @money) { continue }
    if best is some(held) and not route.is_better_for_asking(routes[held]) { continue }
    best = at
  }

  best
}

// Says whether an item or a reply is about to dial some link, whose call will ask anyway.
fn is_any_dial_due(
  jobs: [Job],
  replies: [ReplyJob],
  routes: [Route],
  funds: Funds,
  margin: Duration,
) -> Bool {
  for at, route in routes {
    own = order_for(at, jobs, routes, funds, margin)
    if own.payer is some(job) and route.next_price() <= funds.for_job(jobs[job]) { return true }
    for_replies = reply_order_for(at, own, jobs, replies, routes, funds, margin)
    if for_replies.payer is not none { return true }
  }

  false
}

// Says whether to dial the route at `this` while no link has a call, or to go on with that dial.
pub fn dials_to_ask(
  this: Size,
  jobs: [Job],
  replies: [ReplyJob],
  routes: [Route],
  funds: Funds,
  margin: Duration,
) -> Bool {
  if routes[this].stage is :dialing(_) {
    (undialed, spare) = without_dial(this, jobs, routes, funds)
    return undialed[this].can_ask(spare.shares[this], spare.money)
  }

  spare = spare_for_replies(jobs, plan(jobs, routes, funds, margin), routes, funds)
  spare.route_to_ask(routes) == this and not is_any_dial_due(jobs, replies, routes, funds, margin)
}
