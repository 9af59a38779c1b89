// Fits her editors' replies into what the order for her own items leaves.
part of planner

// A reply that's waiting.
pub data ReplyJob { is_urgent: Bool, size: Size, bytes_left: Size }

// Such a reply passes work and any longer reply, even if it can't pay.
pub fn ReplyJob.is_short_and_urgent(self) -> Bool { @is_urgent and @size <= 1000 }

// The meter is read no later than this after the planner's clock.
const planning_time = 200ms

type Bytes = Int where it >= 0

// A call may be used for replies for this long, and has to leave this much of the link's data.
pub data Turn { time: Duration, kept_bytes: Bytes }

// `payer` and `cargo` are replies, and take the place of those in the order for her items. With no
// `turn`, the keeper doesn't even ask.
pub data ReplyOrder { payer: Size? = none, cargo: Size? = none, turn: Turn? = none }

fn Load.plus_reply(self, reply: ReplyJob) -> Load {
  Load { jobs: @jobs + 1, bytes: @bytes + reply.bytes_left }
}

// What her queued items need of one link.
data Share {
  check_ins: Load,  // these would go first on any call
  work: Load,       // the deadlines that are counting on it
  kept_bytes: Bytes,
}

data Spare {
  money: Money,  // that replies can have
  shares: List<Share>,
  is_tight: Bool,  // the money might not cover the deadlines if they were held up
}

// Says whether a job is counting on the link. If no working link will be in time, it also counts on
// the one that it would have `later`, when they all work.
fn counts_on(link: Size, now: Standing, later: Standing) -> Bool {
  now.route() == link or match (now, later) {
    (:in_turn(_) | :passing(_), _) | (:lost(some(_)), :lost(_)) => false
    else => later.route() == link
  }
}

// Each deadline is priced as a new call, since a reply may take the time that's paid for.
fn spare_for_replies(jobs: [Job], planned: Plan, routes: [Route], funds: Funds) -> Spare {
  claim result.money <= funds.for_replies

  now = planned.standings
  recovered = routes.map(route => Route { ..route.between_calls(), record: :unknown })
  later = plan(jobs, recovered, funds, 0s).standings
  var for_check_ins: Money = 0, for_work: Money = 0, if_delayed: Money = 0, shares = List<Share>()
  for link, route in routes {
    due = load_of(jobs, (at, job) => job.kind is :check_in and counts_on(link, now[at], later[at]))
    work =
      load_of(jobs, (at, job) => job.kind is not :check_in and counts_on(link, now[at], later[at]))
    for_check_ins += route.new_call_price(due)
    for_work += route.new_call_price(work)
    if_delayed += route.new_call_price(work, leeway)

    check_ins =
      load_of(jobs, (at, job) => job.kind is :check_in and route.can_finish_alone(at, job, funds))
    shares.push(Share {
      check_ins,
      work,
      kept_bytes: route.data_for(check_ins) + route.data_for(work),
    })
  }

  // Check-ins spend the reserve first.
  left = max(min(funds.for_work, funds.for_check_ins - for_check_ins), 0)
  Spare {
    money: min(funds.for_replies, max(left - for_work, 0)),
    shares,
    is_tight: if_delayed > left,
  }
}

// Returns how long the link can be kept from the deadlines that it can still meet.
fn slack(this: Size, route: Route, jobs: [Job], planned: Plan, margin: Duration) -> Duration {
  claim result <= 0s or every at in 0..jobs.size { not needs_now(at, this, route, planned) }

  var load = Load {}, least: Duration = forever
  for at, job in jobs {
    standing = planned.standings[at]
    if standing.route() != this { continue }
    load = load.plus(job)
    if standing is :lost(_) { continue }

    // A cheap link is dialed for any deadline, so that's no sign that it can't wait.
    may_be_early = route.link.is_cheap and route.paid_for == at and standing is :in_turn(_)
    if planned.urgent[at] == this and not may_be_early { return 0s }
    if job.due_in is some(due_in) { least = min(least, due_in - route.last_chance(load, margin)) }
  }

  least
}

fn Route.has_data_for(self, reply: ReplyJob, share: Share) -> Bool {
  needed = fetcher.traffic_for(reply.bytes_left, @link.speed) + share.kept_bytes
  @stage is not :unusable and needed <= room(@link, @bytes_used, :reply)
}

// A call that only fills its time with the reply gives way to one that was bought for it.
fn is_fetched_elsewhere(at: Size, this: Size, routes: [Route]) -> Bool {
  for other, route in routes {
    is_filling = routes[this].paid_for_reply == at and route.paid_for_reply != at
    if other != this and route.stage is :online(_) and route.fetching == at and not is_filling {
      return true
    }
  }

  false
}

fn Route.can_fetch(self, reply: ReplyJob, share: Share) -> Bool {
  @has_data_for(reply, share) and not (@stage is :idle and @rests_from_replies)
}

// Returns what it would add to the bill to finish the reply, if the link and the money can do that.
fn Route.price_to_fetch(self, at: Size, reply: ReplyJob, share: Share, money: Money) -> Money? {
  if not @can_fetch(reply, share) { return none }

  // Once it has paid, it isn't given up for the time that it was allowed to spare.
  is_begun = @stage is :online(_) and @paid_for_reply == at
  extra_time = if is_begun { @hang_up_time - leeway } else { @hang_up_time }
  price = @quote(share.check_ins.plus_reply(reply), extra_time)
  if price <= money { price } else { none }
}

// How well a link suits an urgent reply. As with a deadline's rank, the lowest is best.
data ReplyRank { failures: Int, cost: Money, changes_call: Bool, needs_dial: Bool }

ReplyRank is Ordered

// Returns the link that would finish an urgent reply cheapest, and its price. But one that keeps
// failing gives way to one that doesn't.
fn cheapest_route(
  at: Size,
  reply: ReplyJob,
  routes: [Route],
  shares: [Share],
  money: Money,
) -> (Size, Money)? {
  var best: (Size, Money)? = none, best_rank: ReplyRank? = none
  for link, route in routes {
    price = route.price_to_fetch(at, reply, shares[link], money) else continue

    // Its own dial would cost nothing if it were given up.
    is_its_call = route.paid_for_reply == at
    cost = if is_its_call and route.stage is :dialing(_) { price + route.booked() } else { price }
    rank = ReplyRank {
      failures: route.failures,
      cost,
      changes_call: not is_its_call,
      needs_dial: route.stage is :idle,
    }

    if best_rank is some(held) and held <= rank { continue }
    (best, best_rank) = ((link, price), rank)
  }

  best
}

// Says whether this is the cheapest cheap link that's working, and could begin the reply.
fn fetches_as_routine(
  reply: ReplyJob,
  this: Size,
  routes: [Route],
  shares: [Share],
  money: Money,
) -> Bool {
  if not routes[this].link.is_cheap or not routes[this].can_fetch(reply, shares[this]) {
    return false
  }

  for other, route in routes {
    could_take_it = route.can_fetch(reply, shares[other]) and route.next_price() <= money
    if could_take_it and is_preferred(other, this, routes) { return false }
  }

  true
}

fn Route.time_to_fetch(self, reply: ReplyJob) -> Duration {
  Load {}.plus_reply(reply).time_at(@speed)
}

// Returns the first reply that would dial the link or buy its next unit, and be done within `time`.
fn Spare.buyer(self, this: Size, replies: [ReplyJob], routes: [Route], time: Duration) -> Size? {
  require this < routes.size
  claim if result is some(at) {
    at < replies.size
      and (routes[this].link.is_cheap or replies[at].is_urgent)
      and routes[this].link.tariff.unit_price * first_units(routes[this]) <= @money
  }

  route = routes[this]
  next_price = route.next_price()
  var money = @money
  for at, reply in replies {
    if next_price > money { return none }
    if reply.is_urgent {
      (best, price) = cheapest_route(at, reply, routes, @shares, money) else continue
      if best != this {
        money -= price
        is_retried = may_win_back(best, this, routes) and next_price <= money
        if not is_retried or route.price_to_fetch(at, reply, @shares[this], money) is none {
          continue
        }
      }
    } else if not fetches_as_routine(reply, this, routes, @shares, money)
        or is_fetched_elsewhere(at, this, routes) {
      continue
    }

    if route.time_to_fetch(reply) <= time { return at }
  }

  none
}

// Returns the routes, and what replies could have, if their dial at `this` hadn't been made.
fn without_dial(this: Size, jobs: [Job], routes: [Route], funds: Funds) -> (List<Route>, Spare) {
  booked = routes[this].booked()
  refunded = Funds {
    for_check_ins: funds.for_check_ins + booked,
    for_work: funds.for_work + booked,
    for_replies: funds.for_replies + booked,
  }

  var undialed = copy routes
  undialed[this] = routes[this].between_calls()
  spare = spare_for_replies(jobs, plan(jobs, undialed, refunded, 0s), undialed, refunded)
  (undialed, spare)
}

// A dial for a reply goes on for as long as one would make it again.
fn buyer_of_dial(
  this: Size,
  jobs: [Job],
  replies: [ReplyJob],
  routes: [Route],
  funds: Funds,
) -> Size? {
  if not routes[this].is_for_reply { return none }
  (undialed, spare) = without_dial(this, jobs, routes, funds)
  spare.buyer(this, replies, undialed, forever)
}

// Returns the reply that a check-in is waiting behind, if it pays for the wait. It does if it would
// buy the unit in its own right, or to save a check-in that couldn't afford a new call.
fn Route.buyer_ahead_of(
  self,
  check_in: Job,
  buyer: Size?,
  replies: [ReplyJob],
  funds: Funds,
) -> Size? {
  :reply(some(ahead)) = @unanswered else return none
  saves_check_in = (replies[ahead].is_urgent or @link.is_cheap)
    and @next_price() <= funds.for_replies
    and @new_call_price(Load {}.plus(check_in)) > funds.for_check_ins
  has_passed_buyer = buyer is not none and replies[ahead].is_short_and_urgent()
  if buyer == ahead or has_passed_buyer or saves_check_in { ahead } else { none }
}

// Returns the replies that the link has the data for, and could fetch within `time`.
fn open_replies(
  this: Size,
  payer: Size?,
  replies: [ReplyJob],
  routes: [Route],
  share: Share,
  time: Duration,
) -> List<Size> {
  require this < routes.size
  claim every at in result {
    at < replies.size and has_data_to_fetch(routes[this], replies[at])
  }

  route = routes[this]
  var open = List<Size>()
  for at, reply in replies {
    is_free = at == payer or not is_fetched_elsewhere(at, this, routes)
    if is_free and route.has_data_for(reply, share) and route.time_to_fetch(reply) <= time {
      open.push(at)
    }
  }

  open
}

// Returns the reply to fetch. Unless it's short and urgent, one that buys nothing mustn't take the
// time that the `holder` or this `work` is paying for.
fn Route.next_reply(self, open: [Size], holder: Size?, replies: [ReplyJob], work: Load) -> Size? {
  proved require every at in open { at < replies.size }
  claim if result is some(at) { open.has(at) }

  // No longer reply goes while an urgent one of 1,000 bytes at most could.
  claim if open.any(at => replies[at].is_urgent and replies[at].size <= 1000) {
    result is some(at) and replies[at].is_urgent and replies[at].size <= 1000
  }

  if open.first_where(at => replies[at].is_short_and_urgent()) is some(at) { return at }
  paying = if holder is some(at) and open.has(at) { work.plus_reply(replies[at]) } else { work }
  copy open.first_where(
    at => at == holder or paying.jobs == 0 or @has_free_time_for(paying.plus_reply(replies[at]))
  )
}

// Returns what replies get of the route at `this`, whose order for her items is `own`. The replies
// are in order of priority.
pub fn reply_order_for(
  this: Size,
  own: Order,
  jobs: [Job],
  replies: [ReplyJob],
  routes: [Route],
  funds: Funds,
  margin: Duration,
) -> ReplyOrder {
  // An expensive link is never dialed, or kept open, for a routine reply.
  claim if result.payer is some(payer) {
    payer < replies.size and (routes[this].link.is_cheap or replies[payer].is_urgent)
  }

  // A reply only dials, perhaps in an item's place, if its own money can start the call.
  claim if result.payer is not none and routes[this].stage is :idle {
    routes[this].link.tariff.unit_price * first_units(routes[this]) <= funds.for_replies
  }

  // None of a reply is fetched on a link whose data would run out before its end.
  claim if result.cargo is some(cargo) {
    cargo < replies.size and has_data_to_fetch(routes[this], replies[cargo])
  }

  // Replies get nothing of a call that a check-in is paying for.
  claim if own.payer is not none
      and own.cargo is some(cargo)
      and jobs.get(cargo)?.kind is some(:check_in) {
    gives_way(result, own)
  }

  // Nor of one that a check-in or a savable deadline needs now.
  claim if plan(jobs, routes, funds, margin) returns planned and own.cargo is not none {
    gives_way(result, own)
      or every at in 0..jobs.size { not needs_now(at, this, routes[this], planned) }
  }

  route = routes[this]
  if route.stage is :unusable { return ReplyOrder {} }
  if route.stage is :dialing(_) {
    if own.payer is not none { return ReplyOrder {} }
    return ReplyOrder { payer: buyer_of_dial(this, jobs, replies, routes, funds) }
  }

  // A check-in that the money can't finish only gets time that nothing else wants.
  has_check_in = own.cargo is some(first)
    and jobs[first].kind is :check_in
    and (own.payer is not none or route.can_finish_alone(first, jobs[first], funds))
  planned = plan(jobs, routes, funds, margin)
  time = if own.cargo is none { forever } else { slack(this, route, jobs, planned, margin) }
  if own.payer is not none and (has_check_in or time <= 0s) { return ReplyOrder {} }

  spare = spare_for_replies(jobs, planned, routes, funds)
  share = spare.shares[this]
  longest = if own.payer is none { forever } else { time }

  // A reply mustn't keep the call for a unit that one of her items would be charged for.
  payer = if own.payer is none and not route.is_for_reply and route.has_unit_to_give_back() {
    none
  } else {
    spare.buyer(this, replies, routes, longest)
  }

  if own.cargo is some(first) {
    if has_check_in and time <= 0s {
      return ReplyOrder { payer: route.buyer_ahead_of(jobs[first], payer, replies, funds) }
    }

    if time <= 0s { return ReplyOrder {} }
    if has_check_in { return ReplyOrder { payer } }

    // A deadline that's short of money keeps the line. If it's paying and in time, it can't even
    // wait for a page of the list.
    if spare.is_tight and share.work.jobs > 0 {
      if own.payer is some(job) and planned.standings[job] is :in_turn(_) { return ReplyOrder {} }
      return ReplyOrder { turn: Turn { time: 0s, kept_bytes: share.kept_bytes } }
    }
  }

  work = load_of(
    jobs,
    (at, _) => own.payer is not none and (route.link.is_cheap or planned.urgent[at] == this),
  )

  holder = payer else route.paid_for_reply
  open = open_replies(this, payer, replies, routes, share, longest)
  cargo = route.next_reply(open, holder, replies, work)

  // One that has booked the last unit that it can afford still needs it, but mustn't buy another.
  needs_last_unit = own.payer is none
    and route.has_unit_to_give_back()
    and route.time_left(route.units_bought) > planning_time
    and holder is some(at)
    and open.has(at)
    and (replies[at].is_urgent or route.link.is_cheap)

  // A deadline's last chance allows for one more chunk. With no payer, the line should be clear by
  // the end of the paid time, in case a check-in then needs the next unit.
  is_ending = payer is none and (own.payer is none or route.is_for_reply)
  paid_time = if is_ending { route.time_left(route.units_bought) } else { forever }
  ReplyOrder {
    payer: if needs_last_unit { holder } else { payer },
    cargo,
    turn: Turn { time: min(time + 1s, paid_time), kept_bytes: share.kept_bytes },
  }
}
