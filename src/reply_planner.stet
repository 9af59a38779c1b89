// Fits her editors' replies into what the order for her own items leaves.
part of planner

// A reply that's waiting.
pub data ReplyJob { is_urgent: Bool, size: Size, bytes_left: Size }

// An urgent reply that's no longer than this passes work, even if it can't pay.
const max_short_reply_bytes = 1000

type Bytes = Int where it >= 0

// A call may be used for replies for this long, and has to leave this much of the link's data.
pub data Turn { time: Duration, kept_bytes: Bytes }

// `payer` and `cargo` are replies, and take the place of those in the order for her items. With no
// `turn`, the keeper doesn't even ask.
pub data ReplyOrder { payer: Size? = none, cargo: Size? = none, turn: Turn? = none }

fn Load.plus_reply(self, reply: ReplyJob) -> Load {
  Load { jobs: @jobs + 1, bytes: @bytes + reply.bytes_left }
}

fn load_of(jobs: [Job], is_included: fn(Size, Job) -> Bool) -> Load {
  var load = Load {}
  for at, job in jobs {
    if is_included(at, job) { load = load.plus(job) }
  }

  load
}

// Returns the data that a new call needs for the load.
fn Route.data_for(self, load: Load) -> Int {
  if load.jobs == 0 { return 0 }
  load.jobs * (transfer.offer_traffic + transfer.chunk_overhead)
    + transfer.likely_traffic(load.bytes, @link.speed)
    + transfer.min_room
}

fn Route.new_call_price(self, load: Load, delay: Duration = 0s) -> Money {
  if load.jobs == 0 { 0 } else { @between_calls().quote(load, @hang_up_time + delay) }
}

// What her queued items need of one link.
data Share {
  check_ins: Load,  // these would go first on any call
  kept_bytes: Bytes = 0,
  is_tight: Bool = false,  // the money might not cover its deadlines if they lost their call
}

// The money that replies can have, and each link's share.
data Spare { money: Money, shares: List<Share> }

// Each deadline is priced as a new call, since a reply may take the time that's paid for.
fn Spare.keep_for(edit self, jobs: [Job], standings: [Standing], routes: [Route], funds: Funds) {
  var for_check_ins: Money = 0, for_work: Money = 0, if_delayed: Money = 0, with_work = List<Size>()
  for link, route in routes {
    check_ins = load_of(jobs, (at, job) => job.kind is :check_in and standings[at].route() == link)
    work = load_of(jobs, (at, job) => job.kind is not :check_in and standings[at].route() == link)
    for_check_ins += route.new_call_price(check_ins)
    for_work += route.new_call_price(work)
    if_delayed += route.new_call_price(work, leeway)
    if work.jobs > 0 { with_work.push(link) }

    edit share = @shares[link]
    share.kept_bytes = max(share.kept_bytes, route.data_for(share.check_ins) + route.data_for(work))
  }

  // Check-ins spend the reserve first.
  left = min(funds.for_work, funds.for_check_ins - for_check_ins)
  @money = min(@money, max(left - for_work, 0))
  if if_delayed > max(left, 0) {
    for link in with_work { @shares[link].is_tight = true }
  }
}

fn spare_for_replies(jobs: [Job], planned: Plan, routes: [Route], funds: Funds) -> Spare {
  shares = routes.map(route => Share {
    check_ins: load_of(
      jobs,
      (at, job) => job.kind is :check_in and route.can_deliver(at, job, funds),
    ),
  })

  var spare = Spare { money: funds.for_replies, shares }
  spare.keep_for(jobs, planned.standings, routes, funds)

  // A deadline may be waiting for a link that isn't working just now.
  later = routes.map(route => route.between_calls())
  spare.keep_for(jobs, plan(jobs, later, funds, 0s).standings, later, funds)
  spare
}

// Returns how long the link can be kept from the deadlines that it can still meet.
fn slack(this: Size, route: Route, jobs: [Job], planned: Plan, margin: Duration) -> Duration {
  var load = Load {}, least: Duration = forever
  for at, job in jobs {
    standing = planned.standings[at]
    if standing.route() != this { continue }
    load = load.plus(job)
    if standing is :lost(_) { continue }

    // A cheap link is dialed for any deadline, so that's no sign that it can't wait.
    may_be_early = route.link.is_cheap and route.paid_for == at and standing is :in_turn(_)
    if planned.urgent[at] == this and not may_be_early { return 0s }
    if job.due_in is some(due_in) { least = min(least, due_in - route.last_chance(load, margin)) }
  }

  least
}

fn Route.has_data_for(self, reply: ReplyJob, share: Share) -> Bool {
  needed = fetcher.traffic_for(reply.bytes_left, @link.speed) + share.kept_bytes
  @stage is not :unusable and needed <= room(@link, @bytes_used, :reply)
}

// Returns how long an answered call can go on, if it's only to be charged this many units.
fn Route.time_left(self, units: Int) -> Duration {
  :online(elapsed) = @stage else return 0s
  @link.tariff.unit * units - elapsed - @hang_up_time
}

// Says whether the load would be done within the units that have begun, even with bad luck.
fn Route.has_free_time_for(self, load: Load) -> Bool {
  :online(elapsed) = @stage else return false
  @time_needed(load) <= @time_left(@link.tariff.units_for(elapsed))
}

fn is_fetched_elsewhere(at: Size, this: Size, routes: [Route]) -> Bool {
  for other, route in routes {
    if other != this and route.stage is :online(_) and route.fetching == at { return true }
  }

  false
}

// Returns what replies get of the route at `this`, whose order for her items is `own`. The replies
// are in order of priority.
pub fn reply_order_for(
  this: Size,
  own: Order,
  jobs: [Job],
  replies: [ReplyJob],
  routes: [Route],
  funds: Funds,
  margin: Duration,
) -> ReplyOrder {
  route = routes[this]
  if own.cargo is some(cargo)
      and jobs[cargo].kind is :check_in
      and (own.payer is not none or route.can_deliver(cargo, jobs[cargo], funds)) {
    return ReplyOrder {}
  }

  planned = plan(jobs, routes, funds, margin)
  time = if own.cargo is none { forever } else { slack(this, route, jobs, planned, margin) }
  if time <= 0s { return ReplyOrder {} }
  spare = spare_for_replies(jobs, planned, routes, funds)
  share = spare.shares[this]
  if share.is_tight and own.cargo is not none { return ReplyOrder {} }

  var open = List<Size>()
  for at, reply in replies {
    is_in_time = own.payer is none or Load {}.plus_reply(reply).time_at(route.speed) <= time
    if is_in_time
        and route.has_data_for(reply, share)
        and not is_fetched_elsewhere(at, this, routes) {
      open.push(at)
    }
  }

  // A reply mustn't make these buy a unit.
  paying = load_of(
    jobs,
    (at, _) => own.payer is not none and (route.link.is_cheap or planned.urgent[at] == this),
  )

  cargo = copy open.first_where(
    at => paying.jobs == 0
      or (replies[at].is_urgent and replies[at].size <= max_short_reply_bytes)
      or route.has_free_time_for(paying.plus_reply(replies[at]))
  )

  // A deadline's last chance allows for one more chunk. With no payer, the line should be clear by
  // the end of the paid time, in case a check-in then needs the next unit.
  paid_time = if own.payer is none { route.time_left(route.units_bought) } else { forever }
  ReplyOrder { cargo, turn: Turn { time: min(time + 1s, paid_time), kept_bytes: share.kept_bytes } }
}
