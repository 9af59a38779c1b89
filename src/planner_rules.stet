// That deadlines and check-ins get their calls. The terms here are in microseconds and exact
// numbers, and share no helper with the planner. None of this runs.
part of planner

// These figures are stated afresh, so that a slip in the planner's own or the protocol's fails a
// proof.
const round_trips_micros = 3_000_000  // to offer an item and to confirm it
const in_flight_micros = 4_000_000    // what the chunks in flight should take
const offer_bytes = 360               // the longest offer, with its response
const bytes_around_chunk = 72         // a chunk's line, and its response
const bytes_to_spare = 512            // enough to offer any item and send some of it
const smallest_chunk = 256
const largest_chunk = 262_144

// A check-in or a deadline that can't wait gets a call, on a link that's in time if an affordable
// one would be. So if only the satellite would do, the satellite is dialed or kept open.
pub proof fn deadlines_get_a_call(
  at: Size,
  jobs: [Job],
  routes: [Route],
  funds: Funds,
  margin: Duration,
  affordable: Route,
) {
  require at < jobs.size, cannot_wait(jobs[at], routes, funds, margin)

  // The check-ins and earlier deadlines may go first on that link, so they count too.
  require routes.has(affordable),
    can_afford(affordable, due_work(jobs[..=at]), jobs[at].kind, funds),
    has_data_to_end(affordable, at, jobs[at]),
    has_money_to_end(affordable, jobs[at], funds)

  claim if plan(jobs, routes, funds, margin) returns planned {
    planned.urgent[at] is some(this)
      and this < routes.size
      and (is_in_time(routes[this], alone(jobs[at]), jobs[at])
        or not is_in_time(affordable, due_work(jobs[..=at]), jobs[at]))
      and if order_for(this, jobs, routes, funds, margin) returns order {
        pays_for(order, at, this, planned, jobs, routes, funds)
      }
  }
}

// The order has a payer, whose money can start a call. It's this job or one before it, unless this
// one has to yield. The exceptions are a dial that's under way for another job, a check-in that's
// waiting behind work or a reply, and lost work whose money another link may need.
spec fn pays_for(
  order: Order,
  at: Size,
  this: Size,
  planned: Plan,
  jobs: [Job],
  routes: [Route],
  funds: Funds,
) -> Bool {
  route = routes.get(this) else return false
  has_check_in_behind = route.unanswered is not :nothing and any other, job in jobs {
    job.kind is :check_in and planned.urgent.get(other) is some(needed) and needed == this
  }

  may_be_held = has_timely_work_elsewhere(this, jobs, planned.standings) and any first in 0..=at {
    planned.standings.get(first) is some(:lost(_))
      and not must_yield(first, this, planned.standings)
  }

  if has_check_in_behind or (may_be_held and order.payer is none) { return true }
  if route.stage is :dialing(_) { return route.paid_for != at or order.payer == at }
  order.payer is some(payer)
    and (payer <= at or must_yield(at, this, planned.standings))
    and jobs.get(payer) is some(job)
    and can_start(route, job, funds)
}

spec fn has_timely_work_elsewhere(this: Size, jobs: [Job], standings: [Standing]) -> Bool {
  any at, job in jobs {
    job.kind is not :check_in
      and standings.get(at) is some(:in_turn(route) | :passing(route))
      and route != this
  }
}

// The job is lost, and a later one has to pass it on this link.
spec fn must_yield(at: Int, this: Size, standings: [Standing]) -> Bool {
  standings.get(at) is some(:lost(_))
    and any later, standing in standings { later > at and standing == :passing(this) }
}

// Of the jobs that need this link and don't have to yield, it's the first.
spec fn is_first_in_need(at: Int, this: Size, planned: Plan) -> Bool {
  is_in_need(at, this, planned)
    and every earlier in 0..at { not is_in_need(earlier, this, planned) }
}

spec fn is_in_need(at: Int, this: Size, planned: Plan) -> Bool {
  planned.urgent.get(at) is some(needed)
    and needed == this
    and not must_yield(at, this, planned.standings)
}

// A job only needs the link that it's counting on, and does need it if it's passing. A check-in is
// never lost.
spec fn agrees(job: Job, standing: Standing, needed: Size?) -> Bool {
  match standing {
    :unplanned => needed is none
    :in_turn(route) => needed is none or needed == route
    :passing(route) => needed == route
    :lost(route) => job.kind is not :check_in and (needed is none or needed == route)
  }
}

// Some jobs to send: how many, and their bytes.
spec data Work { jobs: Int, bytes: Int }

spec fn alone(job: Job) -> Work { Work { jobs: 1, bytes: job.bytes_left } }

// All of these jobs that have deadlines.
spec fn due_work(jobs: [Job]) -> Work {
  Work {
    jobs: jobs.count(job => job.due_in is not none),
    bytes: jobs.sum(job => if job.due_in is none { 0 } else { job.bytes_left }),
  }
}

// The time for the bytes is rounded up to the millisecond.
spec fn sending_time(work: Work, speed: Int) -> Int {
  round_trips_micros * work.jobs + (work.bytes * 1000).ceil_div(max(speed, 1)) * 1000
}

// How long until the link has sent the work, with half its sending time allowed on top.
spec fn arrival(route: Route, work: Work) -> Int {
  opaque
  wait = match route.stage {
    :unusable | :idle => route.link.dial_delay.micros()
    :dialing(left) => left.micros()
    :online(_) => 0
  }

  wait + sending_time(work, route.speed) * 3 / 2
}

spec fn money_for(kind: Kind, funds: Funds) -> Money {
  if kind is :check_in { funds.for_check_ins } else { funds.for_work }
}

// What a call's units have to cover besides its sending: the time so far, and the hang-up. An open
// call is let off one item's round trips and the chunks in flight, which it may have behind it.
spec fn other_time(route: Route) -> Int {
  hang_up = route.hang_up_time.micros()
  :online(elapsed) = route.stage else return hang_up
  elapsed.micros() + hang_up - round_trips_micros - in_flight_micros
}

// The units that an idle link would have to buy before it's dialed. They have to outlast a hang-up.
spec fn first_units(route: Route) -> Int {
  if route.stage is not :idle { return 0 }
  tariff = route.link.tariff
  units = (route.hang_up_time.micros() + 1).ceil_div(tariff.unit.micros())
  max(units, tariff.minimum_units) - route.units_bought
}

// The link is working, and the money and the data that this kind of item may use cover the work.
spec fn can_afford(route: Route, work: Work, kind: Kind, funds: Funds) -> Bool {
  opaque
  tariff = route.link.tariff
  length = other_time(route) + sending_time(work, route.link.speed)
  units = max(length.ceil_div(tariff.unit.micros()), tariff.minimum_units)
  route.stage is not :unusable
    and tariff.unit_price * max(units - route.units_bought, 0) <= money_for(kind, funds)
    and has_data(route, work.bytes, kind)
}

// What `payer` may use covers the job ahead of it too. A call that would last for millennia is let
// off, since its length can't be counted.
spec fn can_afford_both(route: Route, ahead: Job, payer: Job, funds: Funds) -> Bool {
  work = Work { jobs: 2, bytes: ahead.bytes_left + payer.bytes_left }
  can_afford(route, work, payer.kind, funds) or is_endless(route, work)
}

spec fn is_endless(route: Route, work: Work) -> Bool {
  sending_time(work, route.link.speed) >= far_future or other_time(route).abs() >= far_future
}

spec fn work_in(load: Load) -> Work { Work { jobs: load.jobs, bytes: load.bytes } }

// Over 4,000 years, which keeps sums of times far from the end of their range.
const far_future = 1 << 57

// It has some speed, and its wait for an answer isn't negative.
spec fn is_sane(route: Route) -> Bool {
  route.speed >= 1 and arrival(route, Work { jobs: 0, bytes: 0 }) >= 0
}

// The link is working, has the data for the job, and could buy a call's first units for it.
spec fn can_start(route: Route, job: Job, funds: Funds) -> Bool {
  route.stage is not :unusable
    and has_data(route, job.bytes_left, job.kind)
    and route.link.tariff.unit_price * first_units(route) <= money_for(job.kind, funds)
}

spec fn has_data(route: Route, bytes: Int, kind: Kind) -> Bool {
  allowance = route.link.allowance else return true
  kept = if kind is :check_in { 0 } else { route.link.check_in_allowance }
  traffic = chunk_traffic(route, bytes)
  needed = if route.stage is :online(_) {
    max(traffic, bytes_to_spare)
  } else {
    offer_bytes + traffic + bytes_to_spare
  }

  route.bytes_used + needed + kept <= allowance
}

// If the job at `at` is a check-in, the link has the data for the rest of it. Until the desk has
// accepted it, that includes its offer and some to spare.
spec fn has_data_to_end(route: Route, at: Int, job: Job) -> Bool {
  allowance = route.link.allowance else return true
  is_accepted = route.accepted is some(accepted) and accepted == at
  extra = if is_accepted { 0 } else { offer_bytes + bytes_to_spare }
  job.kind is not :check_in
    or route.bytes_used + chunk_traffic(route, job.bytes_left) + extra <= allowance
}

// If the job is work and the link is expensive, the money would finish it on calls like the latest.
spec fn has_money_to_end(route: Route, job: Job, funds: Funds) -> Bool {
  opaque
  if route.link.is_cheap or job.kind is :check_in { return true }
  units = match route.record {
    :unknown => return true
    :steady(speed) => units_in(route, other_time(route) + sending_time(alone(job), speed))
    :dropping(_, 0) => return false
    :dropping(length, bytes) => units_on_dropping_calls(route, length, bytes, job)
  }

  route.link.tariff.unit_price * (units - route.units_bought) <= funds.for_work
}

spec fn units_on_dropping_calls(route: Route, length: CallLength, bytes: Int, job: Job) -> Int {
  used = if route.stage is :online(elapsed) {
    max(elapsed.ms() - in_flight_micros / 1000, 0)
  } else {
    0
  }

  time = used + (job.bytes_left * length.ms()).ceil_div(max(bytes, 1))
  calls = max(time - 1, 0) / length.ms()
  calls * units_in(route, length.micros()) + units_in(route, (time - calls * length.ms()) * 1000)
}

spec fn units_in(route: Route, length: Int) -> Int {
  max(length.ceil_div(route.link.tariff.unit.micros()), route.link.tariff.minimum_units)
}

// Each chunk is taken to be a second's worth.
spec fn chunk_traffic(route: Route, bytes: Int) -> Int {
  bytes + bytes_around_chunk * (bytes / max(min(route.link.speed, largest_chunk), smallest_chunk))
}

// No link that the job could use has time to spare, beyond the margin.
spec fn cannot_wait(job: Job, routes: [Route], funds: Funds, margin: Duration) -> Bool {
  job.due_in is some(due) and due.micros() < far_future and margin >= 0s and every route in routes {
    is_sane(route)
      and (not can_start(route, job, funds)
        or due.micros() <= arrival(route, alone(job)) + margin.micros())
  }
}

spec fn is_in_time(route: Route, work: Work, job: Job) -> Bool {
  job.due_in is some(due) and arrival(route, work) <= due.micros()
}

// If the job can't wait, and a link can afford it along with the deadlines that come before it,
// then it's given a link. If that link would be in time, so is the one that it's given.
spec fn is_served(
  at: Int,
  given: Size?,
  jobs: [Job],
  routes: [Route],
  funds: Funds,
  margin: Duration,
) -> Bool {
  job = jobs.get(at) else return true
  work = due_work(jobs[..=at])
  every route in routes {
    if cannot_wait(job, routes, funds, margin)
        and can_afford(route, work, job.kind, funds)
        and has_data_to_end(route, at, job)
        and has_money_to_end(route, job, funds) {
      given is some(best)
        and best < routes.size
        and can_start(routes[best], job, funds)
        and (not is_in_time(route, work, job) or is_in_time(routes[best], alone(job), job))
    }
  }
}

spec fn with_job(load: Load, job: Job) -> Work {
  Work { jobs: load.jobs + 1, bytes: load.bytes + job.bytes_left }
}

// If the route at `other` could finish the job, one has been chosen, which is in time if that one
// is.
spec fn is_no_better(
  other: Int,
  chosen: Size?,
  position: Size,
  job: Job,
  due_in: Duration,
  routes: [Route],
  loads: [Load],
  funds: Funds,
) -> Bool {
  route = routes.get(other) else return true
  work = with_job(loads.get(other) else Load {}, job)
  not can_afford(route, work, job.kind, funds)
    or not has_data_to_end(route, position, job)
    or not has_money_to_end(route, job, funds)
    or (chosen is some(best)
      and best < routes.size
      and best < loads.size
      and if routes.all(any_route => is_sane(any_route))
          and arrival(route, work) <= due_in.micros() < far_future {
            arrival(routes[best], with_job(loads[best], job)) <= due_in.micros()
          })
}

// The job can be in time, and needs this link at once. That's not known of one that a cheap link's
// call was bought for, which counts as urgent however distant its deadline.
spec fn needs_now(at: Int, this: Size, route: Route, planned: Plan) -> Bool {
  planned.urgent.get(at) is some(needed) and needed == this and match planned.standings.get(at) {
    some(:passing(link)) => link == this
    some(:in_turn(link)) =>
      link == this and not (route.link.is_cheap and route.paid_for is some(job) and job == at)
    else => false
  }
}

// Nothing is asked or fetched, and her items' payer stands.
spec fn gives_way(for_replies: ReplyOrder, own: Order) -> Bool {
  for_replies.cargo is none
    and for_replies.turn is none
    and (for_replies.payer is none or own.payer is none)
}

// The rest of the reply fits in the link's data, without the part that's kept for check-ins.
spec fn has_data_to_fetch(route: Route, reply: ReplyJob) -> Bool {
  allowance = route.link.allowance else return true
  route.bytes_used + reply.bytes_left + route.link.check_in_allowance <= allowance
}
