// Works out which link each deadline is counting on, and which of them can't wait any longer.
part of planner

// Returns the price by which the job at `at` compares this link with others. A dial for a later job
// isn't a bargain. Moving in ahead could drive that job away, and the dial would go with it.
fn Route.price_for(self, at: Size, load: Load) -> Money {
  is_for_later = @stage is :dialing(_) and @paid_for is some(other) and other > at
  if is_for_later { @between_calls().quote(load) } else { @quote(load) }
}

// How well a link suits a deadline. The lowest is best, and each field settles a tie in those
// above.
data DeadlineRank { is_late: Bool, failures: Int, risk: Duration, price: Money }

DeadlineRank is Ordered

// Returns the link to count on for a deadline: the cheapest that would meet it, or else the
// quickest. But one that keeps failing gives way to one that doesn't.
fn best_route(
  position: Size,
  job: Job,
  due_in: Duration,
  routes: [Route],
  loads: [Load],
  funds: Funds,
) -> Size? {
  require loads.size == routes.size
  claim if result is some(best) { best < routes.size and can_start(routes[best], job, funds) }
  claim if result is some(best) { has_data_to_end(routes[best], position, job) }
  claim every at in 0..routes.size {
    is_no_better(at, result, position, job, due_in, routes, loads, funds)
  }

  var best: (Size, DeadlineRank)? = none
  for at, route in routes {
    invariant if best is some((held, held_rank)) {
      held < at
        and can_start(routes[held], job, funds)
        and has_data_to_end(routes[held], position, job)
        and if is_sane(routes[held]) and due_in.micros() < far_future {
          held_rank.is_late == (arrival(routes[held], with_job(loads[held], job)) > due_in.micros())
        }
    }

    // None of the links so far beats the one that's held.
    invariant every done in 0..at {
      is_no_better(done, best?.0, position, job, due_in, routes, loads, funds)
    }

    load = loads[at].plus(job)
    if route.would_cut_short(position, job) or not route.can_finish_load(job, load, funds) {
      continue
    }

    if route.would_strand(job, funds) { continue }
    lateness = max(route.time_needed(load) - due_in, 0s)

    // One failure isn't a reason to be later still.
    failures = if lateness > 0s { max(route.failures - 1, 0) } else { Int(route.failures) }

    // Nor is a paid call left for another that's also at risk, while it should still be in time.
    is_on_course = not route.link.is_cheap
      and route.stage is :online(_)
      and route.paid_for == position
      and route.time_expected(load) <= due_in
    rank = DeadlineRank {
      is_late: lateness > 0s,
      failures,
      risk: if is_on_course { 0s } else { lateness },
      price: route.price_for(position, load),
    }

    if best is some((_, held_rank)) and held_rank <= rank { continue }
    best = (at, rank)
  }

  best?.0
}

// How a job's deadline stands, and the link that it's counting on.
type Standing =
  | unplanned  // it's routine, or is a check-in that no link can finish
  | in_turn(route: Size)
  | passing(route: Size)  // it's only in time if no lost work goes first
  | lost(route: Size?)    // it's a draft or a photograph that will be late anyway

fn Standing.route(self) -> Size? {
  match self {
    :unplanned => none
    :in_turn(route) | :passing(route) => route
    :lost(route) => route
  }
}

// For a job that's counting on an expensive link, returns a cheap one where it should pass the lost
// work instead. While the expensive call `can_wait`, the job keeps a turn that would be in time.
fn cheap_way_past(
  at: Size,
  job: Job,
  due_in: Duration,
  routes: [Route],
  loads: [Load],
  timely_loads: [Load],
  funds: Funds,
  can_wait: Bool,
) -> Size? {
  require loads.size == routes.size, timely_loads.size == routes.size

  for cheap, route in routes {
    if not route.link.is_cheap or loads[cheap] == timely_loads[cheap] { continue }
    (in_turn, passing) = (loads[cheap].plus(job), timely_loads[cheap].plus(job))
    is_safe = route.time_expected(in_turn) <= due_in
      and route.can_finish_load_without_leeway(job, in_turn, funds)
    if can_wait and is_safe and route.carrying != at { continue }
    if not route.can_finish_load(job, passing, funds) or route.time_expected(passing) > due_in {
      continue
    }

    // `best_route` alone would prefer an expensive dial that's under way, whose units are booked.
    is_sure = route.failures == 0 and route.time_needed(passing) <= due_in
    if is_sure or best_route(at, job, due_in, routes, timely_loads, funds) == cheap { return cheap }
  }

  none
}

// `loads` are each link's earlier deadlines, and `timely_loads` are those without the lost work.
fn standing_of(
  at: Size,
  job: Job,
  routes: [Route],
  loads: [Load],
  timely_loads: [Load],
  funds: Funds,
  margin: Duration,
) -> Standing {
  require loads.size == routes.size, timely_loads.size == routes.size
  claim if result.route() is some(best) {
    best < routes.size
      and job.due_in is not none
      and can_start(routes[best], job, funds)
      and has_data_to_end(routes[best], at, job)
  }

  claim if job.due_in is some(due_in) {
    every other in 0..routes.size {
      if result is :passing(_) {
        is_no_better(other, result.route(), at, job, due_in, routes, timely_loads, funds)
      } else {
        is_no_better(other, result.route(), at, job, due_in, routes, loads, funds)
      }
    }
  }

  // Only work is ever lost, and not if a link would have time to spare without the other lost work.
  claim result is not :lost(_) or job.kind is not :check_in
  claim if result is :lost(_)
      and routes.all(route => is_sane(route))
      and job.due_in is some(due_in)
      and due_in.micros() < far_future {
    every other, route in routes {
      not can_afford(route, with_job(timely_loads[other], job), job.kind, funds)
        or not has_money_to_end(route, job, funds)
        or not is_in_time(route, with_job(timely_loads[other], job), job)
    }
  }

  due_in = job.due_in else return :unplanned
  in_turn = best_route(at, job, due_in, routes, loads, funds)
  if job.kind is :check_in { return :in_turn(in_turn else return :unplanned) }
  if in_turn is some(best) {
    (route, load) = (routes[best], loads[best].plus(job))
    has_means =
      loads[best] == timely_loads[best] or route.can_finish_load_without_leeway(job, load, funds)
    if has_means and route.time_expected(load) <= due_in {
      is_paid_for = route.stage is :online(_) and route.quote(load, route.hang_up_time) == 0
      if route.link.is_cheap or is_paid_for { return :in_turn(best) }
      can_wait = route.stage is :idle and due_in > route.last_chance(load, margin)
      cheap = cheap_way_past(at, job, due_in, routes, loads, timely_loads, funds, can_wait)
      return :passing(cheap else return :in_turn(best))
    }
  }

  best = best_route(at, job, due_in, routes, timely_loads, funds) else return :lost(in_turn)

  // A job that's under way isn't given up for the round trips that it has already made.
  spent = if routes[best].carrying == at { time_per_job } else { 0s }
  is_in_time = routes[best].time_expected(timely_loads[best].plus(job)) - spent <= due_in
  if is_in_time { :passing(best) } else { :lost(in_turn) }
}

// Returns what would go ahead of the job on each link. The check-ins that are `waiting` dial
// nothing, but go first on whichever link is dialed, if they leave the job its money and data.
fn loads_ahead(
  job: Job,
  loads: [Load],
  waiting: Load,
  routes: [Route],
  funds: Funds,
) -> List<Load> {
  require loads.size == routes.size

  List.filled_by(loads.size, at => {
    both = Load { jobs: loads[at].jobs + waiting.jobs, bytes: loads[at].bytes + waiting.bytes }
    if waiting.jobs > 0 and routes[at].can_finish_load(job, both.plus(job), funds) {
      both
    } else {
      loads[at]
    }
  })
}

// For each job, the link that it needs if it can't wait any longer, and how it stands.
data Plan { urgent: List<Size?>, standings: List<Standing> }

// A job waits as long as it safely can, since a cheap link may yet turn up.
fn plan(jobs: [Job], routes: [Route], funds: Funds, margin: Duration) -> Plan {
  claim result.urgent.size == jobs.size and result.standings.size == jobs.size
  claim every at, route in result.urgent { route is none or jobs[at].due_in is not none }
  claim every at, route in result.urgent {
    if route is some(best) {
      best < routes.size
        and can_start(routes[best], jobs[at], funds)
        and has_data_to_end(routes[best], at, jobs[at])
    }
  }

  claim every at in 0..jobs.size {
    is_served(at, result.urgent[at], jobs, routes, funds, margin)
  }

  claim every at in 0..jobs.size { agrees(jobs[at], result.standings[at], result.urgent[at]) }

  var loads = List.filled(routes.size, Load {}), timely_loads = copy loads, waiting = Load {}
  var urgent = List<Size?>(), standings = List<Standing>()
  for at, job in jobs {
    // Later jobs never change what the earlier ones were given.
    invariant every done in 0..at { is_served(done, urgent[done], jobs, routes, funds, margin) }
    invariant every load in loads { is_part_of(joined(load, waiting), due_work(jobs[..at])) }
    invariant every load in timely_loads { is_part_of(joined(load, waiting), due_work(jobs[..at])) }

    var standing = Standing.unplanned, needed: Size? = none
    if job.due_in is some(due_in) {
      ahead = loads_ahead(job, loads, waiting, routes, funds)
      timely_ahead = loads_ahead(job, timely_loads, waiting, routes, funds)
      proof each_load_is_easier(routes, ahead, job, due_work(jobs[..=at]), funds)
      proof each_load_is_easier(routes, timely_ahead, job, due_work(jobs[..=at]), funds)

      standing = standing_of(at, job, routes, ahead, timely_ahead, funds, margin)
      if standing.route() is some(best) {
        (route, load) = (routes[best], ahead[best].plus(job))

        // A job that the call was bought for goes on to its end, or it would pay to dial again.
        is_begun = route.paid_for == at and not route.is_put_off
        is_last_call = route.stage is :online(_)
          and job.kind is not :check_in
          and not routes.any(other => other.can_finish_load_on_next_call(job, load, funds))

        // Once it has taken the line from a reply, it doesn't give it back a few seconds at a time.
        reply_time = Load { bytes: route.reply_bytes }.time_at(route.link.speed)
        last_chance =
          route.last_chance(load, margin + if route.carrying == at { reply_time } else { 0s })
        if standing is :passing(_) or is_begun or is_last_call or due_in <= last_chance {
          needed = best
        }

        if job.kind is :check_in and needed is none {
          waiting = waiting.plus(job)
        } else {
          loads[best] = loads[best].plus(job)
          if standing is not :lost(_) { timely_loads[best] = timely_loads[best].plus(job) }
        }
      }
    }

    urgent.push(needed)
    standings.push(standing)
  }

  Plan { urgent, standings }
}
