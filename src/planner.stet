// Decides which links are worth paying for just now, and what each should carry. It uses no ports,
// and is asked again whenever anything changes. This file has the orders for her own items.
import ./config { HangUpTime, Link, Speed }
import ./fetcher
import ./item { Kind }
import ./ledger { Purpose, purpose_of }
import ./meter
import ./tariff { Money }
import ./transfer

part route, deadline_plan, forecast, reply_planner, ask_planner, planner_rules, planner_lemmas

// An item that's waiting.
pub data Job { kind: Kind, bytes_left: Size, due_in: Duration? }

pub data Funds { for_check_ins: Money, for_work: Money, for_replies: Money = 0 }

fn Funds.for_job(self, job: Job) -> Money {
  if purpose_of(job.kind) is :check_in { @for_check_ins } else { @for_work }
}

// `payer` is the job that makes the link worth a new call or another unit. `cargo` is the job to
// send, which may be one that only fills time that's already bought.
pub data Order { payer: Size?, cargo: Size? }

// Says whether sending this job next would leave the money and the data to finish `pressing`.
fn Route.leaves_enough(self, at: Size, pressing: Size?, jobs: [Job], funds: Funds) -> Bool {
  first = pressing else return true
  at == first or @can_finish_load(jobs[first], Load {}.plus(jobs[at]).plus(jobs[first]), funds)
}

// Returns the open jobs, without the lost work that has to let a later one pass on this link. Lost
// work that isn't in this link's load lets all its deadlines pass, since they haven't allowed for
// it.
fn without_yielding(open: [Size], this: Size, standings: [Standing]) -> List<Size> {
  proved require open.is_sorted(), every at in open { at < standings.size }
  proved require every at in 0..standings.size { standings[at] != :passing(this) or open.has(at) }
  claim result.is_sorted() and result.is_empty() == open.is_empty()
  claim every at in result { open.has(at) and not must_yield(at, this, standings) }
  claim every at in open {
    result.has(at) or standings[at].route() != this or must_yield(at, this, standings)
  }

  last_passing = open.last_where(at => standings[at] == :passing(this)) else 0
  last_in_turn = open.last_where(at => standings[at] == :in_turn(this)) else 0
  open.filter(at => match standings[at] {
    :lost(route) => at >= last_passing and (route == this or at >= last_in_turn)
    else => true
  })
}

// Says whether paying for the job on this link would leave too little for the drafts and
// photographs that other links can deliver in time.
fn would_starve_others(
  job: Job,
  this: Size,
  jobs: [Job],
  standings: [Standing],
  routes: [Route],
  funds: Funds,
) -> Bool {
  claim if result { has_timely_work_elsewhere(this, jobs, standings) }

  var loads = List.filled(routes.size, Load {}), has_others = false
  for at, other in jobs {
    if other.kind is not :check_in
        and standings[at] is :in_turn(route) | :passing(route)
        and route != this {
      loads[route] = loads[route].plus(other)
      has_others = true
    }
  }

  var left = funds.for_work
  for at, route in routes {
    if loads[at].jobs > 0 { left -= route.quote(loads[at], route.hang_up_time) }
  }

  has_others and routes[this].quote(Load {}.plus(job), routes[this].hang_up_time) > max(left, 0)
}

// Says whether `other` is cheaper, and hasn't been failing. Of two at one price, the earlier counts
// as cheaper, so that both aren't dialed for the same job.
fn is_preferred(other: Size, this: Size, routes: [Route]) -> Bool {
  rival = routes[other].link
  link = routes[this].link
  routes[other].failures == 0
    and (rival.is_cheaper_than(link) or (other < this and not link.is_cheaper_than(rival)))
}

// Says whether a cheaper link that's working could take the job.
fn is_undercut(at: Size, job: Job, this: Size, routes: [Route], funds: Funds) -> Bool {
  for other, route in routes {
    if is_preferred(other, this, routes) and route.can_pay_to_start(at, job, funds) { return true }
  }

  false
}

// Says whether the link is worth paying for the job, even with no deadline.
fn takes_as_routine(at: Size, job: Job, this: Size, routes: [Route], funds: Funds) -> Bool {
  routes[this].link.is_cheap and not is_undercut(at, job, this, routes, funds)
}

// Says whether another call is sending the job, or is about to.
fn is_taken(job: Size, needed: Size?, this: Size, routes: [Route]) -> Bool {
  for other, route in routes {
    is_its = route.carrying == job or needed == other
    if other != this and route.stage is :online(_) and is_its { return true }
  }

  false
}

// Says whether a cheap link that has failed should try for a job that an expensive one is paying
// for. It has no other way to show that it works again.
fn may_win_back(needed: Size?, this: Size, routes: [Route]) -> Bool {
  other = needed else return false
  routes[this].link.is_cheap and routes[this].failures > 0 and not routes[other].link.is_cheap
}

// Says whether to end the call at `this`, which is stuck, for a job that's counting on it and can't
// wait. Nobody knows how long the call will take to clear, so only new calls are estimated.
pub fn needs_new_call(
  this: Size,
  jobs: [Job],
  routes: [Route],
  funds: Funds,
  margin: Duration,
) -> Bool {
  standings = plan(jobs, routes, funds, margin).standings
  stuck = routes[this]
  var choices = copy routes
  choices[this] = stuck.between_calls()
  timely_work = load_of(
    jobs,
    (at, job) => job.kind is not :check_in
      and standings[at] is :in_turn(route) | :passing(route)
      and route == this,
  )

  var load = Load {}
  for at, job in jobs {
    if standings[at].route() != this { continue }
    load = load.plus(job)
    if stuck.unanswered == :work(at) { continue }
    due_in = job.due_in else continue
    for other, route in choices {
      if not route.can_finish_alone(at, job, funds) or route.would_strand(job, funds) { continue }
      if due_in > route.last_chance(load, margin) { continue }
      if route.time_expected(Load {}.plus(job)) <= due_in { return true }

      // Being less late isn't worth a second expensive minimum here, or another job's deadline.
      is_late_here = due_in < choices[this].time_expected(Load {}.plus(job))
      is_worth_it = stuck.link.is_cheap or other != this
      if is_late_here and is_worth_it and (job.kind is :check_in or timely_work.jobs == 0) {
        return true
      }
    }
  }

  false
}

// The jobs that one link may send, in order of priority.
data Shortlist {
  open: List<Size>,
  ready: List<Size>,    // the open ones that don't have to yield
  pressing: Size?,      // the first ready one that needs this link now
  unaffordable: Size?,  // the first check-in that the money couldn't finish, which isn't open
}

fn shortlist_for(
  this: Size,
  planned: Plan,
  jobs: [Job],
  routes: [Route],
  funds: Funds,
) -> Shortlist {
  proved require planned.urgent.size == jobs.size and planned.standings.size == jobs.size
  proved require every at in 0..jobs.size {
    agrees(jobs[at], planned.standings[at], planned.urgent[at])
  }

  proved require every at, needed in planned.urgent {
    if needed is some(best) {
      best < routes.size
        and can_start(routes[best], jobs[at], funds)
        and has_data_to_end(routes[best], at, jobs[at])
    }
  }

  // No job that needs this link comes before the pressing one, unless it has to yield.
  claim every at in 0..jobs.size {
    planned.urgent[at] != this
      or (result.pressing is some(first)
        and (first <= at or must_yield(at, this, planned.standings))
        and planned.urgent[first] == this)
  }

  (route, urgent) = (routes[this], planned.urgent)
  var open = List<Size>(), unaffordable: Size? = none
  for at, job in jobs {
    invariant every done in 0..at { urgent[done] != this or open.has(done) }
    invariant every position in open { position < at and route.stage is not :unusable }
    invariant every position in open { has_data_to_end(route, position, jobs[position]) }
    invariant if unaffordable is some(position) {
      position < at and has_data_to_end(route, position, jobs[position])
    }

    invariant open.is_sorted()

    is_free = urgent[at] == this
      or may_win_back(urgent[at], this, routes)
      or not is_taken(at, urgent[at], this, routes)
    if not is_free or not route.can_send_part_of(job) or route.would_cut_short(at, job) { continue }
    if job.kind is :check_in and urgent[at] != this and not route.can_finish_alone(at, job, funds) {
      unaffordable = unaffordable else at
    } else {
      open.push(at)
    }
  }

  ready = without_yielding(open, this, planned.standings)
  pressing = copy ready.first_where(at => urgent[at] == this)
  Shortlist { open, ready, pressing, unaffordable }
}

// A dial goes on for as long as its own job needs it, since it was paid for from that job's money.
// One for a reply also goes on for an urgent job, which mustn't lose time by it.
fn Shortlist.job_needing_dial(self, this: Size, planned: Plan, jobs: [Job], route: Route) -> Size? {
  copy @open.first_where(
    at => route.paid_for == at
      and (route.link.is_cheap
        or planned.urgent[at] == this
        or (jobs[at].due_in is not none and not route.is_put_off))
  ) else (if route.is_for_reply { @pressing } else { none })
}

// Returns the job that would have the link's next units.
fn Shortlist.first_in_line(
  self,
  this: Size,
  planned: Plan,
  jobs: [Job],
  routes: [Route],
  funds: Funds,
) -> Size? {
  route = routes[this]
  if route.stage is :dialing(_) { return @job_needing_dial(this, planned, jobs, route) }
  @pressing else copy @open.first_where(at => takes_as_routine(at, jobs[at], this, routes, funds))
}

// The links share one budget, so lost work also yields its money to a deadline on another.
fn Shortlist.may_spend(
  self,
  at: Size,
  this: Size,
  planned: Plan,
  jobs: [Job],
  routes: [Route],
  funds: Funds,
) -> Bool {
  planned.standings[at] is not :lost(_)
    or not @ready.has(at)
    or not would_starve_others(jobs[at], this, jobs, planned.standings, routes, funds)
}

fn Shortlist.payer(
  self,
  this: Size,
  planned: Plan,
  jobs: [Job],
  routes: [Route],
  funds: Funds,
) -> Size? {
  first = try @first_in_line(this, planned, jobs, routes, funds)
  if jobs[first].kind is not :check_in {
    return if @may_spend(first, this, planned, jobs, routes, funds) { first } else { none }
  }

  if routes[this].unanswered is :nothing { return first }

  // A check-in can't overtake work that's in flight, so its unit would be spent on that work. The
  // work pays if it would in its own right. Otherwise the call ends, and a new one is dialed.
  copy @open.first_where(
    at => routes[this].unanswered == :work(at)
      and jobs[at].kind is not :check_in
      and (planned.urgent[at] == this or takes_as_routine(at, jobs[at], this, routes, funds))
      and @may_spend(at, this, planned, jobs, routes, funds)
  )
}

fn Shortlist.cargo(self, payer: Size?, route: Route, jobs: [Job], funds: Funds) -> Size? {
  check_in = copy @open.first_where(
    at => jobs[at].kind is :check_in
      and (at == payer or route.leaves_enough(at, @pressing, jobs, funds))
  )

  if check_in is not none { return check_in }

  // A check-in that the money couldn't finish only gets time that no other job is paying for.
  if @unaffordable is not none and payer is none and @pressing is none { return @unaffordable }

  // A cheap link sends its jobs in order. An expensive one starts with what it's being paid for.
  if route.link.is_cheap {
    copy @ready.first_where(at => route.leaves_enough(at, @pressing, jobs, funds))
  } else {
    @pressing else copy @ready.first()
  }
}

// Returns the order for the route at `this`. The jobs are in order of priority.
pub fn order_for(
  this: Size,
  jobs: [Job],
  routes: [Route],
  funds: Funds,
  margin: Duration,
) -> Order {
  // An expensive link is never dialed, or kept open, for a job that has no deadline.
  claim if result.payer is some(payer) {
    routes[this].link.is_cheap or jobs[payer].due_in is not none
  }

  // While a check-in pays, what's sent is a check-in.
  claim if result.payer is some(payer) and jobs[payer].kind is :check_in {
    result.cargo is some(cargo) and jobs[cargo].kind is :check_in
  }

  // And it isn't waiting behind other work.
  claim if result.payer is some(payer) and jobs[payer].kind is :check_in {
    routes[this].unanswered is :nothing
  }

  // None of a check-in is sent on a link whose data would run out before its end.
  claim if result.cargo is some(cargo) { has_data_to_end(routes[this], cargo, jobs[cargo]) }

  // A job that needs this link gets its call, unless that's for another job that needs it first.
  spec planned = plan(jobs, routes, funds, margin)
  claim every at in 0..jobs.size {
    planned.urgent[at] != this or pays_for(result, at, this, planned, jobs, routes, funds)
  }

  // Nothing else is sent in its place, unless its money and data would stretch to both.
  claim every first in 0..jobs.size {
    if is_first_in_need(first, this, planned) and result.cargo is some(cargo) {
      cargo == first
        or cargo == result.payer
        or can_afford_both(routes[this], jobs[cargo], jobs[first], funds)
    }
  }

  // Lost work isn't sent while a later deadline has to pass it on this link.
  claim if result.cargo is some(cargo) { not must_yield(cargo, this, planned.standings) }

  // With nothing to send, nothing is paid for.
  claim result.payer is none or result.cargo is not none
  claim if result.cargo is some(cargo) { cargo < jobs.size }

  deadlines = plan(jobs, routes, funds, margin)
  shortlist = shortlist_for(this, deadlines, jobs, routes, funds)
  payer = shortlist.payer(this, deadlines, jobs, routes, funds)
  Order { payer, cargo: shortlist.cargo(payer, routes[this], jobs, funds) }
}
