// Decides which links are worth paying for just now, and what each should carry. It uses no ports,
// and is asked again whenever anything changes.
import ./config { HangUpTime, Link, Speed }
import ./fetcher
import ./item { Kind }
import ./ledger { Purpose, purpose_of }
import ./tariff { Money }
import ./transfer

part reply_planner, ask_planner, planner_rules, planner_lemmas

// An item that's waiting.
pub data Job { kind: Kind, bytes_left: Size, due_in: Duration? }

pub type Stage =
  | unusable  // it has no signal, is resting or is hanging up
  | idle
  | dialing(wait: Duration)    // it should be answered after this long
  | online(elapsed: Duration)  // it was answered this long ago

// What a call has sent of a draft or a photograph, or asked for of a reply, and the desk has yet to
// answer for.
pub type Unanswered =
  | nothing
  | work(job: Size?)   // it's no longer a job if it was canceled, set aside or delivered meanwhile
  | reply(job: Size?)  // none for a page of the list

// What a link's latest calls have been like.
pub type Record =
  | unknown
  | steady(speed: Speed)
  | dropping(length: CallLength, bytes: Size)  // what each has lasted, and got through

pub type CallLength = Duration where it >= 1ms

// A link as it is now. A job is named by its position in the list.
pub data Route {
  link: Link,
  stage: Stage,
  speed: Int,  // as lately measured, or else from the settings
  record: Record = :unknown,
  failures: Size = 0,  // its recent calls that went wrong since it last delivered any bytes
  bytes_used: Int = 0,  // leaving out those in flight, which are still in their job's `bytes_left`
  units_bought: Int = 0,  // for the current call
  hang_up_time: HangUpTime = 0s,
  carrying: Size? = none,
  accepted: Size? = none,    // the job whose offer the desk has answered
  paid_for: Size? = none,    // the job that the current call last bought units for
  is_put_off: Bool = false,  // that job's deadline is now later than it was then
  unanswered: Unanswered = :nothing,
  // A reply is named by its position in the list of replies.
  fetching: Size? = none,
  is_for_reply: Bool = false,    // the current call's latest units were bought for one, or to ask
  paid_for_reply: Size? = none,  // that reply, if it's still wanted
  reply_bytes: Size = 0,         // and what's left of it
  rests_from_replies: Bool = false,
}

pub data Funds { for_check_ins: Money, for_work: Money, for_replies: Money = 0 }

fn Funds.for_job(self, job: Job) -> Money {
  if purpose_of(job.kind) is :check_in { @for_check_ins } else { @for_work }
}

// `payer` is the job that makes the link worth a new call or another unit. `cargo` is the job to
// send, which may be one that only fills time that's already bought.
pub data Order { payer: Size?, cargo: Size? }

// Returns how many more bytes the link may carry for this purpose.
pub fn room(link: Link, bytes_used: Int, purpose: Purpose) -> Int {
  claim if link.allowance is some(allowance) {
    bytes_used + result + (if purpose is :check_in { 0 } else { link.check_in_allowance })
      == allowance
  }

  allowance = link.allowance else return Int.max_value()
  kept = if purpose is :check_in { 0 } else { link.check_in_allowance }
  allowance - kept - bytes_used
}

// Says whether a new call looks able to send this many bytes.
pub fn fits(link: Link, bytes: Size, room: Int) -> Bool {
  transfer.offer_traffic + transfer.likely_traffic(bytes, link.speed) + transfer.min_room <= room
}

fn Route.room_for(self, job: Job) -> Int { room(@link, @bytes_used, purpose_of(job.kind)) }

fn Route.can_carry(self, job: Job) -> Bool {
  @stage is not :unusable and @room_for(job) >= transfer.min_room
}

// Says whether the job is a check-in that the link's data couldn't finish. A part of one is no use
// to the editors, and takes data that the next will need.
fn Route.would_cut_short(self, at: Size, job: Job) -> Bool {
  claim result == not has_data_to_end(self, at, job)

  if job.kind is not :check_in { return false }
  if @accepted == at {
    return transfer.likely_traffic(job.bytes_left, @link.speed) > @room_for(job)
  }

  not fits(@link, job.bytes_left, @room_for(job))
}

// Some jobs that a link is to send, one after another.
data Load { jobs: Size = 0, bytes: Size = 0 }

// A round trip to offer an item, and one to confirm it.
const time_per_job = 3s

// How far an open call may seem to be behind: those round trips, and the chunks in flight.
const leeway = time_per_job + transfer.target_delay

fn Load.plus(self, job: Job) -> Load { Load { jobs: @jobs + 1, bytes: @bytes + job.bytes_left } }

fn Load.time_at(self, speed: Int) -> Duration {
  time_per_job * @jobs + Duration.from_ms((@bytes * 1000).ceil_div(speed))
}

// Returns how long the link needs for the load, with half as much again for bad luck.
fn Route.time_needed(self, load: Load) -> Duration {
  claim if is_sane(self) { result.micros() <= arrival(self, work_in(load)) }
  claim if is_sane(self) {
    result.micros() >= min(arrival(self, work_in(load)), far_future)
  }

  @time_to_answer() + load.time_at(@speed) * 3 / 2
}

// Returns how long the load should take with no bad luck, which decides whether a deadline is lost.
fn Route.time_expected(self, load: Load) -> Duration { @time_to_answer() + load.time_at(@speed) }

fn Route.time_to_answer(self) -> Duration {
  match @stage {
    :unusable | :idle => @link.dial_delay
    :dialing(left) => left
    :online(_) => 0s
  }
}

// Returns the time that a job would lose if the link's call were closed without it.
fn Route.time_to_redial(self) -> Duration {
  if @stage is :online(_) { @hang_up_time + @link.dial_delay } else { 0s }
}

// Returns how long before its deadline the load can no longer wait for this link.
fn Route.last_chance(self, load: Load, margin: Duration) -> Duration {
  @time_needed(load) + margin + @time_to_redial()
}

// Returns what the load would add to the bill. It goes by the settings' speed, or one slow call
// could make a link look too dear to ever be tried again.
fn Route.quote(self, load: Load, extra_time: Duration = 0s) -> Money {
  elapsed = if @stage is :online(time) { time } else { 0s }
  units = @link.tariff.units_for(elapsed + extra_time + load.time_at(@link.speed))
  @link.tariff.unit_price * max(units - @units_bought, 0)
}

// What a call for one job alone would take, at the link's full speed.
pub data Estimate {
  time: Duration,
  cost: Money,
  to_book: Money,  // the cost, and any unit that's booked near the end and then given back
}

pub fn estimate(link: Link, job: Job, hang_up_time: Duration) -> Estimate {
  load = Load {}.plus(job)
  route = Route { link, stage: :idle, speed: link.speed }
  Estimate {
    time: link.dial_delay + load.time_at(link.speed),
    cost: route.quote(load),
    to_book: route.quote(load, hang_up_time),
  }
}

// Says whether the link has the data for some of the job, and the money to be open for it. A
// check-in needs them for all of it.
fn Route.can_begin(self, at: Size, job: Job, funds: Funds) -> Bool {
  if job.kind is :check_in { return @can_deliver(at, job, funds) }
  @can_carry(job) and @quote(Load {}, @hang_up_time + 1us) <= funds.for_job(job)
}

// It's not worth starting what the money or the allowance looks too small to finish.
fn Route.can_finish(self, job: Job, load: Load, funds: Funds) -> Bool {
  claim if can_afford(self, work_in(load), job.kind, funds) { result }
  claim if result {
    can_afford(self, work_in(load), job.kind, funds) or is_endless(self, work_in(load))
  }

  claim if result and load.jobs > 0 and load.bytes >= job.bytes_left { can_start(self, job, funds) }

  // A new call needs time and data to spare. An open one isn't given up for having used those.
  (extra_time, has_room) = if @stage is :online(_) {
    (@hang_up_time - leeway, transfer.likely_traffic(load.bytes, @link.speed) <= @room_for(job))
  } else {
    (@hang_up_time, fits(@link, load.bytes, @room_for(job)))
  }

  @can_carry(job) and has_room and @quote(load, extra_time) <= funds.for_job(job)
}

// Says whether the job is work that the money wouldn't finish on an expensive link, if its calls
// went on like the latest ones.
fn Route.would_strand(self, job: Job, funds: Funds) -> Bool {
  claim if has_money_to_end(self, job, funds) { not result }

  if @link.is_cheap or job.kind is :check_in { return false }
  units = match @record {
    :unknown => return false
    :steady(speed) => @units_at(speed, job)
    :dropping(_, 0) => return true
    :dropping(length, bytes) => @units_between_drops(length, bytes, job)
  }

  @link.tariff.unit_price * (units - @units_bought) > funds.for_work
}

// Returns the units that one call would have by the job's end, with the leeway for an open one.
fn Route.units_at(self, speed: Speed, job: Job) -> Int {
  claim result <= units_in(self, other_time(self) + sending_time(alone(job), speed))

  (elapsed, extra_time) = match @stage {
    :online(time) => (time, @hang_up_time - leeway)
    else => (0s, @hang_up_time)
  }

  @link.tariff.units_for(elapsed + extra_time + Load {}.plus(job).time_at(speed))
}

// Returns the units of all the calls that the job would take, from the start of any that's open.
// `bytes` is what each gets through, so it allows for the round trips already.
fn Route.units_between_drops(self, length: CallLength, bytes: Size, job: Job) -> Int {
  require bytes > 0
  claim result <= units_on_dropping_calls(self, length, bytes, job)

  used = if @stage is :online(elapsed) {
    max(elapsed.ms() - transfer.target_delay.ms(), 0)
  } else {
    0
  }

  time = used + (job.bytes_left * length.ms()).ceil_div(bytes)
  whole_calls = max(time - 1, 0) / length.ms()
  last_call = Duration.from_ms(time - whole_calls * length.ms())
  whole_calls * @link.tariff.units_for(length) + @link.tariff.units_for(last_call)
}

// Says whether the link has the money and the data for this job, if it sent nothing else.
fn Route.can_deliver(self, at: Size, job: Job, funds: Funds) -> Bool {
  not @would_cut_short(at, job) and @can_finish(job, Load {}.plus(job), funds)
}

// Says whether the link has the money and the data for the job at `at`, on its current call or, if
// it's resting or hanging up, on its next.
pub fn Route.has_means_for(self, at: Size, job: Job, funds: Funds) -> Bool {
  route = if @stage is :unusable { @between_calls() } else { self }
  route.can_deliver(at, job, funds)
}

fn Route.between_calls(self) -> Route {
  Route { ..self, stage: :idle, units_bought: 0, accepted: none }
}

// Says whether the load could be finished without the leeway that an open call is given.
fn Route.can_finish_safely(self, job: Job, load: Load, funds: Funds) -> Bool {
  @can_finish(job, Load { ..load, bytes: load.bytes + @leeway_bytes() }, funds)
}

fn Route.leeway_bytes(self) -> Size {
  if @stage is :online(_) { @link.speed * leeway.seconds() } else { 0 }
}

// Says whether a later call could finish the load. Hanging up would waste the chunks in flight.
fn Route.could_finish_later(self, job: Job, load: Load, funds: Funds) -> Bool {
  if @stage is not :online(_) { return @can_finish(job, load, funds) }
  Route { ..@between_calls(), bytes_used: @bytes_used + @leeway_bytes() }.can_finish(
    job, load, funds,
  )
}

// Says whether sending this job next would leave the money and the data to finish `pressing`.
fn Route.leaves_enough(self, at: Size, pressing: Size?, jobs: [Job], funds: Funds) -> Bool {
  first = pressing else return true
  at == first or @can_finish(jobs[first], Load {}.plus(jobs[at]).plus(jobs[first]), funds)
}

// Returns the price by which the job at `at` compares this link with others. A dial for a later job
// isn't a bargain. Moving in ahead could drive that job away, and the dial would go with it.
fn Route.price_for(self, at: Size, load: Load) -> Money {
  is_for_later = @stage is :dialing(_) and @paid_for is some(other) and other > at
  if is_for_later { @between_calls().quote(load) } else { @quote(load) }
}

// Returns the link to count on for a deadline: the cheapest that would meet it, or else the
// quickest. But one that keeps failing gives way to one that doesn't.
fn best_route(
  position: Size,
  job: Job,
  due_in: Duration,
  routes: [Route],
  loads: [Load],
  funds: Funds,
) -> Size? {
  require loads.size == routes.size
  claim if result is some(best) { best < routes.size and can_start(routes[best], job, funds) }
  claim if result is some(best) { has_data_to_end(routes[best], position, job) }
  claim every at in 0..routes.size {
    is_no_better(at, result, position, job, due_in, routes, loads, funds)
  }

  var best: Size? = none, best_rank = (true, 0, 0s, Money.units(0))
  for at, route in routes {
    invariant if best is some(held) {
      held < at
        and can_start(routes[held], job, funds)
        and has_data_to_end(routes[held], position, job)
        and if is_sane(routes[held]) and due_in.micros() < far_future {
          best_rank.0 == (arrival(routes[held], with_job(loads[held], job)) > due_in.micros())
        }
    }

    // None of the links so far beats the one that's held.
    invariant every done in 0..at {
      is_no_better(done, best, position, job, due_in, routes, loads, funds)
    }

    load = loads[at].plus(job)
    if route.would_cut_short(position, job) or not route.can_finish(job, load, funds) { continue }
    if route.would_strand(job, funds) { continue }
    lateness = max(route.time_needed(load) - due_in, 0s)

    // One failure isn't a reason to be later still.
    failures = if lateness > 0s { max(route.failures - 1, 0) } else { Int(route.failures) }

    // Nor is a paid call left for another that's also at risk, while it should still be in time.
    is_on_course = not route.link.is_cheap
      and route.stage is :online(_)
      and route.paid_for == position
      and route.time_expected(load) <= due_in
    risk = if is_on_course { 0s } else { lateness }
    rank = (lateness > 0s, failures, risk, route.price_for(position, load))
    if best is none or rank < best_rank { (best, best_rank) = (at, rank) }
  }

  best
}

// How a job's deadline stands, and the link that it's counting on.
type Standing =
  | unplanned  // it's routine, or is a check-in that no link can finish
  | in_turn(route: Size)
  | passing(route: Size)  // it's only in time if no lost work goes first
  | lost(route: Size?)    // it's a draft or a photograph that will be late anyway

fn Standing.route(self) -> Size? {
  match self {
    :unplanned => none
    :in_turn(route) | :passing(route) => route
    :lost(route) => route
  }
}

// For a job that's counting on an expensive link, returns a cheap one where it should pass the lost
// work instead. While the expensive call `can_wait`, the job keeps a turn that would be in time.
fn cheap_way_past(
  at: Size,
  job: Job,
  due_in: Duration,
  routes: [Route],
  loads: [Load],
  timely_loads: [Load],
  funds: Funds,
  can_wait: Bool,
) -> Size? {
  require loads.size == routes.size, timely_loads.size == routes.size

  for cheap, route in routes {
    if not route.link.is_cheap or loads[cheap] == timely_loads[cheap] { continue }
    (in_turn, passing) = (loads[cheap].plus(job), timely_loads[cheap].plus(job))
    is_safe =
      route.time_expected(in_turn) <= due_in and route.can_finish_safely(job, in_turn, funds)
    if can_wait and is_safe and route.carrying != at { continue }
    if not route.can_finish(job, passing, funds) or route.time_expected(passing) > due_in {
      continue
    }

    // `best_route` alone would prefer an expensive dial that's under way, whose units are booked.
    is_sure = route.failures == 0 and route.time_needed(passing) <= due_in
    if is_sure or best_route(at, job, due_in, routes, timely_loads, funds) == cheap { return cheap }
  }

  none
}

// `loads` are each link's earlier deadlines, and `timely_loads` are those without the lost work.
fn standing_of(
  at: Size,
  job: Job,
  routes: [Route],
  loads: [Load],
  timely_loads: [Load],
  funds: Funds,
  margin: Duration,
) -> Standing {
  require loads.size == routes.size, timely_loads.size == routes.size
  claim if result.route() is some(best) {
    best < routes.size
      and job.due_in is not none
      and can_start(routes[best], job, funds)
      and has_data_to_end(routes[best], at, job)
  }

  claim if job.due_in is some(due_in) {
    every other in 0..routes.size {
      if result is :passing(_) {
        is_no_better(other, result.route(), at, job, due_in, routes, timely_loads, funds)
      } else {
        is_no_better(other, result.route(), at, job, due_in, routes, loads, funds)
      }
    }
  }

  // Only work is ever lost, and not if a link would have time to spare without the other lost work.
  claim result is not :lost(_) or job.kind is not :check_in
  claim if result is :lost(_)
      and routes.all(route => is_sane(route))
      and job.due_in is some(due_in)
      and due_in.micros() < far_future {
    every other, route in routes {
      not can_afford(route, with_job(timely_loads[other], job), job.kind, funds)
        or not has_money_to_end(route, job, funds)
        or not is_in_time(route, with_job(timely_loads[other], job), job)
    }
  }

  due_in = job.due_in else return :unplanned
  in_turn = best_route(at, job, due_in, routes, loads, funds)
  if job.kind is :check_in { return :in_turn(in_turn else return :unplanned) }
  if in_turn is some(best) {
    (route, load) = (routes[best], loads[best].plus(job))
    has_means = loads[best] == timely_loads[best] or route.can_finish_safely(job, load, funds)
    if has_means and route.time_expected(load) <= due_in {
      is_paid_for = route.stage is :online(_) and route.quote(load, route.hang_up_time) == 0
      if route.link.is_cheap or is_paid_for { return :in_turn(best) }
      can_wait = route.stage is :idle and due_in > route.last_chance(load, margin)
      cheap = cheap_way_past(at, job, due_in, routes, loads, timely_loads, funds, can_wait)
      return :passing(cheap else return :in_turn(best))
    }
  }

  best = best_route(at, job, due_in, routes, timely_loads, funds) else return :lost(in_turn)

  // A job that's under way isn't given up for the round trips that it has already made.
  spent = if routes[best].carrying == at { time_per_job } else { 0s }
  is_in_time = routes[best].time_expected(timely_loads[best].plus(job)) - spent <= due_in
  if is_in_time { :passing(best) } else { :lost(in_turn) }
}

// Returns what would go ahead of the job on each link. The check-ins that are `waiting` dial
// nothing, but go first on whichever link is dialed, if they leave the job its money and data.
fn loads_ahead(
  job: Job,
  loads: [Load],
  waiting: Load,
  routes: [Route],
  funds: Funds,
) -> List<Load> {
  require loads.size == routes.size

  List.filled_by(loads.size, at => {
    both = Load { jobs: loads[at].jobs + waiting.jobs, bytes: loads[at].bytes + waiting.bytes }
    if waiting.jobs > 0 and routes[at].can_finish(job, both.plus(job), funds) {
      both
    } else {
      loads[at]
    }
  })
}

// For each job, the link that it needs if it can't wait any longer, and how it stands.
data Plan { urgent: List<Size?>, standings: List<Standing> }

// A job waits as long as it safely can, since a cheap link may yet turn up.
fn plan(jobs: [Job], routes: [Route], funds: Funds, margin: Duration) -> Plan {
  claim result.urgent.size == jobs.size and result.standings.size == jobs.size
  claim every at, route in result.urgent { route is none or jobs[at].due_in is not none }
  claim every at, route in result.urgent {
    if route is some(best) {
      best < routes.size
        and can_start(routes[best], jobs[at], funds)
        and has_data_to_end(routes[best], at, jobs[at])
    }
  }

  claim every at in 0..jobs.size {
    is_served(at, result.urgent[at], jobs, routes, funds, margin)
  }

  claim every at in 0..jobs.size { agrees(jobs[at], result.standings[at], result.urgent[at]) }

  var loads = List.filled(routes.size, Load {}), timely_loads = copy loads, waiting = Load {}
  var urgent = List<Size?>(), standings = List<Standing>()
  for at, job in jobs {
    // Later jobs never change what the earlier ones were given.
    invariant every done in 0..at { is_served(done, urgent[done], jobs, routes, funds, margin) }
    invariant every load in loads { is_part_of(joined(load, waiting), due_work(jobs[..at])) }
    invariant every load in timely_loads { is_part_of(joined(load, waiting), due_work(jobs[..at])) }

    var standing = Standing.unplanned, needed: Size? = none
    if job.due_in is some(due_in) {
      ahead = loads_ahead(job, loads, waiting, routes, funds)
      timely_ahead = loads_ahead(job, timely_loads, waiting, routes, funds)
      proof each_load_is_easier(routes, ahead, job, due_work(jobs[..=at]), funds)
      proof each_load_is_easier(routes, timely_ahead, job, due_work(jobs[..=at]), funds)

      standing = standing_of(at, job, routes, ahead, timely_ahead, funds, margin)
      if standing.route() is some(best) {
        (route, load) = (routes[best], ahead[best].plus(job))

        // A job that the call was bought for goes on to its end, or it would pay to dial again.
        is_begun = route.paid_for == at and not route.is_put_off
        is_last_call = route.stage is :online(_)
          and job.kind is not :check_in
          and not routes.any(other => other.could_finish_later(job, load, funds))

        // Once it has taken the line from a reply, it doesn't give it back a few seconds at a time.
        reply_time = Load { bytes: route.reply_bytes }.time_at(route.link.speed)
        last_chance =
          route.last_chance(load, margin + if route.carrying == at { reply_time } else { 0s })
        if standing is :passing(_) or is_begun or is_last_call or due_in <= last_chance {
          needed = best
        }

        if job.kind is :check_in and needed is none {
          waiting = waiting.plus(job)
        } else {
          loads[best] = loads[best].plus(job)
          if standing is not :lost(_) { timely_loads[best] = timely_loads[best].plus(job) }
        }
      }
    }

    urgent.push(needed)
    standings.push(standing)
  }

  Plan { urgent, standings }
}

// Returns the open jobs, without the lost work that has to let a later one pass on this link. Lost
// work that isn't in this link's load lets all its deadlines pass, since they haven't allowed for
// it.
fn without_yielding(open: [Size], this: Size, standings: [Standing]) -> List<Size> {
  proved require open.is_sorted(), every at in open { at < standings.size }
  proved require every at in 0..standings.size { standings[at] != :passing(this) or open.has(at) }
  claim result.is_sorted() and result.is_empty() == open.is_empty()
  claim every at in result { open.has(at) and not must_yield(at, this, standings) }
  claim every at in open {
    result.has(at) or standings[at].route() != this or must_yield(at, this, standings)
  }

  last_passing = open.last_where(at => standings[at] == :passing(this)) else 0
  last_in_turn = open.last_where(at => standings[at] == :in_turn(this)) else 0
  open.filter(at => match standings[at] {
    :lost(route) => at >= last_passing and (route == this or at >= last_in_turn)
    else => true
  })
}

// Says whether paying for the job on this link would leave too little for the drafts and
// photographs that other links can deliver in time.
fn would_starve_others(
  job: Job,
  this: Size,
  jobs: [Job],
  standings: [Standing],
  routes: [Route],
  funds: Funds,
) -> Bool {
  claim if result { has_timely_work_elsewhere(this, jobs, standings) }

  var loads = List.filled(routes.size, Load {}), has_others = false
  for at, other in jobs {
    if other.kind is not :check_in
        and standings[at] is :in_turn(route) | :passing(route)
        and route != this {
      loads[route] = loads[route].plus(other)
      has_others = true
    }
  }

  var left = funds.for_work
  for at, route in routes {
    if loads[at].jobs > 0 { left -= route.quote(loads[at], route.hang_up_time) }
  }

  has_others and routes[this].quote(Load {}.plus(job), routes[this].hang_up_time) > max(left, 0)
}

// Says whether `other` is cheaper, and hasn't been failing. Of two at one price, the earlier counts
// as cheaper, so that both aren't dialed for the same job.
fn is_preferred(other: Size, this: Size, routes: [Route]) -> Bool {
  rival = routes[other].link
  link = routes[this].link
  routes[other].failures == 0
    and (rival.is_cheaper_than(link) or (other < this and not link.is_cheaper_than(rival)))
}

// Says whether a cheaper link that's working could take the job.
fn is_undercut(at: Size, job: Job, this: Size, routes: [Route], funds: Funds) -> Bool {
  for other, route in routes {
    if is_preferred(other, this, routes) and route.can_begin(at, job, funds) { return true }
  }

  false
}

// Says whether the link is worth paying for the job, even with no deadline.
fn takes_as_routine(at: Size, job: Job, this: Size, routes: [Route], funds: Funds) -> Bool {
  routes[this].link.is_cheap and not is_undercut(at, job, this, routes, funds)
}

// Says whether another call is sending the job, or is about to.
fn is_taken(job: Size, needed: Size?, this: Size, routes: [Route]) -> Bool {
  for other, route in routes {
    is_its = route.carrying == job or needed == other
    if other != this and route.stage is :online(_) and is_its { return true }
  }

  false
}

// Says whether a cheap link that has failed should try for a job that an expensive one is paying
// for. It has no other way to show that it works again.
fn may_win_back(needed: Size?, this: Size, routes: [Route]) -> Bool {
  other = needed else return false
  routes[this].link.is_cheap and routes[this].failures > 0 and not routes[other].link.is_cheap
}

// Says whether to end the call at `this`, which is stuck, for a job that's counting on it and can't
// wait. Nobody knows how long the call will take to clear, so only new calls are estimated.
pub fn needs_new_call(
  this: Size,
  jobs: [Job],
  routes: [Route],
  funds: Funds,
  margin: Duration,
) -> Bool {
  standings = plan(jobs, routes, funds, margin).standings
  stuck = routes[this]
  var choices = copy routes
  choices[this] = stuck.between_calls()
  timely_work = load_of(
    jobs,
    (at, job) => job.kind is not :check_in
      and standings[at] is :in_turn(route) | :passing(route)
      and route == this,
  )

  var load = Load {}
  for at, job in jobs {
    if standings[at].route() != this { continue }
    load = load.plus(job)
    if stuck.unanswered == :work(at) { continue }
    due_in = job.due_in else continue
    for other, route in choices {
      if not route.can_deliver(at, job, funds) or route.would_strand(job, funds) { continue }
      if due_in > route.last_chance(load, margin) { continue }
      if route.time_expected(Load {}.plus(job)) <= due_in { return true }

      // Being less late isn't worth a second expensive minimum here, or another job's deadline.
      is_late_here = due_in < choices[this].time_expected(Load {}.plus(job))
      is_worth_it = stuck.link.is_cheap or other != this
      if is_late_here and is_worth_it and (job.kind is :check_in or timely_work.jobs == 0) {
        return true
      }
    }
  }

  false
}

// Returns the order for the route at `this`. The jobs are in order of priority.
pub fn order_for(
  this: Size,
  jobs: [Job],
  routes: [Route],
  funds: Funds,
  margin: Duration,
) -> Order {
  // An expensive link is never dialed, or kept open, for a job that has no deadline.
  claim if result.payer is some(payer) {
    routes[this].link.is_cheap or jobs[payer].due_in is not none
  }

  // While a check-in pays, what's sent is a check-in.
  claim if result.payer is some(payer) and jobs[payer].kind is :check_in {
    result.cargo is some(cargo) and jobs[cargo].kind is :check_in
  }

  // And it isn't waiting behind other work.
  claim if result.payer is some(payer) and jobs[payer].kind is :check_in {
    routes[this].unanswered is :nothing
  }

  // None of a check-in is sent on a link whose data would run out before its end.
  claim if result.cargo is some(cargo) { has_data_to_end(routes[this], cargo, jobs[cargo]) }

  // A job that needs this link gets its call, unless that's for another job that needs it first.
  spec planned = plan(jobs, routes, funds, margin)
  claim every at in 0..jobs.size {
    planned.urgent[at] != this or pays_for(result, at, this, planned, jobs, routes, funds)
  }

  // Nothing else is sent in its place, unless its money and data would stretch to both.
  claim every first in 0..jobs.size {
    if is_first_in_need(first, this, planned) and result.cargo is some(cargo) {
      cargo == first
        or cargo == result.payer
        or can_afford_both(routes[this], jobs[cargo], jobs[first], funds)
    }
  }

  // Lost work isn't sent while a later deadline has to pass it on this link.
  claim if result.cargo is some(cargo) { not must_yield(cargo, this, planned.standings) }

  // With nothing to send, nothing is paid for.
  claim result.payer is none or result.cargo is not none
  claim if result.cargo is some(cargo) { cargo < jobs.size }

  Plan { urgent, standings } = plan(jobs, routes, funds, margin)
  route = routes[this]

  // A check-in that the money couldn't finish only gets time that no other job is paying for.
  var open = List<Size>(), unaffordable: Size? = none
  for at, job in jobs {
    invariant every done in 0..at { urgent[done] != this or open.has(done) }
    invariant every position in open { position < at and route.stage is not :unusable }
    invariant every position in open { has_data_to_end(route, position, jobs[position]) }
    invariant if unaffordable is some(position) {
      position < at and has_data_to_end(route, position, jobs[position])
    }

    invariant open.is_sorted()

    is_free = urgent[at] == this
      or may_win_back(urgent[at], this, routes)
      or not is_taken(at, urgent[at], this, routes)
    if not is_free or not route.can_carry(job) or route.would_cut_short(at, job) { continue }
    if job.kind is :check_in and urgent[at] != this and not route.can_deliver(at, job, funds) {
      unaffordable = unaffordable else at
    } else {
      open.push(at)
    }
  }

  ready = without_yielding(open, this, standings)
  pressing = copy ready.first_where(at => urgent[at] == this)
  prove every at in 0..jobs.size {
    urgent[at] != this
      or (pressing is some(first)
        and (first <= at or must_yield(at, this, standings))
        and urgent[first] == this)
  }

  routine = copy open.first_where(at => takes_as_routine(at, jobs[at], this, routes, funds))

  // A dial goes on for as long as its own job needs it, since it was paid for from that job's
  // money. One for a reply also goes on for an urgent job, which mustn't lose time by it.
  var payer = if route.stage is :dialing(_) {
    copy open.first_where(
      at => route.paid_for == at
        and (route.link.is_cheap
          or urgent[at] == this
          or (jobs[at].due_in is not none and not route.is_put_off))
    ) else (if route.is_for_reply { pressing } else { none })
  } else {
    pressing else routine
  }

  // A check-in can't overtake work that's in flight, so its unit would be spent on that work. The
  // work pays if it would in its own right. Otherwise the call ends, and a new one is dialed.
  if payer is some(first) and jobs[first].kind is :check_in and route.unanswered is not :nothing {
    payer = copy open.first_where(
      at => route.unanswered == :work(at)
        and jobs[at].kind is not :check_in
        and (urgent[at] == this or takes_as_routine(at, jobs[at], this, routes, funds))
    )
  }

  // The links share one budget, so lost work also yields its money to a deadline on another.
  if payer is some(first)
      and standings[first] is :lost(_)
      and ready.has(first)
      and would_starve_others(jobs[first], this, jobs, standings, routes, funds) {
    payer = none
  }

  check_in = copy open.first_where(
    at => jobs[at].kind is :check_in
      and (at == payer or route.leaves_enough(at, pressing, jobs, funds))
  )

  // A cheap link sends its jobs in order. An expensive one starts with what it's being paid for.
  next = if route.link.is_cheap {
    copy ready.first_where(at => route.leaves_enough(at, pressing, jobs, funds))
  } else {
    pressing else copy ready.first()
  }

  spare = if payer is none and pressing is none { unaffordable } else { none }
  Order { payer, cargo: check_in else spare else next }
}
