// One link as the planner sees it, and its estimates of time, money and data.
part of planner

pub type Stage =
  | unusable  // it has no signal, is resting or is hanging up
  | idle
  | dialing(wait: Duration)    // it should be answered after this long
  | online(elapsed: Duration)  // it was answered this long ago

// What a call has sent of a draft or a photograph, or asked for of a reply, and the desk has yet to
// answer for.
pub type Unanswered =
  | nothing
  | work(job: Size?)   // it's no longer a job if it was canceled, set aside or delivered meanwhile
  | reply(job: Size?)  // none for a page of the list

// What a link's latest calls have been like.
pub type Record =
  | unknown
  | steady(speed: Speed)
  | dropping(length: CallLength, bytes: Size)  // what each has lasted, and got through

pub type CallLength = Duration where it >= 1ms

// A link as it is now. A job is named by its position in the list.
pub data Route {
  link: Link,
  stage: Stage,
  speed: Int,  // as lately measured, or else from the settings
  record: Record = :unknown,
  failures: Size = 0,  // its recent calls that went wrong since it last delivered any bytes
  bytes_used: Int = 0,  // leaving out those in flight, which are still in their job's `bytes_left`
  units_bought: Int = 0,  // for the current call
  hang_up_time: HangUpTime = 0s,
  carrying: Size? = none,
  accepted: Size? = none,    // the job whose offer the desk has answered
  paid_for: Size? = none,    // the job that the current call last bought units for
  is_put_off: Bool = false,  // that job's deadline is now later than it was then
  unanswered: Unanswered = :nothing,
  // A reply is named by its position in the list of replies.
  fetching: Size? = none,
  is_for_reply: Bool = false,    // the current call's latest units were bought for one, or to ask
  paid_for_reply: Size? = none,  // that reply, if it's still wanted
  reply_bytes: Size = 0,         // and what's left of it
  rests_from_replies: Bool = false,
}

fn Route.between_calls(self) -> Route {
  Route { ..self, stage: :idle, units_bought: 0, accepted: none }
}

fn Route.elapsed(self) -> Duration {
  if @stage is :online(time) { time } else { 0s }
}

// Some jobs that a link is to send, one after another.
data Load { jobs: Size = 0, bytes: Size = 0 }

// A round trip to offer an item, and one to confirm it.
const time_per_job = 3s

// How far an open call may seem to be behind: those round trips, and the chunks in flight.
const leeway = time_per_job + transfer.target_delay

fn Load.plus(self, job: Job) -> Load { Load { jobs: @jobs + 1, bytes: @bytes + job.bytes_left } }

fn load_of(jobs: [Job], is_included: fn(Size, Job) -> Bool) -> Load {
  var load = Load {}
  for at, job in jobs {
    if is_included(at, job) { load = load.plus(job) }
  }

  load
}

fn Load.time_at(self, speed: Int) -> Duration {
  time_per_job * @jobs + Duration.from_ms((@bytes * 1000).ceil_div(speed))
}

// Returns how long the link needs for the load, with half as much again for bad luck.
fn Route.time_needed(self, load: Load) -> Duration {
  claim if is_sane(self) { result.micros() <= arrival(self, work_in(load)) }
  claim if is_sane(self) {
    result.micros() >= min(arrival(self, work_in(load)), far_future)
  }

  @time_to_answer() + load.time_at(@speed) * 3 / 2
}

// Returns how long the load should take with no bad luck, which decides whether a deadline is lost.
fn Route.time_expected(self, load: Load) -> Duration { @time_to_answer() + load.time_at(@speed) }

fn Route.time_to_answer(self) -> Duration {
  match @stage {
    :unusable | :idle => @link.dial_delay
    :dialing(left) => left
    :online(_) => 0s
  }
}

// Returns the time that a job would lose if the link's call were closed without it.
fn Route.time_to_redial(self) -> Duration {
  if @stage is :online(_) { @hang_up_time + @link.dial_delay } else { 0s }
}

// Returns how long before its deadline the load can no longer wait for this link.
fn Route.last_chance(self, load: Load, margin: Duration) -> Duration {
  @time_needed(load) + margin + @time_to_redial()
}

// Returns what the load would add to the bill. It goes by the settings' speed, or one slow call
// could make a link look too dear to ever be tried again.
fn Route.quote(self, load: Load, extra_time: Duration = 0s) -> Money {
  @price_up_to(@link.tariff.units_for(@elapsed() + extra_time + load.time_at(@link.speed)))
}

// Returns the price of those of the call's units that it has yet to buy.
fn Route.price_up_to(self, units: Int) -> Money {
  @link.tariff.unit_price * max(units - @units_bought, 0)
}

fn Route.new_call_price(self, load: Load, delay: Duration = 0s) -> Money {
  if load.jobs == 0 { 0 } else { @between_calls().quote(load, @hang_up_time + delay) }
}

// Returns the price of the units that the meter would ask for just now. With no call, those are a
// call's first units.
fn Route.price_to_be_open(self) -> Money {
  @price_up_to(meter.units_needed(@link.tariff, @elapsed(), @hang_up_time))
}

// Returns the price of a new call's first units, or of an open call's next.
fn Route.next_price(self) -> Money { max(@price_to_be_open(), @link.tariff.unit_price) }

fn Route.booked(self) -> Money { @link.tariff.unit_price * @units_bought }

// Returns how long an answered call can go on, if it's only to be charged this many units.
fn Route.time_left(self, units: Int) -> Duration {
  :online(elapsed) = @stage else return 0s
  @link.tariff.unit * units - elapsed - @hang_up_time
}

// Says whether the load would be done within the units that have begun, even with bad luck.
fn Route.has_free_time_for(self, load: Load) -> Bool {
  :online(elapsed) = @stage else return false
  @time_needed(load) <= @time_left(@link.tariff.units_for(elapsed))
}

// Says whether the call has booked a unit that hasn't begun.
fn Route.has_unit_to_give_back(self) -> Bool {
  @stage is :online(elapsed) and @units_bought > @link.tariff.units_for(elapsed)
}

// Returns how many more bytes the link may carry for this purpose.
pub fn room(link: Link, bytes_used: Int, purpose: Purpose) -> Int {
  claim if link.allowance is some(allowance) {
    bytes_used + result + (if purpose is :check_in { 0 } else { link.check_in_allowance })
      == allowance
  }

  allowance = link.allowance else return Int.max_value()
  kept = if purpose is :check_in { 0 } else { link.check_in_allowance }
  allowance - kept - bytes_used
}

// Says whether a new call looks able to send this many bytes.
fn fits(link: Link, bytes: Size, room: Int) -> Bool {
  transfer.offer_traffic + transfer.likely_traffic(bytes, link.speed) + transfer.min_room <= room
}

fn Route.room_for(self, job: Job) -> Int { room(@link, @bytes_used, purpose_of(job.kind)) }

// Says whether the link is working, and has the data to offer the job and send some of it.
fn Route.can_send_part_of(self, job: Job) -> Bool {
  @stage is not :unusable and @room_for(job) >= transfer.min_room
}

// Says whether the job is a check-in that the link's data couldn't finish. A part of one is no use
// to the editors, and takes data that the next will need.
fn Route.would_cut_short(self, at: Size, job: Job) -> Bool {
  claim result == not has_data_to_end(self, at, job)

  if job.kind is not :check_in { return false }
  if @accepted == at {
    return transfer.likely_traffic(job.bytes_left, @link.speed) > @room_for(job)
  }

  not fits(@link, job.bytes_left, @room_for(job))
}

// Returns the data that a new call needs for the load.
fn Route.data_for(self, load: Load) -> Int {
  if load.jobs == 0 { return 0 }
  load.jobs * (transfer.offer_traffic + transfer.chunk_overhead)
    + transfer.likely_traffic(load.bytes, @link.speed)
    + transfer.min_room
}

// Says whether the link has the data for some of the job, and the money to be open for it. A
// check-in needs them for all of it.
fn Route.can_pay_to_start(self, at: Size, job: Job, funds: Funds) -> Bool {
  if job.kind is :check_in { return @can_finish_alone(at, job, funds) }
  @can_send_part_of(job) and @price_to_be_open() <= funds.for_job(job)
}

// Says whether the money and the data that `job` may use look enough for all of the load.
fn Route.can_finish_load(self, job: Job, load: Load, funds: Funds) -> Bool {
  claim if can_afford(self, work_in(load), job.kind, funds) { result }
  claim if result {
    can_afford(self, work_in(load), job.kind, funds) or is_endless(self, work_in(load))
  }

  claim if result and load.jobs > 0 and load.bytes >= job.bytes_left { can_start(self, job, funds) }

  // A new call needs time and data to spare. An open one isn't given up for having used those.
  (extra_time, has_room) = if @stage is :online(_) {
    (@hang_up_time - leeway, transfer.likely_traffic(load.bytes, @link.speed) <= @room_for(job))
  } else {
    (@hang_up_time, fits(@link, load.bytes, @room_for(job)))
  }

  @can_send_part_of(job) and has_room and @quote(load, extra_time) <= funds.for_job(job)
}

// Says whether the link has the money and the data for this job, if it sent nothing else.
fn Route.can_finish_alone(self, at: Size, job: Job, funds: Funds) -> Bool {
  not @would_cut_short(at, job) and @can_finish_load(job, Load {}.plus(job), funds)
}

// Says whether the link has the money and the data for the job at `at`, on its current call or, if
// it's resting or hanging up, on its next.
pub fn Route.can_finish_alone_once_usable(self, at: Size, job: Job, funds: Funds) -> Bool {
  route = if @stage is :unusable { @between_calls() } else { self }
  route.can_finish_alone(at, job, funds)
}

// Says whether the load could be finished without the leeway that an open call is given.
fn Route.can_finish_load_without_leeway(self, job: Job, load: Load, funds: Funds) -> Bool {
  @can_finish_load(job, Load { ..load, bytes: load.bytes + @leeway_bytes() }, funds)
}

fn Route.leeway_bytes(self) -> Size {
  if @stage is :online(_) { @link.speed * leeway.seconds() } else { 0 }
}

// Says whether a later call could finish the load. Hanging up would waste the chunks in flight.
fn Route.can_finish_load_on_next_call(self, job: Job, load: Load, funds: Funds) -> Bool {
  if @stage is not :online(_) { return @can_finish_load(job, load, funds) }
  next_call = Route { ..@between_calls(), bytes_used: @bytes_used + @leeway_bytes() }
  next_call.can_finish_load(job, load, funds)
}

// Says whether the job is work that the money wouldn't finish on an expensive link, if its calls
// went on like the latest ones.
fn Route.would_strand(self, job: Job, funds: Funds) -> Bool {
  claim if has_money_to_end(self, job, funds) { not result }

  if @link.is_cheap or job.kind is :check_in { return false }
  units = match @record {
    :unknown => return false
    :steady(speed) => @units_at(speed, job)
    :dropping(_, 0) => return true
    :dropping(length, bytes) => @units_between_drops(length, bytes, job)
  }

  @link.tariff.unit_price * (units - @units_bought) > funds.for_work
}

// Returns the units that one call would have by the job's end, with the leeway for an open one.
fn Route.units_at(self, speed: Speed, job: Job) -> Int {
  claim result <= units_in(self, other_time(self) + sending_time(alone(job), speed))

  (elapsed, extra_time) = match @stage {
    :online(time) => (time, @hang_up_time - leeway)
    else => (0s, @hang_up_time)
  }

  @link.tariff.units_for(elapsed + extra_time + Load {}.plus(job).time_at(speed))
}

// Returns the units of all the calls that the job would take, from the start of any that's open.
// `bytes` is what each gets through, so it allows for the round trips already.
fn Route.units_between_drops(self, length: CallLength, bytes: Size, job: Job) -> Int {
  require bytes > 0
  claim result <= units_on_dropping_calls(self, length, bytes, job)

  used = if @stage is :online(elapsed) {
    max(elapsed.ms() - transfer.target_delay.ms(), 0)
  } else {
    0
  }

  time = used + (job.bytes_left * length.ms()).ceil_div(bytes)
  whole_calls = max(time - 1, 0) / length.ms()
  last_call = Duration.from_ms(time - whole_calls * length.ms())
  whole_calls * @link.tariff.units_for(length) + @link.tariff.units_for(last_call)
}
