// What the commands tell her of an item before anything is dialed.
part of planner

// What a new call for one job alone would take, at the link's full speed.
pub data Estimate {
  time: Duration,
  cost: Money,
  to_book: Money,  // the cost, and any unit that's booked near the end and then given back
  has_data: Bool,  // what's left of the allowance looks enough
}

pub fn estimate(link: Link, bytes_used: Int, job: Job, hang_up_time: Duration) -> Estimate {
  load = Load {}.plus(job)
  route = Route { link, stage: :idle, speed: link.speed, bytes_used }
  Estimate {
    time: link.dial_delay + load.time_at(link.speed),
    cost: route.quote(load),
    to_book: route.quote(load, hang_up_time),
    has_data: fits(link, job.bytes_left, route.room_for(job)),
  }
}
