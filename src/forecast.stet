// What the commands tell her of an item before anything is dialed.
part of planner

// What a call for one job alone would take, at the link's full speed.
pub data Estimate {
  time: Duration,
  cost: Money,
  to_book: Money,  // the cost, and any unit that's booked near the end and then given back
}

pub fn estimate(link: Link, job: Job, hang_up_time: Duration) -> Estimate {
  load = Load {}.plus(job)
  route = Route { link, stage: :idle, speed: link.speed }
  Estimate {
    time: link.dial_delay + load.time_at(link.speed),
    cost: route.quote(load),
    to_book: route.quote(load, hang_up_time),
  }
}
