// Steps in the proof that deadlines get their calls.
part of planner

spec fn is_part_of(less: Work, more: Work) -> Bool {
  0 <= less.jobs <= more.jobs and 0 <= less.bytes <= more.bytes
}

spec fn joined(one: Load, other: Load) -> Work {
  Work { jobs: one.jobs + other.jobs, bytes: one.bytes + other.bytes }
}

spec fn is_easier(route: Route, less: Work, more: Work, kind: Kind, funds: Funds) -> Bool {
  arrival(route, less) <= arrival(route, more)
    and (can_afford(route, less, kind, funds) or not can_afford(route, more, kind, funds))
}

// Less work is never dearer or slower.
proof fn less_work(route: Route, less: Work, more: Work, kind: Kind, funds: Funds) {
  require is_part_of(less, more)
  claim is_easier(route, less, more, kind, funds)
}

// Adding the job to any link's load makes no more work than `total`, so it's no dearer or slower.
proof fn each_load_is_easier(routes: [Route], loads: [Load], job: Job, total: Work, funds: Funds) {
  require loads.size == routes.size, every load in loads { is_part_of(with_job(load, job), total) }
  claim every at in 0..routes.size {
    is_easier(routes[at], with_job(loads[at], job), total, job.kind, funds)
      and is_easier(routes[at], alone(job), with_job(loads[at], job), job.kind, funds)
  } by {
    less_work(routes[at], with_job(loads[at], job), total, job.kind, funds)
  }
}
