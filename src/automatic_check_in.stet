// When the next check-in is due, and when the keeper writes one for her.
part of keeper

fn Keeper.check_in_due(self) -> Moment {
  @books.past.check_in_due(@settings.check_in_every, Clock.now())
    else panic("the books have the first run's time")
}

fn Keeper.write_check_in_if_needed(edit self) {
  // In the last quarter of the interval a check-in is waiting, unless one was written too lately.
  spec quarter = (old @settings).check_in_every / 4
  claim fails
    or @backlog.items.any(item => item.kind is :check_in)
    or any Clock.monotonic returned now { now - old @wrote_check_in_at < quarter }
    or any Keeper.check_in_due returned due {
      any Clock.now returned now { due - now > quarter }
    }

  // It only writes one after finding no automatic one in the outbox.
  claim before Outbox.add_check_in(_, _, _, _, _) { Outbox.automatic_check_in returned none }

  lead_time = check_ins.lead_time(@settings.check_in_every)
  if @check_in_due() - Clock.now() > lead_time { return }

  // If the last was canceled or set aside, another at once would probably be too.
  if Clock.monotonic() - @wrote_check_in_at < lead_time { return }
  message = check_ins.automatic_message(@backlog.items)
  if @backlog.items.any(item => item.kind is :check_in) and not @is_only_way_to_check_in(message) {
    return
  }

  @wrote_check_in_at = Clock.monotonic()

  // Two never wait, so one that was set aside is tried again.
  if @outbox.automatic_check_in(@books.past) is some(waiting) { return @backlog.put(waiting) }
  written = @outbox.add_check_in(message, Clock.now(), none, @books.past)
  @backlog.put(written)
  say("wrote an automatic check-in, due at {words.moment(@check_in_due())}")
}

// Says whether a link with a signal could send this message but no check-in that's waiting, and the
// only links that could send one of those aren't answering.
fn Keeper.is_only_way_to_check_in(self, message: Str) -> Bool {
  // A link that has yet to be probed may be about to take hers.
  if @lines.any(line => line.has_signal is none) { return false }

  jobs = @jobs()
  bytes_left = check_ins.contents(message, Clock.now()).size
  automatic = Job { kind: :check_in, bytes_left, due_in: none }
  var has_way = false
  for at, line in @lines {
    if line.has_signal != true { continue }
    if @has_means_for_a_check_in(at, jobs) {
      if not line.is_not_answering() { return false }
    } else if @route(at).can_finish_alone_once_usable(jobs.size, automatic, @funds()) {
      has_way = true
    }
  }

  has_way
}

fn Keeper.has_means_for_a_check_in(self, at: Size, jobs: [Job]) -> Bool {
  for position, job in jobs {
    if job.kind is :check_in and @route(at).can_finish_alone_once_usable(position, job, @funds()) {
      return true
    }
  }

  false
}
