// A reply's way to her inbox. `at` is always a link's position in `lines`.
part of keeper

fn Keeper.reply_order_for(self, at: Size, own: Order) -> ReplyOrder {
  // Planning takes time, so it's skipped if there's nothing to ask.
  if @next_errand(at, true, Int.max_value()) is none { return ReplyOrder {} }

  jobs = @backlog.jobs(@books.past, @check_in_due(), Clock.now())
  planner.reply_order_for(at, own, jobs, [], @routes(), @funds(), @settings.deadline_margin)
}

fn Keeper.next_errand(self, at: Size, is_time_to_list: Bool, room: Int) -> Query? {
  live = try @lines[at].call
  live.fetcher.next_errand(@incoming.heard, [], is_time_to_list, room, Clock.monotonic())
}

// Makes all the queries that are due, and may be in flight.
fn Keeper.fetch(edit self, at: Size, turn: Turn, is_time_to_list: Bool) {
  proved require is_answered(self, at)
  claim has_same_terms(old self, self, at)
  claim keeps_allowance(old self, self, at, :reply)

  loop {
    invariant has_same_terms(old self, self, at)
    invariant keeps_allowance(old self, self, at, :reply)

    room = planner.room(@lines[at].link, @bytes_used(@lines[at]), :reply) - turn.kept_bytes
    query = @next_errand(at, is_time_to_list, room) else return
    @live(at).fetcher.note_sent(query, Clock.monotonic())
    @transmit(at, query.line(), query.traffic(), room)
  }
}

fn Keeper.hear_tidings(edit self, at: Size, tidings: Tidings) {
  match tidings {
    :listed(page) => @books.note_heard(@incoming.hear(page))
    :nothing => {}
    else => @hang_up(at, :dropped)
  }
}
