// A reply's way to her inbox. `at` is always a link's position in `lines`.
part of keeper

fn Keeper.reply_order_for(self, at: Size, own: Order) -> ReplyOrder {
  claim if result.payer is some(payer) {
    payer < @incoming.wanted.size
      and (@lines[at].link.is_cheap or @incoming.wanted[payer].reply.is_urgent)
  }

  // Planning takes time, so it's skipped if there's nothing to fetch or ask.
  if @incoming.wanted.is_empty() and @next_errand(at, true, Int.max_value()) is none {
    return ReplyOrder {}
  }

  planner.reply_order_for(
    at,
    own,
    @jobs(),
    @incoming.jobs(),
    @routes(),
    @funds(),
    @settings.deadline_margin,
  )
}

// Says whether the link is worth a call just to ask for replies.
fn Keeper.is_needed_to_ask(self, at: Size) -> Bool {
  claim if result { @lines[at].link.is_cheap }
  claim if result and @lines[at].call is none { may_dial_to_ask(self, at) }

  interval = @settings.ask_every else return false
  if not @lines[at].link.is_cheap { return false }
  if @lines[at].call is some(live) {
    if live.paid_for is not :ask { return false }

    // Otherwise the meter would at once give up any units that were booked beyond the minimum.
    if live.answered_at is not none { return live.fetcher.is_asking() }
  } else if @lines.any(line => line.call is not none) {
    return false
  }

  if @ask_answered_at is some(time) and Clock.monotonic() - time < interval { return false }
  planner.dials_to_ask(
    at,
    @jobs(),
    @incoming.jobs(),
    @routes(),
    @funds(),
    @settings.deadline_margin,
  )
}

fn Keeper.next_errand(self, at: Size, is_time_to_list: Bool, room: Int) -> Query? {
  live = try @lines[at].call
  live.fetcher.next_errand(
    @incoming.heard,
    @incoming.unconfirmed,
    is_time_to_list,
    room,
    Clock.monotonic(),
  )
}

// Makes all the queries that are due, and may be in flight.
fn Keeper.fetch(edit self, at: Size, turn: Turn, wanted: Wanted?, is_needed: Bool) {
  proved require is_answered(self, at)
  claim has_same_terms(old self, self, at)
  claim keeps_allowance(old self, self, at, :reply)

  loop {
    invariant has_same_terms(old self, self, at)
    invariant keeps_allowance(old self, self, at, :reply)

    room = planner.room(@lines[at].link, @bytes_used(@lines[at]), :reply) - turn.kept_bytes
    query = @next_query(at, wanted, is_needed, room, turn.time) else return
    @live(at).fetcher.note_sent(query, Clock.monotonic())
    @transmit(at, query.line(), query.traffic(), room)
  }
}

fn Keeper.next_query(
  self,
  at: Size,
  wanted: Wanted?,
  is_needed: Bool,
  room: Int,
  time: Duration,
) -> Query? {
  claim if result is some(query) { query.traffic() <= room }

  next = wanted else return @next_errand(at, not is_needed, room)
  spare = room - fetcher.traffic_for(next.bytes_left(), @lines[at].link.speed)
  may_be_passed = not next.reply.is_urgent
    or (@live(at).fetcher.may_list_urgent and not next.job().is_short_and_urgent())
  @next_errand(at, may_be_passed, spare)
    else @live(at).fetcher.next_chunk(next.reply, next.fetched, room, time)
}

fn Keeper.hear_tidings(edit self, at: Size, tidings: Tidings) {
  claim leaves_her_items(old self, self)
  claim if tidings is :ask_answered {
    any Clock.monotonic returned now { @ask_answered_at == now }
  }

  match tidings {
    :ask_answered => {
      now = Clock.monotonic()
      @ask_answered_at = now
      @lines[at].note_ask_answered(now)
    }
    :listed(page) => {
      news = @incoming.hear(page)
      @books.note_heard(news)
      for reply in news { @take_up(reply.id, @lines[at].link.name) }
    }
    :fetched(piece) => @keep_piece(at, piece)
    :spoiled(id, offset) => {
      @hang_up(at, :garbled)
      is_next = @incoming.position(id) is some(job) and @incoming.wanted[job].fetched == offset
      if is_next { @retry_reply(id, offset) }
    }
    :unreadable(id) => if @incoming.position(id) is not none {
      @set_reply_aside(id, "it can't be read at the newsroom")
    }
    :confirmed(id) => @incoming.note_confirmed(id)
    :garbled => @hang_up(at, :garbled)
    :nothing => {}
  }
}

fn Keeper.known_reply(self, id: Id) -> Reply {
  @books.past.replies.by_id.get(id) else panic("the books have each reply that was heard of")
}

fn Keeper.load_replies(edit self) {
  for reply in @books.past.replies.oldest_first() {
    if not @books.past.replies.received.has(reply.id) { @take_up(reply.id, none) }
  }
}

// Goes on with a reply from wherever it has got to.
fn Keeper.take_up(edit self, id: Id, link: Text?) {
  // The desk is only told of one that the books have as received.
  claim before Incoming.owe_confirmation(_, owed) { (old @books.past.replies.received).has(owed) }

  if @books.past.replies.received.has(id) { return @incoming.owe_confirmation(id) }
  if @incoming.is_held(id) { return }
  reply = @known_reply(id)
  fetched = @inbox.bytes_saved(reply.offer()) catch e {
    return @set_reply_aside(id, "it can't be read: {e}")
  }

  @note_fetched(reply, fetched, link)
}

fn Keeper.note_fetched(edit self, reply: Reply, fetched: Size, link: Text?) {
  if fetched < reply.size { return @incoming.put(Wanted { reply, fetched }) }
  @incoming.hold(reply.id)
  checker.submit(Arrival { offer: reply.offer(), link })
}

fn Keeper.keep_piece(edit self, at: Size, piece: Piece) {
  Wanted { reply, fetched } = copy @incoming.wanted[@incoming.position(piece.id) else return]
  saved = @inbox.keep(reply.offer(), piece.offset, piece.bytes) catch e {
    return @set_reply_aside(reply.id, "it can't be saved: {e}")
  }

  if saved > fetched { @lines[at].note_progress(saved - fetched, Clock.monotonic()) }
  @note_fetched(reply, saved, @lines[at].link.name)
}

fn Keeper.finish_reply(edit self, checked: Checked) {
  claim leaves_her_items(old self, self)
  claim before Books.note_received(_, id, _) {
    id == checked.arrival.offer.id and checked.verdict is :safe
  }

  Arrival { offer, link } = checked.arrival
  @incoming.release(offer.id)
  match checked.verdict {
    :safe => {
      @books.note_received(offer.id, Clock.now())
      say("{link.map(name => "{name}: ") else ""}received {offer.name}")
      @take_up(offer.id, link)
    }
    :damaged => @retry_reply(offer.id, offer.size)
    :unsaved(reason) => @set_reply_aside(offer.id, "it can't be saved: {reason}")
  }
}

fn Keeper.retry_reply(edit self, id: Id, damaged_at: Size) {
  if @incoming.deserves_retry(id, damaged_at) { return @take_up(id, none) }
  @set_reply_aside(id, "it arrived damaged twice")
}

// It's tried again when the keeper restarts.
fn Keeper.set_reply_aside(edit self, id: Id, reason: Str) {
  @incoming.hold(id)
  say("set {@known_reply(id).name} aside, since {reason}")
}
