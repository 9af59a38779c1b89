// A call's life: the dial, each unit, the items that it carries and the hang-up. `at` is always a
// link's position in `lines`.
part of keeper

// An open call's bytes are booked this many requests ahead, so that few need a write to the disk.
const requests_booked_ahead = 16

fn Keeper.live(self, at: Size) -> edit LiveCall {
  @lines[at].call else panic("the link has a call")
}

fn Keeper.dial_if_worthwhile(edit self, at: Size) {
  claim leaves_other_calls(old self, self, at)
  claim before Dialer.call(_, _, _) { Books.open_call returned some(_) }
  claim is_charged_to_payer(old self, self, at)

  // It dials whenever the planner names a payer whose money can start the call.
  spec dialed = (old @lines[at]).link
  spec price =
    dialed.tariff.unit_price * meter.first_units(dialed.tariff, (old @settings).hang_up_time)
  claim fails
    or Dialer.call(line: at, link: dialed) called
    or any Keeper.choose(_, line) returned choice {
      line == at
        and if choice.payer is some(payer) {
          price > (old @books.past.ledger).funds(@settings.budget, purpose_for(payer))
        }
    }

  // The call remembers who paid, for the planner and for its bill.
  claim fails or not Dialer.call called or is_bought_by_payer(self, at)

  // It only dials just to ask where and when she has allowed that.
  claim if (old @lines[at]).call is none
      and @lines[at].call is some(live)
      and live.paid_for is :ask {
    may_dial_to_ask(old self, at)
  }

  if @choose(at).payer is some(payer) { @dial(at, payer) }
}

// Does nothing if the payer's money can't start the call.
fn Keeper.dial(edit self, at: Size, payer: Payer) {
  require at < @lines.size
  claim leaves_other_calls(old self, self, at)
  claim before Dialer.call(_, _, _) { Books.open_call returned some(_) }
  claim is_charged_to(payer, old @books, @books)

  spec dialed = (old @lines[at]).link
  spec price =
    dialed.tariff.unit_price * meter.first_units(dialed.tariff, (old @settings).hang_up_time)
  claim fails
    or Dialer.call(line: at, link: dialed) called
    or price > (old @books.past.ledger).funds(@settings.budget, purpose_for(payer))

  claim if succeeds and Dialer.call called {
    @lines[at].call is some(live)
      and live.paid_for == payer
      and live.purpose == purpose_for(payer)
      and live.answered_at is none
  } else {
    identical(@lines, old @lines)
  }

  link = @lines[at].link
  purpose = payer.purpose()
  units = meter.first_units(link.tariff, @settings.hang_up_time)
  number = @books.open_call(link, units, purpose, Clock.now()) else return
  @dialer.call(at, link)
  say("{link.name}: dialing {payer.reason()}")
  @lines[at].call = LiveCall.new(link, number, purpose, payer, units, Clock.monotonic())
}

// Returns when the call's meter next has to be looked at.
fn Keeper.tend_call(edit self, at: Size) -> MonotonicTime? {
  // Check-ins' money never buys a unit while a draft, a photograph or a reply has the line.
  claim before Books.extend_call(_, _, _, purpose) {
    purpose is not :check_in or is_clear(old @lines[at])
  }

  claim is_charged_to_payer(old self, self, at)
  claim fails or not Books.extend_call returned true or is_bought_by_payer(self, at)

  // The call is hanging up, or else will be looked at again while there's still time to.
  claim if succeeds {
    match result {
      some(time) => can_be_left_until(self, at, instant(time))
      none => hang_up_by(self, at) is none
    }
  }

  // It only ends a call that has stalled or is stuck, or that the planner or the money gives up.
  claim before Dialer.hang_up(_, line) {
    line == at
      and (LiveCall.is_stalled returned true
        or Keeper.is_stuck returned true
        or Books.extend_call returned false
        or Books.hand_over returned false
        or any Keeper.choose(_, asked) returned choice {
          asked == at and not would_buy(choice.payer)
        })
  }

  // And it only buys a unit, even a free one, for an item or a reply that the planner has named.
  claim before Books.extend_call(_, _, _, _) {
    last Keeper.choose(_, at) returned choice and would_buy(choice.payer)
  }

  // If it has begun hanging up, its dialer has been told.
  claim hang_up_by(old self, at) is none
    or hang_up_by(self, at) is not none
    or Dialer.hang_up(line: at) called
  claim leaves_other_calls(old self, self, at)

  if @live(at).ending is not none { return none }
  if @live(at).is_stalled(@lines[at].link, @settings.patience, Clock.monotonic()) {
    @hang_up(at, :stalled)
    return none
  }

  choice = @choose(at)
  answered_at = @live(at).answered_at else {
    if choice.payer is none { @hang_up(at, :unwanted) }
    return none
  }

  if @is_stuck(at, choice.cargo) {
    @hang_up(at, :stuck)
    return none
  }

  wake_at = @keep_paying(at, answered_at, choice.payer) else {
    @hang_up(at, :unwanted)
    return none
  }

  @carry(at, choice)
  wake_at
}

fn Keeper.carry(edit self, at: Size, choice: Choice) {
  proved require is_answered(self, at)
  claim has_same_terms(old self, self, at)

  Choice { payer, cargo, wanted, turn } = choice
  @live(at).carrying = cargo?.id
  @live(at).fetching = wanted?.reply.id
  if turn is some(given) { @fetch(at, given, wanted, payer is not none) }
  if cargo is some(item) and not @live(at).fetcher.is_busy() { @send(at, item) }
}

// Returns when to ask again, or none if the call has to end.
fn Keeper.keep_paying(
  edit self,
  at: Size,
  answered_at: MonotonicTime,
  payer: Payer?,
) -> MonotonicTime? {
  proved require is_going_on(self, at, answered_at)
  claim is_going_on(self, at, answered_at)
  claim is_charged_to(payer, old @books, @books)
  claim leaves_other_calls(old self, self, at)
  claim if succeeds and result is some(time) { can_be_left_until(self, at, instant(time)) }

  claim if succeeds and result is none {
    not would_buy(payer) or Books.extend_call returned false or Books.hand_over returned false
  }

  claim if succeeds and Books.extend_call returned true {
    payer is some(buyer) and is_bought_by(buyer, self, at)
  }

  // Only a check-in keeps a call open for a unit that check-ins have booked and could still save.
  claim if succeeds and result is not none {
    spares_check_ins(self, at) or (payer is some(buyer) and purpose_for(buyer) is :check_in)
  }

  buyer = payer else return @run_meter(at, answered_at, payer)
  held = if buyer.purpose() is :check_in { 0 } else { @units_held_by_check_ins(at, answered_at) }
  if held == 0 { return @run_meter(at, answered_at, payer) }
  if not @hand_over(at, buyer, held) { return none }

  // The planner took those units to be free, so it's asked again at once.
  min(try @run_meter(at, answered_at, payer), Clock.monotonic())
}

// Returns how many of the call's booked units check-ins would be spared if it ended now.
fn Keeper.units_held_by_check_ins(self, at: Size, answered_at: MonotonicTime) -> Size {
  proved require is_going_on(self, at, answered_at)
  claim if result == 0 { spares_check_ins(self, at) }

  live = @live(at)
  if live.purpose is not :check_in { return 0 }
  owed = meter.units_owed(@lines[at].link.tariff, Clock.monotonic() - answered_at)
  (@books.call(live.number).units() - owed).clamp(0, live.latest_units)
}

// Has `buyer` pay for the call's latest units, in place of check-ins. Returns false if it can't.
fn Keeper.hand_over(edit self, at: Size, buyer: Payer, units: Size) -> Bool {
  proved require is_answered(self, at), purpose_for(buyer) is not :check_in, units > 0
  claim is_charged_to(buyer, old @books, @books)
  claim leaves_other_calls(old self, self, at) and hang_up_by(self, at) == hang_up_by(old self, at)
  claim if succeeds and result { @lines[at].call?.purpose == purpose_for(buyer) }

  if not @books.hand_over(@live(at).number, units, buyer.purpose()) { return false }
  @live(at).note_purchase(buyer, units)
  true
}

// Buys the next unit if it's time to, and `payer` needs it. Its result is as for `keep_paying`.
fn Keeper.run_meter(
  edit self,
  at: Size,
  answered_at: MonotonicTime,
  payer: Payer?,
) -> MonotonicTime? {
  proved require is_going_on(self, at, answered_at)
  claim is_going_on(self, at, answered_at)
  claim is_charged_to(payer, old @books, @books)
  claim leaves_other_calls(old self, self, at)
  claim if succeeds and result is some(time) { can_be_left_until(self, at, instant(time)) }

  // Without a payer it isn't kept for a unit that could be given up, and only the payer buys one.
  claim if succeeds and result is not none and payer is none { spares_check_ins(self, at) }
  claim identical(@lines, old @lines) and identical(@books.past.ledger, old @books.past.ledger)
    or (payer is some(buyer) and (fails or @lines[at].call?.purpose == purpose_for(buyer)))

  // Until it's time to hang up, the call stays as it is, if it has a payer or staying costs
  // nothing. Then it ends, unless an item or a reply needs it and the money allows, in which case
  // it buys just enough to go on.
  spec limit = hang_up_by(old self, at) else 0
  claim if succeeds {
    any Clock.monotonic returned now {
      if instant(now) < limit {
        (result is not none) == (payer is not none or owes_all_its_units(old self, at, now))
          and hang_up_by(self, at) == limit
      } else if result is none {
        not would_buy(payer) or Books.extend_call returned false
      } else {
        would_buy(payer)
          and hang_up_by(self, at) is some(later)
          and 0 < later - instant(now) <= @lines[at].link.tariff.unit.micros()
      }
    }
  }

  now = Clock.monotonic()
  number = @live(at).number
  verdict = meter.decide(
    @lines[at].link.tariff,
    @books.call(number).units(),
    now - answered_at,
    @settings.hang_up_time,
    is_needed: payer is not none,
  )

  match verdict {
    :stay(time) => now + time
    :hang_up => none
    :buy(units) => {
      buyer = payer else panic("only a call that's needed buys a unit")
      if buyer is :ask { return none }
      if not @books.extend_call(number, units, buyer.purpose()) { return none }
      @live(at).note_purchase(buyer, units)
      now
    }
  }
}

// Sends as much of the item as may be in flight.
fn Keeper.send(edit self, at: Size, item: Item) {
  proved require is_answered(self, at)
  claim has_same_terms(old self, self, at)
  claim keeps_allowance(old self, self, at, ledger.purpose_of(item.kind))

  // What's sent is the transfer's request for this item, and the part of the item that it names.
  claim before Keeper.transmit(_, _, bytes, _, _) {
    last Transfer.next_request(_, item) returned some(request) and match request {
      :offer(_) => bytes == request.line().bytes
      :chunk(offset, size) => last Outbox.read(_, item, offset, size) returned contents
        and bytes == request.line().bytes + contents
    }
  }

  loop {
    invariant has_same_terms(old self, self, at)
    invariant keeps_allowance(old self, self, at, ledger.purpose_of(item.kind))

    room = planner.room(@lines[at].link, @bytes_used(@lines[at]), ledger.purpose_of(item.kind))
    request = @live(at).transfer.next_request(item, room, Clock.monotonic()) else return
    var bytes = request.line().into_bytes()
    if request is :chunk(offset, size) {
      bytes.append(@outbox.read(item, offset, size) catch e {
        @live(at).transfer.withdraw_chunk()
        return @set_aside(item, "it can't be read: {e}")
      })
    }

    @transmit(at, bytes, transfer.traffic(request), room)
  }
}

// Books and counts a request's traffic, and then sends its bytes.
fn Keeper.transmit(edit self, at: Size, bytes: [u8], traffic: Size, room: Int) {
  proved require is_answered(self, at)

  // The traffic covers both the request and its response.
  proved require bytes.size + wire.max_response_bytes <= traffic <= room
  claim has_same_terms(old self, self, at)
  claim bytes_carried(self, at) == bytes_carried(old self, at) + if succeeds { traffic } else { 0 }
  claim Dialer.send.calls.size <= 1
  claim before Dialer.send(_, line, sent) { line == at and sent == bytes }

  // A crash can't hide any of it, since it's in the journal first.
  claim before Dialer.send(_, _, _) {
    bytes_carried(old self, at) + traffic <= bytes_booked(old self, at)
      or Books.book_bytes returned _
  }

  claim bytes_booked(self, at)
    <= max(bytes_booked(old self, at), bytes_carried(old self, at) + room)

  (number, used) = (@live(at).number, @live(at).bytes_used)
  if used + traffic > @books.call(number).bytes {
    @books.book_bytes(number, used + min(traffic * requests_booked_ahead, room))
  }

  @live(at).count_traffic(traffic)
  @dialer.send(at, bytes)
}

fn Keeper.hear(edit self, at: Size, bytes: [u8]) {
  claim before Keeper.finish_item(_, _, item, _) {
    wire.parse_response returned some(:done(item.id))
  }

  for event in @live(at).hear(bytes, Clock.monotonic()) {
    match event {
      :answered => say("{@lines[at].link.name}: connected")
      :news(news) => @hear_news(at, news)
      :tidings(tidings) => @hear_tidings(at, tidings)
    }
  }
}

fn Keeper.hear_news(edit self, at: Size, news: News) {
  claim before Keeper.finish_item(_, _, item, may_be_earlier) {
    news == :delivered(item, may_be_earlier)
  }

  match news {
    :progress(item, confirmed) => {
      gained = confirmed - @books.past.bytes_confirmed(item)
      if gained > 0 { @lines[at].note_progress(gained, Clock.monotonic()) }
      @books.note_progress(item.id, confirmed)
    }
    :delivered(item, may_be_earlier) => @finish_item(at, item, may_be_earlier)
    :rejected(item) => {
      @books.note_progress(item.id, 0)
      if not @backlog.deserves_retry(item.id) { @set_aside(item, "it arrived damaged twice") }
    }
    :garbled => @hang_up(at, :garbled)
    :nothing => {}
  }
}

fn Keeper.finish_item(edit self, at: Size, offered: Item, may_be_earlier: Bool) {
  claim before Books.note_delivery(_, delivery) {
    delivery.item.id == offered.id and delivery.may_be_earlier == may_be_earlier
  }

  claim before Outbox.remove(_, id) { id == offered.id and Books.note_delivery returned _ }

  // Another call may have confirmed it first.
  is_recorded = @books.past.deliveries.has(offered.id)
  gained = if is_recorded { 0 } else { offered.size - @books.past.bytes_confirmed(offered) }
  @lines[at].note_progress(gained, Clock.monotonic())
  if is_recorded { return }

  // She may have changed its deadline since it was offered.
  var item = copy offered
  if @backlog.position(item.id) is some(job) { item = @backlog.items[job] }
  item.deadline = check_ins.deadline(item, @check_in_due())
  @backlog.remove(item.id)
  link = @lines[at].link.name
  @books.note_delivery(Delivery { item, link, at: Clock.now(), may_be_earlier })
  @outbox.remove(item.id)
  say("{link}: delivered {item.name}")
}

// The item stays in the outbox, and is tried again if it's queued again or the keeper restarts.
fn Keeper.set_aside(edit self, item: Item, reason: Str) {
  @backlog.remove(item.id)
  say("set {item.name} aside, since {reason}")
}

fn Keeper.hang_up(edit self, at: Size, reason: Ending) {
  if edit @lines[at].call is some(live) and live.ending is none {
    live.ending = reason
    @dialer.hang_up(at)
  }
}

fn Keeper.end_call(edit self, at: Size) {
  // A call that ends within what's paid for takes nothing more from the budget or the reserve.
  claim if every Clock.monotonic returned now { is_paid_for(old self, at, now) } {
    ledger.spends_no_more(old @books.past.ledger, @books.past.ledger)
  }

  claim if succeeds { bytes_booked(self, at) == bytes_carried(old self, at) }

  // The ledger is left with the whole units from the answer until now.
  claim if succeeds and (old @lines[at]).call is some(live) {
    any Clock.monotonic returned now {
      @books.call(live.number).units() == match live.answered_at {
        some(answered_at) => @lines[at].link.tariff.units_for(now - answered_at)
        none => 0
      }
    }
  }

  number = @live(at).number
  bill = @lines[at].end_call(@books.call(number), Clock.monotonic())
  @books.close_call(number, bill)
  if bill.outcome is :unanswered { return say("{bill.link}: the dial ended without a charge") }
  length = words.duration(bill.length)
  units = bill.units().with_noun("unit", "units")
  say("{bill.link}: {bill.outcome.text} after {length}, and paid {bill.cost()} for {units}")
}
