// Keeps the history and its journal in step, for a running keeper. Money and data are written down
// before they're used, so no crash can hide a charge.
import ./config { Budget, Link }
import ./history { Delivery, Entry, History }
import ./item { Id }
import ./journal { Journal }
import ./ledger { Call, Ledger, Purpose }
import ./reply { Reply }

pub type Books {
  pub readonly past: History,
  pub readonly budget: Budget,
  journal: Journal,
  unsaved_progress: Set<Id> = Set(),
}
  // Only a call's bill can take the total past the budget, replies past theirs, or the others'
  // share into the reserve.
  claim every pub method except [close_call] {
    @budget == old @budget
      and ledger.keeps_budget(old @past.ledger, @past.ledger, @budget)
      and ledger.keeps_reply_budget(old @past.ledger, @past.ledger, @budget)
      and ledger.leaves_reserve(old @past.ledger, @past.ledger, @budget)
  }

  claim every pub method except [open_call, extend_call, hand_over, book_bytes, close_call] {
    identical(@past.ledger, old @past.ledger)
  }

pub fn Books.open(folder: Path, budget: Budget, now: Moment) -> Books {
  (file, past) = journal.open(folder)
  var books = Books { past, budget, journal: file }
  if books.past.last_contact is none { books.record(:began(now)) }

  // Nobody saw these calls end, so they keep all that was booked for them.
  for number in 0..books.past.ledger.calls.size {
    call = books.call(number)
    if call.outcome is :open {
      books.record(:call(number, Call { ..call, outcome: :cut_off }))
    }
  }

  books
}

pub fn Books.call(self, number: Size) -> Call { @past.ledger.calls[number] }

// The journal has been given this call just as it now stands in the ledger.
pub spec fn is_saved(books: Books, number: Size) -> Bool {
  books.past.ledger.calls.get(number) is some(call)
    and Journal.save(entry: Entry.call(number, call)) returned _
}

fn Books.record(edit self, entry: Entry) {
  claim if succeeds { Journal.save(entry: entry) returned _ }

  @journal.save(entry)
  if not @past.apply(entry) { panic("the keeper's own entries are in order") }
}

// Returns the new call's number, or none if the budget doesn't allow it.
pub fn Books.open_call(edit self, link: Link, units: Size, purpose: Purpose, now: Moment) -> Size? {
  claim if succeeds and result is some(number) {
    Ledger.open returned some(_) and is_saved(self, number)
  }

  number = try @past.ledger.open(@budget, link, units, purpose, now)
  @journal.save(:call(number, @call(number)))
  number
}

// Returns false if the budget doesn't allow it.
pub fn Books.extend_call(edit self, number: Size, units: Size, purpose: Purpose) -> Bool {
  claim if succeeds and result { Ledger.extend returned true and is_saved(self, number) }

  if not @past.ledger.extend(@budget, number, units, purpose) { return false }
  @journal.save(:call(number, @call(number)))
  true
}

// Returns false if the budget doesn't allow it.
pub fn Books.hand_over(edit self, number: Size, units: Size, purpose: Purpose) -> Bool {
  claim if succeeds and result { Ledger.hand_over returned true and is_saved(self, number) }

  if not @past.ledger.hand_over(@budget, number, units, purpose) { return false }
  @journal.save(:call(number, @call(number)))
  true
}

// Raises the bytes that an open call may send.
pub fn Books.book_bytes(edit self, number: Size, bytes: Size) {
  require number < @past.ledger.calls.size
  spec before = old @past.ledger.calls
  spec raised = before.with_item_at(number, Call { ..before[number], bytes })
  claim if succeeds { is_saved(self, number) }
  claim @past.ledger.calls == raised or (fails and @past.ledger.calls == before)

  @record(:call(number, Call { ..@call(number), bytes }))
  @save_progress()
}

pub fn Books.close_call(edit self, number: Size, bill: Call) {
  require number < @past.ledger.calls.size
  claim if succeeds {
    @past.ledger.calls == (old @past.ledger.calls).with_item_at(number, bill)
  }

  claim if succeeds { is_saved(self, number) }

  // A bill that's within its booking only gives money back.
  spec booked = old @past.ledger.calls[number]
  claim if bill.unit_price == booked.unit_price and ledger.has_no_more_units(bill, booked) {
    ledger.spends_no_more(old @past.ledger, @past.ledger)
  }

  @record(:call(number, bill))
  @save_progress()
}

// Progress is only saved now and then. It's for planning, and the desk has the last word on it.
pub fn Books.note_progress(edit self, id: Id, bytes: Size) {
  claim identical(@past.deliveries, old @past.deliveries)

  _ = @past.apply(:progress(id, bytes))
  _ = @unsaved_progress.add(id)
}

fn Books.save_progress(edit self) {
  for id in replace(edit @unsaved_progress, Set()) {
    if @past.progress.get(id) is some(bytes) { @journal.save(:progress(id, bytes)) }
  }
}

pub fn Books.note_delivery(edit self, delivery: Delivery) {
  claim if succeeds { Journal.save(entry: Entry.delivered(delivery)) returned _ }

  @record(:delivered(delivery))
}

pub fn Books.note_heard(edit self, listed: [Reply]) {
  changed = listed.filter(reply => @past.replies.by_id.get(reply.id) != reply)
  if not changed.is_empty() { @record(:heard(changed)) }
}

pub fn Books.note_received(edit self, id: Id, now: Moment) { @record(:received(id, now)) }
