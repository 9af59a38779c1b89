// All that the keeper remembers from one run to the next, and the entries that build it up.
import json { Json }
import ./check_ins
import ./item { Id, Item }
import ./ledger { Call, Ledger }
import ./reply { Replies, Reply }

// The desk has confirmed that it has all of this item.
pub data Delivery is Json {
  item: Item,
  link: Text,
  at: Moment,
  may_be_earlier: Bool = false,  // the desk may have had it since any time after it was queued
}

// Returns when to count the editors' wait from, once this check-in has been confirmed.
fn Delivery.contact(self, last_contact: Moment?) -> Moment? {
  if not @may_be_earlier { return @at }

  // If the clock has been set back since it was written, that time says nothing.
  written = @item.queued_at
  if written > @at { last_contact } else { max(last_contact else written, written) }
}

pub type Entry =
  | began(at: Moment)               // the keeper ran for the first time
  | call(number: Size, call: Call)  // a new call, or a later state of one
  | progress(id: Id, bytes: Size)   // the desk has this much of an item
  | delivered(Delivery)
  | heard(List<Reply>)            // the desk has listed these
  | received(id: Id, at: Moment)  // this reply is safe in her inbox

pub Entry is Json { is_saved = true }

pub type History {
  pub ledger: Ledger,
  pub readonly deliveries: Map<Id, Delivery> = Map(),
  pub readonly progress: Map<Id, Size> = Map(),
  pub readonly replies: Replies = Replies.new(),
  // When the editors last had a check-in, or the earliest that they may have. Before the first,
  // it's when the keeper first ran.
  pub readonly last_contact: Moment? = none,
}

pub fn History.new() -> History { History { ledger: Ledger.new() } }

// Returns false if the entry can't follow the earlier ones.
pub fn History.apply(edit self, entry: Entry) -> Bool {
  // A check-in that may have arrived earlier never brings the next one forward, and never buys more
  // time than it would have by arriving as soon as it was written.
  claim if entry is :delivered(delivery)
      and delivery.may_be_earlier
      and old @last_contact is some(before) {
    @last_contact is some(after) and before <= after <= max(before, delivery.item.queued_at)
  }

  match entry {
    :began(at) => @last_contact = at
    :call(number, call) => {
      if number > @ledger.calls.size { return false }
      @ledger.put(number, call)
    }
    :progress(id, bytes) => @progress[id] = bytes
    :delivered(delivery) => {
      @deliveries[delivery.item.id] = delivery
      _ = @progress.swap_remove(delivery.item.id)
      if delivery.item.kind is :check_in { @last_contact = delivery.contact(@last_contact) }
    }
    :heard(listed) => for reply in listed { @replies.put(reply) }
    :received(id, at) => @replies.note_received(id, at)
  }

  true
}

// None is due until the keeper has first run.
pub fn History.check_in_due(self, every: Duration, now: Moment) -> Moment? {
  check_ins.next_due(try @last_contact, every, now)
}

pub fn History.bytes_confirmed(self, item: Item) -> Size {
  claim result <= item.size
  claim if @progress.get(item.id) is some(bytes) and bytes <= item.size {
    result == bytes
  } else {
    result == 0
  }

  // A larger figure can't be right. The desk's answer to the next offer will replace it.
  recorded = @progress.get(item.id) else 0
  if recorded <= item.size { recorded } else { 0 }
}
