// All that the keeper remembers from one run to the next, and the entries that build it up.
import json { Json }
import ./item { Id, Item }
import ./ledger { Call, Ledger }
import ./reply { Replies, Reply }

// The desk has confirmed that it has all of this item.
pub data Delivery is Json { item: Item, link: Text, at: Moment }

pub type Entry =
  | began(at: Moment)               // the keeper ran for the first time
  | call(number: Size, call: Call)  // a new call, or a later state of one
  | progress(id: Id, bytes: Size)   // the desk has this much of an item
  | delivered(Delivery)
  | heard(List<Reply>)            // the desk has listed these
  | received(id: Id, at: Moment)  // this reply is safe in her inbox

pub Entry is Json { is_saved = true }

pub type History {
  pub ledger: Ledger,
  pub readonly deliveries: Map<Id, Delivery> = Map(),
  pub readonly progress: Map<Id, Size> = Map(),
  pub readonly replies: Replies = Replies.new(),
  // When the editors last had a check-in, or else when the keeper first ran.
  pub readonly last_contact: Moment? = none,
}

pub fn History.new() -> History { History { ledger: Ledger.new() } }

// Returns false if the entry can't follow the earlier ones.
pub fn History.apply(edit self, entry: Entry) -> Bool {
  match entry {
    :began(at) => @last_contact = at
    :call(number, call) => {
      if number > @ledger.calls.size { return false }
      @ledger.put(number, call)
    }
    :progress(id, bytes) => @progress[id] = bytes
    :delivered(delivery) => {
      @deliveries[delivery.item.id] = delivery
      _ = @progress.swap_remove(delivery.item.id)
      if delivery.item.kind is :check_in { @last_contact = delivery.at }
    }
    :heard(listed) => for reply in listed { @replies.put(reply) }
    :received(id, at) => @replies.note_received(id, at)
  }

  true
}

pub fn History.bytes_confirmed(self, item: Item) -> Size {
  claim result <= item.size
  claim if @progress.get(item.id) is some(bytes) and bytes <= item.size {
    result == bytes
  } else {
    result == 0
  }

  // A larger figure can't be right. The desk's answer to the next offer will replace it.
  recorded = @progress.get(item.id) else 0
  if recorded <= item.size { recorded } else { 0 }
}
