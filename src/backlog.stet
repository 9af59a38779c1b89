// The running keeper's view of the outbox, in order of priority. It uses no ports.
import ./check_ins
import ./history { History }
import ./item { Id, Item }
import ./planner { Job }

pub type Backlog {
  pub readonly items: List<Item> = [],
  rejected: Set<Id> = Set(),
  reported_late: Set<Item> = Set(),  // as they were queued, so loading one again changes nothing
}

pub fn Backlog.new() -> Backlog { Backlog {} }

// Check-ins come first, then the nearest deadlines, and then routine items by kind and age.
fn priority(item: Item) -> (Bool, Bool, Moment, Int, Moment) {
  deadline = item.deadline else Moment.epoch()
  (item.kind is not :check_in, item.deadline is none, deadline, Int(item.kind), item.queued_at)
}

pub fn Backlog.position(self, id: Id?) -> Size? {
  wanted = try id
  @items.find_where(item => item.id == wanted)
}

// Says whether this item has since been queued again with a later deadline.
pub fn Backlog.is_put_off(self, earlier: Item) -> Bool {
  at = @position(earlier.id) else return false
  earlier.deadline is some(before) and @items[at].deadline is some(now) and now > before
}

// Adds an item, or replaces the one that has its id.
pub fn Backlog.put(edit self, take item: Item) {
  @remove(item.id)
  @items.insert(@items.partition_point(other => priority(other) <= priority(item)), item)
}

pub fn Backlog.remove(edit self, id: Id) {
  claim every item in @items { item.id != id and (old @items).has(item) }

  @items.retain(item => item.id != id)
  _ = @rejected.swap_remove(id)
}

pub fn Backlog.clear(edit self) {
  @items = []
  @rejected = Set()
}

// Notes that the desk threw the item away, and returns whether to send it again. Once may be the
// desk's fault. Twice suggests that our copy is damaged, and more tries would only cost money.
pub fn Backlog.deserves_retry(edit self, id: Id) -> Bool { @rejected.add(id) }

// Returns the names of the items whose deadlines have passed since the last call.
pub fn Backlog.newly_late(edit self, check_in_due: Moment, now: Moment) -> List<Text> {
  var names = List<Text>()
  for item in @items {
    is_late = check_ins.deadline(item, check_in_due) is some(deadline) and deadline < now
    if is_late and @reported_late.add(item) { names.push(item.name) }
  }

  names
}

// Returns a job for each item, in the same order.
pub fn Backlog.jobs(self, past: History, check_in_due: Moment, now: Moment) -> List<Job> {
  claim result.size == @items.size and every at, job in result { job.kind == @items[at].kind }
  claim every at, job in result {
    job.bytes_left == @items[at].size - past.bytes_confirmed(@items[at])
  }

  // Work is due at its own deadline. A check-in is always due by the time that the editors expect
  // it.
  claim every at, job in result {
    own = @items[at].deadline
    if job.kind is :check_in {
      job.due_in == min(own else check_in_due, check_in_due) - now
    } else {
      job.due_in == own.map(deadline => deadline - now)
    }
  }

  @items.map(item => Job {
    kind: item.kind,
    bytes_left: item.size - past.bytes_confirmed(item),
    due_in: check_ins.deadline(item, check_in_due).map(deadline => deadline - now),
  })
}
