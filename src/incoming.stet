// The running keeper's view of the replies. It uses no ports. Each run hears the desk's whole list
// afresh.
import ./item { Id }
import ./planner { ReplyJob }
import ./reply { Reply }
import ./reply_wire { Heard }

pub data Wanted { reply: Reply, fetched: Size } where fetched < reply.size

pub fn Wanted.bytes_left(self) -> Size { @reply.size - @fetched }

pub fn Wanted.job(self) -> ReplyJob {
  ReplyJob { is_urgent: @reply.is_urgent, size: @reply.size, bytes_left: @bytes_left() }
}

pub type Incoming {
  pub readonly wanted: List<Wanted> = [],   // urgent ones first, and then the oldest
  pub readonly unconfirmed: List<Id> = [],  // received, but the desk doesn't know
  pub readonly heard: Heard = Heard {},
  revisions: Map<Id, Size> = Map(),
  held: Set<Id> = Set(),  // being checked, or set aside
  damage: Set<(Id, Size)> = Set(),
}

pub fn Incoming.new() -> Incoming { Incoming {} }

// Takes a page of the list, and returns what's new in it. A quicker call may have had later news.
pub fn Incoming.hear(edit self, page: [Reply]) -> List<Reply> {
  news = page.filter(reply => reply.revision > (@revisions.get(reply.id) else 0))
  for reply in page { @heard.add(reply) }
  for reply in news { @revisions[reply.id] = reply.revision }
  news
}

fn priority(reply: Reply) -> (Bool, Size) { (not reply.is_urgent, reply.place) }

pub fn Incoming.position(self, id: Id?) -> Size? {
  sought = try id
  @wanted.find_where(each => each.reply.id == sought)
}

// Adds a reply, or replaces the one that has its id.
pub fn Incoming.put(edit self, take new: Wanted) {
  if @position(new.reply.id) is some(at) { @wanted.remove(at) }
  @wanted.insert(@wanted.partition_point(other => priority(other.reply) < priority(new.reply)), new)
}

pub fn Incoming.hold(edit self, id: Id) {
  if @position(id) is some(at) { @wanted.remove(at) }
  _ = @held.add(id)
}

pub fn Incoming.is_held(self, id: Id) -> Bool { @held.has(id) }
pub fn Incoming.release(edit self, id: Id) { _ = @held.swap_remove(id) }

// Notes damage that was found at this byte, and returns whether to fetch the reply again.
pub fn Incoming.deserves_retry(edit self, id: Id, offset: Size) -> Bool {
  @damage.add((id, offset))
}

pub fn Incoming.owe_confirmation(edit self, id: Id) { _ = @unconfirmed.push_unique(id) }
pub fn Incoming.note_confirmed(edit self, id: Id) { @unconfirmed.retain(each => each != id) }

// Returns a job for each reply that's wanted, in the same order.
pub fn Incoming.jobs(self) -> List<ReplyJob> {
  claim result.size == @wanted.size
    and every at, job in result { job.is_urgent == @wanted[at].reply.is_urgent }

  @wanted.map(each => each.job())
}
