// The things that her editors send back.
import json { Json }
import ./item { Id, Name }
import ./wire { Offer }

// The bound is far above any real file, and keeps a damaged figure from overflowing the estimates.
pub type FileSize = Int where 0 <= it <= 1 << 48

// Each time that the editors queue a reply, it gets a higher revision than any before.
pub data Reply is Json {
  id: Id,
  name: Name,
  size: FileSize,
  is_urgent: Bool,
  place: Size,  // its first revision
  revision: Size,
}

pub fn Reply.offer(self) -> Offer { Offer { id: @id, size: @size, name: @name } }

// All the replies that one end knows of, and when each was received.
pub type Replies {
  pub readonly by_id: Map<Id, Reply> = Map(),
  pub readonly received: Map<Id, Moment> = Map(),
}

pub fn Replies.new() -> Replies { Replies {} }

pub fn Replies.put(edit self, reply: Reply) { @by_id[reply.id] = reply }

// Only the first time counts.
pub fn Replies.note_received(edit self, id: Id, at: Moment) {
  if @by_id.has(id) and not @received.has(id) { @received[id] = at }
}

pub fn Replies.oldest_first(self) -> List<Reply> { @by_id.values().sorted_by(reply => reply.place) }
