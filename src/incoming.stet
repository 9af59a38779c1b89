// The running keeper's view of the replies. It uses no ports. Each run hears the desk's whole list
// afresh.
import ./item { Id }
import ./reply { Reply }
import ./reply_wire { Heard }

pub type Incoming { pub readonly heard: Heard = Heard {}, revisions: Map<Id, Size> = Map() }

pub fn Incoming.new() -> Incoming { Incoming {} }

// Takes a page of the list, and returns what's new in it. A quicker call may have had later news.
pub fn Incoming.hear(edit self, page: [Reply]) -> List<Reply> {
  news = page.filter(reply => reply.revision > (@revisions.get(reply.id) else 0))
  for reply in page { @heard.add(reply) }
  for reply in news { @revisions[reply.id] = reply.revision }
  news
}
