// Where files arrive, a piece at a time. It keeps nothing in memory, so a transfer can break
// anywhere and resume on any link, even while an older call is still open.
//
//   partial/ID   what has arrived of an item
//   receipts/ID  the item arrived whole, even if its reader has since moved it
//   inbox/NAME   the items, for their readers
import io
import ./item { Fingerprint }
import ./wire { Offer, Response }

pub data Inbox { folder: Path }

pub fn Inbox.make_folders(self) {
  io.make_folders("{@folder}/partial")
  io.make_folders("{@folder}/receipts")
  io.make_folders("{@folder}/inbox")
}

fn Inbox.partial(self, offer: Offer) -> Path { "{@folder}/partial/{offer.id}" }
fn Inbox.receipt(self, offer: Offer) -> Path { "{@folder}/receipts/{offer.id}" }

pub fn Inbox.bytes_saved(self, offer: Offer) -> Size {
  if io.stat(@receipt(offer)) is not none { return offer.size }
  min(io.stat(@partial(offer))?.size else 0, offer.size)
}

// Like `receive`, but leaves the checking for later. Returns how much of the item is now saved.
pub fn Inbox.keep(self, offer: Offer, offset: Size, bytes: [u8]) -> Size {
  // Each byte is saved at its own offset, once.
  claim before io.Appender.add(part, added) {
    offset <= part.size < offset + bytes.size and added == bytes[part.size - offset..]
  }

  if offset == 0 { io.make_folders("{@folder}/partial") }
  @append(offer, offset, bytes).size catch e {
    // The ledger is on the same disk, and nothing can be sent without it.
    if e.reason is :full { io.remove(@partial(offer)) }
    fail e
  }
}

fn Inbox.append(self, offer: Offer, offset: Size, bytes: [u8]) -> io.Appender {
  var part = io.open_appender(@partial(offer))
  if offset <= part.size < offset + bytes.size { part.add(bytes[part.size - offset..]) }
  part.sync()
  part
}

// Saves whichever of these bytes are the next that the item needs.
pub fn Inbox.receive(self, offer: Offer, offset: Size, bytes: [u8]) -> Response {
  // An item is only given a receipt, put in the inbox or confirmed once it has matched its id, now
  // or in an earlier call.
  claim before io.save(_, _, _) { last is_intact(_, offer) returned true }
  claim before Inbox.move_to_inbox(_, moved) { moved == offer and has_receipt(@receipt(offer)) }
  claim if succeeds and result is :done(id) { id == offer.id and has_receipt(@receipt(offer)) }

  // It's only thrown away if it didn't match.
  claim before io.remove(_, _) { is_intact returned false or has_receipt(@receipt(offer)) }
  claim if succeeds and result is :bad { last is_intact(_, offer) returned false }

  // Each byte is saved at its own offset, once.
  claim before io.Appender.add(part, added) {
    offset <= part.size < offset + bytes.size and added == bytes[part.size - offset..]
  }

  // It asks for the rest from the end of what's synced, having kept all that follows on from what
  // it had.
  claim if succeeds and result is :have(size) {
    size < offer.size
      and not (offset <= size < offset + bytes.size)
      and any io.Appender.sync(part) returned _ { part.size == size }
  }

  // The lock is never held while waiting for the link, so a dead call can't hold up a new one.
  _lock = io.lock("{@folder}/")
  receipt = @receipt(offer)
  if not io.exists(receipt) {
    part = @append(offer, offset, bytes)
    if part.size < offer.size { return :have(part.size) }

    // If an earlier call's sync failed, its bytes may read back and yet not be on the disk. The
    // keeper is about to drop its own copy, so ours is written afresh.
    io.save_with(@partial(offer), add => part.file.read_with(add))
    if not is_intact(io.open(@partial(offer)), offer) {
      io.remove(@partial(offer))
      return :bad
    }

    // The receipt comes first, so that a crash can't put an item in the inbox twice.
    io.save(receipt, "{offer.name}\n")
  }

  if io.exists(@partial(offer)) { @move_to_inbox(offer) }

  // A run that was killed may have moved it there, and not synced the move.
  io.sync("{@folder}/inbox")
  :done(offer.id)
}

spec fn has_receipt(receipt: Path) -> Bool {
  io.exists(receipt) returned true or io.save(receipt) returned _
}

fn is_intact(file: io.File, offer: Offer) -> Bool {
  claim if succeeds {
    last Fingerprint.id returned id and result == (id == offer.id)
  }

  var fingerprint = Fingerprint.new(offer.name)
  file.read_with(piece => fingerprint.add(piece))
  fingerprint.id() == offer.id
}

// Nothing in the inbox is replaced. Later versions of story.txt become 2-story.txt and so on.
fn Inbox.move_to_inbox(self, offer: Offer) {
  claim never uses files except [files.read, io.sync, io.rename_new, io.remove]

  // Our copy only goes once the inbox has one.
  claim before io.remove(path, _) {
    path == @partial(offer) and last is_intact(_, offer) returned true
  }

  claim if succeeds { io.rename_new returned _ or io.remove returned _ }

  var name: Text = offer.name, version = 1
  while io.stat_no_follow("{@folder}/inbox/{name}") is some(taken) {
    // A power cut during the move can leave the item under both names.
    is_candidate = taken.kind is :file and taken.size == offer.size
    if is_candidate and is_intact(io.open("{@folder}/inbox/{name}"), offer) {
      io.sync("{@folder}/inbox")
      return io.remove(@partial(offer))
    }

    version += 1
    name = "{version}-{offer.name.last_bytes(230)}"  // This leaves room for the number.
  }

  io.rename_new(@partial(offer), "{@folder}/inbox/{name}")
}
