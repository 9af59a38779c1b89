// The newsroom's end of a call. It keeps nothing in memory but the latest offer.
import error
import io
import ./inbox { Inbox }
import ./mailbag { Mailbag }
import ./reply_wire
import ./wire { Offer }

// Answers the requests on standard input, until it ends.
pub fn serve(folder: Path) {
  // Each response is what `receive` has just answered. It says nothing of replies unless it's
  // asked.
  claim before io.write_stdout(line) {
    (last Inbox.receive returned response and line == response.line().bytes)
      or (last reply_wire.parse_query returned some(query)
        and last Mailbag.answer(_, query) returned answer
        and line == answer)
  }

  box = Inbox { folder }
  box.make_folders()
  var input = io.stdin(), current: Offer? = none
  while read_line(edit input) is some(line) {
    if reply_wire.parse_query(line) is some(query) {
      io.write_stdout(Mailbag { folder }.answer(query))
      continue
    }

    request = wire.parse_request(line) else fail error.other("a request is garbled")
    response = match request {
      :offer(offer) => {
        current = offer
        box.receive(offer, 0, [])
      }
      :chunk(offset, size) => {
        offer = current else fail error.other("data came before any offer")
        if offset + size > offer.size { fail error.other("data came past the end of its item") }

        // If the call drops in the middle of a chunk, the part that came is still worth keeping.
        arrived = min(input.fill(size), size)
        answer = box.receive(offer, offset, input.buffered()[..arrived])
        input.skip(arrived)
        answer
      }
    }

    io.write_stdout(response.line())
  }
}

// Returns none at the end of the input. A line that was cut off isn't a request, though it may look
// like one with a shorter name or size.
fn read_line(edit input: io.Reader) -> List<u8>? {
  start = input.position()
  line = try input.read_until('\n', wire.max_offer_bytes)
  if input.position() > start + line.size { line } else { none }
}
