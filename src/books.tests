import io
import system { FakeDisk }
import ./samples { satellite }

with Fs, Disk, FileInfo, FileControl = FakeDisk.new()

fn open_books(now: Moment) -> Books {
  io.make_folders("field")
  Books.open("field", Budget { total: 10, reserve: 4 }, now)
}

test "a call that the power cuts off is charged all that was booked for it" {
  (start, id) = (Moment.epoch(), item.id_of("a", ""))
  var before = open_books(start)
  expect before.open_call(satellite, 2, :check_in, start) == 0
  expect before.extend_call(0, 1, :work) and not before.extend_call(0, 6, :work)
  before.note_progress(id, 700)
  before.book_bytes(0, 5000)
  _ = take before

  Disk.restart(each(0..9))
  after = open_books(start + 1h)
  expect after.call(0).outcome is :cut_off and after.call(0).cost() == 3
  expect after.past.ledger.bytes_used("satellite") == 5000 and after.past.progress.get(id) == 700
  expect after.past.last_contact == start
}

test "closing a call gives back what it didn't use" {
  var books = open_books(Moment.epoch())
  _ = books.open_call(satellite, 6, :work, Moment.epoch())
  books.close_call(0, Call { ..books.call(0).settled(2, :work), outcome: :dropped })
  expect journal.read("field").ledger.spent() == 2
  expect books.open_call(satellite, 4, :work, Moment.epoch()) == 1
}
