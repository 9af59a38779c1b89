import system { FakeDisk }
import ./ledger { Call }

with Fs, Disk, FileInfo, FileControl = FakeDisk.new()

fn call_entry(number: Size, work_units: Size) -> Entry {
  :call(number, Call { link: "satellite", dialed_at: Moment.epoch(), unit_price: 1.50, work_units })
}

fn save_all(entries: [Entry]) {
  io.make_folders("field")
  var journal = open("field").0
  for entry in entries { journal.save(entry) }
}

fn append(text: Str) { Fs.files["field/ledger.jsonl"].extend(text) }

test "a call's latest state is the one that counts, after a power cut too" {
  save_all([call_entry(0, 1), call_entry(1, 1), call_entry(0, 3)])
  Disk.restart(each(0..9))
  expect read("field").ledger.spent() == 6
}

test "a torn last line is dropped, and the next run writes over it" {
  save_all([call_entry(0, 1)])
  append(each(`{"call":[1,{"li`, "\u{0}\u{0}\u{0}]}\n"))
  expect read("field").ledger.spent() == 1.50
  save_all([call_entry(1, 1)])
  expect read("field").ledger.spent() == 3
}

test "damage before the last line is refused" {
  save_all([call_entry(0, 1)])
  append("rubbish\n{json.encode(call_entry(1, 1))}\n")
  expect read("field") fails e and "{e}".contains("line 2 of ledger.jsonl is damaged")
}

test "a gap in the calls is refused" {
  save_all([call_entry(1, 1)])
  expect read("field") fails e and "{e}".contains("line 1 of ledger.jsonl is damaged")
}

test "a second keeper is refused, but the history can still be read" {
  save_all([call_entry(0, 1)])
  _first = open("field")
  expect open("field") fails e and "{e}".contains("another keeper")
  expect read("field").ledger.calls.size == 1
}
