// These tests run the editors' commands, and the desk's side of fetching, on a simulated machine.
import tasks
import server/scenarios { CommandResult, main_host, read_file, run_command, write_file }
import ./main

with scenarios

fn with_newsroom(scene: fn()) {
  edited = "The bridge is open again.\n".repeat(50)
  files: [(Str, [u8])] = [
    ("newsroom/inbox/story.txt", "The bridge is open again.\n"),
    ("query.txt", "Who says that the bridge is open?\n"),
    ("notes/edit.txt", edited),
    ("warning.txt", "The north road is closed. Turn back.\n"),
  ]

  scenarios.run(main.main, autostart: false, files: files, scene)
}

fn printed_by(command: Str, input: Str = "") -> Text {
  result = run_command("newsroom {command}", input: input)
  expect result.exit_code == 0
  result.stdout
}

test "replies are listed in the order queued, and the desk says nothing of them unasked" {
  with_newsroom(() => {
    expect printed_by("replies") == "There are no replies.\n"
    expect printed_by("reply query.txt notes/edit.txt") == "queued query.txt\nqueued edit.txt\n"
    expect printed_by("reply warning.txt query.txt --urgent")
      == "queued warning.txt\nqueued query.txt\n"

    answer = "a964fe5be4d80f645c8216393524daa5"
    expect printed_by("desk", "OFFER {answer} 16 answer.txt\nDATA 0 16\nThe mayor does.\n")
      == "HAVE 0\nDONE {answer}\n"
    expect printed_by("replies") == """
      REPLY        BYTES  PRIORITY  RECEIVED
      query.txt       34  urgent    not yet
      edit.txt     1,300  routine   not yet
      warning.txt     37  urgent    not yet

      """
  })
}

test "a reply can be made routine again, and a new version is another reply" {
  with_newsroom(() => {
    _ = printed_by("reply query.txt --urgent")
    _ = printed_by("reply query.txt")
    write_file("query.txt", "")
    _ = printed_by("reply query.txt --urgent")
    expect printed_by("replies") == """
      REPLY      BYTES  PRIORITY  RECEIVED
      query.txt     34  routine   not yet
      query.txt      0  urgent    not yet

      """
  })
}

fn names_on_disk() -> Int {
  main_host().edit_disk(disk => disk.files.size + disk.folders.size)
}

test "a missing folder, or a correspondent's, is refused and left as it was" {
  with_newsroom(() => {
    write_file("field/keeper.json", "")
    (command, before) = (each("reply query.txt", "replies"), names_on_disk())
    expect run_command("nowhere {command}")
      == CommandResult { exit_code: 1, stderr: "keeper: \"nowhere\": no such file or folder\n" }
    refused = run_command("field {command}")
    expect refused.exit_code == 1
      and refused.stdout == ""
      and refused.stderr.contains("keeper.json")
    expect names_on_disk() == before
  })
}

test "editors can queue replies at the same time" {
  with_newsroom(() => {
    files = ["query.txt warning.txt", "warning.txt", "notes/edit.txt query.txt"]
    _ = simulate(only: [], () => tasks.map_index(3, at => printed_by("reply {files[at]}")))
    expect printed_by("replies").count("not yet") == 3
  })
}

test "whatever fails, a reply that's listed has its copy, and one that was queued is listed" {
  with_newsroom(() => {
    result = simulate(() => run_command("newsroom reply query.txt"))
    _ = printed_by("reply warning.txt")
    (listed, query) = (printed_by("replies"), read_file("query.txt") else "")
    expect listed.contains("warning.txt")
    if result.stdout != "" { expect listed.contains("query.txt") }
    if listed.contains("query.txt") {
      expect read_file("newsroom/replies/{item.id_of("query.txt", query)}") == query
    }
  })
}

test "a reply that's queued after a failed sync isn't lost in a power cut" {
  with_newsroom(() => {
    faults = "error(Disk.sync_yielding, 5, failed(other)), error(Disk.size, 1, failed(other)), late_power_loss(after_failed_sync, 1)"
    _ = simulate(replay: faults, () => run_command("newsroom reply query.txt"))
    _ = printed_by("reply warning.txt")
    expect printed_by("replies").contains("warning.txt")
  })
}

const warning = item.id_of("warning.txt", "The north road is closed. Turn back.\n")

// Asks for a page of the list, and returns its names.
fn next_page(edit heard: Heard, size: wire.ChunkSize) -> Text {
  answer = printed_by("desk", Query.list(heard, size).line())
  listed = answer.lines().filter_map(line => reply_wire.parse_listing(line))
  for each_reply in listed { heard.add(each_reply) }
  listed.map(each_reply => each_reply.name).join(" ")
}

test "the desk lists each change once, urgent replies first, in pages of whole lines" {
  with_newsroom(() => {
    expect printed_by("desk", "ASK 0 0\n") == "NEWS 0\n"
    _ = printed_by("reply query.txt notes/edit.txt")
    _ = printed_by("reply warning.txt --urgent")
    var heard = Heard {}
    expect next_page(edit heard, 50) == ""
    expect next_page(edit heard, 200) == "warning.txt query.txt"
    _ = printed_by("reply query.txt --urgent")
    expect next_page(edit heard, 1000) == "query.txt edit.txt"
    expect printed_by("desk", Query.ask(heard).line()) == "NEWS 0\n"
  })
}

test "a reply is received when it's confirmed, and not when it's fetched" {
  with_newsroom(() => {
    _ = printed_by("reply warning.txt")
    write_file("kept/warning.txt", read_file("warning.txt") else "")
    write_file("warning.txt", "The editors have reused the file.")
    expect printed_by("desk", "GET {warning} 26 11\n") == "PART 11\nTurn back.\nEND\n"
    expect printed_by("replies").ends_with("not yet\n")
    expect printed_by("desk", "GOT {warning}\nASK 0 0\n") == "NOTED\nNEWS 0\n"
    expect printed_by("reply kept/warning.txt --urgent")
      == "warning.txt has already been received\n"
    expect printed_by("replies").ends_with("37  routine   2027-03-01T09:00:00Z\n")
  })
}

test "replies that can't be read or confirmed don't end the call" {
  with_newsroom(() => {
    write_file("newsroom/replies.jsonl/file", "a folder, where the desk needs a file")
    expect printed_by("desk", "ASK 0 0\nGET {warning} 0 1\nGOT {warning}\nOFFER {warning} 1 a\n")
      == "SORRY\nSORRY\nSORRY\nHAVE 0\n"
  })
}

test "one call lists, finishes and confirms a reply, which then isn't queued again" {
  with_newsroom(() => {
    id = "f4557ede75feb41f2bc93da797d014e9"
    queued = `{"queued":{"id":"f4557ede75feb41f2bc93da797d014e9","name":"warning.txt","size":37,`
      + `"is_urgent":true,"at":"2026-01-08T10:00:00Z"}}`
    write_file("newsroom/replies.jsonl", "{queued}\n")
    write_file("newsroom/replies/{id}", "The north road is closed. Turn back.\n")
    expect printed_by("desk", "ASK 0 0\nLIST 0 0 400\nGET {id} 26 11\nGOT {id}\nASK 0 0\n") == """
      NEWS 78
      PART 78
      {id} U 1767866400000 1767866400000 37/warning.txt
      END
      PART 11
      Turn back.
      END
      NOTED
      NEWS 0

      """
    expect printed_by("reply warning.txt") == "warning.txt has already been received\n"
  })
}
