// These tests play the keeper's side of a call to the real desk.
import tasks
import server/scenarios { CommandResult, read_file, remove_file, run_command }
import ./item
import ./main

with scenarios

const id = item.id_of("story", "0123456789")
const offer = "OFFER {id} 10 story\n"

fn with_desk(scene: fn()) { scenarios.run(main.main, autostart: false, scene) }

fn call(requests: Str) -> Text { run_command("news desk", input: requests).stdout }

test "an item reaches the inbox only when it's whole" {
  with_desk(() => {
    expect call("{offer}DATA 0 4\n0123") == "HAVE 0\nHAVE 4\n"
    expect read_file("news/inbox/story") is none
    expect call("{offer}DATA 4 6\n456789") == "HAVE 4\nDONE {id}\n"
    expect read_file("news/inbox/story") == "0123456789"
  })
}

test "a call that's cut off at any byte keeps all that arrived" {
  with_desk(() => {
    header = "{offer}DATA 0 10\n"
    cut = each(0..header.size + 10)
    expect run_command("news desk", input: "{header}0123456789".first_bytes(cut)).exit_code == 0
    expect call(offer) == "HAVE {max(cut - header.size, 0)}\n"
  })
}

test "bytes that overlap are saved once, and bytes after a gap aren't saved" {
  with_desk(() => {
    expect call("{offer}DATA 0 4\n0123DATA 2 4\n2345DATA 8 2\n89DATA 6 4\n6789")
      == "HAVE 0\nHAVE 4\nHAVE 6\nHAVE 6\nDONE {id}\n"
  })
}

test "damaged contents are thrown away" {
  with_desk(() => {
    expect call("{offer}DATA 0 10\n012345678X{offer}") == "HAVE 0\nBAD\nHAVE 0\n"
    expect read_file("news/inbox/story") is none
  })
}

test "an item that an editor has taken is confirmed again, and not delivered again" {
  with_desk(() => {
    _ = call("{offer}DATA 0 10\n0123456789")
    remove_file("news/inbox/story")
    expect call(offer) == "DONE {id}\n" and read_file("news/inbox/story") is none
  })
}

test "a new version, even an empty one, doesn't replace the old" {
  with_desk(() => {
    empty = item.id_of("story", "")
    _ = call("{offer}DATA 0 10\n0123456789")
    expect call("OFFER {empty} 0 story\n") == "DONE {empty}\n"
    expect read_file("news/inbox/story") == "0123456789" and read_file("news/inbox/2-story") == ""
  })
}

test "a garbled call is ended" {
  with_desk(() => {
    requests = each("hello\n", "DATA 0 1\nx", "{offer}DATA 9 2\nxx", "x".repeat(400))
    expect run_command("news desk", input: requests).exit_code == 1
  })
}

test "two calls can carry the same item at once" {
  with_desk(() => {
    requests = "{offer}DATA 0 4\n0123DATA 4 6\n456789"
    responses = simulate(only: [], () => tasks.map_index(2, _ => call(requests)))
    expect responses.all(response => response.ends_with("DONE {id}\n"))
    expect read_file("news/inbox/story") == "0123456789" and read_file("news/inbox/2-story") is none
  })
}

test "whatever fails, a confirmed item is in the inbox, and it arrives once" {
  with_desk(() => {
    requests = "{offer}DATA 0 4\n0123DATA 4 6\n456789"
    responses = simulate(() => call(requests))
    if not responses.contains("DONE") {
      // A power cut can leave rubbish in a partial file, which costs one more try.
      if call(requests).contains("BAD") { _ = call(requests) }
    }

    expect read_file("news/inbox/story") == "0123456789" and read_file("news/inbox/2-story") is none
  })
}

test "bytes that a failed sync left behind aren't trusted" {
  with_desk(() => {
    requests = "{offer}DATA 0 4\n0123DATA 4 6\n456789"
    faults = "error(Disk.sync_yielding, 11, failed(other)), error(Disk.size, 1, failed(other)), late_power_loss(after_failed_sync, 1)"
    _ = simulate(replay: faults, () => call(requests))
    expect call(requests).ends_with("DONE {id}\n") and read_file("news/inbox/story") == "0123456789"
  })
}

test "a photograph that's cut off in mid-chunk resumes on the next call" {
  with_desk(() => {
    bridge = "3ff507b071972cb8daea1cf74e7273c8"
    offered = "OFFER {bridge} 20 bridge.jpg\n"
    expect run_command("news desk", input: "{offered}DATA 0 8\n01234567DATA 8 12\n89abc")
      == CommandResult { exit_code: 0, stdout: "HAVE 0\nHAVE 8\nHAVE 13\n" }
    expect run_command("news desk", input: "{offered}DATA 13 7\ndefghij")
      == CommandResult { exit_code: 0, stdout: "HAVE 13\nDONE {bridge}\n" }
  })
}

test "an item that was thrown away can be sent again on the same call" {
  with_desk(() => {
    story = "4c2c9149f78960fab43eaa3159a84858"
    offered = "OFFER {story} 26 story.txt\n"
    damaged = "{offered}DATA 0 26\nThe bridge is shut again.\n"
    whole = "{offered}DATA 0 26\nThe bridge is open again.\n"
    expect run_command("news desk", input: "{damaged}{whole}{offered}")
      == CommandResult { exit_code: 0, stdout: "HAVE 0\nBAD\nHAVE 0\nDONE {story}\nDONE {story}\n" }
  })
}
