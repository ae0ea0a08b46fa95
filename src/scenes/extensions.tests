// Adding to a standing order.
import tasks
import server/scenarios { checkpoint, power_loss, set_disk_fault, start, wait, write_bytes }
import ./districts/four_pupils
import ./support/client {
  answer, expect_bye, hello, lodge, receive, reconnect, send, sign_in, without_waiting,
}
import ./support/harness {
  Files, kill_and_restart, report_rows, with_both_signed_in, with_running_server,
}

with scenarios

const ann_and_di = Files {
  schools: "school,capacity\nnorth,2\nsouth,1\n",
  pupils: "pupil,ranking\nann,north\ndi,north south\n",
}

fn north_ranks_ann_and_bars_bo() {
  expect send("north", "ORDER\nRANK ann\nBAR bo\nLODGE 1\n")
    == "ORDERING\nRANKED 1\nBARRED 1\nLODGED 1\n{four_pupils.north_round_1}"
}

// North signs in and lodges just ann. Its extension that bars di then lacks only the LODGE.
fn begin_to_bar_di() {
  _ = sign_in("north")
  _ = lodge("north", ["ann"])
  expect send("north", "EXTEND\nBAR di\n") == "EXTENDING 1 0\nBARRED 1\n"
}

// Follows README.md's way to be sure after a LODGE with no reply. Returns how many tries that took.
fn bar_di_for_certain() -> Int {
  _ = reconnect("north")
  for tries in 1..=2 {
    totals = send("north", "EXTEND\n")
    if totals == "EXTENDING 1 0\n" { expect send("north", "BAR di\n") == "BARRED 1\n" }
    reply = write_bytes("north", "LODGE 1\n", 1m).bytes()
    if reply == "REFUSED cannot_extend\n" { continue }

    expect reply.starts_with("LODGED 1\n")
    expect send("north", "EXTEND\n") == "EXTENDING 1 1\n"
    set_disk_fault(:ok)
    _ = sign_in("south")
    _ = lodge("south", ["di"])
    expect report_rows() == "ann,north,1\ndi,south,2\n"
    return tries
  }

  panic("one lost LODGE can only overtake one try")
}

test "an extension adds pupils at the end, and can be extended in its turn, even after a restart" {
  with_both_signed_in(four_pupils.files, () => {
    is_restarted = each(false, true)
    _ = lodge("north", ["ann"])
    if is_restarted { kill_and_restart(["north", "south"]) }
    expect send("north", "EXTEND\nRANK di\nLODGE 2\n")
      == "EXTENDING 1 0\nRANKED 2\nLODGED 2\nWAITING 1\n"
    _ = four_pupils.south_lodges()
    expect receive("north") == four_pupils.north_round_2

    if is_restarted { kill_and_restart(["north"]) }
    expect without_waiting(send("north", "EXTEND\nRANK bo\nLODGE 3\n"))
      == "EXTENDING 2 0\nRANKED 3\nLODGED 3\nFINAL 2\nPLACED ann\nPLACED di\n"
    expect report_rows() == "ann,north,1\nbo,,\ncy,south,1\ndi,north,1\n"
  })
}

test "an extension bars more pupils, and is logged with the whole order's totals" {
  with_both_signed_in(four_pupils.files, () => {
    north_ranks_ann_and_bars_bo()
    since = checkpoint()
    expect send("north", "EXTEND\nBAR di\nLODGE 1\n")
      == "EXTENDING 1 1\nBARRED 2\nLODGED 1\nWAITING 1\n"
    expect since.was_logged(`"north" lodged an order: ranked 1, barred 2`)
    _ = four_pupils.south_lodges()
    expect report_rows() == "ann,north,1\nbo,,\ncy,,\ndi,south,2\n"
  })
}

test "an extension is refused by the whole order, and a refusal drops it" {
  with_both_signed_in(four_pupils.files, () => {
    north_ranks_ann_and_bars_bo()
    for (lines, replies) in [
      ("RANK ann", "REFUSED repeated"),
      ("RANK bo", "REFUSED repeated"),
      ("BAR ann", "REFUSED repeated"),
      ("RANK di\nLODGE 1", "RANKED 2\nREFUSED wrong_count"),
      ("KEEP ann", "REFUSED not_begun"),
    ] {
      expect send("north", "EXTEND\n{lines}\nLODGE 1\n")
        == "EXTENDING 1 1\n{replies}\nREFUSED not_begun\n"
    }
  })
}

test "a school with no order can't extend, but one with an empty order can" {
  with_both_signed_in(four_pupils.files, () => {
    _ = lodge("south", ["cy"])  // Another school's order is no help.
    expect send("north", "BEGIN 1\nEXTEND\nKEEP ann\n")
      == "BEGUN 1\nREFUSED cannot_extend\nREFUSED not_begun\n"
    expect send("north", "ORDER\nEXTEND\nRANK ann\n")
      == "ORDERING\nREFUSED cannot_extend\nREFUSED not_begun\n"
    _ = lodge("north", [])
    expect send("north", "EXTEND\n") == "EXTENDING 0 0\n"

    expect_bye("north", "bad_command", sent: "EXTEND 1\n")
  })
}

test "a stall or a disconnection drops an extension, and the lodged order stands" {
  with_both_signed_in(four_pupils.files, () => {
    _ = lodge("north", ["ann"])
    expect send("north", "EXTEND\nRANK di\n") == "EXTENDING 1 0\nRANKED 2\n"
    stalls = each(true, false)
    if stalls {
      wait(60s)
      expect_bye("north", "timeout")
    }

    expect reconnect("north") == four_pupils.north_round_1
    expect send("north", "EXTEND\n") == "EXTENDING 1 0\n"
  })
}

test "ORDER drops an extension and starts from nothing, and EXTEND drops what's unfinished" {
  with_both_signed_in(four_pupils.files, () => {
    _ = lodge("north", ["ann"])
    expect send("north", "EXTEND\nORDER\nRANK di\nLODGE 1\n")
      == "EXTENDING 1 0\nORDERING\nRANKED 1\nLODGED 1\n{four_pupils.north_round_1}"
    expect send("north", "EXTEND\nRANK ann\n") == "EXTENDING 1 0\nRANKED 2\n"

    expect send("north", "EXTEND\nRANK ann\n") == "EXTENDING 1 0\nRANKED 2\n"
    expect send("north", "BEGIN 1\nEXTEND\nKEEP ann\n")
      == "BEGUN 1\nEXTENDING 1 0\nREFUSED not_begun\n"
  })
}

test "a school that has confirmed can extend, and a round's closing doesn't drop that" {
  with_both_signed_in(four_pupils.files, () => {
    _ = lodge("north", ["bo"])
    expect send("north", answer(1, ["ann", "di"])).ends_with("CONFIRMED 1\n")
    expect send("north", "EXTEND\nRANK ann\n") == "EXTENDING 1 0\nRANKED 2\n"
    _ = four_pupils.south_lodges()
    expect receive("north") == four_pupils.north_round_2
    expect send("north", "RANK di\nLODGE 3\n").starts_with("RANKED 3\nLODGED 3\n")
    expect report_rows() == four_pupils.rows
  })
}

test "an extension's totals and repeats go by every id, even those that can never apply" {
  with_both_signed_in(four_pupils.files, () => {
    _ = send("north", "ORDER\nRANK ann cy nobody\nBAR stranger\nLODGE 3\n")
    power_loss()
    start([])
    _ = reconnect("north")
    for id in ["cy", "nobody", "stranger"] {
      expect send("north", "EXTEND\nRANK {id}\nEXTEND\nBAR {id}\n")
        == "EXTENDING 3 1\nREFUSED repeated\n".repeat(2)
    }
  })
}

test "an extension can't undo what another connection has lodged since it began" {
  with_both_signed_in(four_pupils.files, () => {
    _ = lodge("north", ["ann"])
    expect send("late", "{hello("north")}EXTEND\nRANK di\n").ends_with("RANKED 2\n")
    (lines, totals) = each(
      ("EXTEND\nBAR bo\nLODGE 1", "1 1"),
      ("EXTEND\nRANK bo\nLODGE 2", "2 0"),
      ("ORDER\nRANK bo\nLODGE 1", "1 0"),
      ("ORDER\nRANK ann\nLODGE 1", "1 0"),
      ("ORDER\nLODGE 0", "0 0"),
    )
    expect send("north", "{lines}\n").contains("LODGED")

    since = checkpoint()
    (total, reason) = each((2, "cannot_extend"), (3, "wrong_count"))
    expect send("late", "LODGE {total}\nRANK cy\n") == "REFUSED {reason}\nREFUSED not_begun\n"
    expect not since.was_logged("north")
    expect reconnect("north") == four_pupils.north_round_1
    expect send("late", "EXTEND\n") == "EXTENDING {totals}\n"
  })
}

test "a whole order replaces an extension that was lodged meanwhile" {
  with_both_signed_in(four_pupils.files, () => {
    _ = lodge("north", ["ann"])
    _ = send("late", "{hello("north")}ORDER\nBAR ann\n")
    expect send("north", "EXTEND\nRANK bo\nLODGE 2\n").contains("LODGED 2\n")
    expect send("late", "LODGE 0\nEXTEND\n")
      == "LODGED 0\n{four_pupils.north_round_1}EXTENDING 0 1\n"
  })
}

test "when a school extends on two connections at once, one is refused and can start again" {
  with_both_signed_in(four_pupils.files, () => {
    _ = lodge("north", ["ann"])
    for id in ["bo", "cy"] { _ = send(id, "{hello("north")}EXTEND\nBAR {id}\n") }
    replies = simulate(only: [], () => tasks.map(["bo", "cy"], id => send(id, "LODGE 1\n")))
    expect replies.sorted() == ["LODGED 1\n{four_pupils.north_round_1}", "REFUSED cannot_extend\n"]

    refused = if replies[0].starts_with("LODGED") { "cy" } else { "bo" }
    expect send(refused, "EXTEND\nBAR {refused}\nLODGE 1\n")
      == "EXTENDING 1 1\nBARRED 2\nLODGED 1\n{four_pupils.north_round_1}"
  })
}

test "an extension can't undo a lodging that was still on its way to the disk" {
  with_both_signed_in(four_pupils.files, () => {
    _ = lodge("north", ["ann"])
    _ = send("north", "EXTEND\nBAR bo\n")
    set_disk_fault(:slow(4s))
    expect send("north", "LODGE 1\n") == ""
    _ = reconnect("north")
    expect send("north", "EXTEND\nRANK bo\n") == "EXTENDING 1 0\nRANKED 2\n"
    expect write_bytes("north", "LODGE 2\n", 20s).bytes() == "REFUSED cannot_extend\n"
    expect send("north", "EXTEND\n") == "EXTENDING 1 1\n"
  })
}

test "after a LODGE with no reply, the next LODGED settles it, however slow the first save was" {
  with_running_server(ann_and_di, () => {
    begin_to_bar_di()
    (delay, tries) = each((1ms, 1), (4s, 2), (10s, 2))
    set_disk_fault(:slow(delay))
    _ = send("north", "LODGE 1\n")
    expect bar_di_for_certain() == tries
  })
}

// This runs many times, with a crash, a power loss or a bad disk at each step in turn.
test "whatever became of a LODGE with no reply, the next LODGED settles it" {
  with_running_server(ann_and_di, () => {
    begin_to_bar_di()
    _ = simulate(() => send("north", "LODGE 1\n"))
    _ = bar_di_for_certain()
  })
}

// This runs many times, with a crash, a power loss or a bad disk at each step in turn.
test "whatever fails as an extension is lodged, all of it is saved or none, and the rest stands" {
  with_both_signed_in(four_pupils.files, () => {
    _ = lodge("north", ["bo", "nobody"])
    _ = send("north", "EXTEND\nRANK ann di\nBAR cy\n")
    reply = simulate(() => send("north", "LODGE 4\n"))

    wait(10s)
    power_loss()
    start([])
    is_saved = reconnect("north") == "WAITING 1\n"
    expect is_saved or not reply.contains("LODGED")
    if is_saved {
      expect send("north", "EXTEND\n") == "EXTENDING 4 1\n"
    } else {
      expect send("north", "EXTEND\nRANK ann di\nLODGE 4\n")
        == "EXTENDING 2 0\nRANKED 4\nLODGED 4\nWAITING 1\n"
    }

    _ = reconnect("south")
    _ = four_pupils.south_lodges()
    expect report_rows() == four_pupils.rows
  })
}
