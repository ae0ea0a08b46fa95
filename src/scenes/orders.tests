// Lodging a standing order, and the answers that it gives.
import tasks
import server/scenarios {
  checkpoint, close, kill, power_loss, read_file, set_disk_fault, start, wait, write_bytes,
}
import ./districts/four_pupils
import ./districts/two_pupils
import ./support/client {
  answer, expect_bye, hello, lodge, order, receive, reconnect, send, sign_in, without_waiting,
}
import ./support/harness { kill_and_restart, report_rows, with_both_signed_in, with_running_server }

with scenarios

// North's order covers round 2, but the disk goes bad just as south's answer closes round 1.
fn play_until_an_answer_cannot_be_saved() {
  _ = lodge("north", ["bo", "ann", "di"])
  _ = send("south", "BEGIN 1\nKEEP cy\n")
  set_disk_fault(:slow(2s))
  expect send("south", "CONFIRM 1\n") == ""

  // A full disk fails the next write, and an error fails the sync that's under way.
  is_full = each(true, false)
  if is_full { set_disk_fault(:full) }
  wait(2s)
  if not is_full { set_disk_fault(:error) }
  wait(2s)
  expect receive("south") == "CONFIRMED 1\nROUND 2 1 1\nHELD cy\n"
  expect receive("north") == "WAITING 2\n"
}

test "an order takes any well-formed id once, and a refusal drops it" {
  with_both_signed_in(four_pupils.files, () => {
    (lines, replies) = each(
      ("RANK cy nobody\nBAR ann\nBAR cy", "RANKED 2\nBARRED 1\nREFUSED repeated"),
      ("RANK nobody nobody", "REFUSED repeated"),
      ("RANK cy\nBAR cy", "RANKED 1\nREFUSED repeated"),
      ("RANK ann\nLODGE 2\nLODGE 1", "RANKED 1\nREFUSED wrong_count\nREFUSED not_begun"),
      ("RANK ann\nBAR di\nLODGE 2", "RANKED 1\nBARRED 1\nREFUSED wrong_count"),
      ("RANK cy\nBEGIN 2", "RANKED 1\nREFUSED wrong_round"),
    )
    expect send("north", "ORDER\n{lines}\nRANK bo\n") == "ORDERING\n{replies}\nREFUSED not_begun\n"
  })
}

test "a connection has one unfinished answer or order at most" {
  with_both_signed_in(four_pupils.files, () => {
    expect send("north", "BEGIN 1\nORDER\n{each("KEEP ann", "DECLINE ann", "CONFIRM 0")}\nBAR bo\n")
      == "BEGUN 1\nORDERING\nREFUSED not_begun\nREFUSED not_begun\n"
    expect send("north", "ORDER\nBEGIN 1\n{each("RANK ann", "BAR ann", "LODGE 0")}\nKEEP ann\n")
      == "ORDERING\nBEGUN 1\nREFUSED not_begun\nREFUSED not_begun\n"
    expect send("north", "ORDER\nRANK ann\nBAR bo\nORDER\nRANK bo\nBAR ann\n")
      == "ORDERING\nRANKED 1\nBARRED 1\nORDERING\nRANKED 1\nBARRED 1\n"
  })
}

test "a malformed id, or none, is a bad command" {
  with_both_signed_in(four_pupils.files, () => {
    line = each(
      "RANK -x",
      "BAR ann ann é",
      "RANK {"a".repeat(65)}"[..],
      "RANK",
      "BAR",
      "ORDER 1",
      "LODGE",
      "LODGE -1",
    )
    expect_bye("north", "bad_command", sent: "ORDER\n{line}\nRANK ann\n", replies: "ORDERING\n")
  })
}

test "after 100,000 ids, another is too many" {
  with_both_signed_in(four_pupils.files, () => {
    _ = send("north", "ORDER\n")
    for at, ids in List.filled_by(100_000, id => "{id}").chunks(500) {
      expect send("north", "RANK {ids.join(" ")}\n") == "RANKED {(at + 1) * 500}\n"
    }

    expect send("north", "BAR ann\n") == "REFUSED too_many\n"
  })
}

test "a round's closing neither drops an unfinished order nor gives it longer" {
  with_both_signed_in(four_pupils.files, () => {
    _ = send("north", "{answer(1, ["ann", "di"])}ORDER\nRANK bo\n")
    wait(40s)
    _ = send("south", answer(1, ["cy"]))
    expect receive("north") == four_pupils.north_round_2
    goes_on = each(true, false)
    if goes_on { expect send("north", "RANK ann di\n") == "RANKED 3\n" }

    wait(20s)
    if goes_on { expect receive("north") == "" } else { expect_bye("north", "timeout") }
  })
}

test "an order that's lodged answers the open round if it covers it, and a notice follows" {
  with_running_server(four_pupils.files, () => {
    expect sign_in("north") == "WELCOME north\n{four_pupils.north_round_1}"
    _ = sign_in("south")
    since = checkpoint()
    expect lodge("north", ["ann"]) == four_pupils.north_round_1
    expect since.was_logged(`"north" lodged an order: ranked 1, barred 0`)
    expect not since.was_logged("confirmed")

    expect send("north", "ORDER\nBAR di bo\nRANK ann\nLODGE 1\nBEGIN 1\n")
      == "ORDERING\nBARRED 2\nRANKED 1\nLODGED 1\nWAITING 1\nREFUSED already_confirmed\n"
    expect since.was_logged(`"north" lodged an order: ranked 1, barred 2`)
    expect since.was_logged(`"north" confirmed round 1 by its order: kept 1, rejected 1`)

    expect send("south", answer(1, ["bo"])).ends_with("ROUND 2 1 2\nHELD bo\nNEW di\n")
    expect since.was_logged(`"south" confirmed round 1: kept 1, rejected 1`)
  })
}

test "an order that answers the round gets in ahead of another connection's answer" {
  with_both_signed_in(four_pupils.files, () => {
    _ = send("late", "{hello("north")}BEGIN 1\nDECLINE ann di\n")
    expect lodge("north", ["ann", "di"]) == "WAITING 1\n"
    expect send("late", "CONFIRM 0\n") == "REFUSED already_confirmed\n"
  })
}

test "an order that can't be saved isn't acknowledged" {
  with_both_signed_in(four_pupils.files, () => {
    set_disk_fault(each(:error, :full))
    expect_bye("north", "unavailable", sent: order(["ann"]), replies: "ORDERING\nRANKED 1\n")
  })
}

test "orders answer every round, whether or not their schools are connected" {
  with_both_signed_in(four_pupils.files, () => {
    since = checkpoint()
    expect send("north", "ORDER\nRANK bo ann\nRANK di\nLODGE 3\n")
      == "ORDERING\nRANKED 2\nRANKED 3\nLODGED 3\nWAITING 1\n"
    close("north")
    expect without_waiting(four_pupils.south_lodges()) == "FINAL 1\nPLACED di\n"
    expect report_rows() == four_pupils.rows
    expect since.was_logged(`"north" confirmed round 2 by its order: kept 2, rejected 1`)
    expect not since.was_logged("confirmed round 4")
    expect sign_in("north") == "WELCOME north\nFINAL 2\nPLACED ann\nPLACED bo\n"
  })
}

test "orders go on answering after a restart, with nobody reconnecting" {
  with_both_signed_in(four_pupils.files, () => {
    expect lodge("north", ["bo", "ann", "di"]) == "WAITING 1\n"
    if each(true, false) {
      kill()
      start([])
      _ = reconnect("south")
      _ = four_pupils.south_lodges()
    } else {
      set_disk_fault(:slow(500ms))  // So it's killed before the later rounds are saved.
      _ = send("south", "ORDER\nRANK di cy bo\n")
      expect write_bytes("south", "LODGE 3\n", 5s).bytes().starts_with("LODGED 3\n")
      kill()
      expect read_file("report.csv") is none
      set_disk_fault(:ok)
      start([])
    }

    expect report_rows() == four_pupils.rows
  })
}

test "a round that an order doesn't cover is answered by hand, or by a fuller order" {
  with_both_signed_in(four_pupils.files, () => {
    expect lodge("north", ["ann"]) == four_pupils.north_round_1
    expect lodge("north", ["ann", "di"]) == "WAITING 1\n"
    _ = four_pupils.south_lodges()
    expect receive("north") == four_pupils.north_round_2
    expect send("north", answer(2, ["ann", "bo"]))
      == "BEGUN 2\nKEPT 1\nKEPT 2\nCONFIRMED 2\nROUND 3 2 2\nHELD ann\nHELD bo\n"
    expect without_waiting(lodge("north", ["bo", "ann"])) == "FINAL 2\nPLACED ann\nPLACED bo\n"
    expect report_rows() == four_pupils.rows
  })
}

test "a school that nobody ranked and that has no order confirms each round, and that's logged" {
  with_running_server(two_pupils.files_with_east, () => {
    since = checkpoint()
    for school in ["north", "south"] { two_pupils.visit_and_lodge(school) }
    expect sign_in("east") == "WELCOME east\nROUND 1 1 0\n"
    expect send("east", answer(1, [])) == "BEGUN 1\nCONFIRMED 1\nROUND 2 1 0\n"
    expect send("east", answer(2, [])) == "BEGUN 2\nCONFIRMED 2\nFINAL 0\n"
    for round in 1..=2 {
      expect since.was_logged("\"east\" confirmed round {round}: kept 0, rejected 0")
    }

    expect report_rows() == two_pupils.rows
  })
}

test "an order stays for the rounds after one that it didn't cover" {
  with_both_signed_in(four_pupils.files, () => {
    _ = lodge("north", ["ann", "di"])
    _ = send("south", answer(1, ["cy"]))
    expect receive("north") == four_pupils.north_round_2
    _ = send("north", answer(2, ["ann"], ["bo", "di"]))
    _ = send("south", answer(2, ["cy"]))
    expect send("north", "BEGIN 3\n") == "WAITING 3\nREFUSED already_confirmed\n"
  })
}

test "a new order is asked about the held pupils, though the school has no newcomers" {
  with_running_server(two_pupils.files, () => {
    two_pupils.visit_and_lodge("north")
    _ = sign_in("north")
    bars_ann = each(true, false)
    _ = send("north", if bars_ann { "ORDER\nBAR ann\nLODGE 0\n" } else { order(["bo"]) })
    since = checkpoint()
    two_pupils.visit_and_lodge("south")
    if bars_ann {
      expect report_rows() == "ann,south,2\nbo,,\n"
      expect since.was_logged(`"north" confirmed round 2 by its order: kept 0, rejected 1`)
    } else {
      expect receive("north") == two_pupils.north_round_2
    }
  })
}

test "orders that are running on by themselves stop at the first newcomer whom one doesn't name" {
  with_both_signed_in(four_pupils.files, () => {
    _ = lodge("north", ["bo", "ann", "di"])
    expect without_waiting(lodge("south", ["cy", "bo"])) == "ROUND 3 1 2\nHELD cy\nNEW di\n"
    if each(false, true) { kill_and_restart(["south"]) }
    expect reconnect("north") == "WAITING 3\n"
    expect send("south", answer(3, ["di"])).ends_with("FINAL 1\nPLACED di\n")
    expect report_rows() == four_pupils.rows
  })
}

test "an order that's lodged while several rounds are being saved changes none of them" {
  with_both_signed_in(four_pupils.files, () => {
    _ = lodge("north", ["bo", "ann", "di"])
    _ = send("north", "ORDER\nBAR ann bo di\n")
    _ = send("south", "ORDER\nRANK di cy bo\n")
    set_disk_fault(:slow(2s))
    expect write_bytes("south", "LODGE 3\n", 20s).bytes().starts_with("LODGED 3\n")
    expect receive("north") == "WAITING 2\n"
    expect write_bytes("north", "LODGE 0\n", 20s).bytes().starts_with("LODGED 0\n")
    wait(20s)
    expect report_rows() == four_pupils.rows
  })
}

test "an order turns away those that it bars, and leaves the seat empty" {
  with_both_signed_in(four_pupils.files, () => {
    expect send("north", "ORDER\nBAR di bo\nRANK ann\nLODGE 1\n")
      == "ORDERING\nBARRED 2\nRANKED 1\nLODGED 1\nWAITING 1\n"
    _ = four_pupils.south_lodges()
    expect report_rows() == "ann,north,1\nbo,,\ncy,,\ndi,south,2\n"
  })
}

test "an empty order goes back to answering by hand, and the earlier one's answer stands" {
  with_both_signed_in(four_pupils.files, () => {
    _ = lodge("north", ["bo", "ann", "di"])
    expect send("north", "ORDER\nLODGE 0\n") == "ORDERING\nLODGED 0\nWAITING 1\n"
    expect send("north", "BEGIN 1\n") == "REFUSED already_confirmed\n"
    _ = four_pupils.south_lodges()
    expect receive("north") == four_pupils.north_round_2
  })
}

test "an order doesn't call back a pupil who was rejected by hand" {
  with_both_signed_in(four_pupils.files, () => {
    expect send("north", answer(1, ["ann"], ["di"])).ends_with("CONFIRMED 1\n")
    expect lodge("north", ["di", "bo", "ann"]) == "WAITING 1\n"
    _ = four_pupils.south_lodges()
    expect report_rows() == four_pupils.rows
  })
}

test "an order that's left unfinished counts for nothing, and the earlier one stands" {
  with_both_signed_in(four_pupils.files, () => {
    _ = lodge("north", ["bo", "ann", "di"])
    expect send("north", "ORDER\nRANK di ann bo\n") == "ORDERING\nRANKED 3\n"
    match each("stalls", "hangs up", "is refused", "is still at it") {
      "stalls" => {
        wait(60s)
        expect_bye("north", "timeout")
      }
      "hangs up" => close("north")
      "is refused" => expect send("north", "LODGE 2\n") == "REFUSED wrong_count\n"
      else => {}
    }

    _ = four_pupils.south_lodges()
    expect report_rows() == four_pupils.rows
  })
}

test "an order that was begun in one round can be lodged in the next" {
  with_both_signed_in(four_pupils.files, () => {
    _ = send("north", "{answer(1, ["ann", "di"])}ORDER\nRANK bo\n")
    _ = four_pupils.south_lodges()
    expect receive("north") == four_pupils.north_round_2
    expect send("north", "RANK ann di\nLODGE 3\n").starts_with("RANKED 3\nLODGED 3\n")
    expect report_rows() == four_pupils.rows
  })
}

test "while an order's answer can't be saved, the round waits and the server tries again" {
  with_both_signed_in(four_pupils.files, () => {
    play_until_an_answer_cannot_be_saved()
    since = checkpoint()
    expect send("north", "BEGIN 2\n") == "REFUSED already_confirmed\n"
    expect reconnect("north") == "WAITING 2\n"
    wait(10m)
    expect since.was_logged("will try again") and since.was_logged("round 2 is waiting for north")
    expect not since.was_logged("by its order")

    set_disk_fault(:ok)
    wait(1m)
    expect since.was_logged(`"north" confirmed round 2 by its order`)
    expect send("south", answer(2, ["cy"])).ends_with("ROUND 3 1 2\nHELD cy\nNEW di\n")
  })
}

test "an order that's replaced before its answer is saved still gives that answer" {
  with_both_signed_in(four_pupils.files, () => {
    play_until_an_answer_cannot_be_saved()
    set_disk_fault(:ok)
    expect lodge("north", each([], ["di", "ann", "bo"])) == "WAITING 2\n"
    power_loss()
    start([])
    _ = reconnect("south")
    expect send("south", answer(2, ["cy"])).ends_with("ROUND 3 1 2\nHELD cy\nNEW di\n")
  })
}

test "an order that's lodged as a round closes answers the next one" {
  with_both_signed_in(four_pupils.files, () => {
    _ = send("north", "{answer(1, ["ann", "di"])}ORDER\nRANK bo ann di\n")
    _ = send("south", "BEGIN 1\nKEEP cy\n")
    set_disk_fault(:slow(2s))
    expect send("south", "CONFIRM 1\n") == ""
    expect write_bytes("north", "LODGE 3\n", 20s).bytes() == "LODGED 3\nWAITING 2\n"
    set_disk_fault(:ok)
    wait(5s)
    expect send("south", answer(2, ["cy"])).ends_with("ROUND 3 1 2\nHELD cy\nNEW di\n")
  })
}

test "when an order is withdrawn as a round opens, all of a school's connections hear the truth" {
  with_both_signed_in(four_pupils.files, () => {
    _ = lodge("north", ["bo", "ann", "di"])
    _ = send("other", "{hello("north")}ORDER\n")
    _ = send("south", "BEGIN 1\nKEEP cy\n")
    since = checkpoint()
    turns = [("other", "LODGE 0\n"), ("south", "CONFIRM 1\n")]
    _ = simulate(only: [], () => tasks.map(turns, ((name, line)) => send(name, line)))
    wait(5s)
    has_answered = since.was_logged(`"north" confirmed round 2 by its order`)
    expect receive("north") == if has_answered { "WAITING 2\n" } else { four_pupils.north_round_2 }
    expect reconnect("north")
      == if has_answered { "WAITING 2\n" } else { four_pupils.north_round_2 }
  })
}

// This runs many times, with a crash, a power loss or a bad disk at each step in turn.
test "whatever fails as schools lodge together and their orders answer, none acknowledged is lost" {
  with_both_signed_in(four_pupils.files, () => {
    turns = [("north", "bo ann di"), ("south", "di cy bo")]
    for (school, ids) in turns { _ = send(school, "ORDER\nRANK {ids}\n") }
    replies = simulate(() => {
      heard = tasks.map(turns, ((school, _)) => send(school, "LODGE 3\n"))
      wait(1s)
      heard
    })

    wait(10s)
    if each(false, true) {
      power_loss()
      start([])
    }

    for at, (school, ids) in turns {
      if replies[at].contains("LODGED") { continue }
      if reconnect(school).starts_with("ROUND 1") { _ = lodge(school, ids.words().list()) }
    }

    wait(11s)
    expect report_rows() == four_pupils.rows
  })
}

test "an empty order spares a school that nobody ranked every round" {
  with_running_server(two_pupils.files_with_east, () => {
    _ = sign_in("east")
    expect send("east", "ORDER\nLODGE 0\n") == "ORDERING\nLODGED 0\nWAITING 1\n"
    close("east")
    for school in ["north", "south"] { two_pupils.visit_and_lodge(school) }
    expect report_rows() == two_pupils.rows
    expect sign_in("east") == "WELCOME east\nFINAL 0\n"
  })
}

test "a RANK may have 4,096 bytes before its LF, and no more" {
  with_running_server(two_pupils.files, () => {
    _ = sign_in("north")
    ids = List.filled_by(62, at => at.zero_pad(64))
    line = "RANK {ids.join(" ")} {"a".repeat(61)}"
    expect line.size == 4_096
    expect send("north", "ORDER\n{line}\n") == "ORDERING\nRANKED 63\n"
    expect_bye("north", "too_long", sent: "ORDER\n{line}a\n", replies: "ORDERING\n")
  })
}
