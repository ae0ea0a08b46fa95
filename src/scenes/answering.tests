// Answering by hand, and what undoes an unfinished answer.
import tasks
import server/scenarios {
  checkpoint, power_loss, send_sigterm, set_disk_fault, start, wait, write_bytes,
}
import ./districts/five_pupils
import ./support/client { answer, expect_bye, hello, receive, reconnect, send, sign_in }
import ./support/harness {
  expect_refused_start, start_with, usual_options, with_both_signed_in, with_running_server,
  with_stopped_server,
}

with scenarios

test "a school answers over several messages, and only once" {
  with_running_server(five_pupils.files, () => {
    _ = sign_in("south")
    expect send("south", "BEGIN 1\n") == "BEGUN 1\n"
    expect send("south", "KEEP di\r\n") == "KEPT 1\n"
    expect send("south", "KEEP cy\n") == "KEPT 2\n"
    expect send("south", "CONFIRM 2\n") == "CONFIRMED 1\n"

    expect send("south", "BEGIN 1\n") == "REFUSED already_confirmed\n"
    expect reconnect("south") == "WAITING 1\n"
  })
}

test "a second BEGIN drops the unfinished answer, and starts an empty one" {
  with_both_signed_in(five_pupils.files, () => {
    expect send("south", "BEGIN 1\nKEEP cy\nBEGIN 1\nCONFIRM 1\n")
      == "BEGUN 1\nKEPT 1\nBEGUN 1\nREFUSED wrong_count\n"
    expect send("south", "BEGIN 1\nKEEP cy\nBEGIN 1\nKEEP di\nDECLINE cy\nCONFIRM 1\n")
      == "BEGUN 1\nKEPT 1\nBEGUN 1\nKEPT 1\nDECLINED 1\nCONFIRMED 1\n"

    expect send("north", answer(1, ["ann"])).ends_with("ROUND 2 1 2\nHELD ann\nNEW cy\n")
    expect receive("south") == "ROUND 2 2 2\nNEW bo\nHELD di\n"
  })
}

test "a refusal drops the whole answer, and the school can answer again" {
  with_running_server(five_pupils.files, () => {
    (command, reason) = each(
      ("KEEP bo", "over_capacity"),
      ("KEEP cy", "not_applicant"),
      ("KEEP nobody", "not_applicant"),
      ("KEEP ann", "repeated"),
      ("DECLINE cy", "not_applicant"),
      ("DECLINE ann", "repeated"),
      ("CONFIRM 0", "wrong_count"),
      ("BEGIN 2", "wrong_round"),
    )
    _ = sign_in("north")
    expect send("north", "BEGIN 1\nKEEP ann\n{command}\nKEEP bo\nCONFIRM 1\n")
      == "BEGUN 1\nKEPT 1\nREFUSED {reason}\nREFUSED not_begun\nREFUSED not_begun\n"
    expect send("north", answer(1, ["bo"])) == "BEGUN 1\nKEPT 1\nCONFIRMED 1\n"
  })
}

test "a line that isn't a command closes the connection, and nothing after it counts" {
  with_running_server(five_pupils.files, () => {
    (line, reason) = each(
      ("KEEP", "bad_command"),
      ("DECLINE", "bad_command"),
      ("keep ann", "bad_command"),
      ("CONFIRM -1", "bad_command"),
      ("CONFIRM 99999999999999999999", "bad_command"),
      (hello("south").trim(), "bad_command"),
      ("KEEP {"a".repeat(4_092)}", "too_long"),
    )
    _ = sign_in("north")
    expect_bye(
      "north",
      "{reason}",
      sent: "BEGIN 1\n{line}\nKEEP ann\nCONFIRM 1\n",
      replies: "BEGUN 1\n",
    )
    expect reconnect("north") == five_pupils.north_round_1
  })
}

test "a disconnection undoes an unfinished answer, even partway through its confirmation" {
  with_running_server(five_pupils.files, () => {
    _ = sign_in("north")
    expect send("north", "BEGIN 1\nKEEP ann\n{each("", "CONFIRM 1")}") == "BEGUN 1\nKEPT 1\n"

    expect reconnect("north") == five_pupils.north_round_1
    expect send("north", "CONFIRM 1\n") == "REFUSED not_begun\n"
    expect send("north", answer(1, ["bo"])) == "BEGUN 1\nKEPT 1\nCONFIRMED 1\n"
  })
}

test "a school that stalls is cut off, and its unfinished answer is undone" {
  with_running_server(five_pupils.files, () => {
    _ = send("north", "{hello("north")}BEGIN 1\n")
    wait(50s)
    expect send("north", "KEEP ann\n") == "KEPT 1\n"
    wait(50s)
    expect receive("north") == ""
    wait(10s)
    expect_bye("north", "timeout")

    expect reconnect("north") == five_pupils.north_round_1
    expect send("north", answer(1, ["bo"])) == "BEGUN 1\nKEPT 1\nCONFIRMED 1\n"
  })
}

test "the district chooses the stall timeout, which also covers half a line" {
  with_stopped_server(five_pupils.files, () => {
    expect_refused_start(["--stall-timeout"], "{usual_options} --stall-timeout 0s")

    start_with("{usual_options} --stall-timeout 5s")
    _ = send("north", "{hello("north")}BEGIN 1\n{each("", "KEEP a")}")
    wait(5s)
    expect_bye("north", "timeout")
  })
}

test "a line has thirty seconds to arrive, even between answers" {
  with_running_server(five_pupils.files, () => {
    _ = sign_in("north")
    expect send("north", "BEG") == ""
    wait(25s)
    expect receive("north") == ""
    wait(5s)
    expect_bye("north", "timeout")
  })
}

test "a shutdown undoes an unfinished answer, and doesn't wait for it" {
  with_running_server(five_pupils.files, () => {
    _ = send("north", "{hello("north")}BEGIN 1\nKEEP ann\n")
    since = checkpoint()
    send_sigterm()
    expect since.exit_codes() == [0]
    expect checkpoint().at - since.at < 1_000
    expect_bye("north", "shutdown")

    start([])
    expect reconnect("north") == five_pupils.north_round_1
  })
}

test "when a school confirms on two connections at once, only one answer counts" {
  with_running_server(five_pupils.files, () => {
    for pupil in ["ann", "bo"] { _ = send(pupil, "{hello("north")}BEGIN 1\nKEEP {pupil}\n") }
    replies =
      simulate(only: [], () => tasks.map(["ann", "bo"], pupil => send(pupil, "CONFIRM 1\n")))
    expect replies.sorted() == ["CONFIRMED 1\n", "REFUSED already_confirmed\n"]

    rejected = if replies[0] == "CONFIRMED 1\n" { "bo" } else { "ann" }
    expect send("south", "{hello("south")}{answer(1, [], ["cy", "di"])}")
      .ends_with("ROUND 2 2 1\nNEW {rejected}\n")
  })
}

test "a whole CONFIRM counts, even if the school is back before it's saved" {
  with_both_signed_in(five_pupils.files, () => {
    set_disk_fault(:slow(4s))
    _ = send("north", "BEGIN 1\nKEEP ann\n")
    expect send("north", "CONFIRM 1\n") == ""
    expect reconnect("north") == five_pupils.north_round_1

    // It isn't told that it has already confirmed until that answer is safe on disk.
    expect send("north", "BEGIN 1\nKEEP bo\n") == "BEGUN 1\nKEPT 1\n"
    expect write_bytes("north", "CONFIRM 1\n", 20s).bytes() == "REFUSED already_confirmed\n"
    power_loss()
    set_disk_fault(:ok)
    start([])
    expect reconnect("north") == "WAITING 1\n"
    expect reconnect("south") == five_pupils.south_round_1
    expect send("south", answer(1, ["cy", "di"])).ends_with(five_pupils.south_round_2)
  })
}

test "a power failure keeps a confirmed answer, and undoes an unfinished one" {
  with_running_server(five_pupils.files, () => {
    _ = send("north", "{hello("north")}{answer(1, ["ann"])}")
    _ = send("south", "{hello("south")}BEGIN 1\nKEEP cy\n")
    power_loss()
    start([])
    expect reconnect("north") == "WAITING 1\n"
    expect reconnect("south") == five_pupils.south_round_1
  })
}

test "an answer that can't be saved isn't acknowledged" {
  with_running_server(five_pupils.files, () => {
    _ = sign_in("north")
    set_disk_fault(:error)
    expect_bye("north", "unavailable", sent: answer(1, ["ann"]), replies: "BEGUN 1\nKEPT 1\n")
  })
}
