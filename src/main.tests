// These tests run the real main on a simulated network, disk and clock.
import io
import tasks
import server/scenarios {
  checkpoint, close, day, kill, main_host, power_loss, read_file, read_file_bytes, remove_file,
  send_sigterm, set_disk_fault, start, start_command, wait, write_bytes, write_file,
}
import ./scenes/districts/five_pupils
import ./scenes/districts/four_pupils
import ./scenes/districts/no_choices
import ./scenes/districts/two_pupils
import ./scenes/support/client {
  answer, expect_bye, hello, lodge, order, play_round, receive, reconnect, send, sign_in,
  sign_in_both, without_waiting,
}
import ./scenes/support/harness {
  Files, copy_data, expect_refusal_over_report, expect_refused_start, kill_and_restart, make_folder,
  make_link, options_with_report, replace_data, report_rows, start_with, usual_options,
  usual_tokens, with_both_signed_in, with_running_server, with_stopped_server,
}

with scenarios

// ## Signing in

test "a school that signs in gets its own applicants" {
  with_running_server(five_pupils.files, () => {
    expect sign_in("north") == "WELCOME north\n{five_pupils.north_round_1}"
    expect sign_in("south") == "WELCOME south\n{five_pupils.south_round_1}"
  })
}

test "anything but a school's own token closes the connection" {
  with_running_server(five_pupils.files, () => {
    first_line = each(
      "HELLO north wrong\n",
      "HELLO north south-secret-0123456789\n",
      "HELLO east north-secret-0123456789\n",
      "HELLO north\n",
      "BEGIN 1\n",
      "\n",
    )
    expect_bye("stranger", "denied", sent: "{first_line}{hello("north")}")
  })
}

test "a school can't answer for another's applicants" {
  with_both_signed_in(five_pupils.files, () => {
    expect send("north", answer(1, ["cy"])) == "BEGUN 1\nREFUSED not_applicant\nREFUSED not_begun\n"
    expect send("north", answer(1, [], ["ann", "bo"]))
      == "BEGUN 1\nDECLINED 1\nDECLINED 2\nCONFIRMED 1\n"
    expect reconnect("south") == five_pupils.south_round_1
  })
}

test "a token can be replaced at a restart, and the old one is then denied" {
  with_running_server(five_pupils.files, () => {
    _ = send("north", "{hello("north")}{answer(1, ["ann"])}")

    // The rows are also in another order than the schools'.
    write_file("tokens.txt", "south 0 south-secret-0123456789\nnorth 0 another-secret-0123456789\n")
    start([])
    expect_bye("old", "denied", sent: hello("north"))
    expect send("new", "HELLO north another-secret-0123456789\n") == "WELCOME north\nWAITING 1\n"
    expect sign_in("south") == "WELCOME south\n{five_pupils.south_round_1}"
  })
}

test "a stranger's guesses don't lock a school out, and no token is logged" {
  with_running_server(five_pupils.files, () => {
    since = checkpoint()
    for guess in 0..30 {
      expect_bye("guess {guess}", "denied", sent: "HELLO north secret-{guess}\n")
    }

    expect sign_in("north") == "WELCOME north\n{five_pupils.north_round_1}"
    expect not since.was_logged("secret")
  })
}

test "a caller has ten seconds to say hello" {
  with_running_server(five_pupils.files, () => {
    expect receive("stranger") == ""
    wait(10s)
    expect_bye("stranger", "timeout")
  })
}

// ## What a school can learn

// All that north is sent in round 1 as it asks after everyone, with its seat free and with it
// taken.
fn pry() -> Text {
  var heard = sign_in("north")
  for pupil in ["ann", "bo", "cy", "di", "ed", "flo", "south"] {
    heard.add(send("north", "BEGIN 1\nKEEP {pupil} {pupil}\nBEGIN 1\nKEEP ann {pupil}\n"))
    heard.add(send("north", "BEGIN 1\nDECLINE {pupil}\nBEGIN 1\nKEEP ann\nDECLINE {pupil}\n"))
  }

  close("north")
  heard
}

test "a school is told the same, whatever the rankings and whoever else exists" {
  with_running_server(five_pupils.files, () => {
    heard = pry()
    expect heard.starts_with(
      "WELCOME north\n{five_pupils.north_round_1}BEGUN 1\nREFUSED repeated\n"
    )

    write_file(
      "pupils.csv",
      each(
        "pupil,ranking\nann,north\nbo,north\n",
        "pupil,ranking\nflo,south north\nann,north\ned,south north\nbo,north south\ncy,\n",
      ),
    )
    start_with("{usual_options} --data other")
    expect pry() == heard
  })
}

test "a school can't tell what another has answered in the open round" {
  with_running_server(five_pupils.files, () => {
    heard = pry()
    expect send("south", "{hello("south")}{answer(1, ["di"], ["cy"])}").ends_with("CONFIRMED 1\n")
    expect pry() == heard
  })
}

// ## Answering

test "a school answers over several messages, and only once" {
  with_running_server(five_pupils.files, () => {
    _ = sign_in("south")
    expect send("south", "BEGIN 1\n") == "BEGUN 1\n"
    expect send("south", "KEEP di\r\n") == "KEPT 1\n"
    expect send("south", "KEEP cy\n") == "KEPT 2\n"
    expect send("south", "CONFIRM 2\n") == "CONFIRMED 1\n"

    expect send("south", "BEGIN 1\n") == "REFUSED already_confirmed\n"
    expect reconnect("south") == "WAITING 1\n"
  })
}

test "a second BEGIN drops the unfinished answer, and starts an empty one" {
  with_both_signed_in(five_pupils.files, () => {
    expect send("south", "BEGIN 1\nKEEP cy\nBEGIN 1\nCONFIRM 1\n")
      == "BEGUN 1\nKEPT 1\nBEGUN 1\nREFUSED wrong_count\n"
    expect send("south", "BEGIN 1\nKEEP cy\nBEGIN 1\nKEEP di\nDECLINE cy\nCONFIRM 1\n")
      == "BEGUN 1\nKEPT 1\nBEGUN 1\nKEPT 1\nDECLINED 1\nCONFIRMED 1\n"

    expect send("north", answer(1, ["ann"])).ends_with("ROUND 2 1 2\nHELD ann\nNEW cy\n")
    expect receive("south") == "ROUND 2 2 2\nNEW bo\nHELD di\n"
  })
}

test "a refusal drops the whole answer, and the school can answer again" {
  with_running_server(five_pupils.files, () => {
    (command, reason) = each(
      ("KEEP bo", "over_capacity"),
      ("KEEP cy", "not_applicant"),
      ("KEEP nobody", "not_applicant"),
      ("KEEP ann", "repeated"),
      ("DECLINE cy", "not_applicant"),
      ("DECLINE ann", "repeated"),
      ("CONFIRM 0", "wrong_count"),
      ("BEGIN 2", "wrong_round"),
    )
    _ = sign_in("north")
    expect send("north", "BEGIN 1\nKEEP ann\n{command}\nKEEP bo\nCONFIRM 1\n")
      == "BEGUN 1\nKEPT 1\nREFUSED {reason}\nREFUSED not_begun\nREFUSED not_begun\n"
    expect send("north", answer(1, ["bo"])) == "BEGUN 1\nKEPT 1\nCONFIRMED 1\n"
  })
}

test "a line that isn't a command closes the connection, and nothing after it counts" {
  with_running_server(five_pupils.files, () => {
    (line, reason) = each(
      ("KEEP", "bad_command"),
      ("DECLINE", "bad_command"),
      ("keep ann", "bad_command"),
      ("CONFIRM -1", "bad_command"),
      ("CONFIRM 99999999999999999999", "bad_command"),
      (hello("south").trim(), "bad_command"),
      ("KEEP {"a".repeat(4_092)}", "too_long"),
    )
    _ = sign_in("north")
    expect_bye(
      "north",
      "{reason}",
      sent: "BEGIN 1\n{line}\nKEEP ann\nCONFIRM 1\n",
      replies: "BEGUN 1\n",
    )
    expect reconnect("north") == five_pupils.north_round_1
  })
}

test "a disconnection undoes an unfinished answer, even partway through its confirmation" {
  with_running_server(five_pupils.files, () => {
    _ = sign_in("north")
    expect send("north", "BEGIN 1\nKEEP ann\n{each("", "CONFIRM 1")}") == "BEGUN 1\nKEPT 1\n"

    expect reconnect("north") == five_pupils.north_round_1
    expect send("north", "CONFIRM 1\n") == "REFUSED not_begun\n"
    expect send("north", answer(1, ["bo"])) == "BEGUN 1\nKEPT 1\nCONFIRMED 1\n"
  })
}

test "a school that stalls is cut off, and its unfinished answer is undone" {
  with_running_server(five_pupils.files, () => {
    _ = send("north", "{hello("north")}BEGIN 1\n")
    wait(50s)
    expect send("north", "KEEP ann\n") == "KEPT 1\n"
    wait(50s)
    expect receive("north") == ""
    wait(10s)
    expect_bye("north", "timeout")

    expect reconnect("north") == five_pupils.north_round_1
    expect send("north", answer(1, ["bo"])) == "BEGUN 1\nKEPT 1\nCONFIRMED 1\n"
  })
}

test "the district chooses the stall timeout, which also covers half a line" {
  with_stopped_server(five_pupils.files, () => {
    expect_refused_start(["--stall-timeout"], "{usual_options} --stall-timeout 0s")

    start_with("{usual_options} --stall-timeout 5s")
    _ = send("north", "{hello("north")}BEGIN 1\n{each("", "KEEP a")}")
    wait(5s)
    expect_bye("north", "timeout")
  })
}

test "a line has thirty seconds to arrive, even between answers" {
  with_running_server(five_pupils.files, () => {
    _ = sign_in("north")
    expect send("north", "BEG") == ""
    wait(25s)
    expect receive("north") == ""
    wait(5s)
    expect_bye("north", "timeout")
  })
}

test "a shutdown undoes an unfinished answer, and doesn't wait for it" {
  with_running_server(five_pupils.files, () => {
    _ = send("north", "{hello("north")}BEGIN 1\nKEEP ann\n")
    since = checkpoint()
    send_sigterm()
    expect since.exit_codes() == [0]
    expect checkpoint().at - since.at < 1_000
    expect_bye("north", "shutdown")

    start([])
    expect reconnect("north") == five_pupils.north_round_1
  })
}

test "when a school confirms on two connections at once, only one answer counts" {
  with_running_server(five_pupils.files, () => {
    for pupil in ["ann", "bo"] { _ = send(pupil, "{hello("north")}BEGIN 1\nKEEP {pupil}\n") }
    replies =
      simulate(only: [], () => tasks.map(["ann", "bo"], pupil => send(pupil, "CONFIRM 1\n")))
    expect replies.sorted() == ["CONFIRMED 1\n", "REFUSED already_confirmed\n"]

    rejected = if replies[0] == "CONFIRMED 1\n" { "bo" } else { "ann" }
    expect send("south", "{hello("south")}{answer(1, [], ["cy", "di"])}")
      .ends_with("ROUND 2 2 1\nNEW {rejected}\n")
  })
}

test "a whole CONFIRM counts, even if the school is back before it's saved" {
  with_both_signed_in(five_pupils.files, () => {
    set_disk_fault(:slow(4s))
    _ = send("north", "BEGIN 1\nKEEP ann\n")
    expect send("north", "CONFIRM 1\n") == ""
    expect reconnect("north") == five_pupils.north_round_1

    // It isn't told that it has already confirmed until that answer is safe on disk.
    expect send("north", "BEGIN 1\nKEEP bo\n") == "BEGUN 1\nKEPT 1\n"
    expect write_bytes("north", "CONFIRM 1\n", 20s).bytes() == "REFUSED already_confirmed\n"
    power_loss()
    set_disk_fault(:ok)
    start([])
    expect reconnect("north") == "WAITING 1\n"
    expect reconnect("south") == five_pupils.south_round_1
    expect send("south", answer(1, ["cy", "di"])).ends_with(five_pupils.south_round_2)
  })
}

test "a power failure keeps a confirmed answer, and undoes an unfinished one" {
  with_running_server(five_pupils.files, () => {
    _ = send("north", "{hello("north")}{answer(1, ["ann"])}")
    _ = send("south", "{hello("south")}BEGIN 1\nKEEP cy\n")
    power_loss()
    start([])
    expect reconnect("north") == "WAITING 1\n"
    expect reconnect("south") == five_pupils.south_round_1
  })
}

test "an answer that can't be saved isn't acknowledged" {
  with_running_server(five_pupils.files, () => {
    _ = sign_in("north")
    set_disk_fault(:error)
    expect_bye("north", "unavailable", sent: answer(1, ["ann"]), replies: "BEGUN 1\nKEPT 1\n")
  })
}

// ## Turning pupils away

const three_pupils = Files {
  schools: "school,capacity\nnorth,2\nsouth,1\n",
  pupils: "pupil,ranking\nann,north\nbo,south north\ncy,south\n",
}

// North then holds ann and has bo as a newcomer, with seats for both.
fn play_until_round_2_waits_for_north() {
  expect play_round(1, ["ann"], ["cy"]).0 == "ROUND 2 2 2\nHELD ann\nNEW bo\n"
  expect send("south", answer(2, ["cy"])) == "BEGUN 2\nKEPT 1\nCONFIRMED 2\n"
}

test "an answer that forgets a held pupil and leaves a seat free is refused" {
  with_both_signed_in(three_pupils, () => {
    play_until_round_2_waits_for_north()
    expect send("north", "BEGIN 2\nKEEP bo\nCONFIRM 1\n") == "BEGUN 2\nKEPT 1\nREFUSED seats_free\n"
    expect send("north", "KEEP ann\n") == "REFUSED not_begun\n"
    expect send("north", "BEGIN 2\nKEEP ann bo\nCONFIRM 2\n")
      == "BEGUN 2\nKEPT 2\nCONFIRMED 2\nFINAL 2\nPLACED ann\nPLACED bo\n"
    expect report_rows() == "ann,north,1\nbo,north,2\ncy,south,1\n"
  })
}

test "a school can decline a pupil by name, before or after it keeps another" {
  with_both_signed_in(three_pupils, () => {
    play_until_round_2_waits_for_north()
    (lines, replies) = each(
      ("DECLINE bo\nKEEP ann", "DECLINED 1\nKEPT 1"),
      ("KEEP ann\nDECLINE bo", "KEPT 1\nDECLINED 1"),
    )
    expect send("north", "BEGIN 2\n{lines}\nCONFIRM 1\n")
      == "BEGUN 2\n{replies}\nCONFIRMED 2\nFINAL 1\nPLACED ann\n"
    expect report_rows() == "ann,north,1\nbo,,\ncy,south,1\n"
  })
}

test "a school that leaves its seats free has to decline held pupils too" {
  with_both_signed_in(three_pupils, () => {
    play_until_round_2_waits_for_north()
    expect send("north", answer(2, [], ["bo"])) == "BEGUN 2\nDECLINED 1\nREFUSED seats_free\n"
    expect send("north", answer(2, [], ["bo", "ann"]))
      == "BEGUN 2\nDECLINED 1\nDECLINED 2\nCONFIRMED 2\nFINAL 0\n"
    expect report_rows() == "ann,,\nbo,,\ncy,south,1\n"
  })
}

test "a pupil whom an undone answer declined isn't declined in the next" {
  with_both_signed_in(three_pupils, () => {
    play_until_round_2_waits_for_north()
    expect send("north", "BEGIN 2\nDECLINE bo\n") == "BEGUN 2\nDECLINED 1\n"
    hangs_up = each(true, false)
    if hangs_up {
      expect reconnect("north") == "ROUND 2 2 2\nHELD ann\nNEW bo\n"
    }

    expect send("north", answer(2, ["ann"])) == "BEGUN 2\nKEPT 1\nREFUSED seats_free\n"
  })
}

test "a school with no seats, or no applicants, needn't decline anyone" {
  files = Files {
    schools: "school,capacity\neast,0\nwest,3\n",
    pupils: "pupil,ranking\nann,east\n",
    tokens: usual_tokens.replace("north", "east").replace("south", "west"),
  }

  with_running_server(files, () => {
    expect sign_in("east") == "WELCOME east\nROUND 1 0 1\nNEW ann\n"
    expect send("east", answer(1, [])) == "BEGUN 1\nCONFIRMED 1\n"
    expect sign_in("west") == "WELCOME west\nROUND 1 3 0\n"
    expect send("west", answer(1, [])) == "BEGUN 1\nCONFIRMED 1\nFINAL 0\n"
  })
}

test "free seats are checked before whether the school has confirmed on another connection" {
  with_running_server(five_pupils.files, () => {
    _ = send("late", "{hello("north")}BEGIN 1\n")
    expect send("north", "{hello("north")}{answer(1, ["ann"])}").ends_with("CONFIRMED 1\n")
    expect send("late", "CONFIRM 0\n") == "REFUSED seats_free\n"
  })
}

test "a DECLINE is refused as a KEEP is, and neither can name a pupil again" {
  with_both_signed_in(three_pupils, () => {
    play_until_round_2_waits_for_north()
    (lines, replies) = each(
      ("KEEP bo\nCONFIRM 2", "KEPT 1\nREFUSED wrong_count"),
      ("KEEP ann\nDECLINE bo\nCONFIRM 2", "KEPT 1\nDECLINED 1\nREFUSED wrong_count"),
      ("DECLINE cy", "REFUSED not_applicant"),
      ("DECLINE nobody", "REFUSED not_applicant"),
      ("DECLINE bo\nKEEP bo", "DECLINED 1\nREFUSED repeated"),
      ("KEEP bo\nDECLINE bo", "KEPT 1\nREFUSED repeated"),
      ("DECLINE bo bo", "REFUSED repeated"),
    )
    expect send("north", "BEGIN 2\n{lines}\nDECLINE ann\n")
      == "BEGUN 2\n{replies}\nREFUSED not_begun\n"
  })
}

test "declining takes no seat, and needs none" {
  with_running_server(five_pupils.files, () => {
    _ = sign_in("north")
    expect send("north", "BEGIN 1\nDECLINE ann bo\n") == "BEGUN 1\nDECLINED 2\n"
    expect send("north", "BEGIN 1\nDECLINE ann\nKEEP bo\n") == "BEGUN 1\nDECLINED 1\nKEPT 1\n"
    expect send("north", "BEGIN 1\nKEEP ann\nDECLINE bo\n") == "BEGUN 1\nKEPT 1\nDECLINED 1\n"
  })
}

// ## Rounds

test "rounds go on until nobody has an application left to make" {
  with_both_signed_in(five_pupils.files, () => {
    expect play_round(1, ["ann"], ["cy", "di"])
      == (five_pupils.north_round_2, five_pupils.south_round_2)
    expect play_round(2, ["ann"], ["bo", "di"])
      == ("ROUND 3 1 2\nHELD ann\nNEW cy\n", "ROUND 3 2 2\nHELD bo\nHELD di\n")
    expect play_round(3, ["cy"], ["bo", "di"])
      == ("ROUND 4 1 1\nHELD cy\n", "ROUND 4 2 3\nNEW ann\nHELD bo\nHELD di\n")
    expect play_round(4, ["cy"], ["ann", "bo"])
      == ("FINAL 1\nPLACED cy\n", "FINAL 2\nPLACED ann\nPLACED bo\n")

    start([])
    close("north")
    reply = write_bytes("north", "{hello("north")}{answer(5, [])}", 1s)
    expect reply.bytes() == "WELCOME north\nFINAL 1\nPLACED cy\n"
    expect reply.is_closed()
  })
}

test "a round waits for a school with no newcomers, and the log names it" {
  with_both_signed_in(five_pupils.files, () => {
    _ = play_round(1, ["ann"], ["cy", "di"])
    expect send("south", answer(2, ["bo", "di"])).ends_with("CONFIRMED 2\n")

    since = checkpoint()
    wait(day * 3)
    expect receive("south") == ""
    expect since.log_lines().any(line => line.contains("is waiting for") and line.contains("north"))
    expect not since.was_logged("south")

    expect send("north", answer(2, ["ann"])).contains("CONFIRMED 2\nROUND 3")
  })
}

test "one school's confirmation doesn't put off the log's reminder about another" {
  with_running_server(five_pupils.files, () => {
    since = checkpoint()
    wait(9m)
    _ = send("north", "{hello("north")}{answer(1, ["ann"])}")
    wait(2m)
    expect since.was_logged("round 1 is waiting for south")
  })
}

test "whenever schools confirm, every ten minutes the log names just those that haven't" {
  with_running_server(five_pupils.files, () => {
    turns = [("north", each(1, 9, 14)), ("south", each(6, 19, 23))]
    wait(10s)  // So a reminder falls inside one of these minutes, and not between two.
    for minute in 1..=21 {
      since = checkpoint()
      wait(1m)
      reminded = turns.filter(((school, _)) => since.was_logged("round 1 is waiting for {school}"))
      expect reminded == turns.filter(((_, turn)) => minute % 10 == 0 and turn >= minute)

      for (school, turn) in turns {
        if turn != minute { continue }
        lines = if school == "north" { answer(1, ["ann"]) } else { answer(1, ["cy", "di"]) }
        expect send(school, "{hello(school)}{lines}").contains("CONFIRMED 1\n")
      }
    }
  })
}

test "a pupil whom an undone answer left out isn't rejected" {
  with_both_signed_in(five_pupils.files, () => {
    expect send("north", "BEGIN 1\nKEEP bo\n") == "BEGUN 1\nKEPT 1\n"
    expect reconnect("north") == five_pupils.north_round_1
    expect play_round(1, ["ann"], ["cy", "di"])
      == (five_pupils.north_round_2, five_pupils.south_round_2)
  })
}

test "an answer to an earlier round doesn't count in a later one" {
  with_both_signed_in(five_pupils.files, () => {
    _ = send("late", "{hello("north")}BEGIN 1\nKEEP ann\n")
    _ = play_round(1, ["ann"], ["cy", "di"])
    expect receive("late") == five_pupils.north_round_2
    expect send("late", "CONFIRM 1\nBEGIN 1\n") == "REFUSED not_begun\nREFUSED wrong_round\n"
  })
}

test "a school can't keep a pupil that it rejected earlier" {
  with_both_signed_in(five_pupils.files, () => {
    _ = play_round(1, ["ann"], ["cy", "di"])
    expect send("north", "BEGIN 2\nKEEP bo\n") == "BEGUN 2\nREFUSED not_applicant\n"
  })
}

// This runs many times, with a crash, a power loss or a bad disk at each step in turn.
test "whatever fails as schools confirm together, no acknowledged answer is lost" {
  with_both_signed_in(five_pupils.files, () => {
    turns = [
      ("north", answer(1, ["ann"]), five_pupils.north_round_1),
      ("south", answer(1, ["cy", "di"]), five_pupils.south_round_1),
    ]
    replies = simulate(() => tasks.map(turns, ((school, lines, _)) => send(school, lines)))

    wait(10s)  // Until a slow save has ended, ROUND doesn't show that an answer was lost.
    for at, (school, lines, first_round) in turns {
      if reconnect(school) != first_round { continue }
      expect not replies[at].contains("CONFIRMED")
      expect send(school, lines).contains("CONFIRMED 1\n")
    }

    power_loss()
    start([])
    expect reconnect("north") == five_pupils.north_round_2
    expect reconnect("south") == five_pupils.south_round_2
  })
}

// ## Standing orders

test "an order takes any well-formed id once, and a refusal drops it" {
  with_both_signed_in(four_pupils.files, () => {
    (lines, replies) = each(
      ("RANK cy nobody\nBAR ann\nBAR cy", "RANKED 2\nBARRED 1\nREFUSED repeated"),
      ("RANK nobody nobody", "REFUSED repeated"),
      ("RANK cy\nBAR cy", "RANKED 1\nREFUSED repeated"),
      ("RANK ann\nLODGE 2\nLODGE 1", "RANKED 1\nREFUSED wrong_count\nREFUSED not_begun"),
      ("RANK ann\nBAR di\nLODGE 2", "RANKED 1\nBARRED 1\nREFUSED wrong_count"),
      ("RANK cy\nBEGIN 2", "RANKED 1\nREFUSED wrong_round"),
    )
    expect send("north", "ORDER\n{lines}\nRANK bo\n") == "ORDERING\n{replies}\nREFUSED not_begun\n"
  })
}

test "a connection has one unfinished answer or order at most" {
  with_both_signed_in(four_pupils.files, () => {
    expect send("north", "BEGIN 1\nORDER\n{each("KEEP ann", "DECLINE ann", "CONFIRM 0")}\nBAR bo\n")
      == "BEGUN 1\nORDERING\nREFUSED not_begun\nREFUSED not_begun\n"
    expect send("north", "ORDER\nBEGIN 1\n{each("RANK ann", "BAR ann", "LODGE 0")}\nKEEP ann\n")
      == "ORDERING\nBEGUN 1\nREFUSED not_begun\nREFUSED not_begun\n"
    expect send("north", "ORDER\nRANK ann\nBAR bo\nORDER\nRANK bo\nBAR ann\n")
      == "ORDERING\nRANKED 1\nBARRED 1\nORDERING\nRANKED 1\nBARRED 1\n"
  })
}

test "a malformed id, or none, is a bad command" {
  with_both_signed_in(four_pupils.files, () => {
    line = each(
      "RANK -x",
      "BAR ann ann é",
      "RANK {"a".repeat(65)}"[..],
      "RANK",
      "BAR",
      "ORDER 1",
      "LODGE",
      "LODGE -1",
    )
    expect_bye("north", "bad_command", sent: "ORDER\n{line}\nRANK ann\n", replies: "ORDERING\n")
  })
}

test "after 100,000 ids, another is too many" {
  with_both_signed_in(four_pupils.files, () => {
    _ = send("north", "ORDER\n")
    for at, ids in List.filled_by(100_000, id => "{id}").chunks(500) {
      expect send("north", "RANK {ids.join(" ")}\n") == "RANKED {(at + 1) * 500}\n"
    }

    expect send("north", "BAR ann\n") == "REFUSED too_many\n"
  })
}

test "a round's closing neither drops an unfinished order nor gives it longer" {
  with_both_signed_in(four_pupils.files, () => {
    _ = send("north", "{answer(1, ["ann", "di"])}ORDER\nRANK bo\n")
    wait(40s)
    _ = send("south", answer(1, ["cy"]))
    expect receive("north") == four_pupils.north_round_2
    goes_on = each(true, false)
    if goes_on { expect send("north", "RANK ann di\n") == "RANKED 3\n" }

    wait(20s)
    if goes_on { expect receive("north") == "" } else { expect_bye("north", "timeout") }
  })
}

test "an order that's lodged answers the open round if it covers it, and a notice follows" {
  with_running_server(four_pupils.files, () => {
    expect sign_in("north") == "WELCOME north\n{four_pupils.north_round_1}"
    _ = sign_in("south")
    since = checkpoint()
    expect lodge("north", ["ann"]) == four_pupils.north_round_1
    expect since.was_logged(`"north" lodged an order: ranked 1, barred 0`)
    expect not since.was_logged("confirmed")

    expect send("north", "ORDER\nBAR di bo\nRANK ann\nLODGE 1\nBEGIN 1\n")
      == "ORDERING\nBARRED 2\nRANKED 1\nLODGED 1\nWAITING 1\nREFUSED already_confirmed\n"
    expect since.was_logged(`"north" lodged an order: ranked 1, barred 2`)
    expect since.was_logged(`"north" confirmed round 1 by its order: kept 1, rejected 1`)

    expect send("south", answer(1, ["bo"])).ends_with("ROUND 2 1 2\nHELD bo\nNEW di\n")
    expect since.was_logged(`"south" confirmed round 1: kept 1, rejected 1`)
  })
}

test "an order that answers the round gets in ahead of another connection's answer" {
  with_both_signed_in(four_pupils.files, () => {
    _ = send("late", "{hello("north")}BEGIN 1\nDECLINE ann di\n")
    expect lodge("north", ["ann", "di"]) == "WAITING 1\n"
    expect send("late", "CONFIRM 0\n") == "REFUSED already_confirmed\n"
  })
}

test "an order that can't be saved isn't acknowledged" {
  with_both_signed_in(four_pupils.files, () => {
    set_disk_fault(each(:error, :full))
    expect_bye("north", "unavailable", sent: order(["ann"]), replies: "ORDERING\nRANKED 1\n")
  })
}

test "orders answer every round, whether or not their schools are connected" {
  with_both_signed_in(four_pupils.files, () => {
    since = checkpoint()
    expect send("north", "ORDER\nRANK bo ann\nRANK di\nLODGE 3\n")
      == "ORDERING\nRANKED 2\nRANKED 3\nLODGED 3\nWAITING 1\n"
    close("north")
    expect without_waiting(four_pupils.south_lodges()) == "FINAL 1\nPLACED di\n"
    expect report_rows() == four_pupils.rows
    expect since.was_logged(`"north" confirmed round 2 by its order: kept 2, rejected 1`)
    expect not since.was_logged("confirmed round 4")
    expect sign_in("north") == "WELCOME north\nFINAL 2\nPLACED ann\nPLACED bo\n"
  })
}

test "orders go on answering after a restart, with nobody reconnecting" {
  with_both_signed_in(four_pupils.files, () => {
    expect lodge("north", ["bo", "ann", "di"]) == "WAITING 1\n"
    if each(true, false) {
      kill()
      start([])
      _ = reconnect("south")
      _ = four_pupils.south_lodges()
    } else {
      set_disk_fault(:slow(500ms))  // So it's killed before the later rounds are saved.
      _ = send("south", "ORDER\nRANK di cy bo\n")
      expect write_bytes("south", "LODGE 3\n", 5s).bytes().starts_with("LODGED 3\n")
      kill()
      expect read_file("report.csv") is none
      set_disk_fault(:ok)
      start([])
    }

    expect report_rows() == four_pupils.rows
  })
}

test "a round that an order doesn't cover is answered by hand, or by a fuller order" {
  with_both_signed_in(four_pupils.files, () => {
    expect lodge("north", ["ann"]) == four_pupils.north_round_1
    expect lodge("north", ["ann", "di"]) == "WAITING 1\n"
    _ = four_pupils.south_lodges()
    expect receive("north") == four_pupils.north_round_2
    expect send("north", answer(2, ["ann", "bo"]))
      == "BEGUN 2\nKEPT 1\nKEPT 2\nCONFIRMED 2\nROUND 3 2 2\nHELD ann\nHELD bo\n"
    expect without_waiting(lodge("north", ["bo", "ann"])) == "FINAL 2\nPLACED ann\nPLACED bo\n"
    expect report_rows() == four_pupils.rows
  })
}

const two_pupils_and_east = Files {
  schools: "school,capacity\nnorth,1\nsouth,1\neast,1\n",
  pupils: two_pupils.files.pupils,
  tokens: "{usual_tokens}east 0 east-secret-0123456789\n",
}

test "a school that nobody ranked and that has no order confirms each round, and that's logged" {
  with_running_server(two_pupils_and_east, () => {
    since = checkpoint()
    for school in ["north", "south"] { two_pupils.visit_and_lodge(school) }
    expect sign_in("east") == "WELCOME east\nROUND 1 1 0\n"
    expect send("east", answer(1, [])) == "BEGUN 1\nCONFIRMED 1\nROUND 2 1 0\n"
    expect send("east", answer(2, [])) == "BEGUN 2\nCONFIRMED 2\nFINAL 0\n"
    for round in 1..=2 {
      expect since.was_logged("\"east\" confirmed round {round}: kept 0, rejected 0")
    }

    expect report_rows() == two_pupils.rows
  })
}

test "an order stays for the rounds after one that it didn't cover" {
  with_both_signed_in(four_pupils.files, () => {
    _ = lodge("north", ["ann", "di"])
    _ = send("south", answer(1, ["cy"]))
    expect receive("north") == four_pupils.north_round_2
    _ = send("north", answer(2, ["ann"], ["bo", "di"]))
    _ = send("south", answer(2, ["cy"]))
    expect send("north", "BEGIN 3\n") == "WAITING 3\nREFUSED already_confirmed\n"
  })
}

test "a new order is asked about the held pupils, though the school has no newcomers" {
  with_running_server(two_pupils.files, () => {
    two_pupils.visit_and_lodge("north")
    _ = sign_in("north")
    bars_ann = each(true, false)
    _ = send("north", if bars_ann { "ORDER\nBAR ann\nLODGE 0\n" } else { order(["bo"]) })
    since = checkpoint()
    two_pupils.visit_and_lodge("south")
    if bars_ann {
      expect report_rows() == "ann,south,2\nbo,,\n"
      expect since.was_logged(`"north" confirmed round 2 by its order: kept 0, rejected 1`)
    } else {
      expect receive("north") == two_pupils.north_round_2
    }
  })
}

test "orders that are running on by themselves stop at the first newcomer whom one doesn't name" {
  with_both_signed_in(four_pupils.files, () => {
    _ = lodge("north", ["bo", "ann", "di"])
    expect without_waiting(lodge("south", ["cy", "bo"])) == "ROUND 3 1 2\nHELD cy\nNEW di\n"
    if each(false, true) { kill_and_restart(["south"]) }
    expect reconnect("north") == "WAITING 3\n"
    expect send("south", answer(3, ["di"])).ends_with("FINAL 1\nPLACED di\n")
    expect report_rows() == four_pupils.rows
  })
}

test "an order that's lodged while several rounds are being saved changes none of them" {
  with_both_signed_in(four_pupils.files, () => {
    _ = lodge("north", ["bo", "ann", "di"])
    _ = send("north", "ORDER\nBAR ann bo di\n")
    _ = send("south", "ORDER\nRANK di cy bo\n")
    set_disk_fault(:slow(2s))
    expect write_bytes("south", "LODGE 3\n", 20s).bytes().starts_with("LODGED 3\n")
    expect receive("north") == "WAITING 2\n"
    expect write_bytes("north", "LODGE 0\n", 20s).bytes().starts_with("LODGED 0\n")
    wait(20s)
    expect report_rows() == four_pupils.rows
  })
}

test "an order turns away those that it bars, and leaves the seat empty" {
  with_both_signed_in(four_pupils.files, () => {
    expect send("north", "ORDER\nBAR di bo\nRANK ann\nLODGE 1\n")
      == "ORDERING\nBARRED 2\nRANKED 1\nLODGED 1\nWAITING 1\n"
    _ = four_pupils.south_lodges()
    expect report_rows() == "ann,north,1\nbo,,\ncy,,\ndi,south,2\n"
  })
}

test "an empty order goes back to answering by hand, and the earlier one's answer stands" {
  with_both_signed_in(four_pupils.files, () => {
    _ = lodge("north", ["bo", "ann", "di"])
    expect send("north", "ORDER\nLODGE 0\n") == "ORDERING\nLODGED 0\nWAITING 1\n"
    expect send("north", "BEGIN 1\n") == "REFUSED already_confirmed\n"
    _ = four_pupils.south_lodges()
    expect receive("north") == four_pupils.north_round_2
  })
}

test "an order doesn't call back a pupil who was rejected by hand" {
  with_both_signed_in(four_pupils.files, () => {
    expect send("north", answer(1, ["ann"], ["di"])).ends_with("CONFIRMED 1\n")
    expect lodge("north", ["di", "bo", "ann"]) == "WAITING 1\n"
    _ = four_pupils.south_lodges()
    expect report_rows() == four_pupils.rows
  })
}

test "an order that's left unfinished counts for nothing, and the earlier one stands" {
  with_both_signed_in(four_pupils.files, () => {
    _ = lodge("north", ["bo", "ann", "di"])
    expect send("north", "ORDER\nRANK di ann bo\n") == "ORDERING\nRANKED 3\n"
    match each("stalls", "hangs up", "is refused", "is still at it") {
      "stalls" => {
        wait(60s)
        expect_bye("north", "timeout")
      }
      "hangs up" => close("north")
      "is refused" => expect send("north", "LODGE 2\n") == "REFUSED wrong_count\n"
      else => {}
    }

    _ = four_pupils.south_lodges()
    expect report_rows() == four_pupils.rows
  })
}

test "an order that was begun in one round can be lodged in the next" {
  with_both_signed_in(four_pupils.files, () => {
    _ = send("north", "{answer(1, ["ann", "di"])}ORDER\nRANK bo\n")
    _ = four_pupils.south_lodges()
    expect receive("north") == four_pupils.north_round_2
    expect send("north", "RANK ann di\nLODGE 3\n").starts_with("RANKED 3\nLODGED 3\n")
    expect report_rows() == four_pupils.rows
  })
}

// North's order covers round 2, but the disk goes bad just as south's answer closes round 1.
fn play_until_an_answer_cannot_be_saved() {
  _ = lodge("north", ["bo", "ann", "di"])
  _ = send("south", "BEGIN 1\nKEEP cy\n")
  set_disk_fault(:slow(2s))
  expect send("south", "CONFIRM 1\n") == ""

  // A full disk fails the next write, and an error fails the sync that's under way.
  is_full = each(true, false)
  if is_full { set_disk_fault(:full) }
  wait(2s)
  if not is_full { set_disk_fault(:error) }
  wait(2s)
  expect receive("south") == "CONFIRMED 1\nROUND 2 1 1\nHELD cy\n"
  expect receive("north") == "WAITING 2\n"
}

test "while an order's answer can't be saved, the round waits and the server tries again" {
  with_both_signed_in(four_pupils.files, () => {
    play_until_an_answer_cannot_be_saved()
    since = checkpoint()
    expect send("north", "BEGIN 2\n") == "REFUSED already_confirmed\n"
    expect reconnect("north") == "WAITING 2\n"
    wait(10m)
    expect since.was_logged("will try again") and since.was_logged("round 2 is waiting for north")
    expect not since.was_logged("by its order")

    set_disk_fault(:ok)
    wait(1m)
    expect since.was_logged(`"north" confirmed round 2 by its order`)
    expect send("south", answer(2, ["cy"])).ends_with("ROUND 3 1 2\nHELD cy\nNEW di\n")
  })
}

test "an order that's replaced before its answer is saved still gives that answer" {
  with_both_signed_in(four_pupils.files, () => {
    play_until_an_answer_cannot_be_saved()
    set_disk_fault(:ok)
    expect lodge("north", each([], ["di", "ann", "bo"])) == "WAITING 2\n"
    power_loss()
    start([])
    _ = reconnect("south")
    expect send("south", answer(2, ["cy"])).ends_with("ROUND 3 1 2\nHELD cy\nNEW di\n")
  })
}

test "an order that's lodged as a round closes answers the next one" {
  with_both_signed_in(four_pupils.files, () => {
    _ = send("north", "{answer(1, ["ann", "di"])}ORDER\nRANK bo ann di\n")
    _ = send("south", "BEGIN 1\nKEEP cy\n")
    set_disk_fault(:slow(2s))
    expect send("south", "CONFIRM 1\n") == ""
    expect write_bytes("north", "LODGE 3\n", 20s).bytes() == "LODGED 3\nWAITING 2\n"
    set_disk_fault(:ok)
    wait(5s)
    expect send("south", answer(2, ["cy"])).ends_with("ROUND 3 1 2\nHELD cy\nNEW di\n")
  })
}

test "when an order is withdrawn as a round opens, all of a school's connections hear the truth" {
  with_both_signed_in(four_pupils.files, () => {
    _ = lodge("north", ["bo", "ann", "di"])
    _ = send("other", "{hello("north")}ORDER\n")
    _ = send("south", "BEGIN 1\nKEEP cy\n")
    since = checkpoint()
    turns = [("other", "LODGE 0\n"), ("south", "CONFIRM 1\n")]
    _ = simulate(only: [], () => tasks.map(turns, ((name, line)) => send(name, line)))
    wait(5s)
    has_answered = since.was_logged(`"north" confirmed round 2 by its order`)
    expect receive("north") == if has_answered { "WAITING 2\n" } else { four_pupils.north_round_2 }
    expect reconnect("north")
      == if has_answered { "WAITING 2\n" } else { four_pupils.north_round_2 }
  })
}

// This runs many times, with a crash, a power loss or a bad disk at each step in turn.
test "whatever fails as schools lodge together and their orders answer, none acknowledged is lost" {
  with_both_signed_in(four_pupils.files, () => {
    turns = [("north", "bo ann di"), ("south", "di cy bo")]
    for (school, ids) in turns { _ = send(school, "ORDER\nRANK {ids}\n") }
    replies = simulate(() => {
      heard = tasks.map(turns, ((school, _)) => send(school, "LODGE 3\n"))
      wait(1s)
      heard
    })

    wait(10s)
    if each(false, true) {
      power_loss()
      start([])
    }

    for at, (school, ids) in turns {
      if replies[at].contains("LODGED") { continue }
      if reconnect(school).starts_with("ROUND 1") { _ = lodge(school, ids.words().list()) }
    }

    wait(11s)
    expect report_rows() == four_pupils.rows
  })
}

// All that north is sent in round 1 as it lodges orders that name everyone.
fn pry_by_orders() -> Text {
  var heard = sign_in("north")
  for id in ["ann", "bo", "cy", "di", "ed", "flo", "south"] {
    heard.add(send("north", "ORDER\nRANK {id}\nBAR {id}\nORDER\nBAR {id}\nLODGE 0\n{order([id])}"))
  }

  heard.add(send("north", order(["flo", "ed", "di", "cy", "bo", "ann"])))
  close("north")
  heard
}

// The same as it extends them, once while another connection swaps two ids that may never apply.
fn pry_by_extensions() -> Text {
  var heard = sign_in("north")
  for id in ["ann", "bo", "cy", "di", "ed", "flo", "south"] {
    heard.add(send("north", "{order([id])}EXTEND\nBAR {id}\nEXTEND\nBAR other\nLODGE 1\nEXTEND\n"))
  }

  heard.add(send("north", "{order(["cy", "ed"])}EXTEND\n"))
  heard.add(send("other", "{hello("north")}{order(["ed", "cy"])}"))
  heard.add(send("north", "LODGE 2\n"))
  for name in ["north", "other"] { close(name) }
  heard
}

test "an order's replies are the same, whatever the rankings and whoever else exists" {
  with_running_server(five_pupils.files, () => {
    heard_extending = pry_by_extensions()
    expect heard_extending.ends_with("REFUSED cannot_extend\n")
    heard = pry_by_orders()
    expect heard.ends_with("RANKED 6\nLODGED 6\nWAITING 1\n")

    write_file(
      "pupils.csv",
      each(
        "pupil,ranking\nann,north\nbo,north\n",
        "pupil,ranking\nflo,south north\nann,north\ned,south north\nbo,north south\ncy,\n",
      ),
    )
    start_with("{usual_options} --data other")
    expect pry_by_extensions() == heard_extending
    expect pry_by_orders() == heard
  })
}

// ## Extending an order

fn north_ranks_ann_and_bars_bo() {
  expect send("north", "ORDER\nRANK ann\nBAR bo\nLODGE 1\n")
    == "ORDERING\nRANKED 1\nBARRED 1\nLODGED 1\n{four_pupils.north_round_1}"
}

test "an extension adds pupils at the end, and can be extended in its turn, even after a restart" {
  with_both_signed_in(four_pupils.files, () => {
    is_restarted = each(false, true)
    _ = lodge("north", ["ann"])
    if is_restarted { kill_and_restart(["north", "south"]) }
    expect send("north", "EXTEND\nRANK di\nLODGE 2\n")
      == "EXTENDING 1 0\nRANKED 2\nLODGED 2\nWAITING 1\n"
    _ = four_pupils.south_lodges()
    expect receive("north") == four_pupils.north_round_2

    if is_restarted { kill_and_restart(["north"]) }
    expect without_waiting(send("north", "EXTEND\nRANK bo\nLODGE 3\n"))
      == "EXTENDING 2 0\nRANKED 3\nLODGED 3\nFINAL 2\nPLACED ann\nPLACED di\n"
    expect report_rows() == "ann,north,1\nbo,,\ncy,south,1\ndi,north,1\n"
  })
}

test "an extension bars more pupils, and is logged with the whole order's totals" {
  with_both_signed_in(four_pupils.files, () => {
    north_ranks_ann_and_bars_bo()
    since = checkpoint()
    expect send("north", "EXTEND\nBAR di\nLODGE 1\n")
      == "EXTENDING 1 1\nBARRED 2\nLODGED 1\nWAITING 1\n"
    expect since.was_logged(`"north" lodged an order: ranked 1, barred 2`)
    _ = four_pupils.south_lodges()
    expect report_rows() == "ann,north,1\nbo,,\ncy,,\ndi,south,2\n"
  })
}

test "an extension is refused by the whole order, and a refusal drops it" {
  with_both_signed_in(four_pupils.files, () => {
    north_ranks_ann_and_bars_bo()
    for (lines, replies) in [
      ("RANK ann", "REFUSED repeated"),
      ("RANK bo", "REFUSED repeated"),
      ("BAR ann", "REFUSED repeated"),
      ("RANK di\nLODGE 1", "RANKED 2\nREFUSED wrong_count"),
      ("KEEP ann", "REFUSED not_begun"),
    ] {
      expect send("north", "EXTEND\n{lines}\nLODGE 1\n")
        == "EXTENDING 1 1\n{replies}\nREFUSED not_begun\n"
    }
  })
}

test "a school with no order can't extend, but one with an empty order can" {
  with_both_signed_in(four_pupils.files, () => {
    _ = lodge("south", ["cy"])  // Another school's order is no help.
    expect send("north", "BEGIN 1\nEXTEND\nKEEP ann\n")
      == "BEGUN 1\nREFUSED cannot_extend\nREFUSED not_begun\n"
    expect send("north", "ORDER\nEXTEND\nRANK ann\n")
      == "ORDERING\nREFUSED cannot_extend\nREFUSED not_begun\n"
    _ = lodge("north", [])
    expect send("north", "EXTEND\n") == "EXTENDING 0 0\n"

    expect_bye("north", "bad_command", sent: "EXTEND 1\n")
  })
}

test "a stall or a disconnection drops an extension, and the lodged order stands" {
  with_both_signed_in(four_pupils.files, () => {
    _ = lodge("north", ["ann"])
    expect send("north", "EXTEND\nRANK di\n") == "EXTENDING 1 0\nRANKED 2\n"
    stalls = each(true, false)
    if stalls {
      wait(60s)
      expect_bye("north", "timeout")
    }

    expect reconnect("north") == four_pupils.north_round_1
    expect send("north", "EXTEND\n") == "EXTENDING 1 0\n"
  })
}

test "ORDER drops an extension and starts from nothing, and EXTEND drops what's unfinished" {
  with_both_signed_in(four_pupils.files, () => {
    _ = lodge("north", ["ann"])
    expect send("north", "EXTEND\nORDER\nRANK di\nLODGE 1\n")
      == "EXTENDING 1 0\nORDERING\nRANKED 1\nLODGED 1\n{four_pupils.north_round_1}"
    expect send("north", "EXTEND\nRANK ann\n") == "EXTENDING 1 0\nRANKED 2\n"

    expect send("north", "EXTEND\nRANK ann\n") == "EXTENDING 1 0\nRANKED 2\n"
    expect send("north", "BEGIN 1\nEXTEND\nKEEP ann\n")
      == "BEGUN 1\nEXTENDING 1 0\nREFUSED not_begun\n"
  })
}

test "a school that has confirmed can extend, and a round's closing doesn't drop that" {
  with_both_signed_in(four_pupils.files, () => {
    _ = lodge("north", ["bo"])
    expect send("north", answer(1, ["ann", "di"])).ends_with("CONFIRMED 1\n")
    expect send("north", "EXTEND\nRANK ann\n") == "EXTENDING 1 0\nRANKED 2\n"
    _ = four_pupils.south_lodges()
    expect receive("north") == four_pupils.north_round_2
    expect send("north", "RANK di\nLODGE 3\n").starts_with("RANKED 3\nLODGED 3\n")
    expect report_rows() == four_pupils.rows
  })
}

test "an extension's totals and repeats go by every id, even those that can never apply" {
  with_both_signed_in(four_pupils.files, () => {
    _ = send("north", "ORDER\nRANK ann cy nobody\nBAR stranger\nLODGE 3\n")
    power_loss()
    start([])
    _ = reconnect("north")
    for id in ["cy", "nobody", "stranger"] {
      expect send("north", "EXTEND\nRANK {id}\nEXTEND\nBAR {id}\n")
        == "EXTENDING 3 1\nREFUSED repeated\n".repeat(2)
    }
  })
}

test "an extension can't undo what another connection has lodged since it began" {
  with_both_signed_in(four_pupils.files, () => {
    _ = lodge("north", ["ann"])
    expect send("late", "{hello("north")}EXTEND\nRANK di\n").ends_with("RANKED 2\n")
    (lines, totals) = each(
      ("EXTEND\nBAR bo\nLODGE 1", "1 1"),
      ("EXTEND\nRANK bo\nLODGE 2", "2 0"),
      ("ORDER\nRANK bo\nLODGE 1", "1 0"),
      ("ORDER\nRANK ann\nLODGE 1", "1 0"),
      ("ORDER\nLODGE 0", "0 0"),
    )
    expect send("north", "{lines}\n").contains("LODGED")

    since = checkpoint()
    (total, reason) = each((2, "cannot_extend"), (3, "wrong_count"))
    expect send("late", "LODGE {total}\nRANK cy\n") == "REFUSED {reason}\nREFUSED not_begun\n"
    expect not since.was_logged("north")
    expect reconnect("north") == four_pupils.north_round_1
    expect send("late", "EXTEND\n") == "EXTENDING {totals}\n"
  })
}

test "a whole order replaces an extension that was lodged meanwhile" {
  with_both_signed_in(four_pupils.files, () => {
    _ = lodge("north", ["ann"])
    _ = send("late", "{hello("north")}ORDER\nBAR ann\n")
    expect send("north", "EXTEND\nRANK bo\nLODGE 2\n").contains("LODGED 2\n")
    expect send("late", "LODGE 0\nEXTEND\n")
      == "LODGED 0\n{four_pupils.north_round_1}EXTENDING 0 1\n"
  })
}

test "when a school extends on two connections at once, one is refused and can start again" {
  with_both_signed_in(four_pupils.files, () => {
    _ = lodge("north", ["ann"])
    for id in ["bo", "cy"] { _ = send(id, "{hello("north")}EXTEND\nBAR {id}\n") }
    replies = simulate(only: [], () => tasks.map(["bo", "cy"], id => send(id, "LODGE 1\n")))
    expect replies.sorted() == ["LODGED 1\n{four_pupils.north_round_1}", "REFUSED cannot_extend\n"]

    refused = if replies[0].starts_with("LODGED") { "cy" } else { "bo" }
    expect send(refused, "EXTEND\nBAR {refused}\nLODGE 1\n")
      == "EXTENDING 1 1\nBARRED 2\nLODGED 1\n{four_pupils.north_round_1}"
  })
}

test "an extension can't undo a lodging that was still on its way to the disk" {
  with_both_signed_in(four_pupils.files, () => {
    _ = lodge("north", ["ann"])
    _ = send("north", "EXTEND\nBAR bo\n")
    set_disk_fault(:slow(4s))
    expect send("north", "LODGE 1\n") == ""
    _ = reconnect("north")
    expect send("north", "EXTEND\nRANK bo\n") == "EXTENDING 1 0\nRANKED 2\n"
    expect write_bytes("north", "LODGE 2\n", 20s).bytes() == "REFUSED cannot_extend\n"
    expect send("north", "EXTEND\n") == "EXTENDING 1 1\n"
  })
}

const ann_and_di = Files {
  schools: "school,capacity\nnorth,2\nsouth,1\n",
  pupils: "pupil,ranking\nann,north\ndi,north south\n",
}

// North signs in and lodges just ann. Its extension that bars di then lacks only the LODGE.
fn begin_to_bar_di() {
  _ = sign_in("north")
  _ = lodge("north", ["ann"])
  expect send("north", "EXTEND\nBAR di\n") == "EXTENDING 1 0\nBARRED 1\n"
}

// Follows README.md's way to be sure after a LODGE with no reply. Returns how many tries that took.
fn bar_di_for_certain() -> Int {
  _ = reconnect("north")
  for tries in 1..=2 {
    totals = send("north", "EXTEND\n")
    if totals == "EXTENDING 1 0\n" { expect send("north", "BAR di\n") == "BARRED 1\n" }
    reply = write_bytes("north", "LODGE 1\n", 1m).bytes()
    if reply == "REFUSED cannot_extend\n" { continue }

    expect reply.starts_with("LODGED 1\n")
    expect send("north", "EXTEND\n") == "EXTENDING 1 1\n"
    set_disk_fault(:ok)
    _ = sign_in("south")
    _ = lodge("south", ["di"])
    expect report_rows() == "ann,north,1\ndi,south,2\n"
    return tries
  }

  panic("one lost LODGE can only overtake one try")
}

test "after a LODGE with no reply, the next LODGED settles it, however slow the first save was" {
  with_running_server(ann_and_di, () => {
    begin_to_bar_di()
    (delay, tries) = each((1ms, 1), (4s, 2), (10s, 2))
    set_disk_fault(:slow(delay))
    _ = send("north", "LODGE 1\n")
    expect bar_di_for_certain() == tries
  })
}

// This runs many times, with a crash, a power loss or a bad disk at each step in turn.
test "whatever became of a LODGE with no reply, the next LODGED settles it" {
  with_running_server(ann_and_di, () => {
    begin_to_bar_di()
    _ = simulate(() => send("north", "LODGE 1\n"))
    _ = bar_di_for_certain()
  })
}

// This runs many times, with a crash, a power loss or a bad disk at each step in turn.
test "whatever fails as an extension is lodged, all of it is saved or none, and the rest stands" {
  with_both_signed_in(four_pupils.files, () => {
    _ = lodge("north", ["bo", "nobody"])
    _ = send("north", "EXTEND\nRANK ann di\nBAR cy\n")
    reply = simulate(() => send("north", "LODGE 4\n"))

    wait(10s)
    power_loss()
    start([])
    is_saved = reconnect("north") == "WAITING 1\n"
    expect is_saved or not reply.contains("LODGED")
    if is_saved {
      expect send("north", "EXTEND\n") == "EXTENDING 4 1\n"
    } else {
      expect send("north", "EXTEND\nRANK ann di\nLODGE 4\n")
        == "EXTENDING 2 0\nRANKED 4\nLODGED 4\nWAITING 1\n"
    }

    _ = reconnect("south")
    _ = four_pupils.south_lodges()
    expect report_rows() == four_pupils.rows
  })
}

// ## The report

// After this, places are final as soon as south keeps bo and cy.
fn play_until_last_answer() {
  sign_in_both()
  _ = play_round(1, ["ann"], ["cy", "di"])
  _ = send("north", answer(2, ["ann"]))
}

test "the report is written once places are final, and again at each start" {
  with_running_server(five_pupils.files, () => {
    play_until_last_answer()
    expect read_file("report.csv") is none

    _ = send("south", answer(2, ["bo", "cy"]))
    wait(1s)  // Schools are told their places without waiting for the report.
    expect read_file("report.csv") == five_pupils.report

    remove_file("report.csv")
    start([])
    wait(1s)
    expect read_file("report.csv") == five_pupils.report
  })
}

test "a file that's put at the report's path after the start stays there until places are final" {
  with_running_server(five_pupils.files, () => {
    write_file("report.csv", "last year's")
    play_until_last_answer()
    expect read_file("report.csv") == "last year's"

    _ = send("south", answer(2, ["bo", "cy"]))
    wait(1s)
    expect read_file("report.csv") == five_pupils.report
  })
}

test "whatever fails after the last answer, the report is written" {
  with_running_server(five_pupils.files, () => {
    play_until_last_answer()
    simulate(() => {
      _ = send("south", answer(2, ["bo", "cy"]))
      wait(1s)
    })

    if reconnect("south") == five_pupils.south_round_2 {
      _ = send("south", answer(2, ["bo", "cy"]))
    }

    wait(11s)
    expect read_file("report.csv") == five_pupils.report
  })
}

test "with no applications to make, the report is written at once" {
  with_running_server(no_choices.files, () => {
    expect sign_in("north") == "WELCOME north\nFINAL 0\n"
    wait(1s)
    expect read_file("report.csv") == "pupil,school,choice\ned,,\n"
  })
}

test "the report isn't written over the pupils' file" {
  with_stopped_server(no_choices.files, () => {
    expect_refused_start(["--report"], options_with_report("pupils.csv"))
    expect read_file("pupils.csv") == no_choices.files.pupils
  })
}

test "wherever the report is sent, it replaces nothing that the server needs" {
  with_running_server(five_pupils.files, () => {
    play_until_last_answer()
    _ = send("south", answer(2, ["bo", "cy"]))
    wait(1s)
    send_sigterm()
    remove_file("report.csv")

    needed = main_host().edit_disk(disk => disk.files.keys())
    expect needed.has("pupils.csv") and needed.any(file => file.starts_with("data/"))
    for file in needed {
      for path in [file[..], "./{file}", "data/../{file}", "/here/{file}"] {
        contents = read_file_bytes(file)
        expect_refused_start(["--report"], options_with_report(path))
        expect read_file_bytes(file) == contents
      }
    }

    // A name that only looks like one of those is fine.
    path = each("data.csv", "pupils.csv.report", "data/../places.csv")
    start_with(options_with_report(path))
    expect reconnect("north") == "FINAL 1\nPLACED ann\n"
    wait(1s)
    expect read_file(path.trim_prefix("data/../")) == five_pupils.report
  })
}

test "at the first start, the report's path may lead through the data folder, but not end there" {
  with_stopped_server(no_choices.files, () => {
    (path, exit_code) = each(("new/../report.csv", none), ("new/../new/report.csv", some(2)))
    server = start_command("{options_with_report(path)} --data new")
    expect server.wait_for_exit(5s) == exit_code
    expect (read_file("report.csv") is none) == (exit_code == 2)
  })
}

test "a report path that can't work stops the first start, which says why" {
  with_stopped_server(five_pupils.files, () => {
    make_folder("out")
    make_link("link.csv", "data/report.csv")
    (path, why) = each(
      ("out", "it's a folder"),
      ("missing/report.csv", "no such file or folder"),
      ("pupils.csv/report.csv", "isn't a folder"),
      ("link.csv", "has to be outside"),
    )
    for _ in 0..2 {
      expect_refused_start(["--report", why], options_with_report(path))
    }
  })
}

test "the report may be a link to a file that's yet to be written in another folder" {
  with_stopped_server(five_pupils.files, () => {
    make_folder("out")
    make_link("report.csv", "out/places.csv")
    start([])
    play_until_last_answer()
    _ = send("south", answer(2, ["bo", "cy"]))
    wait(1s)
    expect read_file("out/places.csv") == five_pupils.report
  })
}

// Returns a path that leads to this one, by each number and kind of link in turn.
fn each_way_to(destination: Str) -> Text {
  make_folder("links")
  var path = copy destination
  for at in 0..each(0..3) {
    make_link("links/{at}", if each(true, false) { "../{path}" } else { "/here/{path}" })
    path = "links/{at}"
  }

  path
}

test "wherever a new report path leads, it's refused, or the report is written and restarts work" {
  with_stopped_server(two_pupils.files, () => {
    make_folder("out")
    make_link("loop", "loop")
    make_link("to_data", "data")
    (destination, can_work) = each(
      ("new.csv", true),
      ("out/new.csv", true),
      ("out", false),
      ("out/..", false),
      ("new/", false),
      ("missing/new.csv", false),
      ("missing/../new.csv", false),
      ("pupils.csv", false),
      ("pupils.csv/new.csv", false),
      ("data/new.csv", false),
      ("to_data/new.csv", false),
      ("loop", false),
    )
    changed = options_with_report(each_way_to(destination))
    has_lodged = each(false, true)
    if has_lodged {
      start([])
      two_pupils.visit_and_lodge("north")
      send_sigterm()
    }

    if not can_work { expect_refused_start(["--report"], changed) }

    start_with(if can_work { changed } else { usual_options })
    if not has_lodged { two_pupils.visit_and_lodge("north") }
    two_pupils.visit_and_lodge("south")
    wait(1s)
    expect read_file(if can_work { destination } else { "report.csv" })
      == "pupil,school,choice\n{two_pupils.rows}"
    start([])
    expect sign_in("north") == "WELCOME north\nFINAL 1\nPLACED ann\n"
  })
}

test "if a good path goes bad later, the server keeps trying, even after a restart" {
  with_stopped_server(five_pupils.files, () => {
    make_folder("out")
    start_with(options_with_report("out/report.csv"))
    play_until_last_answer()
    main_host().run_function(() => io.remove("out") catch e { panic("{e}") })
    if each(false, true) { kill_and_restart(["south"]) }

    since = checkpoint()
    expect send("south", answer(2, ["bo", "cy"])).ends_with("FINAL 2\nPLACED bo\nPLACED cy\n")
    if each(false, true) { kill_and_restart([]) }
    wait(1m)
    expect since.was_logged("can't save the report, and will try again")

    make_folder("out")
    wait(11s)
    expect read_file("out/report.csv") == five_pupils.report
  })
}

// ## A report that's already there

test "if the data is lost, the admissions aren't run again until the report is moved away" {
  with_running_server(two_pupils.files, () => {
    for school in ["north", "south"] { two_pupils.visit_and_lodge(school) }
    expect report_rows() == two_pupils.rows
    start([])
    expect sign_in("north") == "WELCOME north\nFINAL 1\nPLACED ann\n"

    send_sigterm()
    replace_data([])
    for _ in 0..2 { expect_refusal_over_report() }

    remove_file("report.csv")
    start([])
    expect reconnect("north") == two_pupils.north_round_1
  })
}

test "an empty file doesn't stop the start, and an older copy of the data does" {
  with_stopped_server(two_pupils.files, () => {
    write_file("report.csv", "")
    start([])
    two_pupils.visit_and_lodge("north")
    send_sigterm()
    older = copy_data()

    start([])
    two_pupils.visit_and_lodge("south")
    expect report_rows() == two_pupils.rows
    send_sigterm()
    replace_data(older)
    expect_refusal_over_report()

    // The refusal has left north's order as it was.
    remove_file("report.csv")
    start([])
    two_pupils.visit_and_lodge("south")
    expect report_rows() == two_pupils.rows
  })
}

test "a report that was written before anyone signed in doesn't stop a restart" {
  with_running_server(no_choices.files, () => {
    expect report_rows() == "ed,,\n"
    start([])

    // That report gives nobody a place, so it doesn't stop the files being corrected either.
    write_file("pupils.csv", "pupil,ranking\nflo,\n")
    start([])
    expect report_rows() == "flo,,\n"
    expect sign_in("north") == "WELCOME north\nFINAL 0\n"
  })
}

// ## The district's files

test "a mistake in a file is named, and stops the server from starting" {
  with_stopped_server(five_pupils.files, () => {
    (file, contents, complaint) = each(
      ("schools.csv", "school,capacity\nnorth,1\nnorth,2\n", "is listed twice"),
      ("schools.csv", "school,capacity\nnorth,-1\nsouth,2\n", "capacity"),
      ("schools.csv", "school,capacity\nnorth side,1\n", "letters, digits"),
      ("schools.csv", "school,capacity\nnorth,1\nsouth,2\neast,3\n", "no token for the school"),
      ("tokens.txt", "{usual_tokens}east 0 east-secret-0123456789\n", "a school that isn't listed"),
      ("tokens.txt", usual_tokens.replace("south-secret", "north-secret")[..], "exactly once"),
      ("pupils.csv", "pupil,ranking\nann,north\nann,south\n", "is listed twice"),
      ("pupils.csv", "pupil,ranking\nann,north east\n", "isn't a school"),
      ("pupils.csv", "pupil,ranking\nann,north south north\n", "twice"),
      ("pupils.csv", "pupil,ranking\nann,north,south\n", "line 2"),
      ("pupils.csv", "pupil,ranking\n=ann,north\n", "letters, digits"),
      ("pupils.csv", "pupil,choices\nann,north\n", "ranking"),
      ("pupils.csv", "", "pupils.csv"),
    )
    write_file(file, contents)
    expect_refused_start([complaint])
  })
}

test "a value that has spilled into a column with no heading stops the server from starting" {
  with_stopped_server(five_pupils.files, () => {
    (file, contents) = each(
      ("pupils.csv", "pupil,ranking,\nann,north,\nbo,north,south\n"),
      ("schools.csv", "school,capacity,\nnorth,900,\nsouth,1,200\n"),
    )
    write_file(file, contents)
    expect_refused_start([file, "line 3 has something in column 3, which has no heading"])
  })
}

fn pupils_with_streets(second: Str, third: Str) -> Text {
  "pupil,ranking,street\nann,north,Elm Road\nbo,north,{second}\ncy,south,{third}\ndi,,Oak Road\n"
}

test "ditto marks stop the server from starting, and it names the line of the first" {
  with_stopped_server(five_pupils.files, () => {
    (file, contents) = each(
      ("pupils.csv", pupils_with_streets(`"`, `"`)),
      ("pupils.csv", pupils_with_streets(`"`, `"2, Elm Road"`)),
      ("schools.csv", "school,capacity,street\nnorth,2,Elm Road\nsouth,1,\"\neast,1,\"\n"),
    )
    write_file(file, contents)
    expect_refused_start([file, "line 3"])
  })
}

test "quoted cells on one line are loaded, and each start logs its totals" {
  pupils = pupils_with_streets(`"2, Elm Road"`, `""""`)
  with_stopped_server(Files { schools: "school,capacity\nnorth,2\nsouth,1\n", pupils }, () => {
    for _ in 0..2 {
      since = checkpoint()
      start([])
      expect since.was_logged("loaded 2 schools, 3 seats and 4 pupils, 1 with no choices")
    }
  })
}

// The pupils' file, with two neighboring rows the other way round.
fn pupils_with_rows_swapped(first: Str, second: Str) -> Text {
  five_pupils.files.pupils.replace("{first}\n{second}\n", "{second}\n{first}\n")
}

test "the files can be corrected until a school has signed in, and not after that" {
  with_running_server(five_pupils.files, () => {
    (schools, pupils) = (five_pupils.files.schools[..], five_pupils.files.pupils[..])
    (file, original, corrected) = each(
      ("schools.csv", schools, "school,capacity\nnorth,1\nsouth,3\n"),
      ("schools.csv", schools, "school,capacity\nsouth,2\nnorth,1\n"),
      ("pupils.csv", pupils, pupils.replace("bo,north south", "bo,north")[..]),
      ("pupils.csv", pupils, pupils.replace("ed,", "eve,")[..]),
      ("pupils.csv", pupils, pupils.replace("bo,north south", "bo,south north")[..]),
      ("pupils.csv", pupils, pupils_with_rows_swapped("ann,north south", "bo,north south")[..]),
      ("pupils.csv", pupils, pupils_with_rows_swapped("bo,north south", "cy,south north")[..]),
      ("pupils.csv", pupils, pupils.replace("di,south\ned,", "di,\ned,south")[..]),
    )
    write_file(file, corrected)
    start([])
    notice = sign_in("north").trim_prefix("WELCOME north\n")
    expect notice.starts_with("ROUND 1")
    has_answered = each(false, true)
    if has_answered {
      expect send("north", answer(1, ["ann"])).ends_with("CONFIRMED 1\n")
    }

    send_sigterm()
    write_file(file, original)
    expect_refused_start(["have changed"])

    // Saving a file again from a spreadsheet isn't a change.
    write_file(file, "\u{feff}{corrected.replace("\n", "\r\n")}")
    start([])
    expect reconnect("north") == if has_answered { "WAITING 1\n" } else { notice }
  })
}

const only_ann = Files {
  schools: "school,capacity\nnorth,2\nsouth,1\n",
  pupils: "pupil,ranking\nann,north\n",
}

const ann_and_bo = "pupil,ranking\nann,north\nbo,north\n"

test "a pupil can't be added once a school has been sent its applicants" {
  with_running_server(only_ann, () => {
    expect sign_in("north") == "WELCOME north\nROUND 1 2 1\nNEW ann\n"
    kill()
    write_file("pupils.csv", ann_and_bo)
    expect_refused_start(["have changed", "Put the files back"])

    write_file("pupils.csv", only_ann.pupils)
    start([])
    expect reconnect("north") == "ROUND 1 2 1\nNEW ann\n"
  })
}

test "a HELLO that's denied doesn't fix the files" {
  with_running_server(only_ann, () => {
    expect_bye("north", "denied", sent: "HELLO north wrong\n")
    kill()
    write_file("pupils.csv", ann_and_bo)
    start([])
    expect reconnect("north") == "ROUND 1 2 2\nNEW ann\nNEW bo\n"
  })
}

test "no school is sent a notice until the first sign-in can be saved" {
  with_running_server(five_pupils.files, () => {
    set_disk_fault(each(:error, :full))
    for school in ["north", "south"] { expect_bye(school, "unavailable", sent: hello(school)) }

    set_disk_fault(:ok)
    wait(1m)
    expect reconnect("north") == five_pupils.north_round_1
    power_loss()
    write_file("pupils.csv", only_ann.pupils)
    expect_refused_start(["have changed"])
  })
}

test "once the files are fixed, signing in needs no write" {
  with_running_server(five_pupils.files, () => {
    _ = sign_in("north")
    set_disk_fault(:error, optional: true)
    expect sign_in("south") == "WELCOME south\n{five_pupils.south_round_1}"
  })
}

// This runs many times, with a crash, a power loss or a bad disk at each step in turn.
test "whatever fails as schools sign in together, no notice is followed by other pupils" {
  with_running_server(each(five_pupils.files, no_choices.files), () => {
    heard = simulate(() => {
      first = tasks.map(["north", "south"], school => sign_in(school))

      // The next run may find a save that hasn't reached the disk, and mustn't rely on it.
      kill()
      start([])
      first + [reconnect("north")]
    })

    power_loss()
    remove_file("report.csv")  // or that alone would stop the start
    write_file("pupils.csv", "{five_pupils.files.pupils}flo,north\n")
    exit_code = start_command(usual_options).wait_for_exit(5s)
    if heard.any(text => text.contains("ROUND") or text.contains("FINAL")) { expect exit_code == 2 }
  })
}

// ## Data from an earlier build

// The build from before DECLINE and saved sign-ins wrote these as data/state.1, with zeros after
// them. In both, south had signed in. In the second it had also kept just cy, and left a seat free.
const old_unanswered: [u8] = embed "old_data/unanswered.journal"
const old_answered: [u8] = embed "old_data/answered.journal"

fn write_old_data(journal: [u8]) {
  write_file("data/state.0", "\n{"-".repeat(62)}\n")
  write_file("data/state.1", journal)
}

test "an old answer that left a seat free stands, and has fixed the files" {
  with_stopped_server(five_pupils.files, () => {
    write_old_data(old_answered)
    write_file("pupils.csv", only_ann.pupils)
    expect_refused_start(["have changed"])

    write_file("pupils.csv", five_pupils.files.pupils)
    start(["DATA_THERE=1"])
    expect sign_in("south") == "WELCOME south\nWAITING 1\n"
    _ = send("north", "{hello("north")}{answer(1, ["ann"])}")
    expect receive("south") == "ROUND 2 2 2\nNEW bo\nHELD cy\n"
  })
}

test "an order can be lodged on old data, and the old answers stand" {
  with_stopped_server(five_pupils.files, () => {
    write_old_data(old_answered)
    start(["DATA_THERE=1"])
    sign_in_both()
    expect lodge("south", ["di", "cy", "bo"]) == "WAITING 1\n"
    _ = lodge("north", ["ann", "bo"])
    wait(1s)
    expect read_file("report.csv") == five_pupils.report
  })
}

test "old data with no answer is fixed at the next sign-in" {
  with_stopped_server(five_pupils.files, () => {
    write_old_data(old_unanswered)
    write_file("pupils.csv", only_ann.pupils)
    start(["DATA_THERE=1"])
    expect sign_in("north") == "WELCOME north\nROUND 1 1 1\nNEW ann\n"

    kill()
    write_file("pupils.csv", five_pupils.files.pupils)
    expect_refused_start(["have changed"])
  })
}

// The build from before EXTEND wrote this one, for the district of four pupils. North had ranked
// bo, nobody, ann, di and cy, and barred stranger. South had lodged an empty order.
const old_ordered: [u8] = embed "old_data/ordered.journal"

fn start_on_old_orders_and_sign_in() {
  write_old_data(old_ordered)
  start(["DATA_THERE=1"])
  expect sign_in("north") == "WELCOME north\nWAITING 1\n"
  expect sign_in("south") == "WELCOME south\nROUND 1 1 2\nNEW bo\nNEW cy\n"
}

test "an old order answers as it did, and can be replaced" {
  with_stopped_server(four_pupils.files, () => {
    start_on_old_orders_and_sign_in()
    _ = four_pupils.south_lodges()
    expect report_rows() == four_pupils.rows
  })
}

test "an old order can't be extended, even an empty one, until it has been sent again" {
  with_stopped_server(four_pupils.files, () => {
    start_on_old_orders_and_sign_in()
    for school in ["north", "south"] {
      expect send(school, "EXTEND\n") == "REFUSED cannot_extend\n"
    }

    _ = lodge("south", ["di"])
    expect send("south", "EXTEND\nRANK cy bo\nLODGE 3\n")
      .starts_with("EXTENDING 1 0\nRANKED 3\nLODGED 3\n")
    expect report_rows() == four_pupils.rows
  })
}
