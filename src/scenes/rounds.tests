// How one round leads to the next.
import tasks
import server/scenarios { checkpoint, close, day, power_loss, start, wait, write_bytes }
import ./districts/five_pupils
import ./support/client { answer, hello, play_round, receive, reconnect, send }
import ./support/harness { with_both_signed_in, with_running_server }

with scenarios

test "rounds go on until nobody has an application left to make" {
  with_both_signed_in(five_pupils.files, () => {
    expect play_round(1, ["ann"], ["cy", "di"])
      == (five_pupils.north_round_2, five_pupils.south_round_2)
    expect play_round(2, ["ann"], ["bo", "di"])
      == ("ROUND 3 1 2\nHELD ann\nNEW cy\n", "ROUND 3 2 2\nHELD bo\nHELD di\n")
    expect play_round(3, ["cy"], ["bo", "di"])
      == ("ROUND 4 1 1\nHELD cy\n", "ROUND 4 2 3\nNEW ann\nHELD bo\nHELD di\n")
    expect play_round(4, ["cy"], ["ann", "bo"])
      == ("FINAL 1\nPLACED cy\n", "FINAL 2\nPLACED ann\nPLACED bo\n")

    start([])
    close("north")
    reply = write_bytes("north", "{hello("north")}{answer(5, [])}", 1s)
    expect reply.bytes() == "WELCOME north\nFINAL 1\nPLACED cy\n"
    expect reply.is_closed()
  })
}

test "a round waits for a school with no newcomers, and the log names it" {
  with_both_signed_in(five_pupils.files, () => {
    _ = play_round(1, ["ann"], ["cy", "di"])
    expect send("south", answer(2, ["bo", "di"])).ends_with("CONFIRMED 2\n")

    since = checkpoint()
    wait(day * 3)
    expect receive("south") == ""
    expect since.log_lines().any(line => line.contains("is waiting for") and line.contains("north"))
    expect not since.was_logged("south")

    expect send("north", answer(2, ["ann"])).contains("CONFIRMED 2\nROUND 3")
  })
}

test "one school's confirmation doesn't put off the log's reminder about another" {
  with_running_server(five_pupils.files, () => {
    since = checkpoint()
    wait(9m)
    _ = send("north", "{hello("north")}{answer(1, ["ann"])}")
    wait(2m)
    expect since.was_logged("round 1 is waiting for south")
  })
}

test "whenever schools confirm, every ten minutes the log names just those that haven't" {
  with_running_server(five_pupils.files, () => {
    turns = [("north", each(1, 9, 14)), ("south", each(6, 19, 23))]
    wait(10s)  // So a reminder falls inside one of these minutes, and not between two.
    for minute in 1..=21 {
      since = checkpoint()
      wait(1m)
      reminded = turns.filter(((school, _)) => since.was_logged("round 1 is waiting for {school}"))
      expect reminded == turns.filter(((_, turn)) => minute % 10 == 0 and turn >= minute)

      for (school, turn) in turns {
        if turn != minute { continue }
        lines = if school == "north" { answer(1, ["ann"]) } else { answer(1, ["cy", "di"]) }
        expect send(school, "{hello(school)}{lines}").contains("CONFIRMED 1\n")
      }
    }
  })
}

test "a pupil whom an undone answer left out isn't rejected" {
  with_both_signed_in(five_pupils.files, () => {
    expect send("north", "BEGIN 1\nKEEP bo\n") == "BEGUN 1\nKEPT 1\n"
    expect reconnect("north") == five_pupils.north_round_1
    expect play_round(1, ["ann"], ["cy", "di"])
      == (five_pupils.north_round_2, five_pupils.south_round_2)
  })
}

test "an answer to an earlier round doesn't count in a later one" {
  with_both_signed_in(five_pupils.files, () => {
    _ = send("late", "{hello("north")}BEGIN 1\nKEEP ann\n")
    _ = play_round(1, ["ann"], ["cy", "di"])
    expect receive("late") == five_pupils.north_round_2
    expect send("late", "CONFIRM 1\nBEGIN 1\n") == "REFUSED not_begun\nREFUSED wrong_round\n"
  })
}

test "a school can't keep a pupil that it rejected earlier" {
  with_both_signed_in(five_pupils.files, () => {
    _ = play_round(1, ["ann"], ["cy", "di"])
    expect send("north", "BEGIN 2\nKEEP bo\n") == "BEGUN 2\nREFUSED not_applicant\n"
  })
}

// This runs many times, with a crash, a power loss or a bad disk at each step in turn.
test "whatever fails as schools confirm together, no acknowledged answer is lost" {
  with_both_signed_in(five_pupils.files, () => {
    turns = [
      ("north", answer(1, ["ann"]), five_pupils.north_round_1),
      ("south", answer(1, ["cy", "di"]), five_pupils.south_round_1),
    ]
    replies = simulate(() => tasks.map(turns, ((school, lines, _)) => send(school, lines)))

    wait(10s)  // Until a slow save has ended, ROUND doesn't show that an answer was lost.
    for at, (school, lines, first_round) in turns {
      if reconnect(school) != first_round { continue }
      expect not replies[at].contains("CONFIRMED")
      expect send(school, lines).contains("CONFIRMED 1\n")
    }

    power_loss()
    start([])
    expect reconnect("north") == five_pupils.north_round_2
    expect reconnect("south") == five_pupils.south_round_2
  })
}
