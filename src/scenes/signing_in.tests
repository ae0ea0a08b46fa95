// Who may sign in, and what they're sent.
import server/scenarios { checkpoint, start, wait, write_file }
import ./districts/five_pupils
import ./districts/two_pupils
import ./support/client { answer, expect_bye, hello, lodge, receive, reconnect, send, sign_in }
import ./support/harness {
  Files, report_rows, usual_tokens, with_both_signed_in, with_running_server, with_stopped_server,
}

with scenarios

test "a school that signs in gets its own applicants" {
  with_running_server(five_pupils.files, () => {
    expect sign_in("north") == "WELCOME north\n{five_pupils.north_round_1}"
    expect sign_in("south") == "WELCOME south\n{five_pupils.south_round_1}"
  })
}

test "anything but a school's own token closes the connection" {
  with_running_server(five_pupils.files, () => {
    first_line = each(
      "HELLO north wrong\n",
      "HELLO north south-secret-0123456789\n",
      "HELLO east north-secret-0123456789\n",
      "HELLO north\n",
      "BEGIN 1\n",
      "\n",
    )
    expect_bye("stranger", "denied", sent: "{first_line}{hello("north")}")
  })
}

test "a school can't answer for another's applicants" {
  with_both_signed_in(five_pupils.files, () => {
    expect send("north", answer(1, ["cy"])) == "BEGUN 1\nREFUSED not_applicant\nREFUSED not_begun\n"
    expect send("north", answer(1, [], ["ann", "bo"]))
      == "BEGUN 1\nDECLINED 1\nDECLINED 2\nCONFIRMED 1\n"
    expect reconnect("south") == five_pupils.south_round_1
  })
}

test "a token can be replaced at a restart, and the old one is then denied" {
  with_running_server(five_pupils.files, () => {
    _ = send("north", "{hello("north")}{answer(1, ["ann"])}")

    // The rows are also in another order than the schools'.
    write_file("tokens.txt", "south 0 south-secret-0123456789\nnorth 0 another-secret-0123456789\n")
    start([])
    expect_bye("old", "denied", sent: hello("north"))
    expect send("new", "HELLO north another-secret-0123456789\n") == "WELCOME north\nWAITING 1\n"
    expect sign_in("south") == "WELCOME south\n{five_pupils.south_round_1}"
  })
}

test "a stranger's guesses don't lock a school out, and no token is logged" {
  with_running_server(five_pupils.files, () => {
    since = checkpoint()
    for guess in 0..30 {
      expect_bye("guess {guess}", "denied", sent: "HELLO north secret-{guess}\n")
    }

    expect sign_in("north") == "WELCOME north\n{five_pupils.north_round_1}"
    expect not since.was_logged("secret")
  })
}

test "a caller has ten seconds to say hello" {
  with_running_server(five_pupils.files, () => {
    expect receive("stranger") == ""
    wait(10s)
    expect_bye("stranger", "timeout")
  })
}

test "a school may have two tokens, and the log warns of a short one without showing it" {
  files = Files { ..two_pupils.files, tokens: "{usual_tokens}north 0 tiny73519\n" }
  with_stopped_server(files, () => {
    since = checkpoint()
    start([])
    expect send("short", "HELLO north tiny73519\n") == "WELCOME north\n{two_pupils.north_round_1}"
    expect sign_in("north") == "WELCOME north\n{two_pupils.north_round_1}"
    expect since.was_logged("16 bytes") and not since.was_logged("tiny73519")
  })
}

test "a school's order stays in force when its token is replaced" {
  with_running_server(two_pupils.files, () => {
    _ = sign_in("north")
    _ = lodge("north", ["bo", "ann"])
    write_file("tokens.txt", usual_tokens.replace("north-secret", "another-secret"))
    start([])
    expect send("new", "HELLO north another-secret-0123456789\nEXTEND\n")
      == "WELCOME north\nWAITING 1\nEXTENDING 2 0\n"
    two_pupils.visit_and_lodge("south")
    expect report_rows() == "ann,south,2\nbo,north,1\n"
  })
}
