// Turning pupils away by name, which a school has to do if it leaves a seat empty.
import server/scenarios
import ./districts/five_pupils
import ./support/client { answer, hello, play_round, reconnect, send, sign_in }
import ./support/harness {
  Files, report_rows, usual_tokens, with_both_signed_in, with_running_server,
}

with scenarios

const three_pupils = Files {
  schools: "school,capacity\nnorth,2\nsouth,1\n",
  pupils: "pupil,ranking\nann,north\nbo,south north\ncy,south\n",
}

// North then holds ann and has bo as a newcomer, with seats for both.
fn play_until_round_2_waits_for_north() {
  expect play_round(1, ["ann"], ["cy"]).0 == "ROUND 2 2 2\nHELD ann\nNEW bo\n"
  expect send("south", answer(2, ["cy"])) == "BEGUN 2\nKEPT 1\nCONFIRMED 2\n"
}

test "an answer that forgets a held pupil and leaves a seat free is refused" {
  with_both_signed_in(three_pupils, () => {
    play_until_round_2_waits_for_north()
    expect send("north", "BEGIN 2\nKEEP bo\nCONFIRM 1\n") == "BEGUN 2\nKEPT 1\nREFUSED seats_free\n"
    expect send("north", "KEEP ann\n") == "REFUSED not_begun\n"
    expect send("north", "BEGIN 2\nKEEP ann bo\nCONFIRM 2\n")
      == "BEGUN 2\nKEPT 2\nCONFIRMED 2\nFINAL 2\nPLACED ann\nPLACED bo\n"
    expect report_rows() == "ann,north,1\nbo,north,2\ncy,south,1\n"
  })
}

test "a school can decline a pupil by name, before or after it keeps another" {
  with_both_signed_in(three_pupils, () => {
    play_until_round_2_waits_for_north()
    (lines, replies) = each(
      ("DECLINE bo\nKEEP ann", "DECLINED 1\nKEPT 1"),
      ("KEEP ann\nDECLINE bo", "KEPT 1\nDECLINED 1"),
    )
    expect send("north", "BEGIN 2\n{lines}\nCONFIRM 1\n")
      == "BEGUN 2\n{replies}\nCONFIRMED 2\nFINAL 1\nPLACED ann\n"
    expect report_rows() == "ann,north,1\nbo,,\ncy,south,1\n"
  })
}

test "a school that leaves its seats free has to decline held pupils too" {
  with_both_signed_in(three_pupils, () => {
    play_until_round_2_waits_for_north()
    expect send("north", answer(2, [], ["bo"])) == "BEGUN 2\nDECLINED 1\nREFUSED seats_free\n"
    expect send("north", answer(2, [], ["bo", "ann"]))
      == "BEGUN 2\nDECLINED 1\nDECLINED 2\nCONFIRMED 2\nFINAL 0\n"
    expect report_rows() == "ann,,\nbo,,\ncy,south,1\n"
  })
}

test "a pupil whom an undone answer declined isn't declined in the next" {
  with_both_signed_in(three_pupils, () => {
    play_until_round_2_waits_for_north()
    expect send("north", "BEGIN 2\nDECLINE bo\n") == "BEGUN 2\nDECLINED 1\n"
    hangs_up = each(true, false)
    if hangs_up {
      expect reconnect("north") == "ROUND 2 2 2\nHELD ann\nNEW bo\n"
    }

    expect send("north", answer(2, ["ann"])) == "BEGUN 2\nKEPT 1\nREFUSED seats_free\n"
  })
}

test "a school with no seats, or no applicants, needn't decline anyone" {
  files = Files {
    schools: "school,capacity\neast,0\nwest,3\n",
    pupils: "pupil,ranking\nann,east\n",
    tokens: usual_tokens.replace("north", "east").replace("south", "west"),
  }

  with_running_server(files, () => {
    expect sign_in("east") == "WELCOME east\nROUND 1 0 1\nNEW ann\n"
    expect send("east", answer(1, [])) == "BEGUN 1\nCONFIRMED 1\n"
    expect sign_in("west") == "WELCOME west\nROUND 1 3 0\n"
    expect send("west", answer(1, [])) == "BEGUN 1\nCONFIRMED 1\nFINAL 0\n"
  })
}

test "free seats are checked before whether the school has confirmed on another connection" {
  with_running_server(five_pupils.files, () => {
    _ = send("late", "{hello("north")}BEGIN 1\n")
    expect send("north", "{hello("north")}{answer(1, ["ann"])}").ends_with("CONFIRMED 1\n")
    expect send("late", "CONFIRM 0\n") == "REFUSED seats_free\n"
  })
}

test "a DECLINE is refused as a KEEP is, and neither can name a pupil again" {
  with_both_signed_in(three_pupils, () => {
    play_until_round_2_waits_for_north()
    (lines, replies) = each(
      ("KEEP bo\nCONFIRM 2", "KEPT 1\nREFUSED wrong_count"),
      ("KEEP ann\nDECLINE bo\nCONFIRM 2", "KEPT 1\nDECLINED 1\nREFUSED wrong_count"),
      ("DECLINE cy", "REFUSED not_applicant"),
      ("DECLINE nobody", "REFUSED not_applicant"),
      ("DECLINE bo\nKEEP bo", "DECLINED 1\nREFUSED repeated"),
      ("KEEP bo\nDECLINE bo", "KEPT 1\nREFUSED repeated"),
      ("DECLINE bo bo", "REFUSED repeated"),
    )
    expect send("north", "BEGIN 2\n{lines}\nDECLINE ann\n")
      == "BEGUN 2\n{replies}\nREFUSED not_begun\n"
  })
}

test "declining takes no seat, and needs none" {
  with_running_server(five_pupils.files, () => {
    _ = sign_in("north")
    expect send("north", "BEGIN 1\nDECLINE ann bo\n") == "BEGUN 1\nDECLINED 2\n"
    expect send("north", "BEGIN 1\nDECLINE ann\nKEEP bo\n") == "BEGUN 1\nDECLINED 1\nKEPT 1\n"
    expect send("north", "BEGIN 1\nKEEP ann\nDECLINE bo\n") == "BEGUN 1\nKEPT 1\nDECLINED 1\n"
  })
}
