// Loading the district's files, and fixing them at the first sign-in.
import tasks
import server/scenarios {
  checkpoint, kill, power_loss, remove_file, send_sigterm, set_disk_fault, start, start_command,
  wait, write_file,
}
import ./districts/five_pupils
import ./districts/no_choices
import ./districts/only_ann
import ./districts/two_pupils
import ./support/client { answer, expect_bye, hello, reconnect, send, sign_in }
import ./support/harness {
  Files, expect_refused_start, usual_options, usual_tokens, with_running_server,
  with_stopped_server,
}

with scenarios

const ann_and_bo = "pupil,ranking\nann,north\nbo,north\n"

fn pupils_with_streets(second: Str, third: Str) -> Text {
  "pupil,ranking,street\nann,north,Elm Road\nbo,north,{second}\ncy,south,{third}\ndi,,Oak Road\n"
}

// The pupils' file, with two neighboring rows the other way round.
fn pupils_with_rows_swapped(first: Str, second: Str) -> Text {
  five_pupils.files.pupils.replace("{first}\n{second}\n", "{second}\n{first}\n")
}

test "a mistake in a file is named, and stops the server from starting" {
  with_stopped_server(five_pupils.files, () => {
    (file, contents, complaint) = each(
      ("schools.csv", "school,capacity\nnorth,1\nnorth,2\n", "is listed twice"),
      ("schools.csv", "school,capacity\nnorth,-1\nsouth,2\n", "capacity"),
      ("schools.csv", "school,capacity\nnorth side,1\n", "letters, digits"),
      ("schools.csv", "school,capacity\nnorth,1\nsouth,2\neast,3\n", "no token for the school"),
      ("tokens.txt", "{usual_tokens}east 0 east-secret-0123456789\n", "a school that isn't listed"),
      ("tokens.txt", usual_tokens.replace("south-secret", "north-secret")[..], "exactly once"),
      ("pupils.csv", "pupil,ranking\nann,north\nann,south\n", "is listed twice"),
      ("pupils.csv", "pupil,ranking\nann,north east\n", "isn't a school"),
      ("pupils.csv", "pupil,ranking\nann,north south north\n", "twice"),
      ("pupils.csv", "pupil,ranking\nann,north,south\n", "line 2"),
      ("pupils.csv", "pupil,ranking\n=ann,north\n", "letters, digits"),
      ("pupils.csv", "pupil,choices\nann,north\n", "ranking"),
      ("pupils.csv", "", "pupils.csv"),
    )
    write_file(file, contents)
    expect_refused_start([complaint])
  })
}

test "a value that has spilled into a column with no heading stops the server from starting" {
  with_stopped_server(five_pupils.files, () => {
    (file, contents) = each(
      ("pupils.csv", "pupil,ranking,\nann,north,\nbo,north,south\n"),
      ("schools.csv", "school,capacity,\nnorth,900,\nsouth,1,200\n"),
    )
    write_file(file, contents)
    expect_refused_start([file, "line 3 has something in column 3, which has no heading"])
  })
}

test "ditto marks stop the server from starting, and it names the line of the first" {
  with_stopped_server(five_pupils.files, () => {
    (file, contents) = each(
      ("pupils.csv", pupils_with_streets(`"`, `"`)),
      ("pupils.csv", pupils_with_streets(`"`, `"2, Elm Road"`)),
      ("schools.csv", "school,capacity,street\nnorth,2,Elm Road\nsouth,1,\"\neast,1,\"\n"),
    )
    write_file(file, contents)
    expect_refused_start([file, "line 3"])
  })
}

test "quoted cells on one line are loaded, and each start logs its totals" {
  pupils = pupils_with_streets(`"2, Elm Road"`, `""""`)
  with_stopped_server(Files { schools: "school,capacity\nnorth,2\nsouth,1\n", pupils }, () => {
    for _ in 0..2 {
      since = checkpoint()
      start([])
      expect since.was_logged("loaded 2 schools, 3 seats and 4 pupils, 1 with no choices")
    }
  })
}

test "the files can be corrected until a school has signed in, and not after that" {
  with_running_server(five_pupils.files, () => {
    (schools, pupils) = (five_pupils.files.schools[..], five_pupils.files.pupils[..])
    (file, original, corrected) = each(
      ("schools.csv", schools, "school,capacity\nnorth,1\nsouth,3\n"),
      ("schools.csv", schools, "school,capacity\nsouth,2\nnorth,1\n"),
      ("pupils.csv", pupils, pupils.replace("bo,north south", "bo,north")[..]),
      ("pupils.csv", pupils, pupils.replace("ed,", "eve,")[..]),
      ("pupils.csv", pupils, pupils.replace("bo,north south", "bo,south north")[..]),
      ("pupils.csv", pupils, pupils_with_rows_swapped("ann,north south", "bo,north south")[..]),
      ("pupils.csv", pupils, pupils_with_rows_swapped("bo,north south", "cy,south north")[..]),
      ("pupils.csv", pupils, pupils.replace("di,south\ned,", "di,\ned,south")[..]),
    )
    write_file(file, corrected)
    start([])
    notice = sign_in("north").trim_prefix("WELCOME north\n")
    expect notice.starts_with("ROUND 1")
    has_answered = each(false, true)
    if has_answered {
      expect send("north", answer(1, ["ann"])).ends_with("CONFIRMED 1\n")
    }

    send_sigterm()
    write_file(file, original)
    expect_refused_start(["have changed"])

    // Saving a file again from a spreadsheet isn't a change.
    write_file(file, "\u{feff}{corrected.replace("\n", "\r\n")}")
    start([])
    expect reconnect("north") == if has_answered { "WAITING 1\n" } else { notice }
  })
}

test "a pupil can't be added once a school has been sent its applicants" {
  with_running_server(only_ann.files, () => {
    expect sign_in("north") == "WELCOME north\nROUND 1 2 1\nNEW ann\n"
    kill()
    write_file("pupils.csv", ann_and_bo)
    expect_refused_start(["have changed", "Put the files back"])

    write_file("pupils.csv", only_ann.files.pupils)
    start([])
    expect reconnect("north") == "ROUND 1 2 1\nNEW ann\n"
  })
}

test "a HELLO that's denied doesn't fix the files" {
  with_running_server(only_ann.files, () => {
    expect_bye("north", "denied", sent: "HELLO north wrong\n")
    kill()
    write_file("pupils.csv", ann_and_bo)
    start([])
    expect reconnect("north") == "ROUND 1 2 2\nNEW ann\nNEW bo\n"
  })
}

test "no school is sent a notice until the first sign-in can be saved" {
  with_running_server(five_pupils.files, () => {
    set_disk_fault(each(:error, :full))
    for school in ["north", "south"] { expect_bye(school, "unavailable", sent: hello(school)) }

    set_disk_fault(:ok)
    wait(1m)
    expect reconnect("north") == five_pupils.north_round_1
    power_loss()
    write_file("pupils.csv", only_ann.files.pupils)
    expect_refused_start(["have changed"])
  })
}

test "once the files are fixed, signing in needs no write" {
  with_running_server(five_pupils.files, () => {
    _ = sign_in("north")
    set_disk_fault(:error, optional: true)
    expect sign_in("south") == "WELCOME south\n{five_pupils.south_round_1}"
  })
}

// This runs many times, with a crash, a power loss or a bad disk at each step in turn.
test "whatever fails as schools sign in together, no notice is followed by other pupils" {
  with_running_server(each(five_pupils.files, no_choices.files), () => {
    heard = simulate(() => {
      first = tasks.map(["north", "south"], school => sign_in(school))

      // The next run may find a save that hasn't reached the disk, and mustn't rely on it.
      kill()
      start([])
      first + [reconnect("north")]
    })

    power_loss()
    remove_file("report.csv")  // or that alone would stop the start
    write_file("pupils.csv", "{five_pupils.files.pupils}flo,north\n")
    exit_code = start_command(usual_options).wait_for_exit(5s)
    if heard.any(text => text.contains("ROUND") or text.contains("FINAL")) { expect exit_code == 2 }
  })
}

test "adding a column, or moving one, isn't a change to fixed files" {
  with_running_server(two_pupils.files, () => {
    two_pupils.visit_and_lodge("north")
    kill()
    write_file("pupils.csv", "name,ranking,pupil\nAnn,north south,ann\nBo,north south,bo\n")
    start([])
    expect sign_in("north") == "WELCOME north\nWAITING 1\n"
  })
}
