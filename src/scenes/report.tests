// When the report is written, and which paths it may have.
import io
import server/scenarios {
  checkpoint, kill, main_host, read_file, read_file_bytes, remove_file, send_sigterm, start,
  start_command, wait, write_file,
}
import ./districts/five_pupils
import ./districts/no_choices
import ./districts/two_pupils
import ./support/client { answer, play_round, reconnect, send, sign_in, sign_in_both }
import ./support/harness {
  expect_refused_start, kill_and_restart, make_folder, make_link, options_with_report, remove_entry,
  start_with, usual_options, with_running_server, with_stopped_server,
}

with scenarios

// After this, places are final as soon as south keeps bo and cy.
fn play_until_last_answer() {
  sign_in_both()
  _ = play_round(1, ["ann"], ["cy", "di"])
  _ = send("north", answer(2, ["ann"]))
}

// Returns a path that leads to this one, by each number and kind of link in turn.
fn each_way_to(destination: Str) -> Text {
  make_folder("links")
  var path = copy destination
  for at in 0..each(0..3) {
    make_link("links/{at}", if each(true, false) { "../{path}" } else { "/here/{path}" })
    path = "links/{at}"
  }

  path
}

test "the report is written once places are final, and again at each start" {
  with_running_server(five_pupils.files, () => {
    play_until_last_answer()
    expect read_file("report.csv") is none

    _ = send("south", answer(2, ["bo", "cy"]))
    wait(1s)  // Schools are told their places without waiting for the report.
    expect read_file("report.csv") == five_pupils.report

    remove_file("report.csv")
    start([])
    wait(1s)
    expect read_file("report.csv") == five_pupils.report
  })
}

test "a file that's put at the report's path after the start stays there until places are final" {
  with_running_server(five_pupils.files, () => {
    write_file("report.csv", "last year's")
    play_until_last_answer()
    expect read_file("report.csv") == "last year's"

    _ = send("south", answer(2, ["bo", "cy"]))
    wait(1s)
    expect read_file("report.csv") == five_pupils.report
  })
}

test "whatever fails after the last answer, the report is written" {
  with_running_server(five_pupils.files, () => {
    play_until_last_answer()
    simulate(() => {
      _ = send("south", answer(2, ["bo", "cy"]))
      wait(1s)
    })

    if reconnect("south") == five_pupils.south_round_2 {
      _ = send("south", answer(2, ["bo", "cy"]))
    }

    wait(11s)
    expect read_file("report.csv") == five_pupils.report
  })
}

test "with no applications to make, the report is written at once" {
  with_running_server(no_choices.files, () => {
    expect sign_in("north") == "WELCOME north\nFINAL 0\n"
    wait(1s)
    expect read_file("report.csv") == "pupil,school,choice\ned,,\n"
  })
}

test "the report isn't written over the pupils' file" {
  with_stopped_server(no_choices.files, () => {
    expect_refused_start(["--report"], options_with_report("pupils.csv"))
    expect read_file("pupils.csv") == no_choices.files.pupils
  })
}

test "wherever the report is sent, it replaces nothing that the server needs" {
  with_running_server(five_pupils.files, () => {
    play_until_last_answer()
    _ = send("south", answer(2, ["bo", "cy"]))
    wait(1s)
    send_sigterm()
    remove_file("report.csv")

    needed = main_host().edit_disk(disk => disk.files.keys())
    expect needed.has("pupils.csv") and needed.any(file => file.starts_with("data/"))
    for file in needed {
      for path in [file[..], "./{file}", "data/../{file}", "/here/{file}"] {
        contents = read_file_bytes(file)
        expect_refused_start(["--report"], options_with_report(path))
        expect read_file_bytes(file) == contents
      }
    }

    // A name that only looks like one of those is fine.
    path = each("data.csv", "pupils.csv.report", "data/../places.csv")
    start_with(options_with_report(path))
    expect reconnect("north") == "FINAL 1\nPLACED ann\n"
    wait(1s)
    expect read_file(path.trim_prefix("data/../")) == five_pupils.report
  })
}

test "at the first start, the report's path may lead through the data folder, but not end there" {
  with_stopped_server(no_choices.files, () => {
    (path, exit_code) = each(("new/../report.csv", none), ("new/../new/report.csv", some(2)))
    server = start_command("{options_with_report(path)} --data new")
    expect server.wait_for_exit(5s) == exit_code
    expect (read_file("report.csv") is none) == (exit_code == 2)
  })
}

test "a report path that can't work stops the first start, which says why" {
  with_stopped_server(five_pupils.files, () => {
    make_folder("out")
    make_link("link.csv", "data/report.csv")
    (path, why) = each(
      ("out", "it's a folder"),
      ("missing/report.csv", "no such file or folder"),
      ("pupils.csv/report.csv", "isn't a folder"),
      ("link.csv", "has to be outside"),
    )
    for _ in 0..2 {
      expect_refused_start(["--report", why], options_with_report(path))
    }
  })
}

test "the report may be a link to a file that's yet to be written in another folder" {
  with_stopped_server(five_pupils.files, () => {
    make_folder("out")
    make_link("report.csv", "out/places.csv")
    start([])
    play_until_last_answer()
    _ = send("south", answer(2, ["bo", "cy"]))
    wait(1s)
    expect read_file("out/places.csv") == five_pupils.report
  })
}

test "wherever a new report path leads, it's refused, or the report is written and restarts work" {
  with_stopped_server(two_pupils.files, () => {
    make_folder("out")
    make_link("loop", "loop")
    make_link("to_data", "data")
    (destination, can_work) = each(
      ("new.csv", true),
      ("out/new.csv", true),
      ("out", false),
      ("out/..", false),
      ("new/", false),
      ("missing/new.csv", false),
      ("missing/../new.csv", false),
      ("pupils.csv", false),
      ("pupils.csv/new.csv", false),
      ("data/new.csv", false),
      ("to_data/new.csv", false),
      ("loop", false),
    )
    changed = options_with_report(each_way_to(destination))
    has_lodged = each(false, true)
    if has_lodged {
      start([])
      two_pupils.visit_and_lodge("north")
      send_sigterm()
    }

    if not can_work { expect_refused_start(["--report"], changed) }

    start_with(if can_work { changed } else { usual_options })
    if not has_lodged { two_pupils.visit_and_lodge("north") }
    two_pupils.visit_and_lodge("south")
    wait(1s)
    expect read_file(if can_work { destination } else { "report.csv" })
      == "pupil,school,choice\n{two_pupils.rows}"
    start([])
    expect sign_in("north") == "WELCOME north\nFINAL 1\nPLACED ann\n"
  })
}

test "if a good path goes bad later, the server keeps trying, even after a restart" {
  with_stopped_server(five_pupils.files, () => {
    make_folder("out")
    start_with(options_with_report("out/report.csv"))
    play_until_last_answer()
    remove_entry("out")
    if each(false, true) { kill_and_restart(["south"]) }

    since = checkpoint()
    expect send("south", answer(2, ["bo", "cy"])).ends_with("FINAL 2\nPLACED bo\nPLACED cy\n")
    if each(false, true) { kill_and_restart([]) }
    wait(1m)
    expect since.was_logged("can't save the report, and will try again")

    make_folder("out")
    wait(11s)
    expect read_file("out/report.csv") == five_pupils.report
  })
}

test "a path that was accepted stops a restart while it leads to an input file" {
  with_running_server(two_pupils.files, () => {
    two_pupils.visit_and_lodge("north")
    kill()
    make_link("report.csv", "pupils.csv")
    expect_refused_start(["--report would replace"])
    expect read_file("pupils.csv") == two_pupils.files.pupils

    remove_entry("report.csv")
    start([])
    expect sign_in("north") == "WELCOME north\nWAITING 1\n"
  })
}

test "a path that was accepted stops a restart if it leads into the data folder, or in a loop" {
  with_running_server(two_pupils.files, () => {
    kill()
    (target, why) = each(("data/new.csv", "has to be outside"), ("report.csv", "can't be written"))
    make_link("report.csv", target)
    expect_refused_start(["--report", why])
  })
}
