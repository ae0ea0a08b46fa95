// Starting when the data has been lost, or over a report that's already there.
import server/scenarios { kill, remove_file, send_sigterm, start, write_file }
import ./districts/no_choices
import ./districts/two_pupils
import ./support/client { reconnect, sign_in }
import ./support/harness {
  copy_data, expect_refusal_over_report, expect_refused_start, remove_entry, replace_data,
  report_rows, usual_options, with_running_server, with_stopped_server,
}

with scenarios

test "if the data is lost, the admissions aren't run again until the report is moved away" {
  with_running_server(two_pupils.files, () => {
    for school in ["north", "south"] { two_pupils.visit_and_lodge(school) }
    expect report_rows() == two_pupils.rows
    start([])
    expect sign_in("north") == "WELCOME north\nFINAL 1\nPLACED ann\n"

    send_sigterm()
    replace_data([])
    for _ in 0..2 { expect_refusal_over_report() }

    remove_file("report.csv")
    start([])
    expect reconnect("north") == two_pupils.north_round_1
  })
}

test "an empty file doesn't stop the start, and an older copy of the data does" {
  with_stopped_server(two_pupils.files, () => {
    write_file("report.csv", "")
    start([])
    two_pupils.visit_and_lodge("north")
    send_sigterm()
    older = copy_data()

    start([])
    two_pupils.visit_and_lodge("south")
    expect report_rows() == two_pupils.rows
    send_sigterm()
    replace_data(older)
    expect_refusal_over_report()

    // The refusal has left north's order as it was.
    remove_file("report.csv")
    start([])
    two_pupils.visit_and_lodge("south")
    expect report_rows() == two_pupils.rows
  })
}

test "a report that was written before anyone signed in doesn't stop a restart" {
  with_running_server(no_choices.files, () => {
    expect report_rows() == "ed,,\n"
    start([])

    // That report gives nobody a place, so it doesn't stop the files being corrected either.
    write_file("pupils.csv", "pupil,ranking\nflo,\n")
    start([])
    expect report_rows() == "flo,,\n"
    expect sign_in("north") == "WELCOME north\nFINAL 0\n"
  })
}

test "where there's no report, only DATA_THERE notices that the data is lost" {
  with_running_server(two_pupils.files, () => {
    two_pupils.visit_and_lodge("north")
    kill()
    replace_data([])
    remove_entry("data")
    expect_refused_start(["DATA_THERE"], "DATA_THERE=1 {usual_options}")

    start([])
    expect sign_in("north") == "WELCOME north\n{two_pupils.north_round_1}"
  })
}
