// Starting on data from an earlier build.
import server/scenarios { kill, read_file, start, wait, write_file }
import ./districts/five_pupils
import ./districts/four_pupils
import ./districts/only_ann
import ./support/client { answer, hello, lodge, receive, send, sign_in, sign_in_both }
import ./support/harness { expect_refused_start, report_rows, with_stopped_server }

with scenarios

// The build from before DECLINE and saved sign-ins wrote these as data/state.1, with zeros after
// them. In both, south had signed in. In the second it had also kept just cy, and left a seat free.
const old_unanswered: [u8] = embed "journals/unanswered.journal"
const old_answered: [u8] = embed "journals/answered.journal"

// The build from before EXTEND wrote this one, for the district of four pupils. North had ranked
// bo, nobody, ann, di and cy, and barred stranger. South had lodged an empty order.
const old_ordered: [u8] = embed "journals/ordered.journal"

fn write_old_data(journal: [u8]) {
  write_file("data/state.0", "\n{"-".repeat(62)}\n")
  write_file("data/state.1", journal)
}

fn start_on_old_orders_and_sign_in() {
  write_old_data(old_ordered)
  start(["DATA_THERE=1"])
  expect sign_in("north") == "WELCOME north\nWAITING 1\n"
  expect sign_in("south") == "WELCOME south\nROUND 1 1 2\nNEW bo\nNEW cy\n"
}

test "an old answer that left a seat free stands, and has fixed the files" {
  with_stopped_server(five_pupils.files, () => {
    write_old_data(old_answered)
    write_file("pupils.csv", only_ann.files.pupils)
    expect_refused_start(["have changed"])

    write_file("pupils.csv", five_pupils.files.pupils)
    start(["DATA_THERE=1"])
    expect sign_in("south") == "WELCOME south\nWAITING 1\n"
    _ = send("north", "{hello("north")}{answer(1, ["ann"])}")
    expect receive("south") == "ROUND 2 2 2\nNEW bo\nHELD cy\n"
  })
}

test "an order can be lodged on old data, and the old answers stand" {
  with_stopped_server(five_pupils.files, () => {
    write_old_data(old_answered)
    start(["DATA_THERE=1"])
    sign_in_both()
    expect lodge("south", ["di", "cy", "bo"]) == "WAITING 1\n"
    _ = lodge("north", ["ann", "bo"])
    wait(1s)
    expect read_file("report.csv") == five_pupils.report
  })
}

test "old data with no answer is fixed at the next sign-in" {
  with_stopped_server(five_pupils.files, () => {
    write_old_data(old_unanswered)
    write_file("pupils.csv", only_ann.files.pupils)
    start(["DATA_THERE=1"])
    expect sign_in("north") == "WELCOME north\nROUND 1 1 1\nNEW ann\n"

    kill()
    write_file("pupils.csv", five_pupils.files.pupils)
    expect_refused_start(["have changed"])
  })
}

test "an old order answers as it did, and can be replaced" {
  with_stopped_server(four_pupils.files, () => {
    start_on_old_orders_and_sign_in()
    _ = four_pupils.south_lodges()
    expect report_rows() == four_pupils.rows
  })
}

test "an old order can't be extended, even an empty one, until it has been sent again" {
  with_stopped_server(four_pupils.files, () => {
    start_on_old_orders_and_sign_in()
    for school in ["north", "south"] {
      expect send(school, "EXTEND\n") == "REFUSED cannot_extend\n"
    }

    _ = lodge("south", ["di"])
    expect send("south", "EXTEND\nRANK cy bo\nLODGE 3\n")
      .starts_with("EXTENDING 1 0\nRANKED 3\nLODGED 3\n")
    expect report_rows() == four_pupils.rows
  })
}
