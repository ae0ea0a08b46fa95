// What a school can learn from the replies that it gets.
import server/scenarios { close, write_file }
import ./districts/five_pupils
import ./support/client { answer, hello, order, send, sign_in }
import ./support/harness { start_with, usual_options, with_running_server }

with scenarios

// All that north is sent in round 1 as it asks after everyone, with its seat free and with it
// taken.
fn pry() -> Text {
  var heard = sign_in("north")
  for pupil in ["ann", "bo", "cy", "di", "ed", "flo", "south"] {
    heard.add(send("north", "BEGIN 1\nKEEP {pupil} {pupil}\nBEGIN 1\nKEEP ann {pupil}\n"))
    heard.add(send("north", "BEGIN 1\nDECLINE {pupil}\nBEGIN 1\nKEEP ann\nDECLINE {pupil}\n"))
  }

  close("north")
  heard
}

// All that north is sent in round 1 as it lodges orders that name everyone.
fn pry_by_orders() -> Text {
  var heard = sign_in("north")
  for id in ["ann", "bo", "cy", "di", "ed", "flo", "south"] {
    heard.add(send("north", "ORDER\nRANK {id}\nBAR {id}\nORDER\nBAR {id}\nLODGE 0\n{order([id])}"))
  }

  heard.add(send("north", order(["flo", "ed", "di", "cy", "bo", "ann"])))
  close("north")
  heard
}

// The same as it extends them, once while another connection swaps two ids that may never apply.
fn pry_by_extensions() -> Text {
  var heard = sign_in("north")
  for id in ["ann", "bo", "cy", "di", "ed", "flo", "south"] {
    heard.add(send("north", "{order([id])}EXTEND\nBAR {id}\nEXTEND\nBAR other\nLODGE 1\nEXTEND\n"))
  }

  heard.add(send("north", "{order(["cy", "ed"])}EXTEND\n"))
  heard.add(send("other", "{hello("north")}{order(["ed", "cy"])}"))
  heard.add(send("north", "LODGE 2\n"))
  for name in ["north", "other"] { close(name) }
  heard
}

test "a school is told the same, whatever the rankings and whoever else exists" {
  with_running_server(five_pupils.files, () => {
    heard = pry()
    expect heard.starts_with(
      "WELCOME north\n{five_pupils.north_round_1}BEGUN 1\nREFUSED repeated\n"
    )

    write_file(
      "pupils.csv",
      each(
        "pupil,ranking\nann,north\nbo,north\n",
        "pupil,ranking\nflo,south north\nann,north\ned,south north\nbo,north south\ncy,\n",
      ),
    )
    start_with("{usual_options} --data other")
    expect pry() == heard
  })
}

test "a school can't tell what another has answered in the open round" {
  with_running_server(five_pupils.files, () => {
    heard = pry()
    expect send("south", "{hello("south")}{answer(1, ["di"], ["cy"])}").ends_with("CONFIRMED 1\n")
    expect pry() == heard
  })
}

test "an order's replies are the same, whatever the rankings and whoever else exists" {
  with_running_server(five_pupils.files, () => {
    heard_extending = pry_by_extensions()
    expect heard_extending.ends_with("REFUSED cannot_extend\n")
    heard = pry_by_orders()
    expect heard.ends_with("RANKED 6\nLODGED 6\nWAITING 1\n")

    write_file(
      "pupils.csv",
      each(
        "pupil,ranking\nann,north\nbo,north\n",
        "pupil,ranking\nflo,south north\nann,north\ned,south north\nbo,north south\ncy,\n",
      ),
    )
    start_with("{usual_options} --data other")
    expect pry_by_extensions() == heard_extending
    expect pry_by_orders() == heard
  })
}
