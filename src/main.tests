// These tests run the real main on a simulated network, disk and clock.
import tasks
import server/scenarios {
  close, power_loss, run_command, set_disk_fault, start, wait, write_bytes, write_file,
}

with scenarios

const arguments =
  "--listen 127.0.0.1:8090 --schools schools.csv --pupils pupils.csv --tokens tokens.txt"

const schools = "school,capacity\nnorth,1\nsouth,2\n"
const pupils = "pupil,ranking\nann,north south\nbo,north south\ncy,south north\ndi,south\ned,\n"
const tokens = "north 0 north-secret-0123456789\nsouth 0 south-secret-0123456789\n"

const north_round_1 = "ROUND 1 1 2\nNEW ann\nNEW bo\n"
const south_round_1 = "ROUND 1 2 2\nNEW cy\nNEW di\n"

fn with_district(autostart: Bool = true, scene: fn()) {
  scenarios.run(
    main,
    autostart,
    settings: arguments.words().list(),
    files: [("schools.csv", schools), ("pupils.csv", pupils), ("tokens.txt", tokens)],
    scene,
  )
}

// Sends text on the named connection, which stays open, and returns what arrives within a second.
fn send(connection: Str, text: Str) -> Text {
  write_bytes(connection, text, 1s).bytes().utf8_lossy()
}

fn receive(connection: Str) -> Text { send(connection, "") }

fn hello(school: Str) -> Text { "HELLO {school} {school}-secret-0123456789\n" }

fn sign_in(school: Str) -> Text { send(school, hello(school)) }

// Drops the school's connection and signs in again. Returns what comes after the welcome.
fn reconnect(school: Str) -> Text {
  close(school)
  sign_in(school).trim_prefix("WELCOME {school}\n")
}

// The lines of a whole answer, which keeps these pupils.
fn answer(round: Int, kept: [Str]) -> Text {
  "BEGIN {round}\n{kept.map(pupil => "KEEP {pupil}\n").join("")}CONFIRM {kept.size}\n"
}

// ## Signing in

test "a school that signs in gets its own applicants" {
  with_district(() => {
    expect sign_in("north") == "WELCOME north\n{north_round_1}"
    expect sign_in("south") == "WELCOME south\n{south_round_1}"
  })
}

test "anything but a school's own token closes the connection" {
  with_district(() => {
    first_line = each(
      "HELLO north wrong\n",
      "HELLO north south-secret-0123456789\n",
      "HELLO east north-secret-0123456789\n",
      "HELLO north\n",
      "BEGIN 1\n",
      "\n",
    )
    reply = write_bytes("stranger", "{first_line}{hello("north")}", 1s)
    expect reply.bytes() == "BYE denied\n"
    expect reply.is_closed()
  })
}

test "a caller has ten seconds to say hello" {
  with_district(() => {
    expect receive("stranger") == ""
    wait(10s)
    expect receive("stranger") == "BYE timeout\n"
  })
}

// ## Answering

test "a school answers over several messages, and only once" {
  with_district(() => {
    _ = sign_in("south")
    expect send("south", "BEGIN 1\n") == "BEGUN 1\n"
    expect send("south", "KEEP di\r\n") == "KEPT 1\n"
    expect send("south", "KEEP cy\n") == "KEPT 2\n"
    expect send("south", "CONFIRM 2\n") == "CONFIRMED 1\n"

    expect send("south", "BEGIN 1\n") == "REFUSED already_confirmed\n"
    expect reconnect("south") == "WAITING 1\n"
  })
}

test "a refusal drops the whole answer, and the school can answer again" {
  with_district(() => {
    (command, reason) = each(
      ("KEEP bo", "over_capacity"),
      ("KEEP cy", "not_applicant"),
      ("KEEP nobody", "not_applicant"),
      ("KEEP ann", "repeated"),
      ("CONFIRM 0", "wrong_count"),
      ("BEGIN 2", "wrong_round"),
    )
    _ = sign_in("north")
    expect send("north", "BEGIN 1\nKEEP ann\n{command}\nKEEP bo\nCONFIRM 1\n")
      == "BEGUN 1\nKEPT 1\nREFUSED {reason}\nREFUSED not_begun\nREFUSED not_begun\n"
    expect send("north", answer(1, ["bo"])) == "BEGUN 1\nKEPT 1\nCONFIRMED 1\n"
  })
}

test "a line that isn't a command closes the connection, and nothing after it counts" {
  with_district(() => {
    (line, reason) = each(
      ("KEEP", "bad_command"),
      ("keep ann", "bad_command"),
      ("CONFIRM -1", "bad_command"),
      ("CONFIRM 99999999999999999999", "bad_command"),
      (hello("south").trim(), "bad_command"),
      ("KEEP {"a".repeat(4_092)}", "too_long"),
    )
    _ = sign_in("north")
    reply = write_bytes("north", "BEGIN 1\n{line}\nCONFIRM 0\n", 1s)
    expect reply.bytes() == "BEGUN 1\nBYE {reason}\n"
    expect reply.is_closed()
    expect reconnect("north") == north_round_1
  })
}

test "a disconnection undoes an unfinished answer, even partway through its confirmation" {
  with_district(() => {
    _ = sign_in("north")
    expect send("north", "BEGIN 1\nKEEP ann\n{each("", "CONFIRM 1")}") == "BEGUN 1\nKEPT 1\n"

    expect reconnect("north") == north_round_1
    expect send("north", "CONFIRM 1\n") == "REFUSED not_begun\n"
    expect send("north", answer(1, ["bo"])) == "BEGUN 1\nKEPT 1\nCONFIRMED 1\n"
  })
}

test "when a school confirms on two connections at once, only one answer counts" {
  with_district(() => {
    for pupil in ["ann", "bo"] { _ = send(pupil, "{hello("north")}BEGIN 1\nKEEP {pupil}\n") }
    replies =
      simulate(only: [], () => tasks.map(["ann", "bo"], pupil => send(pupil, "CONFIRM 1\n")))
    expect replies.sorted() == ["CONFIRMED 1\n", "REFUSED already_confirmed\n"]
  })
}

test "a power failure keeps a confirmed answer, and undoes an unfinished one" {
  with_district(() => {
    _ = send("north", "{hello("north")}{answer(1, ["ann"])}")
    _ = send("south", "{hello("south")}BEGIN 1\nKEEP cy\n")
    power_loss()
    start([])
    expect reconnect("north") == "WAITING 1\n"
    expect reconnect("south") == south_round_1
  })
}

test "an answer that can't be saved isn't acknowledged" {
  with_district(() => {
    _ = sign_in("north")
    set_disk_fault(:error)
    expect send("north", answer(1, ["ann"])) == "BEGUN 1\nKEPT 1\nBYE unavailable\n"
  })
}

// ## The district's files

test "a mistake in a file is named, and stops the server from starting" {
  with_district(autostart: false, () => {
    (file, contents, complaint) = each(
      ("schools.csv", "school,capacity\nnorth,1\nnorth,2\n", "is listed twice"),
      ("schools.csv", "school,capacity\nnorth,-1\nsouth,2\n", "capacity"),
      ("schools.csv", "school,capacity\nnorth side,1\n", "letters, digits"),
      ("schools.csv", "school,capacity\nnorth,1\nsouth,2\neast,3\n", "no token for the school"),
      ("tokens.txt", "{tokens}east 0 east-secret-0123456789\n", "a school that isn't listed"),
      ("pupils.csv", "pupil,ranking\nann,north\nann,south\n", "is listed twice"),
      ("pupils.csv", "pupil,ranking\nann,north east\n", "isn't a school"),
      ("pupils.csv", "pupil,ranking\nann,north south north\n", "twice"),
      ("pupils.csv", "pupil,ranking\nann,north,south\n", "line 2"),
      ("pupils.csv", "pupil,ranking\n=ann,north\n", "letters, digits"),
      ("pupils.csv", "pupil,choices\nann,north\n", "ranking"),
      ("pupils.csv", "", "pupils.csv"),
    )
    write_file(file, contents)
    outcome = run_command(arguments)
    expect outcome.exit_code == 2
    expect outcome.stderr.contains(complaint)
  })
}
