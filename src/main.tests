// These tests run the real main on a simulated network, disk and clock.
import server/scenarios { run_command, wait, write_bytes, write_file }

with scenarios

const arguments =
  "--listen 127.0.0.1:8090 --schools schools.csv --pupils pupils.csv --tokens tokens.txt"

const schools = "school,capacity\nnorth,1\nsouth,2\n"
const pupils = "pupil,ranking\nann,north south\nbo,north south\ncy,south north\ndi,south\ned,\n"
const tokens = "north 0 north-secret-0123456789\nsouth 0 south-secret-0123456789\n"

const north_round_1 = "ROUND 1 1 2\nNEW ann\nNEW bo\n"
const south_round_1 = "ROUND 1 2 2\nNEW cy\nNEW di\n"

fn with_district(autostart: Bool = true, scene: fn()) {
  scenarios.run(
    main,
    autostart,
    settings: arguments.words().list(),
    files: [("schools.csv", schools), ("pupils.csv", pupils), ("tokens.txt", tokens)],
    scene,
  )
}

// Sends text on the named connection, which stays open, and returns what arrives within a second.
fn send(connection: Str, text: Str) -> Text {
  write_bytes(connection, text, 1s).bytes().utf8_lossy()
}

fn receive(connection: Str) -> Text { send(connection, "") }

fn hello(school: Str) -> Text { "HELLO {school} {school}-secret-0123456789\n" }

fn sign_in(school: Str) -> Text { send(school, hello(school)) }

// ## Signing in

test "a school that signs in gets its own applicants" {
  with_district(() => {
    expect sign_in("north") == "WELCOME north\n{north_round_1}"
    expect sign_in("south") == "WELCOME south\n{south_round_1}"
  })
}

test "anything but a school's own token closes the connection" {
  with_district(() => {
    first_line = each(
      "HELLO north wrong\n",
      "HELLO north south-secret-0123456789\n",
      "HELLO east north-secret-0123456789\n",
      "HELLO north\n",
      "BEGIN 1\n",
      "\n",
    )
    reply = write_bytes("stranger", "{first_line}{hello("north")}", 1s)
    expect reply.bytes() == "BYE denied\n"
    expect reply.is_closed()
  })
}

test "a caller has ten seconds to say hello" {
  with_district(() => {
    expect receive("stranger") == ""
    wait(10s)
    expect receive("stranger") == "BYE timeout\n"
  })
}

// ## The district's files

test "a mistake in a file is named, and stops the server from starting" {
  with_district(autostart: false, () => {
    (file, contents, complaint) = each(
      ("schools.csv", "school,capacity\nnorth,1\nnorth,2\n", "is listed twice"),
      ("schools.csv", "school,capacity\nnorth,-1\nsouth,2\n", "capacity"),
      ("schools.csv", "school,capacity\nnorth side,1\n", "letters, digits"),
      ("schools.csv", "school,capacity\nnorth,1\nsouth,2\neast,3\n", "no token for the school"),
      ("tokens.txt", "{tokens}east 0 east-secret-0123456789\n", "a school that isn't listed"),
      ("pupils.csv", "pupil,ranking\nann,north\nann,south\n", "is listed twice"),
      ("pupils.csv", "pupil,ranking\nann,north east\n", "isn't a school"),
      ("pupils.csv", "pupil,ranking\nann,north south north\n", "twice"),
      ("pupils.csv", "pupil,ranking\nann,north,south\n", "line 2"),
      ("pupils.csv", "pupil,ranking\n=ann,north\n", "letters, digits"),
      ("pupils.csv", "pupil,choices\nann,north\n", "ranking"),
      ("pupils.csv", "", "pupils.csv"),
    )
    write_file(file, contents)
    outcome = run_command(arguments)
    expect outcome.exit_code == 2
    expect outcome.stderr.contains(complaint)
  })
}
