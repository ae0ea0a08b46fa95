// Handles one school's connection.
import error
import net
import server/auth_throttle
import server/config
import server/listener
import ./answers { database }
import ./coordinator
import ./district { District, SchoolIndex }
import ./refusal { Refusal }
import ./rounds { Round }
import ./session { Session, parse_command }

const max_line_size = 4_096
const lines_per_write = 256

pub const options: listener.Options = listener.Options {
  idle_timeout: 10s,  // This is the time to say HELLO.
  request_read_timeout: 30s,
  shutdown_timeout: 4s,
  files_per_connection: 0,
}

pub fn handle_connection(
  edit connection: listener.Connection,
  district: District,
  tokens: config.Tokens,
  stall_timeout: Duration,
) {
  school = sign_in(edit connection, district, tokens) else return connection.send("BYE denied\n")
  connection.send("WELCOME {district.schools[school].id}\n")

  loop {
    round = coordinator.current_round()
    announce(edit connection, round, school)
    if round.is_final() { return }
    if serve_round(edit connection, round, school, stall_timeout) is :hang_up(reason) {
      return connection.send("BYE {reason}\n")
    }
  }
}

type RoundEnd = closed | hang_up(reason: Text)

// Replies to the school's commands until the round closes.
fn serve_round(
  edit connection: listener.Connection,
  round: Frozen<Round>,
  school: SchoolIndex,
  stall_timeout: Duration,
) -> RoundEnd {
  var session = Session.new(round, school)
  while not coordinator.has_closed(round) {
    // Between answers, a school may take days to decide or wait. TCP keepalive drops a dead one.
    connection.idle_timeout = if session.is_answering() { stall_timeout } else { forever }
    connection.mark_idle()
    line = connection.read_line_or(
      max_line_size,
      coordinator.round_changed,
      () => coordinator.has_closed(round),
    ) else break
    command = parse_command(line) else return :hang_up("bad_command")
    reply = session.run(command) catch e {
      match e {
        Refusal(reason) => "REFUSED {reason.name}"
        error.Error(failure) => {
          Log.line("can't save the answer of {round.district.schools[school].id}: {failure}")
          return :hang_up("unavailable")
        }
      }
    }

    connection.send("{reply}\n")
  }

  :closed
}

// Tells a school where things stand.
fn announce(edit connection: listener.Connection, round: Round, school: SchoolIndex) {
  if database.state().has_confirmed(round.number, school) {
    return connection.send("WAITING {round.number}\n")
  }

  applicants = round.applicants[school]
  capacity = round.district.schools[school].capacity
  is_final = round.is_final()
  heading = if is_final { "FINAL" } else { "ROUND {round.number} {capacity}" }
  connection.send("{heading} {applicants.size}\n")
  for pupils in applicants.chunks(lines_per_write) {
    var lines = ""
    for pupil in pupils {
      word = if is_final {
        "PLACED"
      } else if round.standings[pupil].is_held {
        "HELD"
      } else {
        "NEW"
      }

      lines.add("{word} {round.district.pupils[pupil].id}\n")
    }

    connection.send(lines)
  }
}

// Reads the first line, which has to be a HELLO with a school's id and that school's token.
fn sign_in(
  edit connection: listener.Connection,
  district: District,
  tokens: config.Tokens,
) -> SchoolIndex? {
  connection.mark_idle()
  line = connection.read_line(max_line_size)
  ["HELLO", id, token] = (try line.utf8()).words().list() else return none
  :valid(owner) = auth_throttle.verify_token_text(connection.socket, token, tokens) else return none
  if owner == id { district.find_school(id) } else { none }
}

// The listener calls this whenever a connection ends, unless handle_connection returned normally.
pub fn send_goodbye(socket: net.Conn, reason: listener.EndReason) {
  word = match reason {
    :full => "full"
    :idle => "timeout"
    :too_long => "too_long"
    :draining => "shutdown"
    :stopped(_) | :closed | :aborted => return
  }

  _ = Net.write(socket, "BYE {word}\n")
}
