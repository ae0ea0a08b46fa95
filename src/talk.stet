// Handles one school's connection.
import error
import net
import server/auth_throttle
import server/config
import server/listener
import server/saved_state
import ./coordinator
import ./district { District, SchoolIndex }
import ./notices
import ./refusal { Refusal }
import ./rounds { Round }
import ./session { Session, parse_command }
import ./state { State, database }

const max_line_size = 4_096

pub const options: listener.Options = listener.Options {
  idle_timeout: 10s,  // This is the time to say HELLO.
  request_read_timeout: 30s,
  shutdown_timeout: 4s,
  files_per_connection: 0,
}

pub fn handle_connection(
  edit connection: listener.Connection,
  district: District,
  tokens: config.Tokens,
  stall_timeout: Duration,
) {
  // Someone who hasn't signed in is told nothing about the district.
  claim before listener.Connection.send(_, bytes) {
    sign_in returned some(_) or bytes == "BYE denied\n"
  }

  // A school is told nothing about the district until that's fixed, and a stranger can't fix it.
  claim before listener.Connection.send(_, bytes) {
    state.fix_district returned _ or bytes == "BYE denied\n" or bytes == "BYE unavailable\n"
  }

  claim before state.fix_district { sign_in returned some(_) }

  // The claims about `send` cover all that's written. A read only flushes what it held back.
  claim never uses Net.write except [
    listener.Connection.send,
    listener.Connection.read_line,
    listener.Connection.read_line_or,
  ]

  // A school sees only its own applicants, and answers only for itself, in the round that's open.
  claim before sign_in(_, listed, known) {
    identical(listed, district) and identical(known, tokens)
  }

  claim before announce(_, round, school) { is_served(round, school) }
  claim before serve_round(_, session, _) { is_served(session.round, session.school) }

  school = sign_in(edit connection, district, tokens) else return connection.send("BYE denied\n")
  state.fix_district() catch e {
    Log.line("can't save that {district.schools[school].id} has signed in: {e}")
    return connection.send("BYE unavailable\n")
  }

  connection.send("WELCOME {district.schools[school].id}\n")

  var session = Session.new(coordinator.current_round(), school)
  loop {
    round = coordinator.current_round()
    announce(edit connection, round, school)
    if round.is_final() { return }
    session.enter(round)
    if serve_round(edit connection, edit session, stall_timeout) is :hang_up(reason) {
      return connection.send("BYE {reason}\n")
    }
  }
}

// Whether this is the school that signed in, and the round that the coordinator last gave out.
spec fn is_served(round: Round, school: SchoolIndex) -> Bool {
  last sign_in returned some(school)
    and last coordinator.current_round returned current
    and identical(current.value, round)
}

type Next = notice | hang_up(reason: Text)

// Replies to the school's commands until the round closes, or it lodges an order.
fn serve_round(
  edit connection: listener.Connection,
  edit session: Session,
  stall_timeout: Duration,
) -> Next {
  // It sends only the session's replies and refusals, one for each command.
  claim before listener.Connection.send(_, bytes) {
    listener.Connection.send.calls.size + 1 == Session.run.calls.size
      and if last Session.run returned reply {
        bytes == "{reply}\n"
      } else {
        any Session.run failed Refusal(reason) { bytes == "REFUSED {reason.name}\n" }
      }
  }

  claim before Session.run(running, _) {
    identical(running.round, (old session).round) and running.school == (old session).school
  }

  claim session.school == (old session).school

  // Each command is one that this connection has just sent.
  claim before Session.run(_, command) {
    last listener.Connection.read_line_or returned some(line) and parse_command(line) == command
  }

  round = session.round
  school = session.school
  while not coordinator.has_closed(round) {
    // Between answers, a school may take days to decide or wait. TCP keepalive drops a dead one.
    connection.idle_timeout = if session.is_partway() { stall_timeout } else { forever }

    // But if the server is full, it gives way to a new caller, whom the round may be waiting for.
    connection.evict_when_full = if session.is_partway() { :unused } else { :any_idle }
    connection.mark_idle()
    line = connection.read_line_or(
      max_line_size,
      coordinator.round_changed,
      () => coordinator.has_closed(round),
    ) else break
    command = parse_command(line) else return :hang_up("bad_command")
    reply = session.run(command) catch e {
      match e {
        Refusal(reason) => {
          connection.send("REFUSED {reason.name}\n")
          continue
        }
        error.Error(failure) => {
          what = if command is :lodge(_) { "order" } else { "answer" }
          Log.line("can't save the {what} of {round.district.schools[school].id}: {failure}")
          return :hang_up("unavailable")
        }
      }
    }

    connection.send("{reply}\n")
    if command is :lodge(_) { break }
  }

  :notice
}

// Tells a school where things stand.
fn announce(edit connection: listener.Connection, round: Round, school: SchoolIndex) {
  require school < round.applicants.size

  // Unless it has confirmed or its order covers the round, the school is sent each part of its own
  // notice in turn, and no more.
  claim before listener.Connection.send(_, bytes) {
    last saved_state.Database<State>.state returned saved
      and if saved.is_settled(round, school) {
        bytes == "WAITING {round.number}\n"
      } else {
        bytes == notices.view_of(round, school).part(listener.Connection.send.calls.size)
      }
  }

  claim if succeeds {
    last saved_state.Database<State>.state returned saved
      and listener.Connection.send.calls.size
        == if saved.is_settled(round, school) { 1 } else { notices.part_count(round, school) }
  }

  if database.state().is_settled(round, school) {
    return connection.send("WAITING {round.number}\n")
  }

  is_final = round.is_final()
  for at in 0..notices.part_count(round, school) {
    invariant listener.Connection.send.calls.size == at

    connection.send(notices.part_text(round, school, is_final, at))
  }
}

// Reads the first line, which has to be a HELLO with a school's id and that school's token.
fn sign_in(
  edit connection: listener.Connection,
  district: District,
  tokens: config.Tokens,
) -> SchoolIndex? {
  // The caller is taken for a school exactly when its HELLO names the owner of the token in it.
  claim if succeeds and result is some(at) { at < district.schools.size }
  claim if succeeds {
    last listener.Connection.read_line returned line and every at, school in district.schools {
      (result == at)
        == (line.utf8() is some(text)
          and text.word_list() is ["HELLO", id, token]
          and id == school.id
          and any auth_throttle.verify_token_text(_, checked, known) returned :valid(owner) {
            checked == token and identical(known, tokens) and owner == school.id
          })
    }
  }

  connection.mark_idle()
  line = connection.read_line(max_line_size)
  ["HELLO", id, token] = (try line.utf8()).words().list() else return none
  :valid(owner) = auth_throttle.verify_token_text(connection.socket, token, tokens) else return none
  if owner == id { district.find_school(id) } else { none }
}

// The listener calls this whenever a connection ends, unless handle_connection returned normally.
pub fn send_goodbye(socket: net.Conn, reason: listener.EndReason) {
  word = match reason {
    :full => "full"
    :idle => "timeout"
    :too_long => "too_long"
    :draining => "shutdown"
    :stopped(_) | :closed | :aborted => return
  }

  _ = Net.write(socket, "BYE {word}\n")
}
