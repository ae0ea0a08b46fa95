// Every school of a large city lodges an order of all its pupils, at the same time. Half of them
// send it in two parts, by EXTEND, and a few of those fill it up to the limit.
import net
import server/listener
import ./support/built_server { token }
import ./support/city { ask, name_pupils, next_line, pupil_count, read_pupils, school_count, score }

const max_ids = 100_000

fn all_pupils_in_order(school: Int) -> List<Int> {
  scores = List.filled_by(pupil_count, pupil => score(school, pupil).0)
  var ranked = List.filled_by(pupil_count, pupil => pupil)
  ranked.sort_by_int(pupil => scores[pupil])
  ranked
}

fn skip_first_notice(edit connection: listener.Connection) {
  ["ROUND", "1", _, count] = next_line(edit connection).words().list() else panic("no first round")
  _ = read_pupils(edit connection, count)
}

// Returns the school's final pupils.
fn play_by_order(port: net.Port, school: Int, ranked: [Int]) -> List<Int> {
  socket = net.connect("127.0.0.1", port)
  var connection = listener.wrap_outgoing(socket.id(), 300s)
  ask(edit connection, "HELLO {school} {token(school)}", "WELCOME {school}")
  skip_first_notice(edit connection)

  // The popular schools have too many applicants for half of an order to cover the first round.
  split = if school < school_count / 2 { pupil_count / 2 } else { pupil_count }
  ask(edit connection, "ORDER", "ORDERING")
  name_pupils(edit connection, "RANK", "RANKED", ranked[..split], batch_size: 600)
  if split < pupil_count {
    stranger_count = if school % 50 == 0 { max_ids - pupil_count } else { 0 }
    strangers = List.filled_by(stranger_count, at => pupil_count + at)
    name_pupils(edit connection, "BAR", "BARRED", strangers, batch_size: 600)
    ask(edit connection, "LODGE {split}", "LODGED {split}")
    skip_first_notice(edit connection)

    ask(edit connection, "EXTEND", "EXTENDING {split} {stranger_count}")
    name_pupils(edit connection, "RANK", "RANKED", ranked[split..], batch_size: 600, earlier: split)
  }

  ask(edit connection, "LODGE {pupil_count}", "LODGED {pupil_count}")
  loop {
    heading = next_line(edit connection)
    match heading.words().list() {
      ["FINAL", placed] => return read_pupils(edit connection, placed)
      ["WAITING", _] => {}
      else => panic("got {heading}")
    }
  }
}

fn main() {
  orders = List.filled_by(school_count, all_pupils_in_order)
  city.run((port, school) => play_by_order(port, school, orders[school]))
}
