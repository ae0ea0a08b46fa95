// Every school of a large city answers by hand. They sometimes hang up partway through a wrong
// answer, and half of them decline by name the pupils that they don't keep.
import net
import random
import server/listener
import ./support/built_server { token }
import ./support/city { ask, capacity, name_pupils, next_line, read_pupils, score }

fn keep(edit connection: listener.Connection, round: Str, pupils: [Int]) {
  ask(edit connection, "BEGIN {round}", "BEGUN {round}")
  name_pupils(edit connection, "KEEP", "KEPT", pupils)
}

// Returns the school's final pupils, or none if it hung up first.
fn play_connection(port: net.Port, school: Int, edit rng: random.Rng) -> List<Int>? {
  socket = net.connect("127.0.0.1", port)
  var connection = listener.wrap_outgoing(socket.id(), 60s)
  ask(edit connection, "HELLO {school} {token(school)}", "WELCOME {school}")
  loop {
    heading = next_line(edit connection)
    match heading.words().list() {
      ["FINAL", count] => return read_pupils(edit connection, count)
      ["ROUND", round, _, count] => {
        applicants = read_pupils(edit connection, count).sorted_by(pupil => score(school, pupil))
        if rng.below(50) == 0 {
          keep(edit connection, round, applicants.last_items(capacity))
          return none
        }

        favorites = applicants.first_items(capacity)
        keep(edit connection, round, favorites)
        if school % 2 == 0 {
          name_pupils(edit connection, "DECLINE", "DECLINED", applicants[favorites.size..])
        }

        ask(edit connection, "CONFIRM {favorites.size}", "CONFIRMED {round}")
      }
      else => panic("got {heading}")
    }
  }
}

fn play_school(port: net.Port, school: Int) -> List<Int> {
  var rng = random.new(school)
  loop { return play_connection(port, school, edit rng) else continue }
}

fn main() { city.run(play_school) }
