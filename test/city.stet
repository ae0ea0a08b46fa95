// Runs a large city's admissions through the built server, with every school connected at once.
// Schools sometimes hang up partway through a wrong answer, and half of them decline by name the
// pupils that they don't keep. The report has to be a stable matching. Then it's run again, with
// every school lodging an order of all the city's pupils at once, and has to end the same way. Half
// of them send it in two parts, by EXTEND, and a few of those fill it up to the limit.
import csv
import io
import net
import random
import tasks
import server/listener
import ./support/built_server { token }

const school_count = 400
const pupil_count = 80_000
const choice_count = 12
const max_ids = 100_000
const capacity = 180  // So there are fewer seats than pupils.

// A school prefers pupils with a lower score.
fn score(school: Int, pupil: Int) -> (Int, Int) {
  var rng = random.new(school * pupil_count + pupil)
  (rng.below(1_000_000), pupil)
}

fn random_ranking(edit rng: random.Rng) -> List<Int> {
  var ranking = List<Int>()
  while ranking.size < choice_count {
    ranking.push_unique(min(rng.below(school_count), rng.below(school_count)))
  }

  ranking
}

fn number(word: Str) -> Int { word.to_int() else panic("{word} isn't a number") }

fn next_line(edit connection: listener.Connection) -> Text {
  connection.read_line(256).utf8_lossy()
}

fn ask(edit connection: listener.Connection, command: Str, expected: Str) {
  connection.send("{command}\n")
  reply = next_line(edit connection)
  if reply != expected { panic("got {reply}, and not {expected}") }
}

fn read_pupils(edit connection: listener.Connection, count: Str) -> List<Int> {
  List.filled_by(number(count), _ => number(next_line(edit connection).cut(' ').1 else ""))
}

fn name_pupils(
  edit connection: listener.Connection,
  command: Str,
  reply: Str,
  pupils: [Int],
  batch_size: Int = 100,
  earlier: Int = 0,
) {
  var total = earlier
  for batch in pupils.chunks(batch_size) {
    total += batch.size
    ask(edit connection, "{command} {batch.map(pupil => "{pupil}").join(" ")}", "{reply} {total}")
  }
}

fn keep(edit connection: listener.Connection, round: Str, pupils: [Int]) {
  ask(edit connection, "BEGIN {round}", "BEGUN {round}")
  name_pupils(edit connection, "KEEP", "KEPT", pupils)
}

// Returns the school's final pupils, or none if it hung up first.
fn play_connection(port: net.Port, school: Int, edit rng: random.Rng) -> List<Int>? {
  socket = net.connect("127.0.0.1", port)
  var connection = listener.wrap_outgoing(socket.id(), 60s)
  ask(edit connection, "HELLO {school} {token(school)}", "WELCOME {school}")
  loop {
    heading = next_line(edit connection)
    match heading.words().list() {
      ["FINAL", count] => return read_pupils(edit connection, count)
      ["ROUND", round, _, count] => {
        applicants = read_pupils(edit connection, count).sorted_by(pupil => score(school, pupil))
        if rng.below(50) == 0 {
          keep(edit connection, round, applicants.last_items(capacity))
          return none
        }

        favorites = applicants.first_items(capacity)
        keep(edit connection, round, favorites)
        if school % 2 == 0 {
          name_pupils(edit connection, "DECLINE", "DECLINED", applicants[favorites.size..])
        }

        ask(edit connection, "CONFIRM {favorites.size}", "CONFIRMED {round}")
      }
      else => panic("got {heading}")
    }
  }
}

fn play_school(port: net.Port, school: Int) -> List<Int> {
  var rng = random.new(school)
  loop { return play_connection(port, school, edit rng) else continue }
}

fn all_pupils_in_order(school: Int) -> List<Int> {
  scores = List.filled_by(pupil_count, pupil => score(school, pupil).0)
  var ranked = List.filled_by(pupil_count, pupil => pupil)
  ranked.sort_by_int(pupil => scores[pupil])
  ranked
}

fn skip_first_notice(edit connection: listener.Connection) {
  ["ROUND", "1", _, count] = next_line(edit connection).words().list() else panic("no first round")
  _ = read_pupils(edit connection, count)
}

// Returns the school's final pupils.
fn play_by_order(port: net.Port, school: Int, ranked: [Int]) -> List<Int> {
  socket = net.connect("127.0.0.1", port)
  var connection = listener.wrap_outgoing(socket.id(), 300s)
  ask(edit connection, "HELLO {school} {token(school)}", "WELCOME {school}")
  skip_first_notice(edit connection)

  // The popular schools have too many applicants for half of an order to cover the first round.
  split = if school < school_count / 2 { pupil_count / 2 } else { pupil_count }
  ask(edit connection, "ORDER", "ORDERING")
  name_pupils(edit connection, "RANK", "RANKED", ranked[..split], batch_size: 600)
  if split < pupil_count {
    stranger_count = if school % 50 == 0 { max_ids - pupil_count } else { 0 }
    strangers = List.filled_by(stranger_count, at => pupil_count + at)
    name_pupils(edit connection, "BAR", "BARRED", strangers, batch_size: 600)
    ask(edit connection, "LODGE {split}", "LODGED {split}")
    skip_first_notice(edit connection)

    ask(edit connection, "EXTEND", "EXTENDING {split} {stranger_count}")
    name_pupils(edit connection, "RANK", "RANKED", ranked[split..], batch_size: 600, earlier: split)
  }

  ask(edit connection, "LODGE {pupil_count}", "LODGED {pupil_count}")
  loop {
    heading = next_line(edit connection)
    match heading.words().list() {
      ["FINAL", placed] => return read_pupils(edit connection, placed)
      ["WAITING", _] => {}
      else => panic("got {heading}")
    }
  }
}

data Row { pupil: Int, school: Int?, choice: Int? }
Row is csv.Csv

fn check_report(rows: [Row], rankings: [List<Int>], admitted: [List<Int>]) {
  if rows.map(row => row.pupil) != List.filled_by(pupil_count, pupil => pupil) {
    panic("the report doesn't have each pupil once")
  }

  var reported = List.filled(school_count, List<Int>())
  for row in rows {
    if row.school is some(school) { reported[school].push(row.pupil) }
  }

  if reported != admitted { panic("the report differs from what the schools were told") }
  if admitted.any(pupils => pupils.size > capacity) { panic("a school is over its capacity") }

  // A school with a free seat has no cutoff.
  cutoffs = List.filled_by(school_count, school => {
    if admitted[school].size < capacity { return none }
    admitted[school].map(pupil => score(school, pupil)).max()
  })

  for row in rows {
    ranking = rankings[row.pupil]
    rank = (row.choice else choice_count + 1) - 1
    if ranking.get(rank) != row.school { panic("pupil {row.pupil} has the wrong choice") }
    for school in ranking[..rank] {
      if not (cutoffs[school] is some(cutoff) and score(school, row.pupil) > cutoff) {
        panic("pupil {row.pupil} should have had a place at school {school}")
      }
    }
  }
}

// Has each school play against a new server, and returns the report once it has been checked.
fn run_city<E>(
  name: Str,
  port: net.Port,
  rankings: [List<Int>],
  play: concurrent fn(Int) -> List<Int> fails E,
) -> Text {
  var admitted = List<List<Int>>()
  built_server.run(port, data: name, () => {
    admitted = tasks.map_index(school_count, school => play(school))
    for _ in 0..300 {
      if not io.exists("report.csv") { _ = tasks.sleep(100ms) }
    }
  })

  text = io.read_text("report.csv")
  check_report(csv.decode<Row>(text, ','), rankings, admitted)
  io.remove("report.csv")
  text
}

fn main() {
  port = built_server.first_port()
  var rng = random.new(1)
  rankings = List.filled_by(pupil_count, _ => random_ranking(edit rng))
  var rows = ""
  for pupil, ranking in rankings {
    rows.add("{pupil},{ranking.map(school => "{school}").join(" ")}\n")
  }

  built_server.write_files(school_count, capacity, rows)

  by_hand = run_city("by_hand", port, rankings, school => play_school(port, school))
  orders = List.filled_by(school_count, all_pupils_in_order)
  by_order =
    run_city("by_order", port, rankings, school => play_by_order(port, school, orders[school]))
  if by_order != by_hand {
    panic("the orders gave other places than the same answers by hand")
  }
}
