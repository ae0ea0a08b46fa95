// A large city, which a script runs through the built server with every school connected at once.
import csv
import io
import net
import random
import tasks
import server/listener
import ./built_server

pub const school_count = 400
pub const pupil_count = 80_000
const choice_count = 12
pub const capacity = 180  // So there are fewer seats than pupils.

// A school prefers pupils with a lower score.
pub fn score(school: Int, pupil: Int) -> (Int, Int) {
  var rng = random.new(school * pupil_count + pupil)
  (rng.below(1_000_000), pupil)
}

fn random_ranking(edit rng: random.Rng) -> List<Int> {
  var ranking = List<Int>()
  while ranking.size < choice_count {
    ranking.push_unique(min(rng.below(school_count), rng.below(school_count)))
  }

  ranking
}

fn number(word: Str) -> Int { word.to_int() else panic("{word} isn't a number") }

pub fn next_line(edit connection: listener.Connection) -> Text {
  connection.read_line(256).utf8_lossy()
}

pub fn ask(edit connection: listener.Connection, command: Str, expected: Str) {
  connection.send("{command}\n")
  reply = next_line(edit connection)
  if reply != expected { panic("got {reply}, and not {expected}") }
}

pub fn read_pupils(edit connection: listener.Connection, count: Str) -> List<Int> {
  List.filled_by(number(count), _ => number(next_line(edit connection).cut(' ').1 else ""))
}

pub fn name_pupils(
  edit connection: listener.Connection,
  command: Str,
  reply: Str,
  pupils: [Int],
  batch_size: Int = 100,
  earlier: Int = 0,
) {
  var total = earlier
  for batch in pupils.chunks(batch_size) {
    total += batch.size
    ask(edit connection, "{command} {batch.map(pupil => "{pupil}").join(" ")}", "{reply} {total}")
  }
}

data Row { pupil: Int, school: Int?, choice: Int? }
Row is csv.Csv

fn check_report(rows: [Row], rankings: [List<Int>], admitted: [List<Int>]) {
  if rows.map(row => row.pupil) != List.filled_by(pupil_count, pupil => pupil) {
    panic("the report doesn't have each pupil once")
  }

  var reported = List.filled(school_count, List<Int>())
  for row in rows {
    if row.school is some(school) { reported[school].push(row.pupil) }
  }

  if reported != admitted { panic("the report differs from what the schools were told") }
  if admitted.any(pupils => pupils.size > capacity) { panic("a school is over its capacity") }

  // A school with a free seat has no cutoff.
  cutoffs = List.filled_by(school_count, school => {
    if admitted[school].size < capacity { return none }
    admitted[school].map(pupil => score(school, pupil)).max()
  })

  for row in rows {
    ranking = rankings[row.pupil]
    rank = (row.choice else choice_count + 1) - 1
    if ranking.get(rank) != row.school { panic("pupil {row.pupil} has the wrong choice") }
    for school in ranking[..rank] {
      if not (cutoffs[school] is some(cutoff) and score(school, row.pupil) > cutoff) {
        panic("pupil {row.pupil} should have had a place at school {school}")
      }
    }
  }
}

// The report by deferred acceptance with no rounds, in which pupils apply one at a time.
fn plain_report(rankings: [List<Int>]) -> Text {
  var held = List.filled(school_count, List<(Int, Int)>())  // each school's scores, best first
  var tried = List.filled(pupil_count, 0), waiting = List.filled_by(pupil_count, pupil => pupil)
  while waiting.pop() is some(pupil) {
    school = rankings[pupil].get(tried[pupil]) else continue
    tried[pupil] += 1
    scored = score(school, pupil)
    at = held[school].partition_point(other => other < scored)
    held[school].insert(at, scored)
    if held[school].size > capacity { waiting.push(held[school].remove(capacity).1) }
  }

  var rows = List.filled_by(pupil_count, pupil => "{pupil},,\n")
  for school, scores in held {
    for (_, pupil) in scores { rows[pupil] = "{pupil},{school},{tried[pupil]}\n" }
  }

  "pupil,school,choice\n{rows.join("")}"
}

fn write_files(rankings: [List<Int>]) {
  var rows = ""
  for pupil, ranking in rankings {
    rows.add("{pupil},{ranking.map(school => "{school}").join(" ")}\n")
  }

  built_server.write_files(school_count, capacity, rows)
}

// Calls `play` for each school, which has to go by its scores and return its final pupils. However
// the schools answer, the report has to be a stable matching, and the very same one.
pub fn run<E>(play: concurrent fn(net.Port, Int) -> List<Int> fails E) {
  var rng = random.new(1)
  rankings = List.filled_by(pupil_count, _ => random_ranking(edit rng))
  write_files(rankings)

  port = built_server.first_port()
  built_server.run(port, () => {
    admitted = tasks.map_index(school_count, school => play(port, school))
    for _ in 0..300 {
      if not io.exists("report.csv") { _ = tasks.sleep(100ms) }
    }

    report = io.read_text("report.csv")
    check_report(csv.decode<Row>(report, ','), rankings, admitted)
    if report != plain_report(rankings) {
      panic("the report differs from plain deferred acceptance")
    }
  })
}
