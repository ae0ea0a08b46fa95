// The final report, which is a CSV file with a row for each pupil.
import csv
import io
import tasks
import ./rounds { Round }

pub const headings: List<Text> = ["pupil", "school", "choice"]

const retry_interval = 10s

// A pupil with no place has neither a school nor a choice. A first choice is 1.
spec fn row_of(round: Round, at: Int) -> [u8] {
  pupil = round.district.pupils.get(at) else return []
  school = round.place_of(at) else return csv.format_row([pupil.id, "", ""], 3, ',')
  rank = pupil.ranking.find(school) else return []
  csv.format_row([pupil.id, round.district.schools[school].id, "{rank + 1}"], 3, ',')
}

spec fn first_rows(round: Round, count: Int) -> [u8] {
  csv.format_row(["pupil", "school", "choice"], 3, ',')
    + "\n"
    + range_list(0, count).flat_map(at => row_of(round, at) + "\n")
}

fn report_text(round: Round) -> Text {
  // Each pupil has one row, with the place that they hold and where that is in their ranking.
  proved require round.is_final()
  claim result == first_rows(round, round.district.pupils.size)

  var writer = csv.Writer.for_programs(',', line_ending: :lf)
  writer.write_row(headings)
  for at, standing in round.standings {
    invariant not writer.escapes_formulas()
      and writer.separator_byte() == ','
      and writer.row_ending() == :lf
    invariant writer.pending_text() == first_rows(round, at)

    prove round.place_of(at) == standing.school
    prove if standing.school is some(school) {
      round.district.pupils[at].ranking.find(school) == standing.rank
    }

    prove first_rows(round, at + 1) == first_rows(round, at) + row_of(round, at) + "\n"
    pupil = round.district.pupils[at].id
    match standing.school {
      some(school) =>
        writer.write_row([pupil, round.district.schools[school].id, "{standing.rank + 1}"])
      none => writer.write_row([pupil, "", ""])
    }
  }

  writer.take_text()
}

// Keeps trying until the report is saved or the server stops. The next start saves it again.
pub fn save_report(file: Path, round: Round) {
  // A hold that may still be lost is never reported as a place.
  proved require round.is_final()
  claim before io.save(path, text, _) {
    path == file and text == first_rows(round, round.district.pupils.size)
  }

  text = report_text(round)
  loop {
    io.save(file, text) catch e {
      Log.line("can't save the report, and will try again: {e}")
      if tasks.sleep(retry_interval) is :woke { continue }
      return
    }

    placed = round.standings.count(standing => standing.is_held)
    return Log.line(
      "{placed} of {round.standings.size} pupils are placed, and the report is in {file}"
    )
  }
}
