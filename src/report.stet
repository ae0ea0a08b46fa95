// The final report, which is a CSV file with a row for each pupil.
import csv
import io
import tasks
import ./rounds { Round }

const retry_interval = 10s

// A pupil with no place has neither a school nor a choice. A first choice is 1.
fn report_text(round: Round) -> Text {
  var writer = csv.Writer.for_programs(',', line_ending: :lf)
  writer.write_row(["pupil", "school", "choice"])
  for at, standing in round.standings {
    pupil = round.district.pupils[at].id
    match standing.school {
      some(school) =>
        writer.write_row([pupil, round.district.schools[school].id, "{standing.rank + 1}"])
      none => writer.write_row([pupil, "", ""])
    }
  }

  writer.take_text()
}

// Keeps trying until the report is saved or the server stops. The next start saves it again.
pub fn save_report(file: Path, round: Round) {
  // A hold that may still be lost is never reported as a place.
  proved require round.is_final()

  text = report_text(round)
  loop {
    io.save(file, text) catch e {
      Log.line("can't save the report, and will try again: {e}")
      if tasks.sleep(retry_interval) is :woke { continue }
      return
    }

    placed = round.standings.count(standing => standing.is_held)
    return Log.line(
      "{placed} of {round.standings.size} pupils are placed, and the report is in {file}"
    )
  }
}
