// Reads the district's files. A mistake in one stops the server from starting, since a guess could
// cost a pupil their place.
import csv
import io
import server/config
import ./district { District, Id, Pupil, School }
import ./exit

// The ranking is the ids of schools, with spaces between them.
data PupilRow { pupil: Id, ranking: Text }
PupilRow is csv.Csv

type StrayCell { line: Int, column: Int }

StrayCell is Shown {
  fn text(self) -> LogLine {
    "line {@line} has something in column {@column}, which has no heading"
  }
}

type LineBreak { line: Int }

LineBreak is Shown {
  fn text(self) -> LogLine {
    "line {@line} has a cell with a line break in it, or a quote that isn't closed, such as a ditto mark"
  }
}

pub fn read_district(schools_file: Path, pupils_file: Path) -> District {
  var district = District.new()
  add_schools(edit district, io.read_text(schools_file)) catch e {
    fail exit.bad_input("can't load {schools_file}: {e}")
  }

  add_pupils(edit district, io.read_text(pupils_file)) catch e {
    fail exit.bad_input("can't load {pupils_file}: {e}")
  }

  district
}

// A file that's cut short may still load, so the district needs something to check it by.
pub fn log_totals(district: District) {
  seats = district.schools.sum(school => i128(school.capacity))
  without_choices = district.pupils.count(pupil => pupil.ranking.is_empty())
  Log.line(
    "loaded {district.schools.size} schools, {seats} seats and {district.pupils.size} pupils, {without_choices} with no choices"
  )
}

// Two ditto marks make one quoted cell of all the rows between them, and that can't be told from an
// address on several lines. So each line has to be a whole row by itself.
fn refuse_line_breaks(text: Str) {
  for at, line in text.lines() {
    if not line.has('"') { continue }
    rows = csv.rows(line, ',') catch e {
      if e.kind is :unclosed_quote { fail LineBreak { line: at + 1 } }
      fail csv.ParseError { ..e, line: at + 1 }
    }

    if rows.any(row => row.any(cell => cell.has('\r'))) { fail LineBreak { line: at + 1 } }
  }
}

// Decoding ignores other columns. But a cell with no heading may be the rest of a ranking or a
// capacity that was written with commas.
fn refuse_stray_cells(text: Str) {
  var reader = csv.named_reader(text, ',')
  while reader.next() {
    for at, cell in reader.row {
      if reader.names[at].is_blank() and not cell.is_blank() {
        fail StrayCell { line: reader.line, column: at + 1 }
      }
    }
  }
}

fn add_schools(edit district: District, text: Str) {
  claim if succeeds {
    last csv.decode<School> returned rows and district.schools == (old district).schools + rows
  }

  refuse_line_breaks(text)
  refuse_stray_cells(text)
  for school in csv.decode<School>(text, ',', csv.RecordOptions { trim_cells: true }) {
    district.add_school(school)
  }
}

fn add_pupils(edit district: District, text: Str) {
  proved require district.pupils.is_empty()

  // Each row becomes a pupil, who ranks just the schools that it names, in its order.
  claim if succeeds {
    last csv.decode<PupilRow> returned rows
      and district.pupils.size == rows.size
      and every at, row in rows { is_loaded(row, district.pupils[at], district.schools) }
  }

  claim district.schools == (old district).schools

  refuse_line_breaks(text)
  refuse_stray_cells(text)
  for row in csv.decode<PupilRow>(text, ',', csv.RecordOptions { trim_cells: true }) {
    district.add_pupil(row.pupil, row.ranking.words().list())
  }
}

spec fn is_loaded(row: PupilRow, pupil: Pupil, schools: [School]) -> Bool {
  choices = row.ranking.word_list()
  pupil.id == row.pupil
    and pupil.ranking.size == choices.size
    and every rank, school in pupil.ranking {
      school < schools.size and schools[school].id == choices[rank]
    }
}

// Every school needs a token, or no round could ever close.
pub fn read_tokens(file: Path, district: District) -> config.Tokens {
  tokens = config.tokens_from_file(file)
  names = Set.of(tokens.names())
  if district.schools.first_where(school => not names.has(school.id)) is some(school) {
    fail exit.bad_input("{file} has no token for the school {school.id}")
  }

  for name in names {
    if district.find_school(name) is none {
      fail exit.bad_input("{file} has a token for a school that isn't listed")
    }
  }

  tokens
}
