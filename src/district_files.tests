// A file whose one row has these cells, with more columns put in at the given places.
fn file_with(headings: [Str], cells: [Str], extras: [(Int, Str, Str)]) -> Text {
  var all_headings = copy headings, all_cells = copy cells
  for (at, heading, cell) in extras {
    all_headings.insert(at, heading)
    all_cells.insert(at, cell)
  }

  "{all_headings.join(",")}\n{all_cells.join(",")}\n"
}

// Each way to put in two more columns, whose headings may be missing and whose cells may be empty.
fn each_extra_columns(filled: Str) -> List<(Int, Str, Str)> {
  [
    (each(0..3), each("", " ", "note"), each("", " ", filled)),
    (each(0..4), each("", "name"), each("", filled)),
  ]
}

// How often this is in the extra columns, apart from those whose heading says it's something else.
fn unexplained_count(extras: [(Int, Str, Str)], filled: Str) -> Int {
  extras.count(((_, heading, cell)) => heading.is_blank() and cell == filled)
}

test "the pupils' file is loaded exactly when that loses none of their choices" {
  var district = District.new()
  add_schools(edit district, "school,capacity\nnorth,1\nsouth,1\n")
  extras = each_extra_columns("south")
  text = file_with(["pupil", "ranking"], ["ann", "north"], extras)
  if unexplained_count(extras, "south") > 0 {
    expect add_pupils(edit district, text) fails _
  } else {
    add_pupils(edit district, text)
    expect district.pupils == [Pupil { id: "ann", ranking: [0] }]
  }
}

test "the schools' file is loaded exactly when that loses no part of a capacity" {
  var district = District.new()
  extras = each_extra_columns("200")
  text = file_with(["school", "capacity"], ["north", "1"], extras)
  if unexplained_count(extras, "200") > 0 {
    expect add_schools(edit district, text) fails _
  } else {
    add_schools(edit district, text)
    expect district.schools == [School { id: "north", capacity: 1 }]
  }
}

// What someone might type in a column that's ignored, and whether that's a whole cell on one line.
table Note   | text: Str    | is_whole: Bool {
  empty      | ""           | true
  plain      | "Elm Road"   | true
  quoted     | `"2, Elm"`   | true
  doubled    | `""""`       | true
  ditto      | `"`          | false
  opened     | `"Elm`       | false
  with_lf    | "\"a\nb\""   | false
  with_cr_lf | "\"a\r\nb\"" | false
  with_cr    | "\"a\rb\""   | false
}

data Line { note: Note, follows_blank_line: Bool }

// Returns a file with a note on each line, the first of which has the headings, and the number of
// the first line whose note isn't whole. The rows' ids are 1, 2 and so on.
fn file_with_notes(headings: [Str], lines: [Line]) -> (Text, Int?) {
  (column, ending) = (each(0..3), each("\n", "\r\n"))
  var text = "", first_broken: Int? = none
  for at, line in lines {
    if line.follows_blank_line { text.add(ending) }
    if not line.note.is_whole and first_broken is none { first_broken = text.count("\n") + 1 }
    var cells: List<Text> = if at == 0 { headings.map(name => copy name) } else { ["{at}", "0"] }
    cells.insert(column, if at == 0 and line.note is :empty { "note" } else { line.note.text })
    text.add("{cells.join(",")}{ending}")
  }

  (text, first_broken)
}

test "whatever the other columns hold, each line's pupil or school is loaded, or a line is named" (
  heading: Line,
  rows: List<Line>,
) {
  var district = District.new()
  is_pupils = each(true, false)
  headings = if is_pupils { ["pupil", "ranking"] } else { ["school", "capacity"] }
  (text, first_broken) = file_with_notes(headings, [heading] + rows)
  {
    add_schools(edit district, if is_pupils { "school,capacity\n0,1\n" } else { text })
    if is_pupils { add_pupils(edit district, text) }
  } catch e {
    expect first_broken is some(line) and "{e} ".contains("line {line} ")
    return
  }

  ids = if is_pupils {
    district.pupils.map(pupil => pupil.id)
  } else {
    district.schools.map(school => school.id)
  }

  expect ids.map(id => "{id}") == List.filled_by(rows.size, at => "{at + 1}")
  expect first_broken is none
}
