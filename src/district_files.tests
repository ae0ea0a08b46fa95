// A file whose one row has these cells, with more columns put in at the given places.
fn file_with(headings: [Str], cells: [Str], extras: [(Int, Str, Str)]) -> Text {
  var all_headings = copy headings, all_cells = copy cells
  for (at, heading, cell) in extras {
    all_headings.insert(at, heading)
    all_cells.insert(at, cell)
  }

  "{all_headings.join(",")}\n{all_cells.join(",")}\n"
}

// Each way to put in two more columns, whose headings may be missing and whose cells may be empty.
fn each_extra_columns(filled: Str) -> List<(Int, Str, Str)> {
  [
    (each(0..3), each("", " ", "note"), each("", " ", filled)),
    (each(0..4), each("", "name"), each("", filled)),
  ]
}

// How often this is in the extra columns, apart from those whose heading says it's something else.
fn unexplained_count(extras: [(Int, Str, Str)], filled: Str) -> Int {
  extras.count(((_, heading, cell)) => heading.is_blank() and cell == filled)
}

test "the pupils' file is loaded exactly when that loses none of their choices" {
  var district = District.new()
  add_schools(edit district, "school,capacity\nnorth,1\nsouth,1\n")
  extras = each_extra_columns("south")
  text = file_with(["pupil", "ranking"], ["ann", "north"], extras)
  if unexplained_count(extras, "south") > 0 {
    expect add_pupils(edit district, text) fails _
  } else {
    add_pupils(edit district, text)
    expect district.pupils == [Pupil { id: "ann", ranking: [0] }]
  }
}

test "the schools' file is loaded exactly when that loses no part of a capacity" {
  var district = District.new()
  extras = each_extra_columns("200")
  text = file_with(["school", "capacity"], ["north", "1"], extras)
  if unexplained_count(extras, "200") > 0 {
    expect add_schools(edit district, text) fails _
  } else {
    add_schools(edit district, text)
    expect district.schools == [School { id: "north", capacity: 1 }]
  }
}
