import ./samples { district_of }

test "a notice lists each applicant once and in order, wherever its parts end" {
  count = each(0, 1, 255, 256, 257, 512, 513)
  round = Round.first(district_of([7, 1], List.filled(count, [0]) + [[1]]))
  parts = List.filled_by(part_count(round, 0), at => part_text(round, 0, false, at))
  lines = List.filled_by(count, pupil => "NEW p{pupil}\n")
  expect parts.join("") == "ROUND 1 7 {count}\n{lines.join("")}"
}
