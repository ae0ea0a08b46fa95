import ./samples { district_of }

// Pupils 0 to 2 apply to this school, which has two seats. Pupil 3 has it as a second choice.
fn new_draft() -> Draft {
  Draft.new(Frozen.of(Round.first(district_of([2, 1], [[0], [0], [0], [1, 0], []]))), 0)
}

test "an answer rejects the applicants that it doesn't keep" {
  var draft = new_draft()
  for pupil in 0..3 { draft.decline(pupil) }
  expect draft.finish(0) == Set.of([0, 1, 2])

  draft = new_draft()
  draft.keep(2)
  draft.keep(0)
  expect draft.finish(2) == Set.of([1])
}

test "only this round's applicants can be kept" {
  var draft = new_draft()
  expect draft.keep(each(3, 4, 5)) fails :not_applicant
}

test "a pupil can't be kept twice, or beyond the school's capacity" {
  var draft = new_draft()
  draft.keep(0)
  expect draft.keep(0) fails :repeated

  draft.keep(1)
  expect draft.keep(2) fails :over_capacity
}

test "a confirmation has to have the right count" {
  var draft = new_draft()
  draft.keep(0)
  expect draft.finish(each(0, 2)) fails :wrong_count
}
