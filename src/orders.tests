import ./samples { district_of }

// Pupils 0 to 3 apply to school 0, and pupil 4 has it as a second choice. Nobody applies to
// school 2.
fn first_round(capacity: Size) -> Round {
  Round.first(district_of([capacity, 1, 1], [[0], [0], [0], [0], [1, 0]]))
}

fn order_of(ranked: [PupilIndex], barred: [PupilIndex] = []) -> Order {
  var order = Order { barred: Set.of(barred) }
  for rank, pupil in ranked { order.ranks[pupil] = rank }
  order
}

test "an order covers a round if it ranks or bars each applicant" {
  round = first_round(2)
  expect order_of([3, 1], [0, 2]).covers(round, 0)
  expect not order_of([3, 1, 4], [0]).covers(round, 0)
  expect not Order {}.covers(round, 0)
  expect Order {}.covers(round, 2)
}

test "an order has to name held pupils too" {
  second = first_round(2).close([Set.of([0, 1]), Set.of([4]), Set()])
  expect order_of([4, 2, 3]).covers(second, 0)
  expect not order_of([4, 2]).covers(second, 0)
}

test "an order keeps its best ranked applicants, up to the capacity" {
  order = order_of([4, 2, 0, 3, 1])
  expect order.answer(first_round(0), 0) == Set.of([0, 1, 2, 3])
  expect order.answer(first_round(1), 0) == Set.of([0, 1, 3])
  expect order.answer(first_round(3), 0) == Set.of([1])
  expect order.answer(first_round(each(4, 5)), 0).is_empty()
}

test "an order rejects those that it bars, even with seats free" {
  expect order_of([3, 1], [0, 2]).answer(first_round(4), 0) == Set.of([0, 2])
  expect order_of([3, 1], [0, 2]).answer(first_round(1), 0) == Set.of([0, 1, 2])
}
