import bitset { BitSet }
import ./samples { district_of }

// Pupils p0 to p2 may apply to this school, and p3 never will.
fn new_draft() -> OrderDraft {
  OrderDraft.new(district_of([2, 1], [[0], [0], [1, 0], [1]]), 0)
}

test "every id counts and is kept, but only those who may apply have a rank or a bar" {
  var draft = new_draft()
  draft.rank_named(["p2", "nobody"])
  draft.bar_named(["p1", "stranger"])
  draft.rank_named(["p3", "p0"])
  expect draft.order == Order {
    ranks: Map.of_pairs([(2, 0), (0, 3)]),
    barred: Set.of([1]),
    other_pupils: BitSet.of([3]),
    unknown_ids: Set.of(["nobody", "stranger"]),
    ranked_count: 4,
    barred_count: 2,
  }

  draft.check_count(4)
  expect draft.check_count(each(2, 3, 5, 6)) fails :wrong_count
}

test "an id can't be named twice, whoever's it is" {
  ids: List<Text> = [each("p0", "p3", "nobody")]
  var draft = new_draft()
  if each(true, false) { draft.rank_named(ids) } else { draft.bar_named(ids) }
  expect draft.rank_named(ids) fails :repeated
  expect draft.bar_named(ids) fails :repeated
}

test "an order names 100,000 ids at most, and each is checked in turn, for a repeat first" {
  var draft = new_draft()
  draft.rank_named(List.filled_by(99_998, at => "id{at}"))
  draft.bar_named(["p0"])
  expect draft.rank_named(["p3", each("p1", "nobody"), "p0"]) fails :too_many
  expect draft.order.ranked_count == 99_999
  expect draft.bar_named(["p0", "p1"]) fails :repeated
}
