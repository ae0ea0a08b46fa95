import bitset { BitSet }
import ./samples { district_of }

// Pupils p0 to p2 may apply to this school, and p3 never will.
fn new_draft() -> OrderDraft {
  OrderDraft.new(district_of([2, 1], [[0], [0], [1, 0], [1]]), 0)
}

test "every id counts and is kept, but only those who may apply have a rank or a bar" {
  var draft = new_draft()
  draft.add(:rank, ["p2", "nobody"])
  draft.add(:bar, ["p1", "stranger"])
  draft.add(:rank, ["p3", "p0"])
  expect draft.order == Order {
    ranks: Map.of_pairs([(2, 0), (0, 3)]),
    barred: Set.of([1]),
    other_pupils: BitSet.of([3]),
    unknown_ids: Set.of(["nobody", "stranger"]),
    ranked_count: 4,
    barred_count: 2,
  }

  draft.check_count(4)
  expect draft.check_count(each(2, 3, 5, 6)) fails :wrong_count
}

test "an id can't be named twice, whoever's it is" {
  ids: List<Text> = [each("p0", "p3", "nobody")]
  var draft = new_draft()
  draft.add(each(Listing.all), ids)
  expect draft.add(:rank, ids) fails :repeated
  expect draft.add(:bar, ids) fails :repeated
}

test "an order names 100,000 ids at most, and each is checked in turn, for a repeat first" {
  var draft = new_draft()
  draft.add(:rank, List.filled_by(99_998, at => "id{at}"))
  draft.add(:bar, ["p0"])
  expect draft.add(:rank, ["p3", each("p1", "nobody"), "p0"]) fails :too_many
  expect draft.order.ranked_count == 99_999
  expect draft.add(:bar, ["p0", "p1"]) fails :repeated
}

fn as_lodged(draft: OrderDraft, edition: Int? = 1) -> Frozen<Order> {
  Frozen.of(Order { ..draft.order, edition })
}

fn extension_of(draft: OrderDraft) -> OrderDraft {
  OrderDraft.extend(draft.district, 0, as_lodged(draft)) catch e { panic("{e}") }
}

test "an extension ends as the order would have, had it been sent whole" {
  ids: List<Text> = ["p2", "nobody", "p3", "p0", "stranger", "p1"]
  split = each(0..=6)
  barred_at = each(0..6)
  var whole = new_draft(), extended = new_draft()
  for at, id in ids {
    if at == split { extended = extension_of(extended) }
    listing: Listing = if at == barred_at { :bar } else { :rank }
    whole.add(listing, [id])
    extended.add(listing, [id])
  }

  expect as_lodged(extended) == as_lodged(whole)
}

test "an extension can't name an id of the old part, whoever's it is" {
  ids: List<Text> = [each("p0", "p3", "nobody")]
  var draft = new_draft()
  draft.add(each(Listing.all), ids)
  draft = extension_of(draft)
  expect draft.add(:rank, ids) fails :repeated
  expect draft.add(:bar, ids) fails :repeated
}

test "the old part counts toward the 100,000" {
  var draft = new_draft()
  draft.add(:rank, List.filled_by(99_998, at => "id{at}"))
  draft.add(:bar, ["p3"])
  draft = extension_of(draft)
  draft.add(:rank, ["p0"])
  expect draft.add(:bar, ["p1"]) fails :too_many
}

test "only an order with an edition can be extended" {
  draft = new_draft()
  lodged = each(none, some(as_lodged(draft, none)))
  expect OrderDraft.extend(draft.district, 0, lodged) fails :cannot_extend
}

test "an extension may replace only the edition that it began from, and a whole order any" {
  whole = new_draft()
  expect extension_of(whole).may_replace(as_lodged(whole, 1))
  expect not extension_of(whole).may_replace(as_lodged(whole, 2))
  expect whole.may_replace(each(none, some(as_lodged(whole, none)), some(as_lodged(whole, 2))))
}
