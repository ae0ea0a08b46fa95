import random
import ./samples { district_of }

fn rejecting(answers: [List<PupilIndex>]) -> List<Rejections> {
  answers.map(pupils => Set.of(pupils))
}

test "a held pupil can be displaced, and then goes on down their ranking" {
  first = Round.first(district_of([1, 1], [[0, 1], [0, 1], [1, 0]]))
  expect first.applicants == [[0, 1], [2]]

  second = first.close(rejecting([[1], []]))
  expect second.applicants == [[0], [1, 2]]

  third = second.close(rejecting([[], [2]]))
  expect third.applicants == [[0, 2], [1]]

  fourth = third.close(rejecting([[0], []]))
  expect fourth.applicants == [[2], [0, 1]]
  expect not fourth.is_final()

  last = fourth.close(rejecting([[], [1]]))
  expect last.is_final()
  expect last.standings.map(standing => standing.school) == [1, none, 0]
}

test "with no applications, the first round is final" {
  expect Round.first(district_of([], [])).is_final()
  expect Round.first(district_of([3], [[], []])).is_final()
}

test "a rejection counts only at the school that the pupil is before" {
  next = Round.first(district_of([1, 1], [[0, 1]])).close(rejecting([[], [0]]))
  expect next.standings == [Standing { rank: 0, school: 0, is_held: true }]
}

// A district, and each school's favorites in order. A school never takes a pupil that it leaves
// out.
data Market {
  capacities: List<Size>,
  rankings: List<List<SchoolIndex>>,
  favorites: List<List<PupilIndex>>,
}

// Returns most of the numbers below `count`, in a random order.
fn random_order(edit rng: random.Rng, count: Size) -> List<Size> {
  var order = List<Size>()
  for number in 0..count {
    if rng.below(6) > 0 { order.push(number) }
  }

  rng.shuffle(edit order)
  order
}

fn random_market(seed: Int) -> Market {
  var rng = random.new(seed)
  school_count = 1 + rng.below(5)
  pupil_count = rng.below(20)
  Market {
    capacities: List.filled_by(school_count, _ => rng.below(5)),
    rankings: List.filled_by(pupil_count, _ => random_order(edit rng, school_count)),
    favorites: List.filled_by(school_count, _ => random_order(edit rng, pupil_count)),
  }
}

fn Market.kept_from(self, school: SchoolIndex, pupils: [PupilIndex]) -> List<PupilIndex> {
  copy @favorites[school].filter(pupil => pupils.has(pupil)).first_items(@capacities[school])
}

// The textbook's other form of the algorithm, which has no rounds. Pupils apply one at a time, and
// it's known to give the same places.
fn Market.places_one_at_a_time(self) -> List<List<PupilIndex>> {
  var held = @capacities.map(_ => List<PupilIndex>()), untried = copy @rankings
  var waiting: List<PupilIndex> = List.filled_by(@rankings.size, pupil => pupil)
  while waiting.pop() is some(pupil) {
    if untried[pupil].is_empty() { continue }
    school = untried[pupil].remove(0)
    considered = held[school] + [pupil]
    held[school] = @kept_from(school, considered)
    waiting.extend(considered.filter(other => not held[school].has(other)))
  }

  held.map(pupils => pupils.sorted())
}

test "rounds give the same places as applying one at a time" (seed: Int) {
  market = random_market(seed)
  var round = Round.first(district_of(market.capacities, market.rankings))
  while not round.is_final() {
    answers = List.filled_by(market.capacities.size, school => {
      kept = market.kept_from(school, round.applicants[school])
      Set.of(round.applicants[school].filter(pupil => not kept.has(pupil)))
    })

    round = round.close(answers)
  }

  expect round.applicants == market.places_one_at_a_time()
}
