// A school's standing order, and the answers that it gives.
import bitset { BitSet }
import ./district { District, PupilIndex, SchoolIndex }
import ./rounds { Rejections, Round }

// Every school in a city may list every pupil, so a pupil's id isn't kept as text.
pub data Order {
  // Its answers come from these two, which leave out anyone who can never apply to the school.
  ranks: Map<PupilIndex, Size> = Map(),  // The school's favorite has the lowest.
  barred: Set<PupilIndex> = Set(),

  // The rest of what it names, and its totals, are only needed to add to it.
  other_pupils: BitSet = BitSet.new(),
  unknown_ids: Set<Text> = Set(),  // those that are no pupil's
  ranked_count: Size = 0,
  barred_count: Size = 0,

  // Each lodging gives the school's order the next number. One that was saved before there was an
  // EXTEND has none, and lacks the four fields above.
  edition: Int? = none,
}

// Who an id is to a school, which decides where its order keeps it.
pub type Who = may_apply(PupilIndex) | other_pupil(PupilIndex) | unknown(Str)

pub fn who_is(id: Str, district: District, school: SchoolIndex) -> Who {
  pupil = district.find_pupil(id) else return :unknown(id)
  if district.pupils[pupil].ranking.has(school) { :may_apply(pupil) } else { :other_pupil(pupil) }
}

// Whether the order ranks or bars them.
pub fn Order.names(self, who: Who) -> Bool {
  match who {
    :may_apply(pupil) => @ranks.has(pupil) or @barred.has(pupil)
    :other_pupil(pupil) => @other_pupils.has(pupil)
    :unknown(id) => @unknown_ids.has(id)
  }
}

// Whether this is what that school's order is, if it has sent these ids.
pub spec fn Order.stands_for(
  self,
  ranked: [Text],
  barred: [Text],
  district: District,
  school: SchoolIndex,
) -> Bool {
  @ranked_count == ranked.size
    and @barred_count == barred.size
    and (every id in barred { not ranked.has(id) })
    and (every id: Text {
      @names(who_is(id, district, school)) == (ranked.has(id) or barred.has(id))
    })
    and every at, pupil in district.pupils {
      if pupil.ranking.has(school) {
        @ranks.get(at) == ranked.find(pupil.id) and @barred.has(at) == barred.has(pupil.id)
      }
    }
}

// Whoever the earlier order ranked keeps their position, and whoever it barred stays barred.
pub spec fn Order.only_adds_to(self, earlier: Order) -> Bool {
  every pupil: PupilIndex {
    if earlier.ranks.has(pupil) or earlier.barred.has(pupil) {
      @ranks.get(pupil) == earlier.ranks.get(pupil)
        and @barred.has(pupil) == earlier.barred.has(pupil)
    }
  }
}

pub fn Order.covers(self, round: Round, school: SchoolIndex) -> Bool {
  require school < round.applicants.size

  // It has to name held pupils as well as new ones.
  claim result == every pupil, standing in round.standings {
    if standing.school == school { @ranks.has(pupil) or @barred.has(pupil) }
  }

  round.applicants[school].all(pupil => @ranks.has(pupil) or @barred.has(pupil))
}

// Returns whom the order rejects in a round that it covers.
pub fn Order.answer(self, round: Round, school: SchoolIndex) -> Rejections {
  require school < round.applicants.size

  // It rejects only applicants, keeps only those that it ranks, and has seats for them.
  claim every pupil in result { round.applicants[school].has(pupil) }
  claim every pupil in round.applicants[school] { result.has(pupil) or @ranks.has(pupil) }
  claim round.has_room(school, result)

  // A pupil whom it ranks is rejected only if every seat is filled, and by nobody ranked lower.
  claim every pupil in result {
    if @ranks.get(pupil) is some(rank) {
      round.applicants[school].count(other => not result.has(other))
          == round.district.schools[school].capacity
        and every other in round.applicants[school] {
          if not result.has(other) { @ranks.get(other) is some(better) and better <= rank }
        }
    }
  }

  applicants = round.applicants[school]
  kept = @favorites(applicants, round.district.schools[school].capacity)
  rejected = Set.of(applicants.filter(pupil => not kept.has(pupil)))
  spec staying = applicants.filter(pupil => not rejected.has(pupil))
  prove every pupil in applicants { rejected.has(pupil) == not kept.has(pupil) }
  prove staying.size <= kept.size by { pigeonhole(staying, pupil => pupil, kept.keys()) }
  prove kept.size <= staying.size by { pigeonhole(kept.keys(), pupil => pupil, staying) }
  prove applicants.count(pupil => not rejected.has(pupil)) == kept.size
  prove round.has_room(school, rejected)
  rejected
}

// The best ranked of these pupils, up to that many.
fn Order.favorites(self, pupils: [PupilIndex], count: Size) -> Set<PupilIndex> {
  proved require pupils.all_distinct(pupil => pupil)
  claim result.size <= count
  claim every pupil in result { pupils.has(pupil) and @ranks.has(pupil) }
  claim every pupil in pupils {
    if @ranks.has(pupil) and not result.has(pupil) {
      result.size == count and every other in result { @ranks[other] <= @ranks[pupil] }
    }
  }

  var ranked = pupils.filter(pupil => @ranks.has(pupil))
  ranked.sort_by_int(pupil => @ranks[pupil])
  proof permutation_distinct(pupils.filter(pupil => @ranks.has(pupil)), ranked, pupil => pupil)
  Set.of(ranked.first_items(count))
}

// A school with no newcomers has seats for all of its applicants, so an order that ranks them all
// needn't be asked.
pub proof fn keeps_those_it_holds(order: Order, round: Round, school: SchoolIndex) {
  require school < round.applicants.size, not round.has_newcomers(school)
  require every pupil in round.applicants[school] { order.ranks.has(pupil) }
  claim order.covers(round, school)
  claim if order.answer(round, school) returns rejected { rejected.is_empty() }

  spec applicants = round.applicants[school]
  prove applicants.size <= round.district.schools[school].capacity
  if order.answer(round, school) returns rejected {
    prove every pupil in rejected {
      applicants.count(other => not rejected.has(other)) < applicants.size
    }
  }
}

// This follows an applicant from the ids that the school sent to the answer that its order gives.
pub proof fn nobody_is_rejected_unfairly(
  order: Order,
  ranked: [Text],
  barred: [Text],
  round: Round,
  school: SchoolIndex,
  pupil: PupilIndex,
) {
  require order.stands_for(ranked, barred, round.district, school), school < round.applicants.size
  require round.applicants[school].has(pupil)

  spec pupils = round.district.pupils
  spec id = pupils[pupil].id

  // An order doesn't answer for a pupil whom the school didn't name, or keep one whom it barred.
  claim if order.covers(round, school) { ranked.has(id) or barred.has(id) }
  claim if order.answer(round, school) returns rejected {
    if barred.has(id) { rejected.has(pupil) }
  }

  // Anyone else is rejected only if every seat goes to a pupil who was listed before them.
  claim if order.answer(round, school) returns rejected {
    if ranked.find(id) is some(rank) and rejected.has(pupil) {
      round.applicants[school].count(other => not rejected.has(other))
          == round.district.schools[school].capacity
        and every other in round.applicants[school] {
          if not rejected.has(other) {
            ranked.find(pupils[other].id) is some(better) and better < rank
          }
        }
    }
  }
}

// An order covers any round in which the school has named each applicant.
pub proof fn a_full_order_covers(
  order: Order,
  ranked: [Text],
  barred: [Text],
  round: Round,
  school: SchoolIndex,
) {
  require order.stands_for(ranked, barred, round.district, school), school < round.applicants.size
  require every pupil in round.applicants[school] {
    id = round.district.pupils[pupil].id
    ranked.has(id) or barred.has(id)
  }

  claim order.covers(round, school)
}

// Two orders for the same ids answer alike, however many extensions either was sent in.
pub proof fn the_same_ids_give_the_same_answers(
  a: Order,
  b: Order,
  ranked: [Text],
  barred: [Text],
  round: Round,
  school: SchoolIndex,
) {
  require school < round.applicants.size
  require a.stands_for(ranked, barred, round.district, school)
  require b.stands_for(ranked, barred, round.district, school)
  claim a.covers(round, school) == b.covers(round, school)
  claim if a.answer(round, school) returns by_a and b.answer(round, school) returns by_b {
    every pupil: PupilIndex { by_a.has(pupil) == by_b.has(pupil) }
  }

  spec applicants = round.applicants[school]
  prove every pupil in applicants { a.ranks.get(pupil) == b.ranks.get(pupil) }
  prove every x in applicants {
    every y in applicants {
      if a.ranks.has(x) and a.ranks.get(x) == a.ranks.get(y) { x == y }
    }
  }

  if a.answer(round, school) returns by_a and b.answer(round, school) returns by_b {
    prove every pupil in by_a { by_b.has(pupil) } by {
      rejected_by_both(a, b, round, school, pupil)
    }

    prove every pupil in by_b { by_a.has(pupil) } by {
      rejected_by_both(b, a, round, school, pupil)
    }
  }
}

// If `a` rejects a ranked pupil, it has filled every seat with better ones. To keep that pupil, `b`
// would have to keep those too, and has no room.
proof fn rejected_by_both(
  a: Order,
  b: Order,
  round: Round,
  school: SchoolIndex,
  pupil: PupilIndex,
) {
  require school < round.applicants.size

  spec applicants = round.applicants[school]

  require every x in applicants { a.ranks.get(x) == b.ranks.get(x) }
  require every x in applicants {
    every y in applicants {
      if a.ranks.has(x) and a.ranks.get(x) == a.ranks.get(y) { x == y }
    }
  }

  claim if a.answer(round, school) returns by_a and b.answer(round, school) returns by_b {
    if by_a.has(pupil) { by_b.has(pupil) }
  }

  if a.answer(round, school) returns by_a and b.answer(round, school) returns by_b {
    if by_a.has(pupil) and not by_b.has(pupil) {
      prove applicants.has(pupil) and b.ranks.has(pupil)
      prove a.ranks.has(pupil)
      spec kept_by_a = applicants.filter(other => not by_a.has(other))
      spec kept_by_b = applicants.filter(other => not by_b.has(other))
      prove kept_by_a.size == round.district.schools[school].capacity
      prove kept_by_b.size <= round.district.schools[school].capacity
      prove every other in applicants {
        if not by_a.has(other) { a.ranks.has(other) and a.ranks[other] < a.ranks[pupil] }
      }

      prove every other in applicants {
        if not by_a.has(other) { not by_b.has(other) }
      }

      pigeonhole(kept_by_a, other => other, kept_by_b)
      prove kept_by_b.has(pupil)
    }
  }
}
