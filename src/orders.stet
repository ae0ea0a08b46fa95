// A school's standing order, and the answers that it gives.
import ./district { PupilIndex, SchoolIndex }
import ./rounds { Rejections, Round }

pub data Order {
  ranks: Map<PupilIndex, Size> = Map(),  // The school's favorite has the lowest.
  barred: Set<PupilIndex> = Set(),
}

pub fn Order.covers(self, round: Round, school: SchoolIndex) -> Bool {
  require school < round.applicants.size

  // It has to name held pupils as well as new ones.
  claim result == every pupil, standing in round.standings {
    if standing.school == school { @ranks.has(pupil) or @barred.has(pupil) }
  }

  round.applicants[school].all(pupil => @ranks.has(pupil) or @barred.has(pupil))
}

// Returns whom the order rejects in a round that it covers.
pub fn Order.answer(self, round: Round, school: SchoolIndex) -> Rejections {
  require school < round.applicants.size

  applicants = round.applicants[school]
  var ranked = applicants.filter(pupil => @ranks.has(pupil))
  ranked.sort_by_int(pupil => @ranks[pupil])
  kept = Set.of(ranked.first_items(round.district.schools[school].capacity))
  Set.of(applicants.filter(pupil => not kept.has(pupil)))
}
