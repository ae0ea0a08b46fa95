// A school's answer, while it's still arriving. A Draft belongs to one connection and changes
// nothing else, so dropping it undoes the answer entirely.
import ./district { PupilIndex, SchoolIndex }
import ./refusal { Refusal, decline_refusal, keep_refusal }
import ./rounds { Rejections, Round }

pub type Draft {
  pub readonly round: Frozen<Round>,
  pub readonly school: SchoolIndex,
  pub readonly kept: Set<PupilIndex> = Set(),
  pub readonly declined: Set<PupilIndex> = Set(),  // those whom the school turns away by name
}
  claim @school < @round.applicants.size

  // An answer never exceeds the school's capacity, or names someone who didn't apply.
  claim @kept.size <= @round.district.schools[@school].capacity
  claim every pupil in @kept { @round.applicants[@school].has(pupil) }
  claim every pupil in @declined { @round.applicants[@school].has(pupil) }

  // Nobody is both kept and declined.
  claim every pupil in @declined { not @kept.has(pupil) }

pub fn Draft.new(take round: Frozen<Round>, school: SchoolIndex) -> Draft {
  require school < round.applicants.size
  claim identical(result.round, round) and result.school == school
  claim result.kept.is_empty() and result.declined.is_empty()

  Draft { round, school }
}

pub fn Draft.keep(edit self, pupil: PupilIndex) fails Refusal {
  // A school can keep any applicant that it hasn't named yet, as long as it has a seat left.
  claim succeeds
    == (@round.applicants[@school].has(pupil)
      and not (old @kept).has(pupil)
      and not @declined.has(pupil)
      and (old @kept).size < @round.district.schools[@school].capacity)
  claim every other: PupilIndex {
    @kept.has(other) == ((old @kept).has(other) or (succeeds and other == pupil))
  }

  claim @kept.size == (old @kept).size + if succeeds { 1 } else { 0 }
  claim identical(@round, old @round) and @school == old @school
  claim identical(@declined, old @declined)

  @check_undecided(pupil)
  if @kept.size >= @round.district.schools[@school].capacity { fail Refusal.over_capacity }
  @kept.add(pupil)
}

pub fn Draft.decline(edit self, pupil: PupilIndex) fails Refusal {
  // A school can decline any applicant that it hasn't named yet, whether or not it's full.
  claim succeeds
    == (@round.applicants[@school].has(pupil)
      and not @kept.has(pupil)
      and not (old @declined).has(pupil))
  claim every other: PupilIndex {
    @declined.has(other) == ((old @declined).has(other) or (succeeds and other == pupil))
  }

  claim @declined.size == (old @declined).size + if succeeds { 1 } else { 0 }
  claim identical(@round, old @round) and @school == old @school
  claim identical(@kept, old @kept)

  @check_undecided(pupil)
  @declined.add(pupil)
}

fn Draft.check_undecided(self, pupil: PupilIndex) fails Refusal {
  if @round.standings.get(pupil)?.school != @school { fail Refusal.not_applicant }
  if @kept.has(pupil) or @declined.has(pupil) { fail Refusal.repeated }
}

// Why a KEEP of these pupils would be refused, if it would.
pub spec fn Draft.refusal_to_keep(self, ids: [Text]) -> Refusal? {
  district = @round.district
  applicants = district.ids_of(@round.applicants[@school])
  keep_refusal(
    ids,
    0,
    applicants,
    district.ids_of(@kept.keys()),
    district.ids_of(@declined.keys()),
    district.schools[@school].capacity,
  )
}

// Keeps each of these pupils in turn, and stops at the first that it can't.
pub fn Draft.keep_named(edit self, ids: [Text]) fails Refusal {
  claim if (old self).refusal_to_keep(ids) is some(reason) { fails reason } else { succeeds }

  // It adds just the pupils who are named.
  claim if succeeds {
    @kept.size == (old @kept).size + ids.size and every at, pupil in @round.district.pupils {
      @kept.has(at) == ((old @kept).has(at) or ids.has(pupil.id))
    }
  }

  claim identical(@round, old @round) and @school == old @school
  claim identical(@declined, old @declined)

  spec applicants = @round.district.ids_of(@round.applicants[@school])
  spec kept = @round.district.ids_of(@kept.keys())
  spec declined = @round.district.ids_of(@declined.keys())
  spec capacity = @round.district.schools[@school].capacity
  for at, id in ids {
    invariant identical(@round, old @round) and @school == old @school
    invariant identical(@declined, old @declined)
    invariant @kept.size == (old @kept).size + at
    invariant every other, pupil in @round.district.pupils {
      @kept.has(other) == ((old @kept).has(other) or ids[..at].has(pupil.id))
    }

    invariant (old self).refusal_to_keep(ids)
      == keep_refusal(ids, at, applicants, kept, declined, capacity)

    prove applicants.has(id)
      == (@round.district.find_pupil(id) is some(pupil) and @round.applicants[@school].has(pupil))
    prove kept.has(id) == (@round.district.find_pupil(id) is some(pupil) and (old @kept).has(pupil))
    prove declined.has(id)
      == (@round.district.find_pupil(id) is some(pupil) and @declined.has(pupil))
    @keep(@round.district.find_pupil(id) else fail Refusal.not_applicant)
  }
}

// Why a DECLINE of these pupils would be refused, if it would.
pub spec fn Draft.refusal_to_decline(self, ids: [Text]) -> Refusal? {
  district = @round.district
  applicants = district.ids_of(@round.applicants[@school])
  decline_refusal(
    ids,
    0,
    applicants,
    district.ids_of(@kept.keys()),
    district.ids_of(@declined.keys()),
  )
}

// Declines each of these pupils in turn, and stops at the first that it can't.
pub fn Draft.decline_named(edit self, ids: [Text]) fails Refusal {
  claim if (old self).refusal_to_decline(ids) is some(reason) { fails reason } else { succeeds }

  // It adds just the pupils who are named.
  claim if succeeds {
    @declined.size == (old @declined).size + ids.size
      and every at, pupil in @round.district.pupils {
        @declined.has(at) == ((old @declined).has(at) or ids.has(pupil.id))
      }
  }

  claim identical(@round, old @round) and @school == old @school
  claim identical(@kept, old @kept)

  spec applicants = @round.district.ids_of(@round.applicants[@school])
  spec kept = @round.district.ids_of(@kept.keys())
  spec declined = @round.district.ids_of(@declined.keys())
  for at, id in ids {
    invariant identical(@round, old @round) and @school == old @school
    invariant identical(@kept, old @kept)
    invariant @declined.size == (old @declined).size + at
    invariant every other, pupil in @round.district.pupils {
      @declined.has(other) == ((old @declined).has(other) or ids[..at].has(pupil.id))
    }

    invariant (old self).refusal_to_decline(ids)
      == decline_refusal(ids, at, applicants, kept, declined)

    prove applicants.has(id)
      == (@round.district.find_pupil(id) is some(pupil) and @round.applicants[@school].has(pupil))
    prove kept.has(id) == (@round.district.find_pupil(id) is some(pupil) and @kept.has(pupil))
    prove declined.has(id)
      == (@round.district.find_pupil(id) is some(pupil) and (old @declined).has(pupil))
    @decline(@round.district.find_pupil(id) else fail Refusal.not_applicant)
  }
}

// Whether it leaves a seat empty without having named every applicant.
pub spec fn Draft.overlooks_someone(self) -> Bool {
  @kept.size < @round.district.schools[@school].capacity
    and any pupil in @round.applicants[@school] {
      not @kept.has(pupil) and not @declined.has(pupil)
    }
}

// Returns whom the finished answer rejects. The school says how many it meant to keep, so that a
// message it forgot to send doesn't reject anyone.
pub fn Draft.finish(self, kept_count: Int) -> Rejections fails Refusal {
  claim if kept_count != @kept.size {
    fails Refusal.wrong_count
  } else if @overlooks_someone() {
    fails Refusal.seats_free
  } else {
    succeeds
  }

  // The school rejects exactly the applicants that it didn't keep, and has seats for the rest.
  claim if succeeds {
    every pupil: PupilIndex {
      result.has(pupil) == (@round.applicants[@school].has(pupil) and not @kept.has(pupil))
    }
  }

  claim if succeeds { @round.has_room(@school, result) }

  // Each pupil that it kept fills a seat.
  claim if succeeds {
    @round.applicants[@school].count(pupil => not result.has(pupil)) >= @kept.size
  }

  if kept_count != @kept.size { fail Refusal.wrong_count }
  applicants = @round.applicants[@school]
  rejected = Set.of(applicants.filter(pupil => not @kept.has(pupil)))
  has_free_seat = @kept.size < @round.district.schools[@school].capacity
  if has_free_seat and not @declined.has_all(rejected) { fail Refusal.seats_free }
  proof pigeonhole(
    applicants.filter(pupil => not rejected.has(pupil)),
    pupil => pupil,
    @kept.keys(),
  )
  proof pigeonhole(
    @kept.keys(),
    pupil => pupil,
    applicants.filter(pupil => not rejected.has(pupil)),
  )
  rejected
}
