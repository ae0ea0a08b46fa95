// A school's answer, while it's still arriving. A Draft belongs to one connection and changes
// nothing else, so dropping it undoes the answer entirely.
import ./district { District, PupilIndex, SchoolIndex }
import ./refusal { Refusal, decline_refusal, keep_refusal }
import ./rounds { Rejections, Round }

pub type Draft {
  pub readonly round: Frozen<Round>,
  pub readonly school: SchoolIndex,
  pub readonly kept: Set<PupilIndex> = Set(),
  pub readonly declined: Set<PupilIndex> = Set(),  // those whom the school turns away by name
}
  claim @school < @round.applicants.size

  // An answer never exceeds the school's capacity, or names someone who didn't apply.
  claim @kept.size <= @round.district.schools[@school].capacity
  claim every pupil in @kept { @round.applicants[@school].has(pupil) }
  claim every pupil in @declined { @round.applicants[@school].has(pupil) }

  // Nobody is both kept and declined.
  claim every pupil in @declined { not @kept.has(pupil) }

// What a school says of the pupils whom a command names.
pub type Decision = keep | decline

pub fn Draft.new(take round: Frozen<Round>, school: SchoolIndex) -> Draft {
  require school < round.applicants.size
  claim identical(result.round, round) and result.school == school
  claim result.kept.is_empty() and result.declined.is_empty()

  Draft { round, school }
}

pub fn Draft.keep(edit self, pupil: PupilIndex) fails Refusal {
  // A school can keep any applicant that it hasn't named yet, as long as it has a seat left.
  claim succeeds
    == (@round.applicants[@school].has(pupil)
      and not (old @kept).has(pupil)
      and not @declined.has(pupil)
      and (old @kept).size < @round.district.schools[@school].capacity)
  claim every other: PupilIndex {
    @kept.has(other) == ((old @kept).has(other) or (succeeds and other == pupil))
  }

  claim @kept.size == (old @kept).size + if succeeds { 1 } else { 0 }
  claim identical(@round, old @round) and @school == old @school
  claim identical(@declined, old @declined)

  @check_undecided(pupil)
  if @kept.size >= @round.district.schools[@school].capacity { fail Refusal.over_capacity }
  @kept.add(pupil)
}

pub fn Draft.decline(edit self, pupil: PupilIndex) fails Refusal {
  // A school can decline any applicant that it hasn't named yet, whether or not it's full.
  claim succeeds
    == (@round.applicants[@school].has(pupil)
      and not @kept.has(pupil)
      and not (old @declined).has(pupil))
  claim every other: PupilIndex {
    @declined.has(other) == ((old @declined).has(other) or (succeeds and other == pupil))
  }

  claim @declined.size == (old @declined).size + if succeeds { 1 } else { 0 }
  claim identical(@round, old @round) and @school == old @school
  claim identical(@kept, old @kept)

  @check_undecided(pupil)
  @declined.add(pupil)
}

fn Draft.check_undecided(self, pupil: PupilIndex) fails Refusal {
  if @round.standings.get(pupil)?.school != @school { fail Refusal.not_applicant }
  if @kept.has(pupil) or @declined.has(pupil) { fail Refusal.repeated }
}

// Why a KEEP or a DECLINE of these pupils would be refused, if it would, from position `at` on.
pub spec fn Draft.refusal_to(self, decision: Decision, ids: [Text], at: Int) -> Refusal? {
  district = @round.district
  applicants = district.ids_of(@round.applicants[@school])
  kept = district.ids_of(@kept.keys())
  declined = district.ids_of(@declined.keys())
  match decision {
    :keep => keep_refusal(ids, at, applicants, kept, declined, district.schools[@school].capacity)
    :decline => decline_refusal(ids, at, applicants, kept, declined)
  }
}

// Whether `after` is `before` with just the pupils who are named added to it.
spec fn adds_just(
  after: Set<PupilIndex>,
  before: Set<PupilIndex>,
  ids: [Text],
  district: District,
) -> Bool {
  after.size == before.size + ids.size and every at, pupil in district.pupils {
    after.has(at) == (before.has(at) or ids.has(pupil.id))
  }
}

// Whether it differs from the earlier draft only by that decision about these pupils.
spec fn Draft.has_decided(self, decision: Decision, ids: [Text], earlier: Draft) -> Bool {
  identical(@round, earlier.round) and @school == earlier.school and match decision {
    :keep => adds_just(@kept, earlier.kept, ids, @round.district)
      and identical(@declined, earlier.declined)
    :decline => adds_just(@declined, earlier.declined, ids, @round.district)
      and identical(@kept, earlier.kept)
  }
}

// Keeps or declines each of these pupils in turn, and stops at the first that it can't.
pub fn Draft.decide(edit self, decision: Decision, ids: [Text]) fails Refusal {
  claim if (old self).refusal_to(decision, ids, 0) is some(reason) {
    fails reason
  } else {
    succeeds
  }

  claim if succeeds { @has_decided(decision, ids, old self) }

  // Even if it stops partway, it has changed nothing else.
  claim identical(@round, old @round) and @school == old @school
  claim if decision is :keep {
    identical(@declined, old @declined)
  } else {
    identical(@kept, old @kept)
  }

  spec district = @round.district
  for at, id in ids {
    invariant @has_decided(decision, ids[..at], old self)
    invariant (old self).refusal_to(decision, ids, 0) == (old self).refusal_to(decision, ids, at)

    found = @round.district.find_pupil(id)
    prove district.ids_of(@round.applicants[@school]).has(id)
      == (found is some(pupil) and @round.applicants[@school].has(pupil))
    prove district.ids_of((old @kept).keys()).has(id)
      == (found is some(pupil) and (old @kept).has(pupil))
    prove district.ids_of((old @declined).keys()).has(id)
      == (found is some(pupil) and (old @declined).has(pupil))
    pupil = found else fail Refusal.not_applicant
    match decision {
      :keep => @keep(pupil)
      :decline => @decline(pupil)
    }
  }
}

// Whether it leaves a seat empty without having named every applicant.
pub spec fn Draft.overlooks_someone(self) -> Bool {
  @kept.size < @round.district.schools[@school].capacity
    and any pupil in @round.applicants[@school] {
      not @kept.has(pupil) and not @declined.has(pupil)
    }
}

// Returns whom the finished answer rejects. The school says how many it meant to keep, so that a
// message it forgot to send doesn't reject anyone.
pub fn Draft.finish(self, kept_count: Int) -> Rejections fails Refusal {
  claim if kept_count != @kept.size {
    fails Refusal.wrong_count
  } else if @overlooks_someone() {
    fails Refusal.seats_free
  } else {
    succeeds
  }

  // The school rejects exactly the applicants that it didn't keep, and has seats for the rest.
  claim if succeeds {
    every pupil: PupilIndex {
      result.has(pupil) == (@round.applicants[@school].has(pupil) and not @kept.has(pupil))
    }
  }

  claim if succeeds { @round.has_room(@school, result) }

  // Each pupil that it kept fills a seat.
  claim if succeeds {
    @round.applicants[@school].count(pupil => not result.has(pupil)) >= @kept.size
  }

  if kept_count != @kept.size { fail Refusal.wrong_count }
  applicants = @round.applicants[@school]
  rejected = Set.of(applicants.filter(pupil => not @kept.has(pupil)))
  has_free_seat = @kept.size < @round.district.schools[@school].capacity
  if has_free_seat and not @declined.has_all(rejected) { fail Refusal.seats_free }
  proof pigeonhole(
    applicants.filter(pupil => not rejected.has(pupil)),
    pupil => pupil,
    @kept.keys(),
  )
  proof pigeonhole(
    @kept.keys(),
    pupil => pupil,
    applicants.filter(pupil => not rejected.has(pupil)),
  )
  rejected
}
