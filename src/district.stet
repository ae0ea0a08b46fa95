// The district's schools and pupils, as its files give them.
import codec
import csv
import sha256

const max_id_size = 64

// An id is one word of the protocol, and can't be taken for a formula in a spreadsheet.
pub type Id = Text
  where is_id(it),
    "has to be 1 to 64 letters, digits, dots, dashes or underscores, and begin with a letter or digit"

pub fn is_id(text: Str) -> Bool {
  1 <= text.size <= max_id_size
    and (text[0].is_letter() or text[0].is_digit())
    and text.bytes.all(c => c.is_letter() or c.is_digit() or c is '.' | '-' | '_')
}

// Positions in the district's lists of schools and pupils.
pub type SchoolIndex = Size
pub type PupilIndex = Size

pub data School { id: Id, capacity: Size }
School is csv.Csv { id as "school" }

// A ranking begins with the pupil's favorite school, and may leave schools out.
pub data Pupil { id: Id, ranking: List<SchoolIndex> }

pub type District {
  pub readonly schools: List<School> = [],
  pub readonly pupils: List<Pupil> = [],
  school_ids: Map<Text, SchoolIndex> = Map(),
  pupil_ids: Map<Text, PupilIndex> = Map(),
}
  claim every id, at in @school_ids { at < @schools.size and @schools[at].id == id }
  claim every id, at in @pupil_ids { at < @pupils.size and @pupils[at].id == id }

  // Nobody is listed twice, which would let them hold a place for each listing.
  claim every at, pupil in @pupils { @pupil_ids.get(pupil.id) == at }

  // Nor is a school, which would let it sign in for only one of its listings.
  claim every at, school in @schools { @school_ids.get(school.id) == at }

  // A ranking names only the district's schools, and none of them twice.
  claim every pupil in @pupils {
    every school in pupil.ranking { school < @schools.size }
  }

  claim every pupil in @pupils { pupil.ranking.all_distinct(school => school) }

pub type Mistake =
  | repeated_school(Text)
  | repeated_pupil(Text)
  | unknown_choice(pupil: Text, school: Text)
  | repeated_choice(pupil: Text, school: Text)

pub Mistake is Shown {
  fn text(self) -> LogLine {
    match self {
      :repeated_school(id) => "the school {id} is listed twice"
      :repeated_pupil(id) => "the pupil {id} is listed twice"
      :unknown_choice(pupil, school) => "{pupil} ranks {school}, which isn't a school"
      :repeated_choice(pupil, school) => "{pupil} ranks {school} twice"
    }
  }
}

pub fn District.new() -> District { District {} }

pub fn District.find_school(self, id: Str) -> SchoolIndex? {
  claim if result is some(at) { at < @schools.size }
  claim every at, school in @schools { (result == at) == (school.id == id) }

  @school_ids.get(id)
}

pub fn District.find_pupil(self, id: Str) -> PupilIndex? {
  claim if result is some(at) { at < @pupils.size }
  claim every at, pupil in @pupils { (result == at) == (pupil.id == id) }

  @pupil_ids.get(id)
}

pub spec fn District.ids_of(self, pupils: [PupilIndex]) -> [Text] {
  pupils.map(pupil => @pupils.get(pupil)?.id else "")
}

pub fn District.add_school(edit self, take school: School) {
  claim succeeds == every other in old @schools { other.id != school.id }
  claim @schools == if succeeds { old @schools + [school] } else { old @schools }
  claim @pupils == old @pupils

  if @school_ids.has(school.id) { fail Mistake.repeated_school(school.id) }
  @school_ids[school.id] = @schools.size
  @schools.push(school)
}

// `choices` has the ids of schools that were added earlier, with the favorite first.
pub fn District.add_pupil(edit self, take id: Id, choices: [Str]) {
  // Any new pupil is added, unless their ranking repeats a school or names an unknown one.
  claim succeeds
    == ((every other in old @pupils { other.id != id })
      and choices.all_distinct(choice => choice)
      and every choice in choices { (old self).find_school(choice) is not none })

  // Their ranking is kept whole and in order, and nothing else changes.
  claim if succeeds {
    @pupils.last() is some(added)
      and @pupils == old @pupils + [added]
      and added.id == id
      and added.ranking.size == choices.size
      and every rank, school in added.ranking { @schools[school].id == choices[rank] }
  } else {
    @pupils == old @pupils
  }

  claim @schools == old @schools

  if @pupil_ids.has(id) { fail Mistake.repeated_pupil(id) }

  var ranking = List<SchoolIndex>()
  for choice in choices {
    school = @find_school(choice) else fail Mistake.unknown_choice(id, choice)
    if ranking.has(school) { fail Mistake.repeated_choice(id, choice) }
    ranking.push(school)
  }

  @pupil_ids[id] = @pupils.size
  @pupils.push(Pupil { id, ranking })
}

// Two districts have the same fingerprint if they list the same things in the same order.
pub fn District.fingerprint(self) -> Text {
  var hash = sha256.Sha256.new()
  for school in @schools { hash.add("school {school.id} {school.capacity}\n") }
  for pupil in @pupils {
    hash.add("pupil {pupil.id}")
    for school in pupil.ranking { hash.add(" {school}") }
    hash.add("\n")
  }

  codec.hex(hash.digest())
}
