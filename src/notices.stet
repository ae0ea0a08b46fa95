// The text that tells a school where things stand. It's sent in parts, so that a long list of
// applicants is never all in memory.
import ./district { SchoolIndex }
import ./rounds { Round }

const lines_per_part = 256

// All that a school may know of an applicant.
pub spec data Applicant { id: Text, is_held: Bool }

// All that a school may know of a round. It has no rankings, and nobody who's at another school.
pub spec data View { number: Int, is_final: Bool, capacity: Int, applicants: List<Applicant> }

pub spec fn view_of(round: Round, school: SchoolIndex) -> View {
  require school < round.applicants.size

  View {
    number: round.number,
    is_final: round.is_final(),
    capacity: round.district.schools[school].capacity,
    applicants: round.applicants[school].map(pupil => Applicant {
      id: round.district.pupils[pupil].id,
      is_held: round.standings[pupil].is_held,
    }),
  }
}

// A FINAL notice names just the pupils that the school holds, so nobody is told of two places, and
// no school of more pupils than it has seats.
pub proof fn final_notice_gives_places(round: Round, school: SchoolIndex) {
  require round.is_final(), school < round.applicants.size

  spec view = view_of(round, school)
  claim every at, pupil in round.district.pupils {
    view.applicants.any(applicant => applicant.id == pupil.id) == (round.place_of(at) == school)
  }

  claim view.applicants.size <= view.capacity
}

pub spec fn View.heading(self) -> [u8] {
  if @is_final {
    "FINAL {@applicants.size}\n".bytes
  } else {
    "ROUND {@number} {@capacity} {@applicants.size}\n".bytes
  }
}

pub spec fn Applicant.line(self, is_final: Bool) -> [u8] {
  if is_final {
    "PLACED {@id}\n".bytes
  } else if @is_held {
    "HELD {@id}\n".bytes
  } else {
    "NEW {@id}\n".bytes
  }
}

pub spec fn View.lines(self, from: Int, to: Int) -> [u8] {
  require 0 <= from <= to <= @applicants.size

  @applicants[from..to].flat_map(applicant => applicant.line(@is_final))
}

// How many applicants are in the parts up to this one. Part 0 is the heading.
pub spec fn View.listed_by(self, at: Int) -> Int {
  min(max(at, 0) * lines_per_part, @applicants.size)
}

pub spec fn View.part(self, at: Int) -> [u8] {
  if at == 0 { @heading() } else { @lines(@listed_by(at - 1), @listed_by(at)) }
}

// Together, the parts are the heading and then each applicant's line, once and in order.
pub proof fn parts_make_the_notice(view: View, last: Int) {
  require last >= 0
  claim range_list(0, last + 1).flat_map(at => view.part(at))
    == view.heading() + view.lines(0, view.listed_by(last))

  if last > 0 {
    parts_make_the_notice(view, last - 1)
    prove range_list(0, last + 1) == range_list(0, last) + [last]
    prove view.applicants[..view.listed_by(last)]
      == view.applicants[..view.listed_by(last - 1)]
        + view.applicants[view.listed_by(last - 1)..view.listed_by(last)]
  }
}

// The last part reaches the last applicant.
pub fn part_count(round: Round, school: SchoolIndex) -> Int {
  require school < round.applicants.size
  claim result >= 1
    and view_of(round, school).listed_by(result - 1) == round.applicants[school].size

  1 + round.applicants[school].size.ceil_div(lines_per_part)
}

// The caller works out `is_final` once for all the parts, since that may look at every school.
pub fn part_text(round: Round, school: SchoolIndex, is_final: Bool, at: Size) -> Text {
  require school < round.applicants.size
  proved require is_final == round.is_final()
  claim result == view_of(round, school).part(at)

  applicants = round.applicants[school]
  if at == 0 {
    if is_final { return "FINAL {applicants.size}\n" }
    return "ROUND {round.number} {round.district.schools[school].capacity} {applicants.size}\n"
  }

  spec view = view_of(round, school)
  from = min((at - 1) * lines_per_part, applicants.size)
  to = min(at * lines_per_part, applicants.size)
  var lines = ""
  for next in from..to {
    invariant lines == view.lines(from, next)

    pupil = applicants[next]
    word = if is_final { "PLACED" } else if round.standings[pupil].is_held { "HELD" } else { "NEW" }
    prove view.applicants[next].line(is_final) == "{word} {round.district.pupils[pupil].id}\n"
    lines.add("{word} {round.district.pupils[pupil].id}\n")
  }

  lines
}
