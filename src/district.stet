// The district's schools, as its files give them.
import csv

const max_id_size = 64

// An id is one word of the protocol, and can't be taken for a formula in a spreadsheet.
pub type Id = Text
  where is_id(it),
    "has to be 1 to 64 letters, digits, dots, dashes or underscores, and begin with a letter or digit"

fn is_id(text: Str) -> Bool {
  1 <= text.size <= max_id_size
    and (text[0].is_letter() or text[0].is_digit())
    and text.bytes.all(c => c.is_letter() or c.is_digit() or c is '.' | '-' | '_')
}

// A position in the district's list of schools.
pub type SchoolIndex = Size

pub data School { id: Id, capacity: Size }
School is csv.Csv { id as "school" }

pub type District {
  pub readonly schools: List<School> = [],
  school_ids: Map<Text, SchoolIndex> = Map(),
}
  claim every id, at in @school_ids { at < @schools.size and @schools[at].id == id }

pub type Mistake = repeated_school(Text)

pub Mistake is Shown {
  fn text(self) -> LogLine {
    match self {
      :repeated_school(id) => "the school {id} is listed twice"
    }
  }
}

pub fn District.new() -> District { District {} }

pub fn District.find_school(self, id: Str) -> SchoolIndex? { @school_ids.get(id) }

pub fn District.add_school(edit self, take school: School) {
  if @school_ids.has(school.id) { fail Mistake.repeated_school(school.id) }
  @school_ids[school.id] = @schools.size
  @schools.push(school)
}
