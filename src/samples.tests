// Districts for other tests.
import ./district { District, Id, School, SchoolIndex }

fn id(text: Str) -> Id { Id.of(text) else panic("that's an id") }

// The schools are s0, s1 and so on, and the pupils are p0, p1 and so on.
pub fn district_of(capacities: [Size], rankings: [List<SchoolIndex>]) -> Frozen<District> {
  var district = District.new()
  {
    for at, capacity in capacities { district.add_school(School { id: id("s{at}"), capacity }) }
    for at, ranking in rankings {
      choices = ranking.map(school => "s{school}")
      district.add_pupil(id("p{at}"), choices.map(choice => choice[..]))
    }
  } catch e {
    panic("{e}")
  }

  Frozen.of(district)
}
