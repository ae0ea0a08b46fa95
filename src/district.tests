// Every order of every selection of two ids.
fn arrangements(a: Str, b: Str) -> List<List<Str>> { [[], [a], [b], [a, b], [b, a]] }

// Every district that has just these schools, and up to two pupils.
fn districts_with(schools: [School]) -> List<District> {
  var empty = District.new()
  for school in schools { empty.add_school(school) }

  var districts = List<District>()
  for ids in arrangements("1", "10") {
    var so_far: List<District> = [empty]
    for id in ids {
      so_far = so_far.flat_map(district => arrangements("0", "1").map(ranking => {
        var larger = copy district
        larger.add_pupil(Id.of(id) else panic("that's an id"), ranking)
        larger
      }))
    }

    districts.append(so_far)
  }

  districts
}

// The ids are digits, so that they could run together with a capacity or a ranking.
test "no two small districts have the same fingerprint" {
  var districts = List<District>()
  for first_capacity in [0, 1, 10] {
    for second_capacity in [0, 1, 10] {
      first = School { id: "0", capacity: first_capacity }
      second = School { id: "1", capacity: second_capacity }
      districts += districts_with([first, second]) + districts_with([second, first])
    }
  }

  expect districts.size == 1_098
  expect Set.of(districts.map(district => district.fingerprint())).size == districts.size
}
