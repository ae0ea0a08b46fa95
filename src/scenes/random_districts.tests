// Runs random districts through the server, and compares it with its plain version.
import random
import server/scenarios {
  checkpoint, read_file, send_sigterm, set_disk_fault, start, stored_rows, wait, write_file,
}
import /src/model { Caller, Model, ModelPupil }
import ./support/client { hello, send, sign_in }
import ./support/harness {
  Folder, copy_data, expect_refusal_over_report, replace_data, with_running_server,
}
import ./support/random_players { files_of, play_to_the_end, pupil_ids, random_district }

with scenarios

test "through mistakes, stalls and power cuts, the server says just what a plain version does" (
  seed: Int,
) {
  var rng = random.new(seed)
  var model = random_district(edit rng)
  with_running_server(files_of(model), () => {
    play_to_the_end(edit rng, edit model, 80, () => {})
  })
}

test "whichever earlier data a start finds, the places in a report aren't given out again" (
  seed: Int,
) {
  var rng = random.new(seed)
  var model = random_district(edit rng)
  with_running_server(files_of(model), () => {
    var copies: List<Folder> = [[]]
    play_to_the_end(edit rng, edit model, 10, () => copies.push_unique(copy_data()))
    send_sigterm()
    finished = copy_data()
    for folder in copies {
      replace_data(folder)
      expect_refusal_over_report()
    }

    replace_data(finished)
    start([])
    expect send("late", hello("north")) == "WELCOME north\n{model.notice("north")}"
    send_sigterm()

    // With the data gone, nothing ties the files. These would make places final with no answer.
    if model.pupils.any(pupil => pupil.is_held) {
      replace_data([])
      rows = pupil_ids.first_items(rng.below(7)).map(id => "{id},\n")
      write_file("pupils.csv", "pupil,ranking\n{rows.join("")}")
      expect_refusal_over_report()
    }

    expect read_file("report.csv") == model.report()
  })
}

fn shuffled(edit rng: random.Rng, take ids: List<Text>) -> List<Text> {
  rng.shuffle(edit ids)
  ids
}

// A district with about as many pupils as seats, who each rank every school. That takes many
// rounds.
fn tight_district(edit rng: random.Rng) -> Model {
  ids = List.filled_by(2 + rng.below(12), at => "school{at}")
  capacities = Map.of(ids, id => (id, Size(1 + rng.below(3))))
  pupil_count = capacities.values().sum() + rng.below(3)
  var model = Model { capacities, pupils: [] }
  for at in 0..pupil_count {
    model.pupils.push(ModelPupil { id: "p{at}", ranking: shuffled(edit rng, ids) })
  }

  model
}

// Closes every round, and returns what has to be logged of them. That leaves out an order's
// confirmation where the school has no newcomers and rejects nobody.
fn play_by_orders(edit model: Model) -> List<Text> {
  var lines = List<Text>()
  while not model.is_final() {
    for school, kept in model.kept {
      applicants = model.applicants(school)
      rejected_count = applicants.size - kept.size
      if rejected_count == 0 and applicants.all(pupil => pupil.is_held) { continue }
      lines.push(
        "\"{school}\" confirmed round {model.round} by its order: kept {kept.size}, rejected {rejected_count}"
      )
    }

    lines.push("round {model.round} is closed")
    expect model.close_round()
  }

  lines
}

test "however many rounds orders take, the wait is short, and the log and data go by who moves" (
  seed: Int,
) {
  var rng = random.new(seed)
  var model = tight_district(edit rng)
  with_running_server(files_of(model), () => {
    since = checkpoint()
    for school in model.capacities.keys() {
      ranked = shuffled(edit rng, model.pupils.map(pupil => pupil.id))
      lines = [
        "ORDER",
        "RANK {ranked[1..].join(" ")}",
        "BAR {ranked[0]}",
        "LODGE {ranked.size - 1}",
      ]
      model.callers[school] = Caller { school }
      for line in lines { _ = model.run(school, line) }
      _ = sign_in(school)
      set_disk_fault(:slow(500ms))
      _ = send(school, "{lines.join("\n")}\n")
    }

    expected = play_by_orders(edit model)
    wait(3s)
    expect read_file("report.csv") == model.report()
    logged = since.log_lines().filter(line => line.contains("round "))
    expect logged.sorted() == expected.sorted()

    // Beyond those, there may be a few rows for each school.
    expect stored_rows().size <= expected.size + 3 * model.capacities.size + 10
  })
}
