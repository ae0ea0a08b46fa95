// Schools that play at random against both the server and its plain version, in src/model.tests.
import random
import server/scenarios { close, power_loss, read_file, start, wait }
import /src/model { Caller, Model, ModelOrder, ModelPupil }
import ./client { expect_bye, hello, receive, send }
import ./harness { Files }

const school_ids: List<Text> = ["north", "south", "east"]
pub const pupil_ids: List<Text> = ["flo", "ann", "ed", "bo", "di", "cy"]

pub fn random_district(edit rng: random.Rng) -> Model {
  capacities = Map.of(school_ids, id => (id, Size(rng.below(4))))
  var model = Model { capacities, pupils: [] }
  for at, id in pupil_ids {
    var ranking = copy school_ids
    rng.shuffle(edit ranking)
    if at > 0 { ranking.truncate(rng.below(4)) }  // So there's always a round to play.
    model.pupils.push(ModelPupil { id, ranking })
  }

  model
}

pub fn files_of(model: Model) -> Files {
  school_rows = model.capacities.map((id, capacity) => "{id},{capacity}\n")
  pupil_rows = model.pupils.map(pupil => "{pupil.id},{pupil.ranking.join(" ")}\n")
  token_rows = model.capacities.map((id, _) => "{id} 0 {id}-secret-0123456789\n")
  Files {
    schools: "school,capacity\n{school_rows.join("")}",
    pupils: "pupil,ranking\n{pupil_rows.join("")}",
    tokens: token_rows.join(""),
  }
}

// The lines of an answer that the school could give in the open round. It may forget to decline
// someone.
fn random_answer(edit rng: random.Rng, model: Model, school: Str) -> List<Text> {
  var kept = model.applicants(school).map(pupil => pupil.id)
  rng.shuffle(edit kept)
  var declined = kept.split_off(min(kept.size, min(model.capacities[school], rng.below(5))))
  if rng.below(2) == 0 { declined.truncate(rng.below(declined.size + 1)) }
  var lines = kept.chunks(1 + rng.below(2)).map(ids => "KEEP {ids.join(" ")}")
  lines += declined.chunks(1 + rng.below(2)).map(ids => "DECLINE {ids.join(" ")}")
  rng.shuffle(edit lines)
  ["BEGIN {model.round}"] + lines + ["CONFIRM {kept.size}"]
}

// The lines of an order, or of an extension of the school's. It may leave pupils out, and name
// someone who isn't one.
fn random_order(edit rng: random.Rng, model: Model, school: Str) -> List<Text> {
  extends = rng.below(if model.orders.has(school) { 2 } else { 10 }) == 0
  base = if extends and model.orders.get(school) is some(lodged) { lodged } else { ModelOrder {} }
  var ranked = (pupil_ids + ["nobody"]).filter(id => not base.names(id))
  rng.shuffle(edit ranked)
  if rng.below(2) == 0 and not ranked.is_empty() { ranked.truncate(rng.below(ranked.size)) }
  barred = ranked.split_off(ranked.size - min(ranked.size, rng.below(3)))
  var lines = ranked.chunks(2 + rng.below(3)).map(ids => "RANK {ids.join(" ")}")
  if not barred.is_empty() {
    lines.insert(rng.below(lines.size + 1), "BAR {barred.join(" ")}")
  }

  first: Text = if extends { "EXTEND" } else { "ORDER" }
  [first] + lines + ["LODGE {base.ranked.size + ranked.size}"]
}

fn stray_command(edit rng: random.Rng, model: Model) -> Text {
  pupil = pupil_ids.get(rng.below(pupil_ids.size + 1)) else "nobody"
  match rng.below(11) {
    0 => "BEGIN {model.round - 1 + rng.below(3)}"
    1 => "CONFIRM {rng.below(3)}"
    2 | 3 => "KEEP {pupil}"
    4 | 5 => "DECLINE {pupil}"
    6 => "ORDER"
    7 => "RANK {pupil}"
    8 => "BAR {pupil}"
    9 => "EXTEND"
    else => "LODGE {rng.below(3)}"
  }
}

// Sends each line to the server and the model, signing in first if need be. Every connection has to
// hear the same from both.
fn send_to_both(edit model: Model, connection: Str, school: Str, lines: [Text]) {
  if not model.callers.has(connection) {
    model.callers[connection] = Caller { school }
    expect send(connection, hello(school)) == "WELCOME {school}\n{model.notice(school)}"
  }

  for line in lines {
    if model.is_final() { return }
    reply = model.run(connection, line)
    var due = Map<Text, List<Text>>()  // each connection's notices
    due[connection] = if reply.starts_with("LODGED") { [model.notice(school)] } else { [] }
    while model.close_round() {
      for name, caller in model.callers {
        due.get_or_insert(name, []).push(model.notice(caller.school))
      }
    }

    heard = send(connection, "{line}\n")
    expect heard.starts_with("{reply}\n")
    for name, notices in due {
      expect_notices(
        if name == connection { heard.trim_prefix("{reply}\n") } else { receive(name) },
        notices,
      )
    }
  }
}

// A school may miss the WAITING of a round that has already closed, and nothing else.
fn expect_notices(heard: Str, notices: [Text]) {
  var rest = heard
  for at, notice in notices {
    may_miss = at < notices.size - 1 and notice.starts_with("WAITING")
    expect may_miss or rest.starts_with(notice)
    rest = rest.trim_prefix(notice)
  }

  expect rest == ""
}

fn hang_up(edit model: Model, connection: Str) {
  if model.callers.swap_remove(connection) is not none { close(connection) }
}

fn take_random_step(edit rng: random.Rng, edit model: Model, order_percent: Int) {
  school = school_ids[rng.below(school_ids.size)]
  connection = "{school} {rng.below(2)}"
  is_order = rng.below(100) < order_percent
  var lines = if is_order {
    random_order(edit rng, model, school)
  } else {
    random_answer(edit rng, model, school)
  }

  match rng.below(20) {
    0 => {
      power_loss()
      for name in model.callers.keys() { hang_up(edit model, name) }
      return start([])
    }
    1 => {
      wait(61s)
      for name, caller in copy model.callers {
        if caller.unfinished is none and caller.ordering is none { continue }
        expect_bye(name, "timeout")
        hang_up(edit model, name)
      }

      return
    }
    2 | 3 => return hang_up(edit model, connection)
    4..=7 => lines.truncate(lines.size - 1)
    8..=11 => lines = [stray_command(edit rng, model)]
    12..=15 => lines.insert(1 + rng.below(lines.size - 1), stray_command(edit rng, model))
    16 | 17 if is_order => {
      // Another of the school's connections lodges an order partway through this one.
      rest = lines.split_off(1 + rng.below(lines.size - 1))
      send_to_both(edit model, connection, school, lines)
      if model.is_final() { return }
      send_to_both(edit model, "{school} 2", school, random_order(edit rng, model, school))
      lines = rest
    }
    else => {}
  }

  send_to_both(edit model, connection, school, lines)
}

// Takes random steps, and then has the schools finish by hand. Calls `between` before each step.
pub fn play_to_the_end(edit rng: random.Rng, edit model: Model, step_count: Int, between: fn()) {
  order_percent = [0, 25, 70][rng.below(3)]
  for _ in 0..step_count {
    if model.is_final() { break }
    between()
    take_random_step(edit rng, edit model, order_percent)
  }

  // No round's closing ends these, so they could time out at any point in what follows.
  for name, caller in copy model.callers {
    if caller.ordering is not none { hang_up(edit model, name) }
  }

  while not model.is_final() {
    between()
    school = school_ids.first_where(id => not model.kept.has(id)) else panic("the round is open")
    send_to_both(edit model, school, school, random_answer(edit rng, model, school))
  }

  wait(1s)
  expect read_file("report.csv") == model.report()
}
