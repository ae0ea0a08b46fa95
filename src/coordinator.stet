// Keeps the round that's open, and closes it once every school has confirmed. The round is only
// ever worked out from answers that are already on disk, so a restart arrives at the same one.
import shared_state { SharedState }
import tasks
import ./answers { State, database }
import ./district { District }
import ./report
import ./rounds { Round }

const reminder_interval = 10m

pub const round_changed = tasks.Notify.new()

pub shared port Current = SharedState<Frozen<Round>>

// Replays the saved answers, up to the first round that lacks one.
pub fn start(take district: Frozen<District>) -> SharedState<Frozen<Round>> {
  saved = database.state()
  var round = Round.first(district)
  while next_round(round, saved) is some(next) { round = next }
  shared_state.new(Frozen.of(round))
}

pub fn current_round() -> Frozen<Round> { shared_state.read(Current, round => round) }

pub fn has_closed(round: Round) -> Bool { current_round().number > round.number }

fn next_round(round: Round, saved: State) -> Round? {
  // A round closes when every school has confirmed, and no sooner.
  claim (result is not none)
    == (not round.is_final() and every school in 0..round.district.schools.size {
      saved.has_confirmed(round.number, school)
    })

  if round.is_final() { return none }
  round.close(try saved.every_answer(round.number, round.district.schools.size))
}

// Returns when the final report is saved, or the server is stopping.
pub fn run_rounds(report_file: Path) {
  while not tasks.is_canceled() {
    round = current_round()
    if round.is_final() { return report.save_report(report_file, round) }
    next = next_round(round, database.state()) else {
      wait_for_answers(round)
      continue
    }

    Log.line("round {round.number} is closed")
    opened = Frozen.of(next)
    shared_state.change(Current, (current, tx) => {
      current = opened
      tx.wake_all(round_changed)
    })
  }
}

// If the answers take long, this tells the district whom to chase, and returns.
fn wait_for_answers(round: Round) {
  schools = round.district.schools
  news = database.watch(saved => saved.answer_count(round.number) == schools.size) catch e {
    panic("the answers are in memory, so they can be read: {e}")
  }

  if news.key.wait_until(reminder_interval, () => news.is_due()) or tasks.is_canceled() { return }
  saved = database.state()
  for at, school in schools {
    if not saved.has_confirmed(round.number, at) {
      Log.line("round {round.number} is waiting for {school.id}")
    }
  }
}
