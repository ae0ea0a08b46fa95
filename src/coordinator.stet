// Keeps the round that's open, has the standing orders answer as far as they can, and closes each
// round that every school has confirmed. The round is only ever worked out from answers that are
// already on disk, so a restart arrives at the same one.
import shared_state { SharedState }
import tasks
import server/saved_state
import ./district { District }
import ./replay
import ./report
import ./rounds { Round }
import ./state { State, database }

const reminder_interval = 10m
const retry_interval = 1s

pub const round_changed = tasks.Notify.new()

pub shared port Current = SharedState<Frozen<Round>>

// Returns the round that the server starts in, which is the one that its saved answers lead to.
pub fn start(take district: Frozen<District>) -> Frozen<Round> {
  claim identical(result.district, district)
  claim last saved_state.Database<State>.state returned saved
    and replay.follows_from(result, saved)
    and not replay.can_close(result, saved)

  Frozen.of(replay.latest_round(district, database.state()))
}

pub fn current_round() -> Frozen<Round> { shared_state.read(Current, round => round) }

pub fn has_closed(round: Round) -> Bool { current_round().number > round.number }

// Returns when the final report is saved, or the server is stopping.
pub fn run_rounds(report_file: Path) {
  // The only round that it opens is the one that the answers on disk lead to from the current one.
  claim before open_round(opened) {
    last current_round returned current
      and last saved_state.Database<State>.state returned saved
      and last replay.catch_up(closed, used) returned next
      and identical(closed, current.value)
      and identical(used, saved.value)
      and identical(next, opened.value)
  }

  // Orders begin at the round that's open, though they may go on to answer later ones.
  claim before state.save_due_answers(answered) {
    last current_round returned current and identical(answered, current.value)
  }

  claim before report.save_report(_, reported) {
    last current_round returned current and identical(reported, current.value)
  }

  while not tasks.is_canceled() {
    round = current_round()
    if round.is_final() { return report.save_report(report_file, round) }
    next = replay.catch_up(round, database.state())
    if next.number == round.number {
      wait_for_answers(round)
      continue
    }

    for number in round.number..next.number { Log.line("round {number} is closed") }
    open_round(Frozen.of(next))
  }
}

fn open_round(round: Frozen<Round>) {
  shared_state.change(Current, (current, tx) => {
    claim identical(current, round)

    current = round
    tx.wake_all(round_changed)
  })
}

// If the answers take long, this tells the district whom to chase, and returns.
fn wait_for_answers(round: Round) {
  outcome = tasks.within(reminder_interval, () => {
    save_answers_of_orders(round)
    wait_until_answered(round)
  })

  if outcome is :whole(_) or tasks.is_canceled() { return }
  saved = database.state()
  for at, school in round.district.schools {
    if not saved.has_confirmed(round.number, at) {
      Log.line("round {round.number} is waiting for {school.id}")
    }
  }
}

// Keeps trying until they're saved. An order that's lodged after this saves its own answer.
fn save_answers_of_orders(round: Round) {
  loop {
    return state.save_due_answers(round) catch e {
      Log.line("can't save the orders' answers to round {round.number}, and will try again: {e}")
      if tasks.sleep(retry_interval) is :woke { continue }
      return
    }
  }
}

// A watch is due whenever any school confirms, so this makes a new one each time.
fn wait_until_answered(round: Round) {
  while not database.state().is_answered(round) {
    news = database.watch(saved => saved.is_answered(round)) catch e {
      panic("the answers are in memory, so they can be read: {e}")
    }

    if not news.key.wait_until(forever, () => news.is_due()) { return }
  }
}
