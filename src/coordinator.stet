// Keeps the round that's open.
import shared_state { SharedState }
import ./district { District }
import ./rounds { Round }

pub shared port Current = SharedState<Frozen<Round>>

pub fn start(take district: Frozen<District>) -> SharedState<Frozen<Round>> {
  shared_state.new(Frozen.of(Round.first(district)))
}

pub fn current_round() -> Frozen<Round> { shared_state.read(Current, round => round) }
