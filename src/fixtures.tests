// A State for the tests that need no server.
import ./budget { Budget, Effort }
import ./state { Machine, OneIn, State, Study }

// Its one study, "s", has runs that cost 1, 2 and 6, and sets a candidate aside after two crashes.
// The machine "rig" works on it.
pub fn state_with(budget: Effort, promote_one_in: OneIn, candidates: Int) -> State {
  var state = State()
  state.studies.insert("s", Study {
    name: "visits",
    levels: [1, 3, 9],
    promote_one_in,
    max_crashes: 2,
    lease_seconds: 60,
    budget: Budget(budget),
  })

  state.machines.insert("rig", Machine { study: "s", name: "rig", key_hash: "hash" })
  for _ in 0..candidates { state.add_candidate("s", `{}`) }
  state
}
