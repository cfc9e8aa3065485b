import random
import ./state { Result }

// Half of these are ties, next to each other or at the ends of the range.
fn draw_score(edit rng: random.Rng) -> score.Score {
  most = score.infinity - 1
  edges = [-most, 1 - most, -1, 0, 1, most - 1, most]
  if rng.below(2) == 0 { edges[rng.below(edges.size)] } else { rng.below(most) - rng.below(most) }
}

test "the search finds as many obstacles as a walk down the ranks" (seed: u64) {
  var rng = random.new(seed), state = State()
  for number in 1..=rng.below(40) {
    key: ResultKey = ("s", rng.below(2), draw_score(edit rng), number)
    state.results.insert(key, Result { run: "run{number}" })
    if rng.below(2) == 0 { state.bar(key) }
  }

  ranked = state.results.all().under(("s", 0)).values()
  for entrants in 1..12 {
    var others = 0, obstacles = 0
    for result in ranked {
      if others == entrants { break }
      if result.barred { obstacles += 1 } else { others += 1 }
    }

    expect count_obstacles(state, "s", 0, entrants) == obstacles
  }
}
