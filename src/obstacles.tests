import random
import ./state { Place, Promotion, Result }

// Half of these are ties, next to each other or at the ends of the range.
fn draw_score(edit rng: random.Rng) -> score.Score {
  most = score.infinity - 1
  edges = [-most, 1 - most, -1, 0, 1, most - 1, most]
  if rng.below(2) == 0 { edges[rng.below(edges.size)] } else { rng.below(most) - rng.below(most) }
}

test "the search finds as many obstacles as a walk down the ranks" (seed: u64) {
  var rng = random.new(seed), state = State()
  for number in 1..=rng.below(40) {
    kind = rng.below(3)
    promotion = Promotion { place: Place { rank: 1, out_of: 2 }, at: Moment.epoch() }
    state.results.insert(("s", rng.below(2), draw_score(edit rng), number), Result {
      run: "run{number}",
      promotion: if kind == 0 { promotion } else { none },
      barred: kind == 1,
    })
  }

  ranked = state.results.all().under(("s", 0)).values()
  for entrants in 0..12 {
    var promoted = ranked.count(result => result.promotion is not none), obstacles = 0
    for result in ranked {
      if promoted >= entrants { break }
      if result.barred { obstacles += 1 } else if result.promotion is none { promoted += 1 }
    }

    expect count_obstacles(state, "s", 0, entrants) == obstacles
  }
}
