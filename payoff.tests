fn payoff_after(outcomes: [Outcome], memory: Memory) -> Payoff {
  var payoff = Payoff {}
  for outcome in outcomes { payoff.record(outcome, memory) }
  payoff
}

test "each outcome is counted" {
  payoff = payoff_after([:discovered, :improved, :no_better, :off_grid, :unfit, :unfit, :unfit], 99)
  expect payoff.tries == 7 and payoff.wins == 2 and payoff.off_grid == 1 and payoff.unfit == 3
  expect (payoff.recent_win_rate - 3.0 / 8.0).abs() < 1e-12
}

test "recent wins count for more than old ones" {
  wins = List.filled(20, Outcome.improved)
  misses = List.filled(20, Outcome.no_better)
  expect payoff_after(wins + misses, 5).recent_win_rate < 0.05
  expect payoff_after(misses + wins, 5).recent_win_rate > 0.95
}

test "what isn't spread evenly is shared by win rate" {
  payoffs = [Payoff { recent_win_rate: 0.375 }, Payoff { recent_win_rate: 0.125 }]
  expect chances(payoffs, 0.0) == [0.75, 0.25]
  expect chances(payoffs, 0.5) == [0.625, 0.375]
  expect chances(payoffs, 1.0) == [0.5, 0.5]
}

test "the chances are even when nothing has paid off for a long time" {
  dry = payoff_after(List.filled(5000, Outcome.no_better), each(1, 2, 3))
  expect chances([dry, dry], 0.0) == [0.5, 0.5]
}

type Records = List<List<Outcome>> where not it.is_empty()

test "a better payoff never has a lower chance, and none is starved" (
  records: Records,
  favoring: Favoring,
) {
  payoffs = records.map(outcomes => payoff_after(outcomes, favoring.memory))
  odds = chances(payoffs, favoring.exploration)
  var total = 0.0
  for i, chance in odds {
    total += chance
    expect chance >= favoring.exploration / F64(odds.size) - 1e-12
    for j, other in payoffs {
      if payoffs[i].recent_win_rate >= other.recent_win_rate { expect chance >= odds[j] }
    }
  }

  expect (total - 1.0).abs() < 1e-9
}

test "the defaults are those that the README gives" {
  expect Favoring {} == Favoring { memory: 200, exploration: 0.2 }
}
