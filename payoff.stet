// Tracks how well each variation has been paying off, and picks the next one to try.

must only panic explicitly

import random { Rng }

import ./gallery { Outcome }

pub type Share = F64 where 0.0 <= it <= 1.0
pub type Memory = Int where it >= 1

pub data Favoring {
  // A variation is judged by about this many of its latest tries, or by all of a larger batch.
  memory: Memory = 200,

  // This share of the tries is spread evenly, so that a variation that starts to pay off late is
  // still noticed. At 1, no variation is favored.
  exploration: Share = 0.2,
}

// What has become of one variation's children.
pub data Payoff {
  tries: Int = 0,
  wins: Int = 0,
  off_grid: Int = 0,
  unfit: Int = 0,

  // The share of its recent tries that won a cell. It starts as if one try had been made and had
  // won, so that a first miss doesn't write the variation off.
  recent_win_rate: Share = 1.0,
} where tries >= 0

internal fn Payoff.record(edit self, outcome: Outcome, memory: Memory) {
  claim @tries == old @tries + 1
  claim @wins == old @wins + one_if(outcome is :discovered | :improved)
  claim @off_grid == old @off_grid + one_if(outcome is :off_grid)
  claim @unfit == old @unfit + one_if(outcome is :unfit)

  // A win never counts against a variation, and a miss never counts for it.
  claim if outcome is :discovered | :improved {
    @recent_win_rate >= old @recent_win_rate
  } else {
    @recent_win_rate <= old @recent_win_rate
  }

  // Once the memory is full, each try counts for one part in `memory` of the rate.
  claim if @tries >= memory {
    moved = (F64(one_if(outcome is :discovered | :improved)) - old @recent_win_rate) / F64(memory)
    (@recent_win_rate - old @recent_win_rate - moved).abs() <= 1e-12
  }

  @tries += 1
  match outcome {
    :discovered | :improved => @wins += 1
    :off_grid => @off_grid += 1
    :unfit => @unfit += 1
    :no_better => {}
  }

  // This is a plain mean until the memory is full, and after that older tries fade.
  reward = if outcome.is_win { 1.0 } else { 0.0 }
  rate = @recent_win_rate + (reward - @recent_win_rate) / min(F64(@tries) + 1.0, F64(memory))

  // The prover allows for each rounding going the wrong way, so it can't show this at 0 or 1.
  @recent_win_rate = Share.of(rate) else panic("a mean of wins and misses is from 0 to 1")
}

// Returns each variation's chance of being tried next. Apart from the share that's spread evenly,
// those are in proportion to the recent win rates.
pub fn chances(payoffs: [Payoff], exploration: Share) -> List<F64> {
  claim result.size == payoffs.size

  // A variation that has been paying off more never has a lower chance.
  claim every i, better in payoffs {
    every j, worse in payoffs {
      if better.recent_win_rate >= worse.recent_win_rate { result[i] >= result[j] }
    }
  }

  // However badly a variation has done, it keeps its part of the tries that are spread evenly.
  claim every odds in result { odds >= exploration * (1.0 / F64(payoffs.size)) }

  even = 1.0 / F64(payoffs.size)
  var total = 0.0
  for at, payoff in payoffs {
    invariant total >= 0.0 and every earlier in payoffs[..at] { earlier.recent_win_rate <= total }

    total += payoff.recent_win_rate
  }

  prove every better in payoffs {
    every worse in payoffs {
      if better.recent_win_rate >= worse.recent_win_rate {
        chance(better.recent_win_rate, total, even, exploration)
          >= chance(worse.recent_win_rate, total, even, exploration)
      }
    }
  } by {
    chance_rises(better.recent_win_rate, worse.recent_win_rate, total, even, exploration)
  }

  payoffs.map(payoff => chance(payoff.recent_win_rate, total, even, exploration))
}

fn chance(rate: F64, total: F64, even: F64, exploration: Share) -> F64 {
  earned = if total > 0.0 { rate / total } else { even }
  exploration * even + (1.0 - exploration) * earned
}

// Returns the position of the variation to try next.
pub fn pick(payoffs: [Payoff], exploration: Share, edit rng: Rng) -> Int {
  claim 0 <= result < payoffs.size

  rng.weighted(chances(payoffs, exploration)) else panic("the chances add up to 1")
}

proof fn chance_rises(high: F64, low: F64, total: F64, even: F64, exploration: Share) {
  require 0.0 <= low <= high <= 1.0, high <= total, 0.0 <= even <= 1.0

  claim chance(high, total, even, exploration) >= chance(low, total, even, exploration)

  prove if total > 0.0 { 0.0 <= low / total <= high / total <= 2.0 }
}

// The claims are written in these terms.

spec fn one_if(condition: Bool) -> Int {
  if condition { 1 } else { 0 }
}
