// Draws batches that are larger than the favoring's memory, with their wins in any place and their
// reports in any order, and checks that each variation is judged by how its whole batch did.
import random { Rng }

import elites { Favoring, Grid, Memory, Rating, Search, Standing, Variation, Verdict }

import ./orders { Order }

type ShortMemory = Int where 1 <= it <= 40
type ChildCount = Int where 1 <= it <= 400
type Tenths = Int where 0 <= it <= 10

// How many of a variation's children win, and which.
data Luck { tenths: Tenths, winners: Order }

data Batch {
  beyond_memory: ChildCount,
  per_hand_out: ChildCount,
  per_report: ChildCount,
  reported: Order,
  luck: [Luck; 2],
}

const names: List<Text> = ["left", "right"]

fn keep(parent: Int, edit _rng: Rng) -> Int { parent }

fn at(score: Int) -> Rating { Rating { score: F64(score), traits: [] } }

// It has one cell, so the ratings alone decide which children win.
fn seeded(memory: Memory) -> Search<Int> {
  variations = names.map(name => Variation.mutation(name, keep))
  var search = Search<Int>.new(Grid.new([]), variations, Favoring { memory })
  search.seed(0, _ => at(0))
  search
}

fn pick_winners(search: Search<Int>, luck: [Luck; 2], edit rng: Rng) -> Set<Int> {
  var winners = Set<Int>()
  for i, name in names {
    own = search.waiting.children().filter(it => it.origin.variation == name).map(it => it.number)
    count = own.size * luck[i].tenths / 10
    winners.extend(luck[i].winners.arrange(own, edit rng)[..count])
  }

  winners
}

fn carry_out(edit search: Search<Int>, batch: Batch, memory: Memory, edit rng: Rng) {
  var numbers = List<Int>()
  while numbers.size < memory + batch.beyond_memory {
    numbers += search.hand_out(batch.per_hand_out, edit rng)
  }

  winners = pick_winners(search, batch.luck, edit rng)
  in_order = batch.reported.arrange(numbers, edit rng)
  for listed in in_order.chunks(batch.per_report) {
    // A winner's score is above all of those that take effect before it.
    top = search.gallery.best()?.score.to_int() else panic("the seed won")
    search.report(listed.map(number => Verdict {
      number,
      rating: at(if winners.has(number) { top + 1 + number } else { 0 }),
    }))
  }
}

// The range in which a win rate belongs, after a batch has taken a variation from one standing to
// another. All of the batch's tries count alike, and what came before counts for at most `memory`.
fn fair_rates(earlier: Standing, later: Standing, memory: Memory) -> (F64, F64) {
  was = earlier.payoff.recent_win_rate
  tries = F64(later.payoff.tries - earlier.payoff.tries)
  wins = F64(later.payoff.wins - earlier.payoff.wins)
  alone = if tries == 0.0 { was } else { wins / tries }
  with_past = (wins + was * F64(memory)) / (tries + F64(memory))
  (min(alone, with_past) - 1e-9, max(alone, with_past) + 1e-9)
}

test "after a large batch, the variation that did better has the higher chance" (
  memory: ShortMemory,
  batches: List<Batch>,
  seed: Int,
) {
  var search = seeded(memory), rng = random.new(seed)
  for batch in batches {
    earlier = search.standings()
    carry_out(edit search, batch, memory, edit rng)
    later = search.standings()
    fair = List.filled_by(2, i => fair_rates(earlier[i], later[i], memory))
    for i, (low, high) in fair {
      if low > fair[1 - i].1 { expect later[i].chance > later[1 - i].chance }
      expect low <= later[i].payoff.recent_win_rate <= high
    }
  }
}
