// Checks and sorts the entries of a report, before any of them takes effect.

must only panic explicitly

import ./gallery { Rating, RatingError, check_rating, is_usable }
import ./grid { Grid }
import ./waiting { Refusal, Waiting }

// One entry of a report. A rating of none marks the child as unfit.
pub data Verdict { number: Int, rating: Rating? }

internal fn check_report<T: Owned>(verdicts: [Verdict], waiting: Waiting<T>, grid: Grid)
    fails Refusal {
  claim succeeds == is_acceptable(verdicts, waiting, grid)

  waiting.check_entries(verdicts, it => it.number, it => fault_in(it, grid))
}

fn fault_in(verdict: Verdict, grid: Grid) -> RatingError? {
  check_rating(try verdict.rating, grid) catch error { return error }
  none
}

// Returns the positions of a report's entries.
internal fn in_order_of_number(verdicts: [Verdict]) -> List<Int> {
  claim result.size == verdicts.size
  claim every at in result { 0 <= at < verdicts.size }
  claim every at in 0..verdicts.size { result.has(at) }
  claim every j in 0..result.size {
    every i in 0..j {
      result[i] != result[j] and verdicts[result[i]].number <= verdicts[result[j]].number
    }
  }

  var entries = List.filled_by(verdicts.size, at => (verdicts[at].number, at))
  entries.sort()
  entries.map(entry => entry.1)
}

// The claims are written in these terms.

internal spec fn numbers_of(verdicts: [Verdict]) -> [Int] {
  verdicts.map(verdict => verdict.number)
}

// Whether each entry is for a different waiting child, and no rating is faulty.
internal spec fn is_acceptable<T: Owned>(
  verdicts: [Verdict],
  waiting: Waiting<T>,
  grid: Grid,
) -> Bool {
  waiting.can_release(numbers_of(verdicts)) and every verdict in verdicts {
    if verdict.rating is some(rating) { is_usable(rating, grid) }
  }
}
