// Variations whose odds of paying off are known. Each candidate is its own rating, and a child
// keeps its parent's traits.
import random { Rng }

import elites { Rating }

pub fn as_is(candidate: Rating) -> Rating { candidate }

pub fn better(parent: Rating, edit _rng: Rng) -> Rating {
  Rating { ..parent, score: parent.score + 1.0 }
}

pub fn same(parent: Rating, edit _rng: Rng) -> Rating { parent }

pub fn worse(parent: Rating, edit _rng: Rng) -> Rating {
  Rating { ..parent, score: parent.score - 1.0 }
}

pub fn gamble(parent: Rating, edit rng: Rng, odds: F64) -> Rating {
  if rng.chance(odds) { better(parent, edit rng) } else { parent }
}
