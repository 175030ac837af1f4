// The orders in which a batch's children may come back. This isn't a .tests file, because a script
// in test/ imports it too.
import random { Rng }

pub type Order = oldest_first | newest_first | shuffled

// Takes children's numbers, oldest first, and returns them in this order.
pub fn Order.arrange(self, take numbers: List<Int>, edit rng: Rng) -> List<Int> {
  match self {
    :oldest_first => {}
    :newest_first => numbers.reverse()
    :shuffled => rng.shuffle(edit numbers)
  }

  numbers
}
