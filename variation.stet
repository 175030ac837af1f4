// The user's ways of making a new candidate from champions.

must only panic explicitly

import random { Rng }

pub type Operator<T: Owned> = mutation(fn(T, edit Rng) -> T) | crossover(fn(T, T, edit Rng) -> T)

// The name is how an ancestry refers to it.
pub data Variation<T: Owned> { name: Text, operator: Operator<T> }

// Makes a variation that has one parent.
pub fn Variation.mutation(name: Str, take vary: fn(T, edit Rng) -> T) -> Variation<T> {
  Variation { name, operator: :mutation(vary) }
}

// Makes a variation that has two parents. They're drawn separately, and may be the same champion.
pub fn Variation.crossover(name: Str, take vary: fn(T, T, edit Rng) -> T) -> Variation<T> {
  Variation { name, operator: :crossover(vary) }
}
