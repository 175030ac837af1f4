// Makes a child from a gallery's champions, and says where it came from.

must only panic explicitly

import random { Rng }

import ./gallery { Champion, Gallery }
import ./history { Origin }
import ./variation { Variation }

internal fn breed<T: Owned>(
  gallery: Gallery<T>,
  variation: Variation<T>,
  edit rng: Rng,
) -> (T, Origin) {
  require not gallery.champions.is_empty()

  // The origin is true, in that its variation makes this child from its parents, in their order.
  claim is_child(result.0, result.1, gallery, variation)

  // Each parent has a draw of its own, and no draw is thrown away.
  claim draw_parent<T>.calls.size == result.1.parents.size
  claim every i, parent in result.1.parents { draw_parent<T>.calls[i].result?.id == parent }

  first = draw_parent(gallery, edit rng)
  match variation.operator {
    :mutation(vary) => {
      origin = Origin { variation: variation.name, parents: [first.id] }
      (vary(first.candidate, edit rng), origin)
    }
    :crossover(vary) => {
      second = draw_parent(gallery, edit rng)
      origin = Origin { variation: variation.name, parents: [first.id, second.id] }
      (vary(first.candidate, second.candidate, edit rng), origin)
    }
  }
}

// Every champion is as likely a parent as any other, whatever its score, since a poor one may be
// the only way into the cells around it.
fn draw_parent<T: Owned>(gallery: Gallery<T>, edit rng: Rng) -> read Champion<T> {
  require not gallery.champions.is_empty()

  claim Rng.below.calls.size == 1
  claim before Rng.below(_, choices) { choices == gallery.champions.size }
  claim last Rng.below returned at and identical(result, gallery.champions.value_at(at))

  gallery.champions.value_at(rng.below(gallery.champions.size))
}

// The claims are written in these terms.

// Whether the variation makes the child from the champions that its origin names.
internal spec fn is_child<T: Owned>(
  child: T,
  origin: Origin,
  gallery: Gallery<T>,
  variation: Variation<T>,
) -> Bool {
  origin.variation == variation.name and any _, first in gallery.champions {
    match variation.operator {
      :mutation(vary) => origin.parents == [first.id]
        and any rng: Rng { identical(child, mutated(vary, first.candidate, rng)) }
      :crossover(vary) => any _, second in gallery.champions {
        origin.parents == [first.id, second.id] and any rng: Rng {
          identical(child, crossed(vary, first.candidate, second.candidate, rng))
        }
      }
    }
  }
}

// A claim can't make a call that edits an argument, so these two edit a copy.
fn mutated<T: Owned>(vary: fn(T, edit Rng) -> T, parent: T, rng: Rng) -> T {
  var spare = copy rng
  vary(parent, edit spare)
}

fn crossed<T: Owned>(vary: fn(T, T, edit Rng) -> T, first: T, second: T, rng: Rng) -> T {
  var spare = copy rng
  vary(first, second, edit spare)
}
