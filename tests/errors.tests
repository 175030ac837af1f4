// What a user is told about each mistake. The culprit is never the first axis or variation.
import random

import elites { Axis, Grid, Rating, Search, Variation, Verdict }

import ./bits { flip, rate, splice }

fn message_of<E: Shown>(action: fn() fails E) -> Text {
  action() catch e { return "{e}" }
  "no failure"
}

fn axis(name: Str) -> Axis { Axis.even(name, 0.0, 1.0, 2) }

fn new_search(variations: List<Variation<u8>>) -> Search<u8> {
  Search<u8>.new(Grid.new([axis("Size"), axis("Tilt")]), variations)
}

test "a faulty grid's message names the axis" {
  expect message_of(() => { _ = Axis.even("Tilt", 0.0, 1.0, 0) })
    == "the axis Tilt needs at least one range, and so two edges"
  expect message_of(() => { _ = Axis.even("Tilt", 1.0, 0.0, 2) })
    == "each edge of the axis Tilt has to be above the one before"
  expect message_of(() => {
    _ = Grid.new([axis("Size"), axis("Tilt"), axis("Age"), axis("Tilt")])
  }) == "two axes are called Tilt"
}

test "an even axis's message says when an end isn't finite" {
  (low, high) = each((0.0, F64.infinity()), (-F64.infinity(), 0.0), (0.0, F64.nan()))
  ranges = each(1, 3)
  expect message_of(() => { _ = Axis.even("i", low, high, ranges) })
    == "both ends of the axis i have to be finite, for its ranges to be even"
}

test "a faulty search's message says what it lacks" {
  expect message_of(() => { _ = new_search([]) }) == "a search needs at least one variation"
  variations = [
    Variation.mutation("Flip", flip),
    Variation.crossover("Mix", splice),
    Variation.mutation("Mix", flip),
  ]

  expect message_of(() => { _ = new_search(variations) }) == "two variations are called Mix"
  var search = new_search([Variation.mutation("Flip", flip)]), rng = random.new(1)
  expect message_of(() => search.run(1, edit rng, rate))
    == "there's nothing to breed from, since no seed has won a cell"
  expect message_of(() => search.merge_cells(Grid.new([])))
    == "to merge cells, a grid needs the same axes with the same ends, and no new edges"
}

test "a faulty rating's message says which part is wrong" {
  var search = new_search([Variation.mutation("Flip", flip)])
  expect message_of(() => {
    search.seed(0, _ => Rating { score: F64.nan(), traits: [0.0, 0.0] })
  }) == "a candidate's score isn't a number"

  expect message_of(() => {
    search.seed(0, _ => Rating { score: 0.0, traits: [0.0, F64.nan()] })
  }) == "a candidate's Tilt isn't a number"

  expect message_of(() => {
    search.seed(0, _ => Rating { score: 0.0, traits: [0.0, 0.0, 0.0] })
  }) == "a rating needs one trait for each axis, but it has 3"
}

test "a refused report's message says which child is wrong, and how" {
  var search = new_search([Variation.mutation("Flip", flip)]), rng = random.new(1)
  search.seed(0, _ => Rating { score: 0.0, traits: [0.0, 0.0] })
  _ = search.hand_out(3, edit rng)
  search.report([Verdict { number: 1, rating: none }])
  (number, message) = each(
    (3, "child 3 was never handed out"),
    (1, "child 1 is no longer waiting"),
    (0, "child 0 is listed twice"),
    (2, "child 2 has a faulty rating: a candidate's Tilt isn't a number"),
  )

  faulty = Verdict { number, rating: Rating { score: 0.0, traits: [0.0, F64.nan()] } }
  expect message_of(() => { search.report([Verdict { number: 0, rating: none }, faulty]) })
    == message
}

test "a refused move's message says what stopped it" {
  var search = new_search([Variation.mutation("Flip", flip)])
  for traits in [[0.9, 0.9], [0.1, 0.2], [0.1, 0.7]] {
    search.seed(0, _ => Rating { score: 0.0, traits })
  }

  expect message_of(() => search.move_edge("Age", 0, 0.0)) == "no axis is called Age"
  expect message_of(() => search.move_edge("Tilt", 3, 0.0)) == "the axis has no edge at position 3"
  expect message_of(() => search.move_edge("Tilt", 1, 1.5))
    == "the edge can't move to 1.5, since the edges have to keep rising"
  expect message_of(() => search.move_edge("Tilt", 0, 0.3))
    == "the move would leave champion 1 off the grid"
  expect message_of(() => search.move_edge("Tilt", 1, 0.8))
    == "the move would put champions 1 and 2 in one cell"
}
