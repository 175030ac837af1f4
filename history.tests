fn history_of(parents_of: [List<Id>]) -> History {
  require every id, parents in parents_of { parents.all(parent => parent < id) }

  var history = History.new()
  for parents in parents_of { _ = history.add(Origin { parents }, 0.0, []) }
  history
}

fn History.ancestor_ids(self, id: Id) -> List<Id> { @ancestry(id).map(entry => entry.id) }

test "an ancestor on both sides is listed once, and other relatives aren't listed" {
  history = history_of([[], [], [0], [0], [2], [3, 2], [5, 5]])
  expect history.ancestor_ids(1) == [1]
  expect history.ancestor_ids(4) == [0, 2, 4]
  expect history.ancestor_ids(6) == [0, 2, 3, 5, 6]
}

test "a long, inbred line takes no deep recursion and no repeated work" {
  size = 100_000
  history = history_of(List.filled_by(size, id => if id < 2 { [] } else { [id - 1, id - 2] }))
  expect history.ancestry(size - 1).size == size
}
