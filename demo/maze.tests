fn with_walls(walls: [Int]) -> Maze {
  var maze = Maze.empty()
  for square in walls { maze.is_wall[square] = true }
  maze
}

test "an empty maze is crossed in 20 steps" {
  expect rate(Maze.empty()) == Rating { score: 20.0, traits: [0.0, 100.0] }
}

test "walls that force a detour raise the score" {
  open_on_the_right = List.filled_by(10, x => side + x)
  open_on_the_left = List.filled_by(10, x => 3 * side + 1 + x)
  maze = with_walls(open_on_the_right + open_on_the_left)
  expect rate(maze) == Rating { score: 40.0, traits: [20.0, 90.0] }
}

test "a maze with no way out is unfit" {
  expect rate(with_walls([each(0, squares - 1)])) is none
  expect rate(with_walls([1, side])) is none
}
