// Square mazes that are entered at the top left and left at the bottom right.
import random { Rng }

import elites { Rating, Variation }

const side = 11
const squares = side * side

// The squares are listed a row at a time.
pub type Maze { is_wall: [Bool; squares] = [false; squares] }

pub fn Maze.empty() -> Maze { Maze {} }

// A longer way out scores higher. The traits are the number of walls, and the percentage of them
// that have a twin in the mirror image. A maze with no way out is unfit.
pub fn rate(maze: Maze) -> Rating? {
  steps = try maze.steps_to_exit()
  var walls = 0, twinned = 0
  for square, is_wall in maze.is_wall {
    if not is_wall { continue }
    walls += 1
    if maze.is_wall[mirrored(square)] { twinned += 1 }
  }

  symmetry = if walls == 0 { 100.0 } else { F64(100 * twinned) / F64(walls) }
  Rating { score: F64(steps), traits: [F64(walls), symmetry] }
}

fn mirrored(square: Int) -> Int { square / side * side + (side - 1 - square % side) }

fn Maze.steps_to_exit(self) -> Int? {
  if @is_wall[0] { return none }
  var is_seen = [false; squares], frontier = Deque<(Int, Int, Int)>()
  is_seen[0] = true
  frontier.push_back((0, 0, 0))
  while frontier.pop_front() is some((x, y, steps)) {
    if x == side - 1 and y == side - 1 { return steps }
    for (next_x, next_y) in [(x + 1, y), (x - 1, y), (x, y + 1), (x, y - 1)] {
      if not (0 <= next_x < side and 0 <= next_y < side) { continue }
      square = next_y * side + next_x
      if @is_wall[square] or is_seen[square] { continue }
      is_seen[square] = true
      frontier.push_back((next_x, next_y, steps + 1))
    }
  }

  none
}

pub fn variations() -> List<Variation<Maze>> {
  [
    Variation.mutation("toggle", toggle),
    Variation.mutation("toggle twins", toggle_twins),
    Variation.mutation("scramble", scramble),
    Variation.crossover("splice", splice),
  ]
}

fn toggle(parent: Maze, edit rng: Rng) -> Maze {
  var child = parent
  square = rng.below(squares)
  child.is_wall[square] = not parent.is_wall[square]
  child
}

fn toggle_twins(parent: Maze, edit rng: Rng) -> Maze {
  var child = parent
  square = rng.below(squares)
  for twin in [square, mirrored(square)] { child.is_wall[twin] = not parent.is_wall[square] }
  child
}

// This seldom helps, and is here to show a variation falling out of favor.
fn scramble(parent: Maze, edit rng: Rng) -> Maze {
  var child = parent
  rng.shuffle(edit child.is_wall)
  child
}

fn splice(top: Maze, bottom: Maze, edit rng: Rng) -> Maze {
  var child = top
  for square in rng.below(squares)..squares { child.is_wall[square] = bottom.is_wall[square] }
  child
}

// Returns lines of equal width. Each character shows two squares, one above the other.
pub fn Maze.picture(self) -> List<Text> {
  var lines = List<Text>()
  for y in -1..=side by 2 {
    var line = ""
    for x in -1..=side { line.add(block(@is_drawn(x, y), @is_drawn(x, y + 1))) }

    lines.push(line)
  }

  lines
}

// There's a border around the squares, with a gap for the way in and one for the way out.
fn Maze.is_drawn(self, x: Int, y: Int) -> Bool {
  if 0 <= x < side and 0 <= y < side { return @is_wall[y * side + x] }
  y <= side and (x, y) != (-1, 0) and (x, y) != (side, side - 1)
}

table block(upper: Bool, lower: Bool) -> Str {
  true  | true  => "█"
  true  | false => "▀"
  false | true  => "▄"
  false | false => " "
}
