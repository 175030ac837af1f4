// The map that a search fills in, with the best candidate so far in each cell.

must only panic explicitly

import ./grid { Cell, Grid }
import ./history { Ancestor, History, Id, Origin }
import ./move_error { MoveError }

// A higher score is better. There's one trait for each of the grid's axes, in the same order.
pub data Rating { score: F64, traits: List<F64> }

pub data Champion<T: Owned> { id: Id, candidate: T, score: F64, traits: List<F64> }

// What became of a candidate.
pub table Outcome | is_win: Bool {
  discovered      | true  // It filled an empty cell.
  improved        | true  // It replaced a champion.
  no_better       | false
  off_grid        | false
  unfit           | false  // It was given no rating.
}

// These are mistakes in the code that rated a candidate, and not faults of the candidate.
pub type RatingError = wrong_trait_count(Int) | nan_score | nan_trait(Text)

pub RatingError is Shown {
  fn text(self) -> Text {
    match self {
      :wrong_trait_count(count) => "a rating needs one trait for each axis, but it has {count}"
      :nan_score => "a candidate's score isn't a number"
      :nan_trait(name) => "a candidate's {name} isn't a number"
    }
  }
}

// The grid for a merge would have split a cell or left one out.
pub data NotAMerge {}

pub NotAMerge is Shown {
  fn text(self) -> Text {
    "to merge cells, a grid needs the same axes with the same ends, and no new edges"
  }
}

pub type Gallery<T: Owned> {
  pub readonly grid: Grid,
  pub readonly champions: Map<Cell, Champion<T>> = Map(),
  history: History = History.new(),
}
  claim every cell, champion in @champions { @grid.holds(cell, champion.traits) }
  claim every _, champion in @champions { not champion.score.is_nan() }
  claim every _, champion in @champions { is_recorded(champion, @history) }

internal fn Gallery.new(take grid: Grid) -> Gallery<T> { Gallery { grid } }

// Returns the share of the cells that have a champion, from 0 to 1.
pub fn Gallery.coverage(self) -> F64 { F64(@champions.size) / @grid.rounded_cell_count() }

// Returns the champion of the cell that these traits select.
pub fn Gallery.champion_for(self, traits: [F64]) -> read Champion<T>? {
  claim if not @grid.covers(traits) { result is none }
  claim every cell: Cell {
    if @grid.holds(cell, traits) { identical(result, @champions.get(cell)) }
  }

  @champions.get(try @grid.cell_of(traits))
}

// Returns the champion with the highest score of all.
pub fn Gallery.best(self) -> read Champion<T>? {
  claim (result is none) == @champions.is_empty()
  claim if result is some(top) {
    (any _, champion in @champions { identical(champion, top) })
      and every _, champion in @champions { champion.score <= top.score }
  }

  scores = @champions.map((_, champion) => champion.score)
  @champions.value_at(try scores.find_max_by(score => score))
}

// Returns the ancestors of a cell's champion, each once and oldest first, and then the champion
// itself. It's empty if the cell is.
pub fn Gallery.ancestry(self, cell: Cell) -> List<Ancestor> {
  claim if @champions.get(cell) is some(champion) {
    history.is_ancestry(result, champion.id)
      and every entry in result { identical(entry, @history.entries[entry.id]) }
  } else {
    result.is_empty()
  }

  champion = @champions.get(cell) else return []
  @history.ancestry(champion.id)
}

// Makes a candidate the champion of its cell, unless one there is at least as good.
internal fn Gallery.offer(
  edit self,
  take candidate: T,
  take rating: Rating,
  take origin: Origin,
) -> Outcome {
  proved require every parent in origin.parents { @has_had(parent) }

  spec before = old self
  spec rated = old rating

  claim succeeds == is_usable(rated, before.grid)
  claim @improves_on(before)
  claim if fails or not result.is_win { identical(self, before) }
  claim if succeeds {
    @follows_offer(before, old candidate, rated, old origin, result)
  }

  check_rating(rating, @grid)
  cell = @grid.cell_of(rating.traits) else return :off_grid
  outcome: Outcome = match @champions.get(cell) {
    none => :discovered
    some(champion) if rating.score > champion.score => :improved
    some(_) => return :no_better
  }

  id = @history.add(origin, rating.score, rating.traits)
  @champions[cell] = Champion { id, candidate, score: rating.score, traits: rating.traits }
  outcome
}

// Moves to a coarser grid, where each cell gets the best champion of the cells that it's made of.
internal fn Gallery.merge_cells(edit self, take coarser: Grid) fails NotAMerge {
  claim succeeds == (old coarser).is_merge_of(old @grid)
  claim if fails { identical(self, old self) }
  claim if succeeds { identical(@grid, old coarser) and @keeps_best_of(old self) }
  claim never panics

  if not coarser.is_merge_of(@grid) { fail NotAMerge {} }
  entries = @take_champions()
  spec before = entries
  var merged = Map<Cell, Champion<T>>()
  for at, (_, champion) in take entries {
    invariant every _, kept in merged {
      any entry in before { identical(entry.1, kept) }
    }

    invariant every entry in before[..at] {
      any cell, kept in merged {
        coarser.holds(cell, entry.1.traits) and kept.is_no_worse_than(entry.1)
      }
    }

    cell = coarser.cell_of(champion.traits) else panic("a merge leaves no cell out")
    if merged.get(cell) is some(rival) and not champion.outranks(rival) { continue }
    merged[cell] = champion
  }

  @champions = merged
  @grid = coarser
}

// The older champion wins a tie, as it would have if the two had always shared a cell.
fn Champion.outranks(self, rival: Champion<T>) -> Bool {
  @score > rival.score or (@score == rival.score and @id < rival.id)
}

// Moves to another grid, and puts each champion in the cell that its traits select there.
internal fn Gallery.move_to(edit self, take moved: Grid) fails MoveError {
  claim succeeds == (old self).fits_on(old moved)
  claim if fails { identical(self, old self) }
  claim if succeeds { identical(@grid, old moved) and @has_champions_of(old self) }
  claim never panics

  var places = @places_on(moved)
  spec planned = places

  // Parents are drawn by position, so the champions keep their order.
  entries = @take_champions()
  spec before = entries
  var placed = Map<Cell, Champion<T>>()
  for at, (_, champion) in take entries {
    invariant places.size == planned.size and every i in at..places.size { places[i] == planned[i] }
    invariant placed.size == at and every i in 0..at {
      placed.key_at(i) == planned[i].0 and identical(placed.value_at(i), before[i].1)
    }

    // The cell is taken out of the list, since copying it would slow a move down.
    cell = replace(edit places[at].0, Cell())
    _ = placed.put(cell, champion)
  }

  @champions = placed
  @grid = moved
}

// Empties the map, and returns its entries in order. A map's keys can't be changed in place, so a
// merge or a move builds a new one. It has to take the champions out of the old one to do so, since
// a candidate may be too large to copy, or of a type that can't be copied at all.
fn Gallery.take_champions(edit self) -> List<(Cell, Champion<T>)> {
  claim result.size == old @champions.size

  replace(edit @champions, Map()).into_list()
}

// Lists the cell that each champion would have on another grid, with its id, in the champions'
// order. Each needs one to itself, or it would either be lost or sit in a cell that its traits
// don't select.
fn Gallery.places_on(self, other: Grid) -> List<(Cell, Id)> fails MoveError {
  claim succeeds == @fits_on(other)
  claim if succeeds { result.size == @champions.size }
  claim if succeeds { result.all_distinct(place => place.0) }
  claim if succeeds {
    every i, place in result { other.holds(place.0, @traits_at(i)) }
  }

  // Going by the map's size lets the compiler see that `move_to` gets a cell for each champion.
  var cells = Map<Cell, Id>()
  while cells.size < @champions.size {
    decreases @champions.size - cells.size
    invariant cells.size <= @champions.size
    invariant every i in 0..cells.size { other.holds(cells.key_at(i), @traits_at(i)) }

    champion = @champions.value_at(cells.size)
    cell = other.cell_of(champion.traits) else fail :champion_off_grid(champion.id)
    if cells.put(cell, champion.id) is some(rival) {
      fail :champions_share_cell(rival, champion.id)
    }
  }

  cells.into_list()
}

// A champion whose score is NaN could never be beaten, so it would hold its cell for good.
internal fn check_rating(rating: Rating, grid: Grid) fails RatingError {
  if rating.score.is_nan() { fail :nan_score }
  if rating.traits.size != grid.axes.size { fail :wrong_trait_count(rating.traits.size) }
  if rating.traits.find_where(value => value.is_nan()) is some(i) {
    fail :nan_trait(grid.axes[i].name)
  }
}

// Seeds, runs and reports only improve on a gallery, so they never lower the figure that a user
// sees.
pub proof fn coverage_never_shrinks<T: Owned>(later: Gallery<T>, earlier: Gallery<T>) {
  require later.improves_on(earlier)

  claim later.coverage() >= earlier.coverage()

  share_rises(later.champions.size, earlier.champions.size, later.grid.rounded_cell_count())
}

proof fn share_rises(more: Size, fewer: Size, cells: F64) {
  require fewer <= more, cells >= 1.0

  claim F64(more) / cells >= F64(fewer) / cells
}

// The claims are written in these terms.

// Whether the grid is the same, no cell has been emptied, and each champion has either stayed just
// as it was or given way to one with a strictly higher score.
pub spec fn Gallery.improves_on(self, earlier: Gallery<T>) -> Bool {
  identical(@grid, earlier.grid)
    and @remembers(earlier)
    and @champions.size >= earlier.champions.size
    and every cell, was in earlier.champions {
      @champions.get(cell) is some(now) and (identical(now, was) or now.score > was.score)
    }
}

// Whether the outcome is the one that a candidate deserved, it has its cell if it won, and no other
// cell has changed.
pub spec fn Gallery.follows_offer(
  self,
  earlier: Gallery<T>,
  candidate: T,
  rating: Rating,
  origin: Origin,
  outcome: Outcome,
) -> Bool {
  (outcome == :off_grid) == not @grid.covers(rating.traits) and every cell: Cell {
    if @grid.holds(cell, rating.traits) {
      outcome == outcome_against(earlier.champions.get(cell)?.score, rating.score)
        and if outcome.is_win {
          @champions[cell].is_of(candidate, rating) and identical(@origin_at(cell), origin)
        }
    } else {
      identical(@champions.get(cell), earlier.champions.get(cell))
    }
  }
}

// Whether a candidate with this rating has nothing to gain, since it's off the grid or its cell has
// a champion with at least its score.
pub spec fn Gallery.has_match_for(self, rating: Rating) -> Bool {
  every cell: Cell {
    if @grid.holds(cell, rating.traits) {
      @champions.get(cell) is some(champion) and champion.score >= rating.score
    }
  }
}

// Whether every champion was one before, and each earlier champion's traits now select a cell whose
// champion is no worse.
pub spec fn Gallery.keeps_best_of(self, earlier: Gallery<T>) -> Bool {
  identical(@history, earlier.history)
    and (every _, now in @champions {
      any _, was in earlier.champions { identical(now, was) }
    })
    and every _, was in earlier.champions {
      any cell, now in @champions { @grid.holds(cell, was.traits) and now.is_no_worse_than(was) }
    }
}

// Whether each champion's traits select a cell of another grid, and no two select the same one.
pub spec fn Gallery.fits_on(self, other: Grid) -> Bool {
  every j in 0..@champions.size {
    other.covers(@traits_at(j)) and every i in 0..j {
      not any cell: Cell {
        other.holds(cell, @traits_at(i)) and other.holds(cell, @traits_at(j))
      }
    }
  }
}

spec fn Gallery.traits_at(self, position: Int) -> [F64] { @champions.value_at(position).traits }

// Whether the records are the same, and so are the champions and their order, whatever their cells.
pub spec fn Gallery.has_champions_of(self, earlier: Gallery<T>) -> Bool {
  identical(@history, earlier.history)
    and @champions.size == earlier.champions.size
    and every i in 0..@champions.size {
      identical(@champions.value_at(i), earlier.champions.value_at(i))
    }
}

spec fn Champion.is_no_worse_than(self, other: Champion<T>) -> Bool {
  @score >= other.score and if @score == other.score { @id <= other.id }
}

// Whether nothing in the earlier gallery's history has been lost or rewritten.
pub spec fn Gallery.remembers(self, earlier: Gallery<T>) -> Bool {
  @history.entries.size >= earlier.history.entries.size
    and every id, entry in earlier.history.entries { identical(@history.entries[id], entry) }
}

// How many champions, past and present, are recorded as children of this variation.
pub spec fn Gallery.wins_by(self, variation: Text) -> Int {
  @history.entries.count(entry => entry.origin.variation == variation)
}

pub spec fn Gallery.has_had(self, id: Id) -> Bool { id < @history.entries.size }

spec fn Gallery.origin_at(self, cell: Cell) -> Origin {
  @history.entries[@champions[cell].id].origin
}

spec fn is_recorded<T: Owned>(champion: Champion<T>, past: History) -> Bool {
  past.entries.get(champion.id) is some(entry)
    and identical(entry.score, champion.score)
    and identical(entry.traits, champion.traits)
}

// Whether a rating has one trait for each axis, and no NaN.
pub spec fn is_usable(rating: Rating, grid: Grid) -> Bool {
  not rating.score.is_nan()
    and rating.traits.size == grid.axes.size
    and every value in rating.traits { not value.is_nan() }
}

spec fn outcome_against(held: F64?, score: F64) -> Outcome {
  to_beat = held else return :discovered
  if score <= to_beat { :no_better } else { :improved }
}

pub spec fn Champion.is_of(self, candidate: T, rating: Rating) -> Bool {
  identical(@candidate, candidate)
    and identical(@score, rating.score)
    and identical(@traits, rating.traits)
}
