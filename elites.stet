// Searches for a whole map of good and varied solutions, keeping the best one found in each cell of
// a grid of traits. The method is known as MAP-Elites.

pub module

must only panic explicitly

import ./gallery
import ./grid
import ./history
import ./move_error
import ./payoff
import ./reports
import ./search
import ./variation
import ./waiting

pub type Axis = grid.Axis
pub type Cell = grid.Cell
pub type Grid = grid.Grid
pub type GridError = grid.GridError
pub type MoveError = move_error.MoveError

pub type Champion<T: Owned> = gallery.Champion<T>
pub type Gallery<T: Owned> = gallery.Gallery<T>
pub type NotAMerge = gallery.NotAMerge
pub type Outcome = gallery.Outcome
pub type Rating = gallery.Rating
pub type RatingError = gallery.RatingError

pub type Ancestor = history.Ancestor
pub type Id = history.Id
pub type Origin = history.Origin

pub type Search<T: Owned> = search.Search<T>
pub type SearchError = search.SearchError
pub type Variation<T: Owned> = variation.Variation<T>
pub type Operator<T: Owned> = variation.Operator<T>

pub type Child<T: Owned> = waiting.Child<T>
pub type Children<T: Owned> = waiting.Children<T>
pub type Mistake = waiting.Mistake
pub type Refusal = waiting.Refusal
pub type Verdict = reports.Verdict
pub type Waiting<T: Owned> = waiting.Waiting<T>

pub type Favoring = payoff.Favoring
pub type Memory = payoff.Memory
pub type Payoff = payoff.Payoff
pub type Share = payoff.Share
pub type Standing = search.Standing
