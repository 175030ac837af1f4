// The failure of a move, which is shared by the two modules that can refuse one. The grid checks
// the edge, and then the gallery checks the champions.

must only panic explicitly

import ./history { Id }

// Why an edge wasn't moved. If several apply, it's the first.
pub type MoveError =
  | no_such_axis(Text)
  | no_such_edge(Int)
  | bad_value(F64)
  | champion_off_grid(Id)
  | champions_share_cell(Id, Id)

pub MoveError is Shown {
  fn text(self) -> Text {
    match self {
      :no_such_axis(name) => "no axis is called {name}"
      :no_such_edge(position) => "the axis has no edge at position {position}"
      :bad_value(value) => "the edge can't move to {value}, since the edges have to keep rising"
      :champion_off_grid(id) => "the move would leave champion {id} off the grid"
      :champions_share_cell(a, b) => "the move would put champions {a} and {b} in one cell"
    }
  }
}
