// Where things stand on the stage, in the drawing's units. The floor is at a y of 0, and up is
// negative.
import ./stack { Stack }

pub const column_width = 144.0
pub const plank_height = 36.0
pub const roller_radius = 12.0
pub const storey_height = plank_height + 2.0 * roller_radius

const headroom = 242.0
const margin = 16.0

pub data Plank { left: F64, right: F64, top: F64 }

// The lowest board is on storey 1.
fn storey_of(stack: Stack, board: Int) -> F64 {
  F64(stack.boards.count(other => other.holds(stack.boards[board])))
}

pub fn plank_of(stack: Stack, board: Int) -> Plank {
  span = stack.boards[board]
  storey = storey_of(stack, board)

  // Each board is a little shorter than the one below it.
  inset = 8.0 * (storey - 1.0)
  Plank {
    left: F64(span.first) * column_width + inset,
    right: F64(span.last + 1) * column_width - inset,
    top: -storey * storey_height,
  }
}

pub fn column_middle(column: Int) -> F64 { (F64(column) + 0.5) * column_width }

pub fn view_box(stack: Stack) -> Text {
  storeys = List.filled_by(stack.boards.size, board => storey_of(stack, board)).max() else 0.0
  width = F64(stack.voices.size) * column_width + 2.0 * margin
  height = storeys * storey_height + headroom
  "{-margin} {-height} {width} {height}"
}
