// The cells of the hold, seen from the side. Row 0 is at the top, and the engine is under the last.
must only panic explicitly

pub const columns = 11
pub const rows = 7

pub type Column = Int where 0 <= it < columns
pub type Row = Int where 0 <= it < rows
pub type Distance = Int where 0 <= it < columns + rows

pub data Cell { x: Column, y: Row }

// The ship turns around the middle of its hold.
pub const pivot = Cell { x: columns / 2, y: rows / 2 }

pub table Direction | dx: Int | dy: Int {
  up                | 0       | -1
  down              | 0       | 1
  left              | -1      | 0
  right             | 1       | 0
}

pub fn Direction.opposite(self) -> Direction {
  claim result.dx == -@dx and result.dy == -@dy

  match self {
    :up => :down
    :down => :up
    :left => :right
    :right => :left
  }
}

// Returns the next cell that way, or none at the hull.
pub fn Cell.neighbor(self, direction: Direction) -> Cell? {
  claim match direction {
    :up => result == cell_at(@x, @y - 1)
    :down => result == cell_at(@x, @y + 1)
    :left => result == cell_at(@x - 1, @y)
    :right => result == cell_at(@x + 1, @y)
  }

  Cell { x: try Column.of(@x + direction.dx), y: try Row.of(@y + direction.dy) }
}

pub fn Cell.distance(self, other: Cell) -> Distance { (@x - other.x).abs() + (@y - other.y).abs() }

spec fn cell_at(x: Int, y: Int) -> Cell? {
  if 0 <= x < columns and 0 <= y < rows { Cell { x, y } } else { none }
}
