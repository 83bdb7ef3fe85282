// Which way things fall.
must only panic explicitly

import ./grid { Cell, Direction, pivot }

pub type Pull = downward | weightless | outward

// Returns the way that a loose object in this cell falls, or none if it floats.
pub fn Pull.at(self, cell: Cell) -> Direction? {
  claim if self is :downward { result == :down }
  claim (result is none) == (self is :weightless or (self is :outward and cell == pivot))

  // In the spin, no other step leads farther from the pivot.
  claim if self is :outward and result is some(way) {
    every other: Direction {
      squared_radius_after(cell, other) <= squared_radius_after(cell, way)
    }
  }

  match self {
    :downward => :down
    :weightless => none
    :outward => away_from_pivot(cell)
  }
}

// Returns the cell that an object here is pulled into, or none if it floats or lies on the hull.
pub fn Pull.below(self, cell: Cell) -> Cell? {
  claim if @at(cell) is some(way) {
    (x, y) = (cell.x + way.dx, cell.y + way.dy)
    is_inside = 0 <= x < grid.columns and 0 <= y < grid.rows
    if result is some(next) { next.x == x and next.y == y } else { not is_inside }
  } else {
    result is none
  }

  // A fall never turns a corner, so the paths of two falls never cross.
  claim if result is some(next) { @at(next) == @at(cell) }

  cell.neighbor(try @at(cell))
}

fn away_from_pivot(cell: Cell) -> Direction? {
  if cell == pivot { return none }

  (dx, dy) = (cell.x - pivot.x, cell.y - pivot.y)
  if dx.abs() > dy.abs() {
    if dx < 0 { :left } else { :right }
  } else {
    if dy < 0 { :up } else { :down }
  }
}

spec fn squared_radius_after(cell: Cell, step: Direction) -> Int {
  (dx, dy) = (cell.x + step.dx - pivot.x, cell.y + step.dy - pivot.y)
  dx * dx + dy * dy
}
