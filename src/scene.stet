// Draws the ship from the side.
import extra/tui { Color, Frame, Style }
import ./animation { Animation }
import ./flight { Flight }
import ./grid { Cell }
import ./hold { Body, Deck }
import ./palette
import ./plan { Maneuver }
import ./preview { Forecast }
import ./pull { Pull }
import ./sprites { Sprite }

const inner_width = grid.columns * sprites.width
const inner_height = grid.rows * sprites.height

// The hull goes all around the hold, and there's a row under it for the exhaust.
pub const width = inner_width + 2
pub const height = inner_height + 3

pub fn draw(edit frame: Frame, current: Flight, forecast: Forecast?) {
  draw_ship(edit frame, current, current.turn)
  if forecast is some(ahead) { draw_trails(edit frame, ahead) }
  for index, body in current.hold.bodies {
    draw_body(edit frame, body, index, corner(body.cell), current.pull())
  }

  if forecast is some(ahead) { draw_marks(edit frame, current, ahead) }
}

pub fn draw_falling(edit frame: Frame, current: Flight, falling: Animation) {
  turn = falling.turn() else panic("nothing is falling")
  draw_ship(edit frame, current, turn)
  for index, body in current.hold.bodies {
    (x, y) = falling.position(index, sprites.width, sprites.height)
    in_midair = falling.rewound(body, index)
    draw_body(edit frame, in_midair, index, (1 + x, 1 + y), current.plan.pull_on(turn))
  }
}

fn draw_ship(edit frame: Frame, current: Flight, turn: Size) {
  maneuver = current.plan.leg_on(turn).maneuver
  draw_hull(edit frame, maneuver)
  for y in 0..grid.rows {
    for x in 0..grid.columns {
      draw_tile(edit frame, current.hold.deck, Cell { x, y }, maneuver.pull)
    }
  }
}

// The sides that are floors light up in the maneuver's color.
fn draw_hull(edit frame: Frame, maneuver: Maneuver) {
  lit = palette.of_maneuver(maneuver)
  walls = if maneuver.pull is :outward { lit } else { palette.faint }
  floor = if maneuver.pull is :weightless { palette.faint } else { lit }
  frame.put(0, 0, "▗{"▄".repeat(inner_width)}▖", walls)
  for row in 1..=inner_height {
    frame.put(0, row, "▐", walls)
    frame.put(width - 1, row, "▌", walls)
  }

  frame.put(0, inner_height + 1, "▝{"▀".repeat(inner_width)}▘", floor)

  exhaust = match maneuver.pull {
    :downward => "▝▜█▛▘  ▝▜██▛▘  ▝▜█▛▘"
    :weightless => "engine off"
    :outward => "↻ turning end over end ↻"
  }

  centered = exhaust.pad_start((width + exhaust.char_count()) / 2).pad_end(width)
  frame.put(0, height - 1, centered, lit)
}

fn draw_tile(edit frame: Frame, deck: Deck, cell: Cell, pull: Pull) {
  tile = deck.at(cell)
  (column, row) = corner(cell)
  style = palette.of_tile(tile, back_wall(cell))
  var sprite = sprites.of_tile(tile, pull.at(cell))
  if tile is not :bulkhead { sprite = on_back_wall(sprite, cell) }
  put(edit frame, (column, row), sprite, style)

  // The label is under the hull, where cargo can't cover it.
  if tile is :hatch { frame.put(column, height - 1, "hatch", palette.good) }
  if cell == grid.pivot {
    frame.put(column + 1, row, "◖◗", Style { ..style, color: palette.of_maneuver(:flip).color })
  }
}

// A trail takes just the middle of a cell's bottom row. That's clear of the pull's arrow and the
// pivot, and leaves most of a ladder or a hatch. Things and marks are drawn over it.
fn draw_trails(edit frame: Frame, forecast: Forecast) {
  for index, fall in forecast.falls {
    way = forecast.leg.maneuver.pull.at(fall.from) else continue
    color = palette.of_kind(forecast.hold.bodies[index].kind).color
    for step in 0..fall.own.cells {
      cell = Cell { x: fall.from.x + step * way.dx, y: fall.from.y + step * way.dy }
      (column, row) = corner(cell)
      frame.put(column + 1, row + 1, sprites.trail(way), Style {
        color,
        background: back_wall(cell),
      })
    }
  }
}

// Marks where each thing ends up, if that's somewhere new or it takes damage.
fn draw_marks(edit frame: Frame, current: Flight, forecast: Forecast) {
  for index, fall in forecast.falls {
    if fall.to == current.hold.bodies[index].cell and fall.damage() == 0 { continue }

    style = palette.of_mark(forecast.hold.bodies[index], back_wall(fall.to))
    is_on_hatch = current.hold.deck.at(fall.to) is :hatch
    (column, row) = corner(fall.to)
    if current.hold.index_at(fall.to) is some(occupant) {
      // The mark takes the top row. Cargo has its tag and its strap in the other, but she may have
      // to duck.
      put_mark(edit frame, (column, row), [sprites.label(index, fall.damage(), is_on_hatch)], style)
      if occupant == 0 {
        head = sprites.head_row(current.pull().at(fall.to))
        frame.put(column, row + 1, head, body_style(current.hold.deckhand()))
      }
    } else {
      outline = on_back_wall(sprites.outline(index, fall.damage(), is_on_hatch), fall.to)
      put_mark(edit frame, (column, row), outline, style)
    }
  }
}

// Whatever shows of a hatch keeps the hatch's color.
fn put_mark(edit frame: Frame, at: (Int, Int), lines: [Text], style: Style) {
  hatch = palette.of_tile(:hatch, style.background)
  for down, line in lines {
    for across, char in line.char_list() {
      symbol = "{char}"
      is_hatch = symbol == sprites.hatch
      frame.put(at.0 + across, at.1 + down, symbol, if is_hatch { hatch } else { style })
    }
  }
}

fn draw_body(edit frame: Frame, body: Body, index: Size, at: (Int, Int), pull: Pull) {
  put(edit frame, at, sprites.of_body(body, index, pull.at(body.cell)), body_style(body))
  if body.is_strapped { put(edit frame, (at.0 + 2, at.1), ["║", "║"], palette.strap) }
}

fn body_style(body: Body) -> Style {
  Style { ..palette.of_kind(body.kind), background: back_wall(body.cell) }
}

// The back wall is painted lighter where the spin pulls sideways.
fn back_wall(cell: Cell) -> Color {
  if spins_sideways(cell) { palette.lighter_wall } else { palette.darker_wall }
}

// Returns what to draw in an empty cell. If the wall's shade can't be seen, it needs a sign.
fn on_back_wall(take sprite: Sprite, cell: Cell) -> Sprite {
  if spins_sideways(cell) and not palette.has_shades() {
    sprites.with_sideways_sign(sprite)
  } else {
    sprite
  }
}

fn spins_sideways(cell: Cell) -> Bool { Pull.outward.at(cell) is some(:left | :right) }

// Returns the column and row of a cell's top left character.
fn corner(cell: Cell) -> (Int, Int) { (1 + cell.x * sprites.width, 1 + cell.y * sprites.height) }

fn put(edit frame: Frame, at: (Int, Int), sprite: Sprite, style: Style) {
  for offset, line in sprite { frame.put(at.0, at.1 + offset, line, style) }
}
