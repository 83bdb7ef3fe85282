import colors { ColorSupport }
import extra/tui
import ./flight
import ./test_helpers/frames { is_red_style }
import ./test_helpers/maps { drift, hold_of, hop, random_hold, waited_until }
import ./test_helpers/pictures { Picture }
import ./test_helpers/sitting { on_every_turn }
import ./test_helpers/solutions { every_flight, played }

fn frame_of(current: Flight, forecast: Forecast? = none) -> Frame {
  var frame = Frame.new((width, height))
  draw(edit frame, current, forecast)
  frame
}

fn picture(current: Flight, forecast: Forecast? = none) -> Picture {
  Picture.of_scene(frame_of(current, forecast))
}

test "cargo is drawn in its cell, with its tag" {
  shown = picture(played(1, "").flight)
  expect shown.cell(7, 2) == ["▛▀▀▜", "▙A▄▟"]
  expect shown.cell(9, 6) == ["0000", "╘C═╛"]
  expect shown.cell(10, 6) == ["░░░░", "░░░░"]
}

test "eggs show their strap and their cracks" {
  expect picture(played(2, "<^^^^R").flight).cell(7, 2) == ["00║0", "╘B║╛"]
  expect picture(played(3, "......").flight).cell(0, 1) == ["%%00", "╘A═╛"]
}

test "the arrows and the deckhand follow the pull" {
  expect picture(played(3, "").flight).cell(9, 0)[0] == " ↓  "

  spinning = picture(played(3, ">>^^^^^^<").flight)
  expect spinning.cell(9, 0)[0] == " →  "
  expect spinning.cell(4, 0) == [" \\/ ", "╰()╯"]
}

test "an outline shows where a crate will land, and its damage" {
  start = played(1, "").flight
  expect picture(start, preview.forecasts(start)[1]).cell(10, 2) == ["╭ A╮", "╰15╯"]
}

test "an outline's damage includes the blow from what lands on top" {
  start = Flight.new(hop, hold_of([".......Ce..", ".......##..", ".....@....."]))
  expect picture(start, preview.forecasts(start)[0]).cell(10, 4) == ["╭ B╮", "╰12╯"]
}

fn is_red(shown: Picture, x: Int, y: Int) -> Bool {
  shown.style(Cell { x, y }, 2, 0).color == palette.bad.color
}

fn previewed(current: Flight, turn: Size) -> Picture {
  picture(current, preview.forecasts(current).first_where(each => each.leg.turn == turn))
}

test "eggs that will be crushed where a crate is now are marked above it, in red" {
  shown = previewed(played(8, "").flight, turn: 21)
  expect shown.cell(7, 2) == ["╭A2╮", "▙C▄▟"] and is_red(shown, 7, 2)
}

test "eggs that are hit where they stand are marked, and still show their strap" {
  shown = previewed(played(6, ">^^<<^<D^").flight, turn: 19)
  expect shown.cell(0, 3) == ["╭B1╮", "╘B║╛"] and is_red(shown, 0, 3)
  expect shown.cell(0, 2) == ["╭ @╮", "╰ 1╯"] and not is_red(shown, 0, 2)
}

test "the deckhand's head shows under a mark" {
  shown = previewed(played(1, ">>>>^^^^").flight, turn: 13)
  expect shown.cell(9, 2) == ["A10╮", "╰()╯"] and not is_red(shown, 9, 2)
  expect shown.cell(10, 2) == ["╭ @╮", "╰11╯"] and is_red(shown, 10, 2)
}

test "a hatch shows under a mark" {
  start = played(1, "").flight
  expect previewed(start, turn: 13).cell(10, 6) == ["░░C╮", "░░1╯"]
  expect previewed(start, turn: 16).cell(10, 6) == ["░░C╮", "░15╯"]
  expect previewed(played(1, ">>>>").flight, turn: 16).cell(10, 6) == ["C15░", "╘C═╛"]

  hatch = Cell { x: 10, y: 6 }
  expect previewed(start, turn: 16).style(hatch, 0, 0) == picture(start).style(hatch, 0, 0)
}

test "a trail leads from where a fall starts to its outline" {
  start = played(1, "").flight
  (flip, brake) = (previewed(start, turn: 13), previewed(start, turn: 16))
  for x in 8..=9 {
    expect flip.cell(x, 2) == [" ↓  ", " ►► "] and brake.cell(x, 2) == [" ↓  ", "    "]
  }

  for y in 2..=4 { expect brake.cell(10, y) == [" ↓  ", " ▼▼ "] }
  expect brake.cell(10, 5) == ["╭ A╮", "╰15╯"]

  burn = previewed(played(8, "").flight, turn: 21)
  for y in 2..=5 { expect burn.cell(2, y) == [" ↓  ", " ▼▼ "] }
  expect burn.cell(2, 6) == ["╭ B╮", "╰20╯"]
}

test "a ladder, the pivot and a hatch all show behind a trail" {
  shaft = [".....b.....", ".....|.....", "...........", "....._.....", "...........", "@.........."]
  shown = previewed(Flight.new(drift, hold_of(shaft)), turn: 4)
  expect shown.cell(5, 2) == ["├──┤", "├▼▼┤"]
  expect shown.cell(5, 3) == [" ◖◗ ", " ▼▼ "]
  expect shown.cell(5, 4) == ["░░░░", "░▼▼░"]
}

// Returns the WCAG luminance of one of the 240 fixed colors.
fn luminance(color: Color) -> F64 {
  :numbered(number) = color else panic("the game uses only numbered colors")
  cube = Int(number) - 16
  shades = [cube / 36, cube / 6 % 6, cube % 6].map(step => {
    level = if cube >= 216 { 8 + 10 * (cube - 216) } else if step == 0 { 0 } else { 55 + 40 * step }
    if level <= 10 { F64(level) / 3294.6 } else { ((F64(level) / 255.0 + 0.055) / 1.055).pow(2.4) }
  })

  0.2126 * shades[0] + 0.7152 * shades[1] + 0.0722 * shades[2]
}

test "the outline of a crate or a box is easy to read on the lighter wall, and unlike cargo" {
  start = Flight.new(hop, hold_of([".......{each("C", "b")}...", ".......#...", ".....@....."]))
  shown = previewed(start, turn: 1)
  (outline, cargo) =
    (shown.style(Cell { x: 10, y: 4 }, 2, 0), shown.style(Cell { x: 7, y: 4 }, 2, 0))
  expect not outline.dim and outline.background == :numbered(236)
  expect (luminance(outline.color) + 0.05) / (luminance(outline.background) + 0.05) >= 4.5
  expect cargo.bold and not outline.bold
  expect shown.cell(10, 4)[0] == "╭ A╮" and not shown.cell(7, 4).join("").contains("╭")
}

// `plain` is the picture with no preview.
fn expect_mark(
  shown: Picture,
  plain: Picture,
  current: Flight,
  index: Size,
  body: Body,
  damage: Int,
) {
  (cell, tag) = (body.cell, sprites.tag(index))
  (drawn, under) = (shown.cell(cell.x, cell.y), plain.cell(cell.x, cell.y))
  color = if body.is_broken() { palette.bad.color } else { palette.of_kind(body.kind).color }
  expect shown.style(cell, 2, 0).color == color and not shown.style(cell, 2, 0).dim

  is_on_hatch = current.hold.deck.at(cell) is :hatch
  occupant = current.hold.index_at(cell) else {
    expect drawn == match (is_on_hatch, damage < 10) {
      (false, true) => ["╭ {tag}╮", "╰ {damage}╯"]
      (false, false) => ["╭ {tag}╮", "╰{damage}╯"]
      (true, true) => ["░░{tag}╮", "░░{damage}╯"]
      (true, false) => ["░░{tag}╮", "░{damage}╯"]
    }

    return
  }

  expect drawn[0] == match (is_on_hatch, damage < 10) {
    (false, true) => "╭{tag}{damage}╮"
    (false, false) => "{tag}{damage}╮"
    (true, true) => "░{tag}{damage}░"
    (true, false) => "{tag}{damage}░"
  }

  expect drawn[1]
    == if occupant == 0 { under.first_where(row => row.contains("()")) } else { under[1] }
  for column in 0..4 {
    expect shown.style(cell, column, 1) == plain.style(cell, column, 1)
  }
}

// Returns the triangles and the color of each fall that starts in this cell or goes through it.
fn model_trails(cell: Cell, before: hold.Hold, after: hold.Hold) -> List<(Text, Color)> {
  var trails = List<(Text, Color)>()
  for index, body in after.bodies {
    (from, to) = (before.bodies[index].cell, body.cell)
    color = palette.of_kind(body.kind).color
    if cell.x == from.x and from.y >= cell.y > to.y { trails.push(("▲▲", color)) }
    if cell.x == from.x and from.y <= cell.y < to.y { trails.push(("▼▼", color)) }
    if cell.y == from.y and from.x >= cell.x > to.x { trails.push(("◄◄", color)) }
    if cell.y == from.y and from.x <= cell.x < to.x { trails.push(("►►", color)) }
  }

  trails
}

// The cell has one of these trails, if there are any, and is otherwise as it was.
fn expect_trail(shown: Picture, plain: Picture, cell: Cell, trails: [(Text, Color)]) {
  (drawn, under) = (shown.cell(cell.x, cell.y), plain.cell(cell.x, cell.y))
  if trails.is_empty() {
    expect drawn == under
    return
  }

  edges = under[1].char_list()
  expect drawn[0] == under[0] and trails.any(((triangles, color)) => {
    drawn[1] == "{edges[0]}{triangles}{edges[3]}" and shown.style(cell, 1, 1).color == color
  })
}

// `before` and `after` are the holds on either side of the maneuver that's previewed.
fn expect_preview(current: Flight, forecast: Forecast, before: hold.Hold, after: hold.Hold) {
  (plain, shown) = (picture(current), picture(current, forecast))
  var marked = List<Cell>()
  for index, body in after.bodies {
    damage = body.damage - before.bodies[index].damage
    if damage > 0 or body.cell != current.hold.bodies[index].cell {
      expect_mark(shown, plain, current, index, body, damage)
      marked.push(body.cell)
    }
  }

  for y in 0..grid.rows {
    for x in 0..grid.columns {
      cell = Cell { x, y }
      if marked.has(cell) { continue }

      trails = if current.hold.index_at(cell) is none {
        model_trails(cell, before, after)
      } else {
        []
      }

      expect_trail(shown, plain, cell, trails)
    }
  }
}

test "the preview shows where waiting then puts things, and what they take" (seed: u64) {
  start = Flight.new(drift, random_hold(seed))
  for forecast in preview.forecasts(start) {
    before = waited_until(start, forecast.leg.turn - 1)
    if before.outcome() is not none { break }
    expect_preview(start, forecast, before.hold, waited_until(start, forecast.leg.turn).hold)
  }
}

// Waiting stops at an accident, so this goes by the forecasts' own holds.
fn expect_every_preview(current: Flight) {
  var before = current.hold
  for forecast in preview.forecasts(current) {
    if forecast.leg.maneuver is not :coast {
      expect_preview(current, forecast, before, forecast.hold)
    }

    before = forecast.hold
  }
}

test "on every turn of every flight, no preview hides anything" {
  on_every_turn(each(every_flight), (edit app, _) => expect_every_preview(app.place().flight()))
}

test "no preview hides anything after any play, in any hold" (
  seed: u64,
  actions: [flight.Action; 3],
) {
  var current = Flight.new(drift, random_hold(seed))
  for action in actions {
    _ = current.act(action) catch _ { continue }
    if current.outcome() is not none { break }
    expect_every_preview(current)
  }
}

fn model_cell(current: Flight, cell: Cell) -> List<Text> {
  match current.hold.deck.at(cell) {
    :bulkhead => ["████", "████"]
    :ladder => ["├──┤", "├──┤"]
    :hatch => ["░░░░", "░░░░"]
    :open if current.pull().at(cell) is some(way) => [" {sprites.arrow(way)}  ", "    "]
    :open => [" ·  ", "    "]
  }
}

test "on every turn of every flight, each cell shows what's in it, or this turn's pull" {
  on_every_turn(each(every_flight), (edit app, _) => {
    current = app.place().flight()
    shown = picture(current)
    for y in 0..grid.rows {
      for x in 0..grid.columns {
        (cell, drawn) = (Cell { x, y }, shown.cell(x, y))
        match current.hold.index_at(cell) {
          some(0) => expect drawn.join("").contains("()")
          some(index) => expect drawn[1].char_list()[1] == sprites.tag(index)
          none if (x, y) == (5, 3) => expect drawn[0].contains("◖◗")
          none => expect drawn == model_cell(current, cell)
        }
      }
    }
  })
}

test "each hatch has its label under it" {
  expect frame_of(played(8, "").flight).text().lines()[height - 1].trim_end()
    == " hatch       ▝▜█▛▘  ▝▜██▛▘  ▝▜█▛▘    hatch"
}

test "the back wall is lighter just where the spin pulls sideways" {
  (x, y) = (each(0..grid.columns), each(0..grid.rows))
  expect back_wall(Cell { x, y })
    == :numbered(if (x - 5).abs() > (y - 3).abs() { 236 } else { 233 })
}

// Returns the picture as a terminal with these colors shows it.
fn as_seen(current: Flight, forecast: Forecast, support: ColorSupport) -> Picture {
  var display = tui.Display.new(tui.Modes { palette: support })
  var pane = tui.Pane.new(width + 1, height, 0)
  frame = with palette.Colors = palette.Supported { colors: support } {
    frame_of(current, forecast)
  }

  _ = pane.push(display.draw(frame).bytes)
  Picture.of_scene(pane.frame(0))
}

fn expect_just_broken_marks_stand_out(current: Flight, forecast: Forecast) {
  (in_16, in_none) = (as_seen(current, forecast, :ansi16), as_seen(current, forecast, :no_color))
  for index, body in forecast.hold.bodies {
    if body.cell == current.hold.bodies[index].cell and forecast.falls[index].damage() == 0 {
      continue
    }

    expect is_red_style(in_16.style(body.cell, 2, 0)) == body.is_broken()
    expect in_none.style(body.cell, 2, 0).bold == body.is_broken()
  }
}

// The sign takes a corner of the cell, and everything else is as it is with all the colors.
fn expect_sideways_cells_have_signs(current: Flight, forecast: Forecast, support: ColorSupport) {
  (seen, in_256) = (as_seen(current, forecast, support), as_seen(current, forecast, :ansi256))
  expect not in_256.has('↔')
  for y in 0..grid.rows {
    for x in 0..grid.columns {
      cell = Cell { x, y }
      var expected = in_256.cell(x, y)
      is_empty = current.hold.index_at(cell) is none and current.hold.deck.at(cell) is not :bulkhead
      if is_empty and (x - 5).abs() > (y - 3).abs() {
        expected[1] = "↔{expected[1].char_list()[1..].map(char => "{char}").join("")}"
        expect support is :no_color
          or seen.style(cell, 0, 1).color != seen.style(cell, 0, 1).background
      }

      expect seen.cell(x, y) == expected
    }
  }
}

test "with few colors, just a broken thing's mark is red, or else bold, in any hold" (seed: u64) {
  start = Flight.new(drift, random_hold(seed))
  for forecast in preview.forecasts(start) { expect_just_broken_marks_stand_out(start, forecast) }
}

test "with few colors, each empty cell shows whether the flip pulls sideways there, in any hold" (
  seed: u64,
) {
  start = Flight.new(drift, random_hold(seed))
  for forecast in preview.forecasts(start) {
    expect_sideways_cells_have_signs(start, forecast, each(ColorSupport.ansi16, :no_color))
  }
}
