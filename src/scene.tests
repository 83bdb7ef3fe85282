import ./frames { text_in_style }
import ./levels
import ./maps { drift, hold_of, hop, random_hold, waited_until }
import ./solutions

fn flown(level: Size, script: Str) -> Flight {
  var current = levels.all[level].launch()
  for symbol in script.chars { _ = current.act(solutions.action_of(symbol)) }
  current
}

fn picture(current: Flight, forecast: Forecast? = none) -> Frame {
  var frame = Frame.new((width, height))
  draw(edit frame, current, forecast)
  frame
}

// Returns the two rows of one cell.
fn cell_in(frame: Frame, x: Int, y: Int) -> List<Text> {
  text = frame.text()
  text.lines()[1 + 2 * y..3 + 2 * y].map(line => {
    line.char_list()[1 + 4 * x..5 + 4 * x].map(char => "{char}").join("")
  })
}

test "cargo is drawn in its cell, with its tag" {
  frame = picture(flown(0, ""))
  expect cell_in(frame, 7, 2) == ["▛▀▀▜", "▙A▄▟"]
  expect cell_in(frame, 9, 6) == ["0000", "╘C═╛"]
  expect cell_in(frame, 10, 6) == ["░░░░", "░░░░"]
}

test "eggs show their strap and their cracks" {
  expect cell_in(picture(flown(1, "<^^^^R")), 7, 2) == ["00║0", "╘B║╛"]
  expect cell_in(picture(flown(2, "......")), 0, 1) == ["%%00", "╘A═╛"]
}

test "the arrows and the deckhand follow the pull" {
  expect cell_in(picture(flown(2, "")), 9, 0)[0] == " ↓  "

  spinning = picture(flown(2, ">>^^^^^^<"))
  expect cell_in(spinning, 9, 0)[0] == " →  "
  expect cell_in(spinning, 4, 0) == [" \\/ ", "╰()╯"]
}

test "an outline shows where a crate will land, and its damage" {
  start = flown(0, "")
  expect cell_in(picture(start, preview.forecasts(start)[1]), 10, 2) == ["╭ A╮", "╰15╯"]
}

test "an outline's damage includes the blow from what lands on top" {
  start = Flight.new(hop, hold_of([".......Ce..", ".......##..", ".....@....."]))
  expect cell_in(picture(start, preview.forecasts(start)[0]), 10, 4) == ["╭ B╮", "╰12╯"]
}

// `before` and `after` are the holds on either side of the maneuver that's previewed.
fn expect_outlines(current: Flight, forecast: Forecast, before: hold.Hold, after: hold.Hold) {
  (plain, outlined) = (picture(current), picture(current, forecast))
  for y in 0..grid.rows {
    alarms = text_in_style(outlined, 1 + 2 * y, style => style.color == palette.bad.color)
    for x in 0..grid.columns {
      cell = Cell { x, y }
      if current.hold.index_at(cell) is none and after.index_at(cell) is some(index) {
        top = "╭ {sprites.tag(index)}╮"
        damage = "{after.bodies[index].damage - before.bodies[index].damage}"
        expect cell_in(outlined, x, y) == [top, "╰{damage.pad_start(2)}╯"]
        expect alarms.contains(top) == after.bodies[index].is_broken()
      } else {
        expect cell_in(outlined, x, y) == cell_in(plain, x, y)
      }
    }
  }
}

test "the outlines show where waiting then puts things, and what they take" (seed: u64) {
  start = Flight.new(drift, random_hold(seed))
  for forecast in preview.forecasts(start) {
    before = waited_until(start, forecast.leg.turn - 1)
    if before.outcome() is not none { break }
    expect_outlines(start, forecast, before.hold, waited_until(start, forecast.leg.turn).hold)
  }
}

fn model_cell(current: Flight, cell: Cell) -> List<Text> {
  match current.hold.deck.at(cell) {
    :bulkhead => ["████", "████"]
    :ladder => ["├──┤", "├──┤"]
    :hatch => ["░░░░", "░░░░"]
    :open if current.pull().at(cell) is some(way) => [" {arrow(way)}  ", "    "]
    :open => [" ·  ", "    "]
  }
}

test "on every turn of every flight, each cell shows what's in it, or this turn's pull" {
  level = each(0..levels.all.size)
  var current = flown(level, "")
  for symbol in solutions.by_level[level].pad_end(current.plan.docking_turn, '.').char_list() {
    frame = picture(current)
    for y in 0..grid.rows {
      for x in 0..grid.columns {
        (cell, drawn) = (Cell { x, y }, cell_in(frame, x, y))
        match current.hold.index_at(cell) {
          some(0) => expect drawn.join("").contains("()")
          some(index) => expect drawn[1].char_list()[1] == sprites.tag(index)
          none if (x, y) == (5, 3) => expect drawn[0].contains("◖◗")
          none => expect drawn == model_cell(current, cell)
        }
      }
    }

    _ = current.act(solutions.action_of(symbol))
  }
}

test "each hatch has its label under it" {
  expect picture(flown(7, "")).text().lines()[height - 1].trim_end()
    == " hatch       ▝▜█▛▘  ▝▜██▛▘  ▝▜█▛▘    hatch"
}

test "the back wall is lighter just where the spin pulls sideways" {
  (x, y) = (each(0..grid.columns), each(0..grid.rows))
  expect back_wall(Cell { x, y })
    == :numbered(if (x - 5).abs() > (y - 3).abs() { 236 } else { 233 })
}
