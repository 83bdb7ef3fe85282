import ./levels
import ./solutions

fn flown(level: Size, script: Str) -> Flight {
  var current = levels.all[level].launch()
  for symbol in script.chars { _ = current.act(solutions.action_of(symbol)) }
  current
}

fn picture(current: Flight, forecast: Forecast? = none) -> Frame {
  var frame = Frame.new((width, height))
  draw(edit frame, current, forecast)
  frame
}

// Returns the two rows of one cell.
fn cell_in(frame: Frame, x: Int, y: Int) -> List<Text> {
  text = frame.text()
  text.lines()[1 + 2 * y..3 + 2 * y].map(line => {
    line.char_list()[1 + 4 * x..5 + 4 * x].map(char => "{char}").join("")
  })
}

test "cargo is drawn in its cell, with its tag" {
  frame = picture(flown(0, ""))
  expect cell_in(frame, 7, 2) == ["▛▀▀▜", "▙A▄▟"]
  expect cell_in(frame, 9, 6) == ["0000", "╘C═╛"]
  expect cell_in(frame, 10, 6) == ["░░░░", "░░░░"]
}

test "eggs show their strap and their cracks" {
  expect cell_in(picture(flown(1, "<^^^^R")), 7, 2) == ["00║0", "╘B║╛"]
  expect cell_in(picture(flown(2, "......")), 0, 1) == ["%%00", "╘A═╛"]
}

test "the arrows and the deckhand follow the pull" {
  expect cell_in(picture(flown(2, "")), 9, 0)[0] == " ↓  "

  spinning = picture(flown(2, ">>^^^^^^<"))
  expect cell_in(spinning, 9, 0)[0] == " →  "
  expect cell_in(spinning, 4, 0) == [" \\/ ", "╰()╯"]
}

test "an outline shows where a crate will land, and its damage" {
  start = flown(0, "")
  expect cell_in(picture(start, preview.forecasts(start)[1]), 10, 2) == ["╭ A╮", "╰15╯"]
}
