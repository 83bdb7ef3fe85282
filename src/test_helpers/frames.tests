// Helpers that let tests read what has been drawn.
import extra/tui { Frame, Style }

// Returns a row, with a space in place of each character whose style isn't wanted.
pub fn text_in_style(frame: Frame, row: Size, is_wanted: fn(Style) -> Bool) -> Text {
  frame.runs()[row]
    .map(run => if is_wanted(run.style) { run.text } else { " ".repeat(run.text.char_count()) })
    .join("")
    .trim_end()
}

pub fn shows(screen: Str, turn: Int, score: (Int, Int)) -> Bool {
  screen.contains("Turn {turn},") and screen.contains("Score: damage {score.0}, moves {score.1}\n")
}

// Returns a flight's row in the menu, with single spaces.
pub fn menu_row(screen: Str, number: Int) -> Text {
  row = screen.lines().first_where(line => line.contains(" {number}. "))
    else panic("it isn't there")
  row.words().list().join(" ")
}

// Of a terminal's 16 colors, two are red.
pub fn is_red_style(style: Style) -> Bool { style.color is :red | :numbered(1 | 9) }
