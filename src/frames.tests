// Helpers that let tests read what has been drawn.
import extra/tui { Frame, Style }

// Returns a row, with a space in place of each character whose style isn't wanted.
pub fn text_in_style(frame: Frame, row: Size, is_wanted: fn(Style) -> Bool) -> Text {
  frame.runs()[row]
    .map(run => if is_wanted(run.style) { run.text } else { " ".repeat(run.text.char_count()) })
    .join("")
    .trim_end()
}
