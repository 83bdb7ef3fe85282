// Helpers that let tests read what has been drawn.
import extra/tui { Frame, Style }

// Returns a row, with a space in place of each character whose style isn't wanted.
pub fn text_in_style(frame: Frame, row: Size, is_wanted: fn(Style) -> Bool) -> Text {
  frame.runs()[row]
    .map(run => if is_wanted(run.style) { run.text } else { " ".repeat(run.text.char_count()) })
    .join("")
    .trim_end()
}

pub fn shows(screen: Str, turn: Int, score: (Int, Int)) -> Bool {
  screen.contains("Turn {turn},") and screen.contains("Score: damage {score.0}, moves {score.1}\n")
}

pub fn message_lines(screen: Str) -> List<Text> {
  screen.lines()[20..22].map(line => copy line.trim())
}

pub fn message_in(screen: Str) -> Text { message_lines(screen).join(" ").trim() }

pub const not_saved = "The logbook isn't being saved."

// Returns a flight's row in the menu, with single spaces.
pub fn menu_row(screen: Str, number: Int) -> Text {
  row = screen.lines().first_where(line => line.contains(" {number}. "))
    else panic("it isn't there")
  row.words().list().join(" ")
}

pub fn turn_in_menu(menu: Str, number: Int) -> Int {
  row = menu_row(menu, number)
  turn = row.cut_text("under way, turn ").1 else return 0
  turn.to_int() else panic("the turn isn't a number")
}

// These are the menu's rows after best_1, and after both gentle_2 and quick_2.
pub const starred_row_1 = "▶ 1. First Flip 35 (par 35) ★ 9 (par 9) ★"
pub const starred_row_2 = "▶ 2. One Strap Short 35 (par 35) ★ 16 (par 16) ★"

pub fn has_win_and_run(menu: Str) -> Bool {
  menu_row(menu, 1) == "1. First Flip 35 (par 35) ★ 9 (par 9) ★"
    and menu.contains(" 2 of 16 stars")
    and menu_row(menu, 5).ends_with("under way, turn 7")
}

// Of a terminal's 16 colors, two are red.
pub fn is_red_style(style: Style) -> Bool { style.color is :red | :numbered(1 | 9) }
