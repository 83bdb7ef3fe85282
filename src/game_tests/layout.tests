// What fits on the screen, and terminals of other sizes.
import extra/term_ui as ui
import ../test_helpers/frames { text_in_style }
import ../test_helpers/sitting { draw, launched, render, screen_after }
import ../test_helpers/solutions { FlightNumber, every_flight, level_of }

test "the whole plan, the briefing and the hint fit on the screen" {
  number = each(every_flight)
  screen = screen_after(number, each("", "i"))
  for leg in level_of(number).plan.legs { expect screen.contains(" {leg.maneuver} {leg.turn} ") }
  expect not screen.contains("…")
}

test "a flight lists all of its keys, with those for running" {
  expect screen_after(1, "").lines()[22..].map(line => line.trim()) == [
    "←↓↑→ walk, push  Shift+←↓↑→/HJKL run  s strap  Space wait  f wait for maneuver",
    "Tab look ahead  u undo  r restart  i hint  m menu  ? rules  q quit",
  ]
}

test "the menu and the rules fit on the screen" {
  expect screen_after(1, each("?", "? ")).contains("Esc back")
  expect not screen_after(1, each("m", "?", "? ")).contains("…")
}

test "a small terminal asks for more room, and no turn is played blind" {
  var app = launched(1), session = ui.Session.new(each((79, 24), (80, 23)))
  session.send_keys("l")
  expect render(edit session, edit app).contains("80 by 24") and app.place().flight().turn == 0
}

test "a larger terminal has the same text in its middle, and no other" {
  var app = launched(1), session = ui.Session.new((120, 40))
  larger = draw(edit session, edit app)
  moved = screen_after(1, "").lines().map(line => copy (" ".repeat(20) + line).trim_end())
  margin = List<Text>.filled(8, "")
  expect List.filled_by(40, row => text_in_style(larger, row, _ => true)) == margin + moved + margin
}

test "any keys can be pressed on a screen of any size" (
  number: FlightNumber,
  columns: u8,
  rows: u8,
  choices: List<u8>,
) {
  var app = launched(number), session = ui.Session.new((80, 24))
  _ = render(edit session, edit app)
  for choice in choices {
    events = session.active_events().filter(event => event is not :key(:char('q'), _))
    session.send_event(events[choice % events.size])
    _ = render(edit session, edit app)
  }

  session.resize((Int(columns), Int(rows)))
  _ = render(edit session, edit app)
}
