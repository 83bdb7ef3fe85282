// A Session runs the view with no terminal.
import ./logbook { Logbook }
import ./test_helpers/frames { menu_row, message_in, shows }
import ./test_helpers/sitting {
  draw, keys_from, launched, on_every_turn, part_way, press, render, screen_after,
}
import ./test_helpers/solutions { FlightNumber, attempt_of, every_flight, level_of }
import /test/wins { Win, par_wins, two_records, winning }

test "the game opens on the menu, where a flight is chosen by arrows or its number" {
  var app = App.new()
  expect press(edit app, "").contains("8. The Long Way Home")
  expect press(edit app, each("8", "k\r")).contains("Turn 0") and app.level_index == 7
}

test "a look at the menu or the rules leaves the flight as it was" {
  expect screen_after(2, "hk{each("m\r", "mj\x1b", "?kf?", "?\x1b")}") == screen_after(2, "hk")
}

test "the rules open on their first page, and Space turns to the other" {
  first = screen_after(1, "?")
  expect first.contains("Page 1 of 2   Space next page")
  expect screen_after(1, "? ").contains("Page 2 of 2   Space first page")
  expect screen_after(1, each("?  ", "? ??")) == first
  expect screen_after(1, "? {each("?", "\r", "\x1b")}") == screen_after(1, "")
}

test "each paragraph of the rules is whole, and has a blank line on either side" {
  (keys, start, end) = each(
    ("?", "A fall does", "and which way."),
    ("? ", "A step, a strap", "take it back."),
    ("? ", "To run, press Shift with an arrow, or a capital H, J, K or L.", "the whole run."),
    ("? ", "Your score is", "under par."),
  )
  paragraphs = screen_after(1, keys).split_text("\n\n").map(each => each.words().list().join(" "))
  expect paragraphs.any(paragraph => paragraph.starts_with(start) and paragraph.ends_with(end))
}

test "the rules explain marks and trails" {
  rules = screen_after(1, "?").words().list().join(" ")
  expect rules.contains("A mark shows where a thing will end up")
    and rules.contains("or ╭A2╮ above")
  expect rules.contains("A trail, ►►, shows where it falls from and which way.")
}

test "the rules explain the score" {
  rules = screen_after(1, "? ").words().list().join(" ")
  expect rules.contains(
    "Your score is all the damage, dents too, and your moves: steps, and straps"
  )
  expect rules.contains("Each earns a star at or under par.")
}

test "the rules give the real weights and limits" {
  rules = screen_after(1, "?").lines().map(line => line.words().list().join(" ")).join("\n")
  for fact in ["deckhand, weight 1", "eggs, weight 1", "box, weight 2", "crate, weight 5"] {
    expect rules.contains(fact)
  }

  expect rules.contains("/\\ can take 9 damage") and rules.contains("═╛ can take 2 damage")
}

test "each flight is as it was left, even if it has ended" {
  keys = each("hkkkks", "hk\t", "ff", "hkr")
  expect screen_after(2, "{keys}m1llllfm2") == screen_after(2, keys)
  expect screen_after(2, "{keys}m{winning(:best_1)}\r") == screen_after(2, keys)
}

test "the menu has each flight's records, pars and stars, which undo and restart leave alone" {
  var app = App.new()
  empty = press(edit app, "")
  expect menu_row(empty, 1) == "▶ 1. First Flip – (par 35) – (par 9)"
  expect empty.contains(" 0 of 16 stars") and not empty.contains("★")

  one_star = press(edit app, "{winning(:slow_1)}m")
  expect menu_row(one_star, 1) == "▶ 1. First Flip 35 (par 35) ★ 11 (par 9)"
  expect one_star.contains(" 1 of 16 stars")

  two_stars = press(edit app, "1r{Win.best_1.keys}urm")
  expect menu_row(two_stars, 1) == "▶ 1. First Flip 35 (par 35) ★ 9 (par 9) ★"
  expect two_stars.contains(" 2 of 16 stars")
}

test "the menu gives the turn of a flight that's under way" {
  screen = screen_after(2, "{two_records}rhm1fffm")
  expect menu_row(screen, 1) == "▶ 1. First Flip – (par 35) – (par 9)"
  expect menu_row(screen, 2) == "2. One Strap Short 35 (par 35) ★ 16 (par 16) ★ under way, turn 1"
}

test "every par can be met, and the verdicts and the menu fit" {
  var app = App.new()
  for win in par_wins {
    screen = press(edit app, "{win.flight}r{win.keys}")
    expect screen.contains("Damage {win.damage} (par")
      and screen.contains(", moves {win.moves} (par")
    expect not screen.contains("…") and not screen.contains("no record")
    _ = press(edit app, "rfm")
  }

  menu = press(edit app, "")
  expect menu.contains(" 16 of 16 stars") and menu.count("★") == 16 and not menu.contains("…")

  // Each par is just met.
  for index, level in levels.all {
    for measure in Measure.all {
      expect app.book.records.get(index, measure)?.score().by(measure) == level.par.by(measure)
    }
  }
}

test "a record is watched a turn at a time, and my own flight stays as it was" {
  var app = launched(2)
  own = press(edit app, "{two_records}rh")
  start = press(edit app, "mv")
  expect shows(start, turn: 0, score: (0, 0)) and start.contains("Preview: flip on turn 22")
  expect start.lines()[22..].map(line => line.trim()) == [
    "Replay of your moves record",
    "Space next turn  u back a turn  Tab look ahead  Esc menu  ? rules  q quit",
  ]

  midway = press(edit app, " ".repeat(12))
  expect shows(midway, turn: 12, score: (4, 7))
  expect press(edit app, "hsr") == midway

  end = press(edit app, " ".repeat(15))
  expect shows(end, turn: 27, score: (39, 16)) and end.contains("the end of the replay")
  expect press(edit app, " ") == end
  expect press(edit app, "u".repeat(15)) == midway
  expect press(edit app, "u".repeat(15)) == start

  other = press(edit app, "\x1bd{" ".repeat(12)}")
  expect shows(other, turn: 12, score: (0, 9)) and other.contains("Replay of your damage record")
  expect press(edit app, "\x1b2") == own and shows(own, turn: 1, score: (0, 1))
}

test "in a replay, Tab and ? work as usual, and other keys do nothing" {
  watching = "{two_records}md  "
  expect screen_after(2, "{watching}\t").contains("Preview: brake on turn 25")
  expect screen_after(2, "{watching}?").contains("Esc back")
  expect screen_after(2, "{watching}{each("?\x1b", "??", "jkl.fimdv1\r\x1b[A")}")
    == screen_after(2, watching)
}

test "a replay has no warnings" {
  expect message_in(screen_after(2, "hkkkk")) == "Going ← does 4 damage to you."
  expect message_in(screen_after(2, "{two_records}md     ")) == ""
}

test "the menu says that there's no record to watch, until I move on" {
  expect screen_after(1, "md").contains("Flight 1 has no damage record yet.")
  expect screen_after(2, "{two_records}mjv").contains("Flight 3 has no moves record yet.")
  expect not screen_after(1, each("mdj", "mv1m")).contains("yet")
}

test "watching any record ends with its score, and changes nothing" {
  win = each(par_wins)
  var app = launched(win.flight)
  menu = press(edit app, "{win.keys}m1m{"j".repeat(win.flight - 1)}")
  before = copy app
  docking_turn = level_of(win.flight).plan.docking_turn
  end = press(edit app, "{each("d", "v")}{" ".repeat(docking_turn)}")
  expect shows(end, docking_turn, score: (win.damage, win.moves))
  expect press(edit app, "\x1b") == menu and app == before
}

fn without_blank_lines(screen: Str) -> List<Text> {
  screen.lines().filter(line => not line.is_blank()).map(line => copy line.trim_end())
}

// Nothing is given time to land, so this also sees falls.
fn expect_notice_hides_nothing(app: App, size: (Int, Int) = (80, 24)) {
  var saved = copy app, failing = copy app
  failing.note_failed_save()
  var session = ui.Session.new(size)
  (usual, noticed) = (render(edit session, edit saved), render(edit session, edit failing))
  expect not usual.contains(pages.not_saved) and noticed.count(pages.not_saved) == 1
  expect without_blank_lines(noticed.replace(pages.not_saved, "")) == without_blank_lines(usual)
}

test "after any keys, the screen tells of a failed save, and hides nothing to do so" (
  number: FlightNumber,
  turns: u8,
  choices: List<u8>,
) {
  set_time_limit(120s)
  var app = part_way(number, turns)
  for key in keys_from(choices, "hjklHJKLs.ffu\t\tirm?d \x1b") {
    var session = ui.Session.new((80, 24))
    session.send_keys(key, uses_alt: false)
    _ = draw(edit session, edit app)
    expect_notice_hides_nothing(app)
  }
}

test "the notice of a failed save hides nothing in any preview, on any turn of any flight" {
  number = each(every_flight)
  schedule = level_of(number).plan
  on_every_turn(number, (edit app, _) => {
    expect_notice_hides_nothing(app)
    for _ in schedule.legs.filter(leg => leg.maneuver is not :coast) {
      _ = press(edit app, "\t")
      expect_notice_hides_nothing(app)
    }
  })
}

test "the rules, the menu and a replay tell of a failed save, on a terminal of any size" {
  var app = launched(2)
  _ = press(edit app, each("?", "? ", "md", "{two_records}mv"))
  expect_notice_hides_nothing(app, size: each((80, 24), (120, 40), (60, 20)))
}

test "whatever is on the screen when records arrive, it then says nothing false about them" (
  choices: List<u8>,
  has_won: Bool,
) {
  set_time_limit(120s)

  // What arrives is a better win than this one, or a different one with the same score.
  var app = launched(1)
  _ = press(edit app, if has_won { "{Win.as_slow_1.keys}m" } else { "m" })
  app.note_failed_save()
  for key in keys_from(choices, "dvdv\x1bjk ") { _ = press(edit app, key) }

  var stored = Logbook.new()
  _ = stored.records.enter(attempt_of(each(Win.best_1, :slow_1)))
  app.catch_up(stored, Clock.now())
  screen = press(edit app, "")
  expect not screen.contains("Flight 1 has no") and not screen.contains("It set both")

  // The only win that I can have been watching is my own, which is no record now.
  expect not screen.contains("Replay of your")
  expect press(edit app, "\x1bm1md").contains("Replay of your damage record")
}
