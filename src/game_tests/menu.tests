// Choosing a flight, and the records, pars and stars in the menu.
import ../levels
import ../score { Measure }
import ../test_helpers/frames { menu_row }
import ../test_helpers/sitting { at_menu, press, screen_after }
import /test/wins { Win, par_wins, two_records, winning }

test "the game opens on the menu, where a flight is chosen by arrows or its number" {
  var app = at_menu()
  expect press(edit app, "").contains("8. The Long Way Home")
  expect press(edit app, each("8", "k\r")).contains("Turn 0") and app.level_index == 7
}

test "a look at the menu or the rules leaves the flight as it was" {
  expect screen_after(2, "hk{each("m\r", "mj\x1b", "?kf?", "?\x1b")}") == screen_after(2, "hk")
}

test "each flight is as it was left, even if it has ended" {
  keys = each("hkkkks", "hk\t", "ff", "hkr")
  expect screen_after(2, "{keys}m1llllfm2") == screen_after(2, keys)
  expect screen_after(2, "{keys}m{winning(:best_1)}\r") == screen_after(2, keys)
}

test "the menu gives the turn of a flight that's under way" {
  screen = screen_after(2, "{two_records}rhm1fffm")
  expect menu_row(screen, 1) == "▶ 1. First Flip – (par 35) – (par 9)"
  expect menu_row(screen, 2) == "2. One Strap Short 35 (par 35) ★ 16 (par 16) ★ under way, turn 1"
}

test "the menu has each flight's records, pars and stars, which undo and restart leave alone" {
  var app = at_menu()
  empty = press(edit app, "")
  expect menu_row(empty, 1) == "▶ 1. First Flip – (par 35) – (par 9)"
  expect empty.contains(" 0 of 16 stars") and not empty.contains("★")

  one_star = press(edit app, "{winning(:slow_1)}m")
  expect menu_row(one_star, 1) == "▶ 1. First Flip 35 (par 35) ★ 11 (par 9)"
  expect one_star.contains(" 1 of 16 stars")

  two_stars = press(edit app, "1r{Win.best_1.keys}urm")
  expect menu_row(two_stars, 1) == "▶ 1. First Flip 35 (par 35) ★ 9 (par 9) ★"
  expect two_stars.contains(" 2 of 16 stars")
}

test "every par can be met, and the verdicts and the menu fit" {
  var app = at_menu()
  for win in par_wins {
    screen = press(edit app, "{win.flight}r{win.keys}")
    expect screen.contains("Damage {win.damage} (par")
      and screen.contains(", moves {win.moves} (par")
    expect not screen.contains("…") and not screen.contains("no record")
    _ = press(edit app, "rfm")
  }

  menu = press(edit app, "")
  expect menu.contains(" 16 of 16 stars") and menu.count("★") == 16 and not menu.contains("…")

  // Each par is just met.
  for index, level in levels.all {
    for measure in Measure.all {
      expect app.book.records.get(index, measure)?.score().by(measure) == level.par.by(measure)
    }
  }
}

test "the menu says that there's no record to watch, until I move on" {
  expect screen_after(1, "md").contains("Flight 1 has no damage record yet.")
  expect screen_after(2, "{two_records}mjv").contains("Flight 3 has no moves record yet.")
  expect not screen_after(1, each("mdj", "mv1m")).contains("yet")
}
