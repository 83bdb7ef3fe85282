// Watching a record.
import server/scenarios
import ../test_helpers/frames { message_in, shows }
import ../test_helpers/machine { new_game, on_machine, saved_logbook }
import ../test_helpers/sitting { launched, press, screen_after }
import ../test_helpers/solutions { level_of }
import /test/wins { par_wins, two_records, winning }

test "a record is watched a turn at a time, and my own flight stays as it was" {
  var app = launched(2)
  own = press(edit app, "{two_records}rh")
  start = press(edit app, "mv")
  expect shows(start, turn: 0, score: (0, 0)) and start.contains("Preview: flip on turn 22")
  expect start.lines()[22..].map(line => line.trim()) == [
    "Replay of your moves record",
    "Space next turn  u back a turn  Tab look ahead  Esc menu  ? rules  q quit",
  ]

  midway = press(edit app, " ".repeat(12))
  expect shows(midway, turn: 12, score: (4, 7))
  expect press(edit app, "hsr") == midway

  end = press(edit app, " ".repeat(15))
  expect shows(end, turn: 27, score: (39, 16)) and end.contains("the end of the replay")
  expect press(edit app, " ") == end
  expect press(edit app, "u".repeat(15)) == midway
  expect press(edit app, "u".repeat(15)) == start

  other = press(edit app, "\x1bd{" ".repeat(12)}")
  expect shows(other, turn: 12, score: (0, 9)) and other.contains("Replay of your damage record")
  expect press(edit app, "\x1b2") == own and shows(own, turn: 1, score: (0, 1))
}

test "in a replay, Tab and ? work as usual, and other keys do nothing" {
  watching = "{two_records}md  "
  expect screen_after(2, "{watching}\t").contains("Preview: brake on turn 25")
  expect screen_after(2, "{watching}?").contains("Esc back")
  expect screen_after(2, "{watching}{each("?\x1b", "??", "jkl.fimdv1\r\x1b[A")}")
    == screen_after(2, watching)
}

test "a replay has no warnings" {
  expect message_in(screen_after(2, "hkkkk")) == "Going ← does 4 damage to you."
  expect message_in(screen_after(2, "{two_records}md     ")) == ""
}

test "watching any record ends with its score, and changes nothing" {
  win = each(par_wins)
  var app = launched(win.flight)
  menu = press(edit app, "{win.keys}m1m{"j".repeat(win.flight - 1)}")
  before = copy app
  docking_turn = level_of(win.flight).plan.docking_turn
  end = press(edit app, "{each("d", "v")}{" ".repeat(docking_turn)}")
  expect shows(end, docking_turn, score: (win.damage, win.moves))
  expect press(edit app, "\x1b") == menu and app == before
}

test "watching a record leaves the logbook as it was" with scenarios {
  on_machine(() => {
    new_game().quit_after("{winning(:best_1)}\rhk")
    before = saved_logbook()
    game = new_game()
    expect shows(game.press("kd{" ".repeat(18)}"), turn: 18, score: (35, 9))
    game.quit_after("")
    expect saved_logbook() == before
  })
}
