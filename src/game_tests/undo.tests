// Undo and restart, in one sitting and after quitting.
import server/scenarios
import ../test_helpers/frames { shows }
import ../test_helpers/machine { new_game, on_machine }
import ../test_helpers/sitting { at_menu, keys_from, press, screen_after }
import ../test_helpers/solutions { FlightNumber }
import /test/wins { Win }

test "a lost flight stops, and can be undone" {
  lost = screen_after(1, "fff hsf")
  expect lost.contains("The eggs are crushed") and lost.contains("Turn 16,")
  expect screen_after(1, "fff hsfu") == screen_after(1, "ff")
}

test "undo takes back a whole run, and nothing before it" {
  var app = at_menu()
  expect shows(press(edit app, "1L.KL"), turn: 8, score: (0, 7))
  for (turn, moves) in [(6, 5), (4, 3), (3, 3), (0, 0)] {
    expect shows(press(edit app, "u"), turn, score: (0, moves))
  }

  // A run that's refused leaves nothing to undo.
  expect screen_after(1, "lKu") == screen_after(1, "")
}

test "undo comes back to a win with its verdict, but the same win again sets nothing" {
  won = Win.best_1.keys
  expect screen_after(1, "{won}ru") == screen_after(1, won)
  expect screen_after(1, "{won}uf").contains("It set no record.")
}

test "each flight has its own undo" {
  expect screen_after(2, "hkfm1llm2u") == screen_after(2, "hk")
  expect screen_after(2, "hkm1lluuuum2") == screen_after(2, "hk")
}

test "a restart can be undone" {
  expect screen_after(1, "llr") == screen_after(1, "")
  expect screen_after(1, "llru") == screen_after(1, "ll")
}

test "a restart brings back the opening screen, whatever came before" (
  number: FlightNumber,
  choices: List<u8>,
) {
  typed = keys_from(choices, "hjklHJKLs.f\tuir").join("")
  expect screen_after(number, "{typed}r") == screen_after(number, "")
}

test "after quitting, undo goes back a turn at a time, as far as turn 0" with scenarios {
  on_machine(() => {
    new_game().quit_after("1hhrllf")
    game = new_game()
    expect shows(game.press("1fu"), turn: 4, score: (0, 2))
    expect shows(game.press("u"), turn: 3, score: (0, 2))
    expect shows(game.press("uuuuu"), turn: 0, score: (0, 0))
  })
}

test "after quitting, a run is undone a turn at a time, until there's a new one" with scenarios {
  on_machine(() => {
    new_game().quit_after("1L.KLuuuuL.KL")
    game = new_game()
    expect shows(game.press("1u"), turn: 7, score: (0, 6))
    expect shows(game.press("K"), turn: 11, score: (0, 10))
    expect shows(game.press("u"), turn: 7, score: (0, 6))
  })
}

test "after quitting, a restart can't be undone" with scenarios {
  on_machine(() => {
    new_game().quit_after("5Lr")
    expect shows(new_game().press("5u"), turn: 0, score: (0, 0))
  })
}
