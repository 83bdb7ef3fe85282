// The keys for running, and where a run stops.
import ../grid { Direction }
import ../test_helpers/frames { message_in, shows }
import ../test_helpers/sitting { at_menu, press, screen_after }
import ../test_helpers/solutions { level_of }
import /test/wins { winning }

table shifted_arrow(direction: Direction) -> Str {
  :up    => "\x1b[1;2A"
  :down  => "\x1b[1;2B"
  :right => "\x1b[1;2C"
  :left  => "\x1b[1;2D"
}

const run_keys = "HJKL{Direction.all.map(shifted_arrow).join("")}"

test "a capital, or Shift with an arrow, runs in each direction" {
  (direction, capital, steps) = each(
    (Direction.up, "K", "kkkk"),
    (:down, "J", "jj"),
    (:left, "H", "hhhhh"),
    (:right, "L", "lllll"),
  )
  expect screen_after(1, "fkk{each(capital, shifted_arrow(direction))}")
    == screen_after(1, "fkk{steps}")
}

test "a run stops beside cargo, and the next pushes it one cell" {
  var app = at_menu()
  key = each("H", shifted_arrow(:left))
  expect shows(press(edit app, "1{key}"), turn: 2, score: (0, 2))
  expect app.place().flight().hold.bodies[2].cell.x == 2
  expect shows(press(edit app, key), turn: 3, score: (0, 3))
  expect app.place().flight().hold.bodies[2].cell.x == 1
}

test "a run stops at the hull with no refusal, but its first step gets the usual one" {
  var app = at_menu()
  arrived = press(edit app, "5L")
  expect shows(arrived, turn: 7, score: (0, 7)) and message_in(arrived) == level_of(5).briefing
  expect app.place().flight().hold.deckhand().cell == grid.Cell { x: 10, y: 6 }

  refused = press(edit app, "L")
  expect shows(refused, turn: 7, score: (0, 7))
  expect message_in(refused) == "There's no room to go that way."

  grounded = press(edit app, "m1K")
  expect shows(grounded, turn: 0, score: (0, 0))
  expect message_in(grounded) == "You need a ladder to go against the pull."
}

test "a run stops at each maneuver" {
  var app = at_menu()
  expect shows(press(edit app, "1..L"), turn: 4, score: (0, 2))
  expect shows(press(edit app, "m3llK"), turn: 4, score: (0, 4))
  expect shows(press(edit app, "K"), turn: 6, score: (17, 6))
  expect shows(press(edit app, "K"), turn: 8, score: (17, 8))
}

test "a run stops after a fall" {
  var app = at_menu()
  expect shows(press(edit app, "5llkkkll"), turn: 7, score: (0, 7))
  expect shows(press(edit app, "H"), turn: 8, score: (5, 8))
  expect shows(press(edit app, "H"), turn: 10, score: (5, 10))
}

test "a win with runs sets records, which are replayed a turn at a time" {
  var app = at_menu()
  won = press(edit app, winning(:best_1))
  expect shows(won, turn: 18, score: (35, 9)) and won.contains("It set both records.")
  expect press(edit app, run_keys) == won

  watching = press(edit app, "mv  ")
  expect shows(watching, turn: 2, score: (0, 2))
  expect press(edit app, each("L", run_keys)) == watching

  end = press(edit app, " ".repeat(16))
  expect shows(end, turn: 18, score: (35, 9)) and end.contains("the end of the replay")
}

test "a run key only answers the question of which cargo" {
  var app = at_menu()
  screen = press(edit app, "5llkkklls{each("L", shifted_arrow(:right))}")
  expect shows(screen, turn: 8, score: (0, 8)) and screen.contains("Spare straps 0/1")
  expect app.place().flight().hold.bodies[3].is_strapped and screen == screen_after(5, "llkkkllsl")
  expect screen_after(5, "llkkkllsH") == screen_after(5, "llkkkllsh")
}

test "a run key does nothing in the menu or on the rules page" {
  var app = at_menu()
  before = press(edit app, each("", "1?", "1? "))
  unchanged = copy app
  for key in ["H", "J", "K", "L"] + Direction.all.map(shifted_arrow) {
    expect press(edit app, key) == before and app == unchanged
  }
}
