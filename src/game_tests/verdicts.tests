// The score, and what the game says when a flight ends.
import ../grid { Direction }
import ../test_helpers/frames { message_in, message_lines, shows }
import ../test_helpers/sitting { launched, press, screen_after }
import ../test_helpers/solutions { every_flight, solution }
import /test/wins { Win, two_records }

test "steps and straps are moves, and waits, refusals and what's undone are free" {
  var app = launched(1)
  expect shows(press(edit app, "lllll"), turn: 4, score: (0, 4))
  expect shows(press(edit app, "u."), turn: 4, score: (0, 3))
  expect shows(press(edit app, "rfff"), turn: 16, score: (46, 0))
  expect shows(press(edit app, "m6lkkhs.....s"), turn: 11, score: (22, 6))
}

table arrow_key(direction: Direction) -> Str {
  :up    => "\x1b[A"
  :down  => "\x1b[B"
  :right => "\x1b[C"
  :left  => "\x1b[D"
}

test "every flight can be won from the keyboard, one after another" {
  var app = launched(1)
  for number in every_flight {
    expect app.level_index == number - 1
    for symbol in solution(number).chars {
      expect not press(edit app, "\t").contains("…")
      match solutions.action_of(symbol) {
        :wait => _ = press(edit app, " ")
        :walk(direction) => _ = press(edit app, arrow_key(direction))
        :strap(direction) => if press(edit app, "s").contains("Which cargo?") {
          _ = press(edit app, arrow_key(direction))
        }
      }
    }

    expect press(edit app, "fffffff").contains("Delivered")
    _ = press(edit app, "\r")
  }

  expect press(edit app, "").contains("Enter fly")
}

test "a win's verdict has its score, the pars and the records that it set" {
  var app = launched(1)
  expect message_lines(press(edit app, Win.slow_1.keys)) == [
    "Delivered, and the eggs made it! Damage 35 (par 35), moves 11 (par 9).",
    "It set both records. Press Enter for the next flight.",
  ]
  expect message_in(press(edit app, "r{Win.best_1.keys}"))
    .contains("moves 9 (par 9). It set both records.")
  expect message_in(press(edit app, "r{Win.slow_1.keys}"))
    .contains("moves 11 (par 9). It set no record.")
}

test "a win can set just one record" {
  expect message_in(screen_after(2, two_records))
    .contains("Damage 39 (par 35), moves 16 (par 16). It set a new moves record.")
}

test "a win of the last flight offers shore leave, and no next flight" {
  expect message_lines(screen_after(8, Win.quick_8.keys))[1]
    == "It set both records. That was the last flight. Enjoy your shore leave."
}

test "each loss has its own verdict, and Enter doesn't go past it" {
  (number, keys, news) = each(
    (1, "fff", "The eggs are crushed. It's omelettes for a month."),
    (4, "hhkksffff", "The ship has docked, and a crate isn't at the hatch."),
    (1, "lll kkllkkf", "You've been knocked out."),
  )
  expect message_in(screen_after(number, "{keys}\r")) == "{news} Press u to undo, or r to restart."
}
