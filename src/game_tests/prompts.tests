// Refusals, the hint, and the question of which cargo to strap.
import ../test_helpers/frames { message_in, message_lines }
import ../test_helpers/sitting { launched, press, screen_after }
import ../test_helpers/solutions { level_of }

test "a refusal is explained, and takes no turn" {
  screen = screen_after(1, "k")
  expect screen.contains("You need a ladder") and screen.contains("Turn 0,")
}

test "each refusal has its own words" {
  (number, keys, reason) = each(
    (1, "j", "There's no room to go that way."),
    (1, "k", "You need a ladder to go against the pull."),
    (1, "fkkkkkllj", "That crate is too heavy to push. Only the ship can move it."),
    (2, "hkkkksfl", "That's strapped in place."),
    (1, "s", "There's no cargo there to strap. Stand next to some."),
    (5, "llkkkhlllsj", "There's no cargo there to strap. Stand next to some."),
    (1, "hhs", "You have no strap to spare."),
  )
  expect screen_after(number, keys).lines()[20].trim() == reason
}

test "eggs that are jammed against the hull leave no room" {
  screen = screen_after(1, "lllll")
  expect message_in(screen) == "There's no room to go that way." and screen.contains("Turn 4,")
}

test "with cargo on two sides, s asks which, and Esc takes the question back" {
  between = "llkkkhlll"
  expect screen_after(5, "{between}s").contains("Which cargo?")
  expect screen_after(5, "{between}sl").contains("Spare straps 0/1")
  expect screen_after(5, "{between}s\x1bl").contains("Spare straps 1/1")
}

test "a hint or a refusal takes no turn, and lasts until the next is played" {
  expect message_in(screen_after(1, "i")) == "Hint: {level_of(1).hint}"
  expect message_in(screen_after(1, "s")) == "There's no cargo there to strap. Stand next to some."
  expect message_in(screen_after(1, "hhs")) == "You have no strap to spare."
  expect screen_after(1, each("i.", "s.", "k.")) == screen_after(1, " ")
}

test "Esc takes away a hint or a refusal, and leaves the warning" {
  var app = launched(2)
  warning = "Going ← does 4 damage to you."
  expect message_in(press(edit app, "hkkkki")) == "Hint: {level_of(2).hint}"

  uncovered = press(edit app, "\x1b")
  expect message_lines(uncovered) == [warning, ""] and uncovered.contains("Turn 5,")
  expect message_lines(press(edit app, "k"))
    == ["You need a ladder to go against the pull.", warning]
  expect press(edit app, "\x1b") == uncovered
}

test "a hint covers the verdict, until Esc brings that back" {
  expect message_in(screen_after(1, "fffi")) == "Hint: {level_of(1).hint}"
  expect message_in(screen_after(1, "fffi\x1b")).starts_with("The eggs are crushed.")
}
