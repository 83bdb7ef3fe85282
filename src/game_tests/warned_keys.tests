// The warnings on the screen.
import ../app { App }
import ../grid { Direction }
import ../place { Place }
import ../sprites
import ../test_helpers/frames { message_in, message_lines, shows }
import ../test_helpers/maps { waited_until }
import ../test_helpers/sitting { keys_from, launched, part_way, play, press, screen_after }
import ../test_helpers/solutions { FlightNumber }

test "a step that would do harm has a warning" {
  expect screen_after(2, "hkkkkl").contains("Going → does 4 damage to eggs B!")
}

test "a run that would do harm has a warning, though its first step is safe" {
  // She'd clamber onto the crate, cross the box, and fall five cells from its far side.
  var app = launched(5)
  expect message_in(press(edit app, "llkkkllH")) == "Running → does 5 damage to you."
  expect shows(press(edit app, "L"), turn: 11, score: (10, 11))
  expect app.place().flight().hold.deckhand().damage == 5
}

test "taking off a strap that the eggs need has a warning" {
  // She's standing on the eggs, so both would fall three cells.
  (warned, done) = (screen_after(6, "lkkhsf"), screen_after(6, "lkkhsfs"))
  expect message_in(warned)
    == "The strap ← does 6 damage to eggs B! The strap ← does 3 damage to you. Running → does 3 damage to you. Going ↑ does 2 damage to you."
  expect done.contains("eggs B  6: CRUSHED") and done.contains("you     3, knocked out at 10")
}

// In flight 7, these keys leave her beside two pieces of cargo, with four harms to be warned of.
const to_four_warnings = "lhlhlhlklljhhkhsh."

test "each warning is whole on a line" {
  expect message_lines(screen_after(7, to_four_warnings)) == [
    "The strap ← does 4 damage to eggs B! Going ↑ does 3 damage to you.",
    "The strap ← does 2 damage to you. Going → does 1 damage to you.",
  ]
}

test "the warnings stay up under a refusal" {
  expect message_lines(screen_after(2, "hkkkkk"))
    == ["You need a ladder to go against the pull.", "Going ← does 4 damage to you."]
  expect message_lines(screen_after(7, "{to_four_warnings}h")) == [
    "That's strapped in place.",
    "The strap ← does 4 damage to eggs B! More harm: going ↑→, strap ←.",
  ]
}

test "under the question of which cargo, only straps are warned of" {
  expect message_lines(screen_after(7, "{to_four_warnings}s")) == [
    "Which cargo? Press its direction, or Esc.",
    "The strap ← does 4 damage to eggs B! The strap ← does 2 damage to you.",
  ]
  expect screen_after(7, "{to_four_warnings}s\x1b") == screen_after(7, to_four_warnings)
}

// Returns whether the screen has a sentence about this key, or names it after "More harm".
fn warns_of(screen: Str, cause: Str, summed_up: Str, arrow: Str) -> Bool {
  message_lines(screen).any(line => {
    line.contains("{cause} {arrow} does ")
      or line.cut_text("More harm: ").1 is some(keys)
        and keys.split(',').any(part => part.contains(summed_up) and part.contains(arrow))
  })
}

// Compares a command with waiting for as many turns as it takes.
fn does_more_harm(app: App, command: fn(edit Place)) -> Bool {
  var tried = copy app.place()
  tried.prompt = none
  command(edit tried)
  idle = waited_until(app.place().flight(), tried.flight().turn)
  any index, body in tried.flight().hold.bodies {
    body.kind is :eggs | :deckhand and body.damage > idle.hold.bodies[index].damage
  }
}

fn expect_harm_is_on_screen(app: App, screen: Str) {
  can_step = not screen.contains("Which cargo?")
  for direction in Direction.all {
    arrow = sprites.arrow(direction)
    step_harms = does_more_harm(app, (edit tried) => tried.play(:walk(direction)))
    run_harms = does_more_harm(app, (edit tried) => tried.run(direction))
    expect warns_of(screen, "Going", "going", arrow) == (can_step and step_harms)
    expect warns_of(screen, "Running", "run", arrow) == (can_step and run_harms and not step_harms)
    expect warns_of(screen, "The strap", "strap", arrow)
      == does_more_harm(app, (edit tried) => tried.play(:strap(direction)))
  }
}

test "just the harmful keys are warned of on the screen, whatever else it has to say" (
  number: FlightNumber,
  turns: u8,
  choices: List<u8>,
) {
  set_time_limit(120s)
  var app = part_way(number, turns)
  for key in keys_from(choices, "hjklhjklHJKLss.fu\x1b") {
    screen = press(edit app, key)
    expect_harm_is_on_screen(app, screen)
    expect not screen.contains("…")
  }
}

fn message_after(number: FlightNumber, script: Str) -> Text {
  var app = launched(number)
  play(edit app, script)
  message_in(press(edit app, ""))
}

test "every harmful key is named, even with more warnings than fit" {
  expect message_after(7, "...^^<<>>>v>>><<^^<D")
    == "The strap ↓ does 4 damage to eggs B! Going ↓ does 2 damage to you. The strap ↓ does 2 damage to you. More harm: going ↑."

  // Each of these has six.
  (number, script) =
    each((4, ".><..>><<<<^^^<<vv^.>>"), (5, ">>^^^<L>><<<<R>>^v^.>"), (6, ">^^<<<L^^^>vv^^vv."))
  crowded = message_after(number, script)
  expect crowded.contains("More harm: ") and not crowded.contains("…")
}

test "in a crowded spot, no key hides a warning or cuts one off" {
  (number, script) = each(
    (4, ".><..>><<<<^^^<<vv^.>>"),
    (5, ">>^^^<L>><<<<R>>^v^.>"),
    (6, ">^^<<<L^^^>vv^^vv."),
    (7, "...^^<<>>>v>>><<^^<D"),
  )
  var app = launched(number)
  play(edit app, script)
  screen = press(edit app, "{each("", "s")}{each("", "h", "j", "k", "l")}")
  expect_harm_is_on_screen(app, screen)
  expect not screen.contains("…")
}
