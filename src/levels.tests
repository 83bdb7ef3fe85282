import ./flight { Outcome }
import ./test_helpers/solutions

fn outcome_of(level: Level, script: Str) -> Outcome {
  var flown = level.launch()
  for symbol in script.chars { _ = flown.act(solutions.action_of(symbol)) }
  loop {
    if flown.outcome() is some(outcome) { return outcome }
    _ = flown.act(:wait)
  }
}

test "every flight can be won, but not by waiting" {
  index = each(0..all.size)
  expect outcome_of(all[index], solutions.by_level[index]) == :delivered
  expect outcome_of(all[index], "") != :delivered
}

test "every flight has eggs, a crate and too few straps, and starts at rest" {
  level = all[each(0..all.size)]
  bodies = level.launch().hold.bodies
  expect bodies.any(body => body.kind is :eggs) and bodies.any(body => body.kind is :crate)
  expect bodies.count(body => body.kind is :deckhand) == 1
  expect level.straps < bodies.size - 1
  expect bodies.all(body => body.damage == 0)
}

test "every ship coasts into a flip, and brakes only when it's flying tail first" {
  legs = all[each(0..all.size)].plan.legs
  var is_tail_first = legs[0].maneuver is :brake
  for index, leg in legs {
    match leg.maneuver {
      :burn => expect not is_tail_first
      :brake => expect is_tail_first
      :coast => {}
      :flip => {
        expect legs[index - 1].maneuver is :coast
        is_tail_first = not is_tail_first
      }
    }
  }

  expect legs.last()?.maneuver == :brake
}
