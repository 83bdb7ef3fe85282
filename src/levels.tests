import ./flight { Outcome }
import ./test_helpers/maps { waited_until }
import ./test_helpers/solutions { FlightNumber, every_flight, played, solution }

fn outcome_of(number: FlightNumber, script: Str) -> Outcome {
  current = played(number, script).flight
  waited_until(current, current.plan.docking_turn).outcome() else panic("the flight didn't end")
}

test "every flight can be won, but not by waiting" {
  number = each(every_flight)
  expect outcome_of(number, solution(number)) == :delivered
  expect outcome_of(number, "") != :delivered
}

test "every flight has eggs, a crate and too few straps, and starts at rest" {
  level = all[each(0..all.size)]
  bodies = level.launch().hold.bodies
  expect bodies.any(body => body.kind is :eggs) and bodies.any(body => body.kind is :crate)
  expect bodies.count(body => body.kind is :deckhand) == 1
  expect level.straps < bodies.size - 1
  expect bodies.all(body => body.damage == 0)
}

test "every ship coasts into a flip, and brakes only when it's flying tail first" {
  legs = all[each(0..all.size)].plan.legs
  var is_tail_first = legs[0].maneuver is :brake
  for index, leg in legs {
    match leg.maneuver {
      :burn => expect not is_tail_first
      :brake => expect is_tail_first
      :coast => {}
      :flip => {
        expect legs[index - 1].maneuver is :coast
        is_tail_first = not is_tail_first
      }
    }
  }

  expect legs.last()?.maneuver == :brake
}
