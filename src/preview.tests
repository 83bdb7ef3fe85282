import ./maps { hold_of }
import ./plan { Plan }

const hop = Plan {
  legs: [
    Leg { turn: 0, maneuver: :burn },
    Leg { turn: 1, maneuver: :flip },
    Leg { turn: 3, maneuver: :brake },
  ],
  docking_turn: 4,
}

test "each forecast starts from the one before" {
  ahead = forecasts(Flight.new(hop, hold_of(["........C..", "........#..", ".....@..#.e"])))
  expect ahead.map(forecast => forecast.leg.turn) == [1, 3]
  expect ahead[0].falls.map(fall => fall.damage()) == [0, 10, 0]
  expect ahead[1].falls.map(fall => fall.damage()) == [0, 5, 5]
  expect ahead[1].hold.bodies[2].is_broken()
}

test "pushing a box onto the eggs is a risk" {
  ledge = hold_of(["....@b.....", "....##.....", "...........", "...#.#e...."])
  expect risks(Flight.new(hop, ledge))
    .has(Risk { action: :walk(:right), index: 2, damage: 4, breaks_it: true })
}

test "so is stepping into a crate's path on the last turn before a maneuver" {
  firing_line = hold_of(["........C..", "........#@#"])
  expect risks(Flight.new(hop, firing_line))
    == [Risk { action: :walk(:right), index: 0, damage: 5, breaks_it: false }]
}
