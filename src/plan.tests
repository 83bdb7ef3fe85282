const burn = Leg { turn: 0, maneuver: :burn }
const coast = Leg { turn: 2, maneuver: :coast }
const flip = Leg { turn: 3, maneuver: :flip }
const brake = Leg { turn: 5, maneuver: :brake }
const plan = Plan { legs: [burn, coast, flip, brake], docking_turn: 6 }

test "the pull changes on the turn of each maneuver" {
  expect List.filled_by(7, turn => plan.pull_on(turn))
    == [:downward, :downward, :weightless, :outward, :outward, :downward, :downward]
}

test "a maneuver is no longer ahead on its own turn" {
  expect plan.legs_after(2) == [flip, brake]
  expect plan.legs_after(5).is_empty()
}
