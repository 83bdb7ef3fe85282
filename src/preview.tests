import ./flight { Action }
import ./levels
import ./test_helpers/maps { cruise, hold_of, hop, random_hold, waited_until }

test "each forecast starts from the one before" {
  ahead = forecasts(Flight.new(hop, hold_of(["........C..", "........#..", ".....@..#.e"])))
  expect ahead.map(forecast => forecast.leg.turn) == [1, 3]
  expect ahead[0].falls.map(fall => fall.damage()) == [0, 10, 0]
  expect ahead[1].falls.map(fall => fall.damage()) == [0, 5, 5]
  expect ahead[1].hold.bodies[2].is_broken()
}

test "pushing a box onto the eggs is a risk" {
  ledge = hold_of(["....@b.....", "....##.....", "...........", "...#.#e...."])
  expect risks(Flight.new(hop, ledge))
    .has(Risk { cause: :step(:right), index: 2, damage: 4, breaks_it: true })
}

test "stepping into a crate's path on the last turn before a maneuver is a risk" {
  firing_line = hold_of(["........C..", "........#@#"])
  expect risks(Flight.new(hop, firing_line))
    == [Risk { cause: :step(:right), index: 0, damage: 5, breaks_it: false }]
}

test "a run that ends off a ledge is a risk, though its first step is safe" {
  ledge = Flight.new(levels.all[0].plan, hold_of(["@..........", "###........", "..........."]))
  expect risks(ledge) == [Risk { cause: :run(:right), index: 0, damage: 2, breaks_it: false }]
}

test "a run isn't blamed for what a maneuver would do anyway" {
  // The flip drops the eggs by a cell on the run's last turn, wherever she is.
  floating = hold_of([".........e.", "...........", "...........", "@.........."])
  expect risks(waited_until(Flight.new(cruise, floating), 4)).all(risk => risk.index == 0)
}

// Waits until the flight ends, and compares each turn with what the preview said at the start.
fn expect_preview_comes_true(take current: Flight) {
  (promised, promised_ending) = (forecasts(current), ending(current))
  while current.outcome() is none {
    before = current.hold
    report = current.act(:wait)
    if promised.first_where(each => each.leg.turn == current.turn) is some(forecast) {
      expect report.after_maneuver == forecast.falls and current.hold == forecast.hold
    } else {
      expect current.hold == before
    }
  }

  expect current.outcome() == promised_ending.0 and current.turn == promised_ending.1
}

test "the preview comes true in any hold" (seed: u64) {
  expect_preview_comes_true(Flight.new(hop, random_hold(seed)))
}

test "the preview comes true after any play" (level: u8, actions: List<Action>) {
  var current = levels.all[level % levels.all.size].launch()
  for action in actions {
    if current.outcome() is not none { break }
    _ = current.act(action) catch _ { continue }
    expect_preview_comes_true(copy current)
  }
}
