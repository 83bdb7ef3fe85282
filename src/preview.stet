// Looking ahead, by trying things on a copy of the flight.
must only panic explicitly

part preview_proof

import ./flight { Flight, Outcome, outcome_on_docking }
import ./grid { Direction }
import ./hold { Fall, Hold }
import ./plan { Leg }

// What a maneuver will do, and the hold that it will leave.
pub data Forecast { leg: Leg, falls: List<Fall>, hold: Hold }

// Returns a forecast for each maneuver that's still to come, supposing that the deckhand only
// waits.
pub fn forecasts(current: Flight) -> List<Forecast> {
  claim terminates

  // There's one for each maneuver to come, and each starts from the hold that the last one left.
  claim result.map(forecast => forecast.leg) == current.plan.legs_after(current.turn)
  claim every i, forecast in result {
    settled = hold_before(current, result, i).settled(forecast.leg.maneuver.pull)
    forecast.hold == settled.hold and forecast.falls == settled.falls
  }

  var hold = current.hold, found = List<Forecast>()
  for leg in current.plan.legs_after(current.turn) {
    invariant hold == hold_before(current, found, found.size)

    falls = hold.settle(leg.maneuver.pull)
    found.push(Forecast { leg, falls, hold })
  }

  found
}

// Returns how the flight will end if the deckhand only waits, and on which turn.
pub fn ending(current: Flight) -> (Outcome, Size) {
  // That's at the first forecast that has an accident, or else at the docking.
  claim if current.outcome() is some(ended) {
    result == (ended, current.turn)
  } else {
    follows_from(current, forecasts(current), result.0, result.1)
  }

  if current.outcome() is some(ended) { return (ended, current.turn) }

  var outcome = outcome_on_docking(current.hold)
  for forecast in forecasts(current) {
    outcome = outcome_on_docking(forecast.hold)
    if outcome.is_accident() { return (outcome, forecast.leg.turn) }
  }

  (outcome, current.plan.docking_turn)
}

// Returns the damage that the ship will dock with if the deckhand only waits, and has no accident.
pub fn damage_on_docking(current: Flight) -> Int {
  if forecasts(current).last() is some(last) { last.hold.damage() } else { current.hold.damage() }
}

// What a key can set off.
pub type Cause = step(Direction) | run(Direction) | strap(Direction)

// The damage that a key would lead to, for the body at `index`.
pub data Risk { cause: Cause, index: Size, damage: Int, breaks_it: Bool }

// Lists the keys that would hurt the eggs or the deckhand more than waiting for as long would.
pub fn risks(current: Flight) -> List<Risk> {
  var found = List<Risk>()
  for direction in Direction.all {
    for cause in [Cause.step(direction), Cause.run(direction), Cause.strap(direction)] {
      acted = flight_after(copy current, cause) else continue

      // A run of one step is no more than that step, which is listed already.
      if cause is :run(_) and acted.turn == current.turn + 1 { continue }

      waited = hold_on(copy current, acted.turn)
      for index, body in acted.hold.bodies {
        if body.kind.limit is not none and body.damage > waited.bodies[index].damage {
          damage = body.damage - current.hold.bodies[index].damage
          found.push(Risk { cause, index, damage, breaks_it: body.is_broken() })
        }
      }
    }
  }

  found
}

// Returns none if it's refused, or the flight is over.
fn flight_after(take trial: Flight, cause: Cause) -> Flight? {
  if trial.outcome() is not none { return none }

  _ = match cause {
    :step(direction) => trial.act(:walk(direction))
    :run(direction) => trial.run(direction)
    :strap(direction) => trial.act(:strap(direction))
  } catch _ {
    return none
  }

  trial
}

// Returns the hold after waiting until this turn.
fn hold_on(take trial: Flight, turn: Size) -> Hold {
  while trial.turn < turn and trial.outcome() is none {
    _ = trial.act(:wait) catch _ { panic("waiting is never refused") }
  }

  trial.hold
}
