// The proof that the preview comes true.
part of preview

// Reads the preview, waits a turn at a time until the flight ends, and returns whether all of it
// came true. The game never calls this. It's here for its claim, which covers every flight.
pub fn comes_true(start: Flight) -> Bool {
  claim terminates
  claim result

  promised = forecasts(start)
  (outcome, last_turn) = ending(start)
  var current = copy start
  spec var done = 0
  while current.outcome() is none {
    invariant current.plan == start.plan and current.turn >= start.turn
    invariant has_passed(promised, done, current.turn)
    invariant current.hold == hold_before(start, promised, done)
    invariant is_safe_until(promised, done - 1)
    invariant if start.outcome() is none {
      current.turn <= start.plan.docking_turn
        and if outcome_on_docking(current.hold).is_accident() {
          done > 0 and promised[done - 1].leg.turn == current.turn
        }
    } else {
      current == start
    }

    before = copy current.hold
    proof next_turn(start.plan, start.turn, promised, done, current.turn)
    report = current.act(:wait) catch _ { return false }
    if promised.first_where(each => each.leg.turn == current.turn) is some(forecast) {
      prove done < promised.size and forecast == promised[done]
      if current.hold != forecast.hold or report.after_maneuver != forecast.falls { return false }
      spec done += 1
    } else if current.hold != before {
      return false
    }
  }

  if outcome is :delivered and current.hold.damage() != damage_on_docking(start) { return false }
  current.outcome() == outcome and current.turn == last_turn
}

// The hold that the forecast at this index starts from.
spec fn hold_before(start: Flight, promised: [Forecast], index: Int) -> Hold {
  if 0 < index <= promised.size { promised[index - 1].hold } else { start.hold }
}

spec fn follows_from(start: Flight, promised: [Forecast], outcome: Outcome, turn: Int) -> Bool {
  if is_safe_until(promised, promised.size) {
    docked = hold_before(start, promised, promised.size)
    return outcome == outcome_on_docking(docked) and turn == start.plan.docking_turn
  }

  every i, forecast in promised {
    if is_safe_until(promised, i) and outcome_on_docking(forecast.hold).is_accident() {
      outcome == outcome_on_docking(forecast.hold) and turn == forecast.leg.turn
    }
  }
}

// None of the forecasts before this index has an accident.
spec fn is_safe_until(promised: [Forecast], index: Int) -> Bool {
  every i, forecast in promised {
    i >= index or not outcome_on_docking(forecast.hold).is_accident()
  }
}

// By this turn, just the first `done` maneuvers have happened.
spec fn has_passed(promised: [Forecast], done: Int, turn: Int) -> Bool {
  0 <= done <= promised.size
    and every i in 0..promised.size { (promised[i].leg.turn <= turn) == (i < done) }
}

// On the next turn, either the next forecast is due and the pull is its, or the pull stays the
// same.
proof fn next_turn(schedule: plan.Plan, from: Size, promised: [Forecast], done: Int, turn: Size) {
  require promised.map(forecast => forecast.leg) == schedule.legs_after(from)
  require from <= turn < schedule.docking_turn and has_passed(promised, done, turn)

  claim if done < promised.size and promised[done].leg.turn == turn + 1 {
    has_passed(promised, done + 1, turn + 1)
      and schedule.pull_on(turn + 1) == promised[done].leg.maneuver.pull
  } else {
    has_passed(promised, done, turn + 1) and schedule.pull_on(turn + 1) == schedule.pull_on(turn)
  }
}
