// One try at a level: what the deckhand has done since turn 0, and where that has led.
must only panic explicitly

part attempt_proof

import ./flight { Action, Flight, TurnReport, after_playing, stepped }
import ./grid { Direction }
import ./levels
import ./score { Score }

pub type Attempt {
  pub readonly level_index: levels.Index,
  // There's one for each turn that has been played.
  pub readonly actions: List<Action>,
  pub readonly flight: Flight,
}
  // The actions are all that it takes to get this flight back.
  claim flown(@level_index, @actions) == @flight

pub fn Attempt.new(level_index: levels.Index) -> Attempt {
  Attempt { level_index, actions: [], flight: levels.all[level_index].launch() }
}

// Returns none if the rules don't allow these actions.
pub fn Attempt.replayed(level_index: levels.Index, actions: [Action]) -> Attempt? {
  claim (result is none) == (flown(level_index, actions) is none)
  claim if result is some(attempt) {
    attempt.level_index == level_index and attempt.actions == actions
  }

  var attempt = Attempt.new(level_index)
  for turn, action in actions {
    invariant attempt.level_index == level_index and attempt.actions == actions[..turn]

    proof stays_refused(level_index, actions, turn + 1)
    if attempt.flight.outcome() is not none { return none }
    _ = attempt.act(action) catch _ { return none }
  }

  attempt
}

// Plays one turn. An action that's refused leaves no trace.
pub fn Attempt.act(edit self, action: Action) -> TurnReport {
  require @flight.outcome() is none
  claim @level_index == old @level_index
  claim if fails { self == old self } else { @actions == old @actions + [action] }

  report = @flight.act(action)
  @actions.push(action)
  report
}

// A run is kept as its steps, so it's scored, saved and replayed a turn at a time.
pub fn Attempt.run(edit self, direction: Direction) -> TurnReport {
  require @flight.outcome() is none
  claim @level_index == old @level_index
  claim if fails {
    self == old self
  } else {
    steps = @flight.turn - old @flight.turn
    @actions == old @actions + List.filled(steps, Action.walk(direction))
  }

  first_turn = @flight.turn
  report = @flight.run(direction)
  proof flies_as_steps(@level_index, @actions, direction, @flight.turn - first_turn)
  @actions.grow_by(@flight.turn - first_turn, :walk(direction))
  report
}

// Waits until the next maneuver has happened, or the flight has ended. Reports the last turn.
pub fn Attempt.wait_for_maneuver(edit self) -> TurnReport {
  require @flight.outcome() is none

  leg = @flight.plan.leg_on(@flight.turn)
  var report = @act(:wait)
  while @flight.outcome() is none and @flight.plan.leg_on(@flight.turn) == leg {
    report = @act(:wait)
  }

  report
}

pub fn Attempt.a_turn_earlier(self) -> Attempt {
  require not @actions.is_empty()

  Attempt.replayed(@level_index, @actions[..@actions.size - 1])
    else panic("these turns were played")
}

pub fn Attempt.is_won(self) -> Bool { @flight.outcome() == :delivered }

pub fn Attempt.score(self) -> Score {
  claim result.damage == @flight.hold.bodies.sum(body => body.damage)
  claim result.moves == @actions.count(action => action is :walk(_) | :strap(_))

  Score { damage: @flight.hold.damage(), moves: @actions.count(action => action is not :wait) }
}
