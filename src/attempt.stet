// One try at a level: what the deckhand has done since turn 0, and where that has led.
must only panic explicitly

import ./flight { Action, Flight, TurnReport }
import ./levels
import ./score { Score }

pub type Attempt {
  pub readonly level_index: levels.Index,
  // There's one for each turn that has been played.
  pub readonly actions: List<Action>,
  pub readonly flight: Flight,
}

pub fn Attempt.new(level_index: levels.Index) -> Attempt {
  Attempt { level_index, actions: [], flight: levels.all[level_index].launch() }
}

// Returns none if the rules don't allow these actions.
pub fn Attempt.replayed(level_index: levels.Index, actions: [Action]) -> Attempt? {
  var attempt = Attempt.new(level_index)
  for action in actions {
    if attempt.flight.outcome() is not none { return none }
    _ = attempt.act(action) catch _ { return none }
  }

  attempt
}

// Plays one turn. An action that's refused leaves no trace.
pub fn Attempt.act(edit self, action: Action) -> TurnReport {
  require @flight.outcome() is none

  report = @flight.act(action)
  @actions.push(action)
  report
}

pub fn Attempt.a_turn_earlier(self) -> Attempt {
  require not @actions.is_empty()

  Attempt.replayed(@level_index, @actions[..@actions.size - 1])
    else panic("these turns were played")
}

pub fn Attempt.is_won(self) -> Bool { @flight.outcome() == :delivered }

pub fn Attempt.score(self) -> Score {
  Score { damage: @flight.hold.damage(), moves: @actions.count(action => action is not :wait) }
}
