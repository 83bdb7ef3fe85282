// The terms and lemmas for proving that an attempt's actions bring back its flight. The game never
// calls these.
part of attempt

// Where the rules lead from a level's start, or none if they don't allow these actions.
spec fn flown(level_index: levels.Index, actions: [Action]) -> Flight? {
  last = actions.last() else return start_of(level_index)
  after_playing(try flown(level_index, actions[..actions.size - 1]), last)
}

// A launch panics on a bad map, so a spec function can't call it directly. The result is optional
// because a proof then reads a call that doesn't return as none.
fn start_of(level_index: levels.Index) -> Flight? { levels.all[level_index].launch() }

// Playing an attempt's actions again gives that very attempt, as when it's loaded.
pub proof fn plays_back(attempt: Attempt) {
  claim if Attempt.replayed(attempt.level_index, attempt.actions) returns again { again == attempt }
}

// Nothing that comes later makes up for an action that isn't allowed.
proof fn stays_refused(level_index: levels.Index, actions: [Action], turns: Int) {
  require 0 <= turns <= actions.size
  claim if flown(level_index, actions[..turns]) is none { flown(level_index, actions) is none }

  if turns < actions.size {
    stays_refused(level_index, actions[..actions.size - 1], turns)
  }
}

proof fn flies_as_steps(
  level_index: levels.Index,
  actions: [Action],
  direction: Direction,
  steps: Size,
) {
  claim if flown(level_index, actions) is some(start) {
    flown(level_index, actions + List.filled(steps, Action.walk(direction)))
      == stepped(start, direction, steps)
  }

  if steps > 0 { flies_as_steps(level_index, actions, direction, steps - 1) }
}
