// The flight plan: which maneuver begins on which turn.
must only panic explicitly

import ./pull { Pull }

pub table Maneuver | pull: Pull {
  burn             | :downward
  coast            | :weightless
  flip             | :outward
  brake            | :downward
}

pub data Leg { turn: Size, maneuver: Maneuver }

// A leg lasts until the next one begins, and the last until the ship docks.
pub data Plan { legs: List<Leg>, docking_turn: Size }
  where legs.size > 0 and legs[0].turn == 0 and every i in 0..legs.size {
    legs[i].turn < docking_turn and every j in 0..i { legs[j].turn < legs[i].turn }
  }

// Returns the leg that the ship is flying on this turn.
pub fn Plan.leg_on(self, turn: Size) -> Leg {
  claim never panics
  claim @legs.has(result) and result.turn <= turn
  claim every leg in @legs {
    if leg.turn <= turn { leg.turn < result.turn or leg == result }
  }

  @legs.last_where(leg => leg.turn <= turn) else panic("the first leg begins on turn 0")
}

pub fn Plan.pull_on(self, turn: Size) -> Pull { @leg_on(turn).maneuver.pull }

pub fn Plan.legs_after(self, turn: Size) -> List<Leg> {
  claim every leg in @legs {
    if leg.turn > turn { result.has(leg) }
  }

  claim every leg in result { leg.turn > turn and @legs.has(leg) }
  claim every i in 0..result.size {
    every j in 0..i { result[j].turn < result[i].turn }
  }

  @legs.filter(leg => leg.turn > turn)
}
