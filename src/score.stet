// How well a flight was flown.
must only panic explicitly

// Less is better, for both.
pub data Score { damage: Int, moves: Int }

// A flight has a record and a par for each of these.
pub type Measure = damage | moves

pub fn Score.by(self, measure: Measure) -> Int {
  match measure {
    :damage => @damage
    :moves => @moves
  }
}

// A tie goes by the other measure, and a full tie isn't enough.
pub fn Score.beats(self, other: Score, measure: Measure) -> Bool {
  match measure {
    :damage => (@damage, @moves) < (other.damage, other.moves)
    :moves => (@moves, @damage) < (other.moves, other.damage)
  }
}
