// How well a flight was flown.
must only panic explicitly

// Less is better, for both.
pub data Score { damage: Int, moves: Int }
