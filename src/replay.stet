// A record that's being watched, a turn at a time.
import ./attempt { Attempt }
import ./place { Place }
import ./records { Records }
import ./score { Measure }

// It has a place of its own, so the player's is left alone.
pub type Replay { pub readonly measure: Measure, record: Attempt, pub place: Place }

pub fn Replay.new(take record: Attempt, measure: Measure) -> Replay {
  Replay { measure, place: Place.new(record.level_index), record }
}

// Another game's record may arrive while this one is being watched.
pub fn Replay.is_still_record(self, records: Records) -> Bool {
  records.get(@record.level_index, @measure) == @record
}

pub fn Replay.play_next(edit self) {
  if @record.actions.get(@place.flight().turn) is some(action) { @place.play(action) }
}
