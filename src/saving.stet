// How saving has gone in this sitting, and what's waiting for the logbook's next read or write.
import ./attempt { Attempt }

pub type Saving {
  // The logbook was out of reach at the start, and hasn't been read since.
  pub readonly awaits_logbook: Bool = false,
  // The wins that have seemed to set a record since the logbook was last read.
  pub readonly unjudged_wins: List<Attempt> = [],
  // A record has been set since the last try at saving.
  pub readonly has_new_record: Bool = false,
  // This is true from a save that fails until one works.
  pub readonly is_failing: Bool = false,
  // Damage has been found in this sitting, even if the logbook is sound again.
  pub readonly was_damaged: Bool = false,
}

pub fn Saving.new() -> Saving { Saving {} }

pub fn Saving.awaiting_logbook() -> Saving { Saving { awaits_logbook: true } }

pub fn Saving.note_record(edit self, take win: Attempt) {
  @has_new_record = true
  @unjudged_wins.push(win)
}

// A win is judged by just one read, since it may be among the stored records after that.
pub fn Saving.note_read(edit self) {
  @awaits_logbook = false
  @unjudged_wins.clear()
}

pub fn Saving.note_damage(edit self) { @was_damaged = true }

pub fn Saving.note_save(edit self, has_failed: Bool) {
  @has_new_record = false
  @is_failing = has_failed
}
