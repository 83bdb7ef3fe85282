// What outlasts a sitting, and how one game's news is merged with what another has saved.
must only panic explicitly

import ./levels
import ./place { Position }
import ./records { Records, only_improves }

pub data Dated<T> { value: T, at: Moment, is_saved: Bool = false }

pub type Logbook {
  pub records: Records = Records.new(),
  // A flight has no place until it has been played.
  pub readonly places: Map<levels.Index, Dated<Position>> = Map(),
  pub last_flight: Dated<levels.Index>? = none,
}

pub fn Logbook.new() -> Logbook { Logbook {} }

pub fn Logbook.put_place(edit self, take position: Dated<Position>) {
  level_index = position.value.attempt.level_index
  @places[level_index] = position
}

// A new record always comes with a new place.
pub fn Logbook.has_news(self) -> Bool {
  @places.any((_, position) => not position.is_saved) or @last_flight?.is_saved == false
}

pub fn Logbook.mark_saved(edit self) {
  for _, edit position in @places { position.is_saved = true }
  if edit @last_flight is some(last) { last.is_saved = true }
}

// Returns what should replace `stored`, which other games may have written since this one read it.
pub fn Logbook.merged_into(self, take stored: Logbook, now: Moment) -> Logbook {
  claim only_improves(old stored.records, result.records)

  stored.records.enter_all(@records)
  for level_index, position in @places {
    if position.replaces(stored.places.get(level_index)?.at, now) { stored.put_place(position) }
  }

  if @last_flight is some(last) and last.replaces(stored.last_flight?.at, now) {
    stored.last_flight = last
  }

  stored
}

// What was saved before only fills a gap, as after damage. A date in the future comes from a clock
// that has since been put back, so it mustn't keep new play out.
fn Dated.replaces(self, stored_at: Moment?, now: Moment) -> Bool {
  other = stored_at else return true
  not @is_saved and not (@at < other <= now)
}
