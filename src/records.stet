// The best wins of each flight.
must only panic explicitly

import ./attempt { Attempt }
import ./levels
import ./score { Measure }

pub type Records { best: Map<(levels.Index, Measure), Attempt> = Map() }

pub fn Records.new() -> Records { Records {} }

pub fn Records.get(self, level_index: levels.Index, measure: Measure) -> read Attempt? {
  @best.get((level_index, measure))
}

// Returns the records that this attempt sets, which are none unless it's a win.
pub fn Records.enter(edit self, attempt: Attempt) -> List<Measure> {
  beaten = Measure.all.filter(measure => @is_beaten_by(attempt, measure))
  for measure in beaten { @best[(attempt.level_index, measure)] = attempt }
  beaten
}

pub fn Records.enter_all(edit self, others: Records) {
  for _, win in others.best { _ = @enter(win) }
}

pub fn Records.is_beaten_by(self, attempt: Attempt, measure: Measure) -> Bool {
  if not attempt.is_won() { return false }
  record = @get(attempt.level_index, measure) else return true
  attempt.score().beats(record.score(), measure)
}

pub const max_stars = levels.all.size * Measure.all.size

pub fn Records.has_star(self, level_index: levels.Index, measure: Measure) -> Bool {
  record = @get(level_index, measure) else return false
  record.score().by(measure) <= levels.all[level_index].par.by(measure)
}

pub fn Records.stars(self) -> Int {
  @best.count(((level_index, measure), _) => @has_star(level_index, measure))
}
