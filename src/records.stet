// The best wins of each flight.
must only panic explicitly

import ./attempt { Attempt }
import ./levels
import ./score { Measure, Score }

pub type Records { best: Map<(levels.Index, Measure), Attempt> = Map() }
  // Every record is a win of its own flight.
  claim every key, record in @best {
    record.level_index == key.0 and record.flight.outcome() == :delivered
  }

  claim every method { only_improves(old self, self) }

// No record is lost, and each is either the very same or better.
pub spec fn only_improves(before: Records, after: Records) -> Bool {
  every key, was in before.best {
    after.best.get(key) is some(now) and (now == was or is_better(now.score(), was.score(), key.1))
  }
}

spec fn is_better(new: Score, was: Score, measure: Measure) -> Bool {
  match measure {
    :damage => new.damage < was.damage or (new.damage == was.damage and new.moves < was.moves)
    :moves => new.moves < was.moves or (new.moves == was.moves and new.damage < was.damage)
  }
}

pub fn Records.new() -> Records { Records {} }

pub fn Records.get(self, level_index: levels.Index, measure: Measure) -> read Attempt? {
  @best.get((level_index, measure))
}

// Returns the records that this attempt sets, which are none unless it's a win.
pub fn Records.enter(edit self, attempt: Attempt) -> List<Measure> {
  claim every measure: Measure {
    result.has(measure)
      == (attempt.flight.outcome() == :delivered
        and if (old @best).get((attempt.level_index, measure)) is some(was) {
          is_better(attempt.score(), was.score(), measure)
        } else {
          true
        })
  }

  claim every key: (levels.Index, Measure) {
    if key.0 == attempt.level_index and result.has(key.1) {
      @best.get(key) == attempt
    } else {
      @best.get(key) == (old @best).get(key)
    }
  }

  beaten = Measure.all.filter(measure => @is_beaten_by(attempt, measure))
  for measure in beaten { @best[(attempt.level_index, measure)] = attempt }
  beaten
}

pub fn Records.enter_all(edit self, others: Records) {
  for _, win in others.best { _ = @enter(win) }
}

pub fn Records.is_beaten_by(self, attempt: Attempt, measure: Measure) -> Bool {
  if not attempt.is_won() { return false }
  record = @get(attempt.level_index, measure) else return true
  attempt.score().beats(record.score(), measure)
}

pub const max_stars = levels.all.size * Measure.all.size

pub fn Records.has_star(self, level_index: levels.Index, measure: Measure) -> Bool {
  record = @get(level_index, measure) else return false
  record.score().by(measure) <= levels.all[level_index].par.by(measure)
}

pub fn Records.stars(self) -> Int {
  @best.count(((level_index, measure), _) => @has_star(level_index, measure))
}
