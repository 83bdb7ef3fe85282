// Where the player is in the list of flights.
import ./levels
import ./records { Records }
import ./score { Measure }

pub data Menu {
  // The level that's highlighted.
  choice: levels.Index,
  // A record of that level's that wasn't there when the player asked to watch it.
  wanted: Measure? = none,
}

pub fn Menu.moved_by(self, rows: Int) -> Menu {
  Menu { choice: (@choice + rows).floor_mod(levels.all.size) }
}

// The wanted record may have arrived since, from another game or a late logbook.
pub fn Menu.missing_record(self, records: Records) -> Measure? {
  measure = try @wanted
  if records.get(@choice, measure) is none { measure } else { none }
}
