// The state of a sitting: the menu, the player's place in each flight, and the logbook.
import ./attempt { Attempt }
import ./levels
import ./logbook { Dated, Logbook }
import ./place { Place }
import ./replay { Replay }
import ./score { Measure }

pub type RulesPage = first | second

pub type App {
  // The level that's highlighted, while the menu is open.
  pub readonly menu_choice: levels.Index?,
  // The record that was asked for, if the highlighted level doesn't have it.
  pub readonly missing_record: Measure? = none,
  // This covers the menu, which stays open behind it.
  pub replay: Replay? = none,
  // The rules cover everything else, while they're open.
  pub rules_page: RulesPage? = none,
  pub readonly level_index: levels.Index,
  // There's one for each level.
  pub readonly places: List<Place>,
  pub readonly book: Logbook,
  // The logbook was out of reach at the start, and hasn't been read since.
  awaits_logbook: Bool,
  // The last command set a record, and there has been no try at saving it.
  pub readonly has_new_record: Bool = false,
  // The wins that have seemed to set a record since the logbook was last read.
  unjudged_wins: List<Attempt> = [],
  // This is false from a save that fails until one works.
  pub readonly is_being_saved: Bool = true,
  pub was_damaged: Bool = false,
}

// `stored` is none if the logbook is out of reach.
pub fn App.new(take stored: Logbook? = none) -> App {
  awaits_logbook = stored is none
  book = stored else Logbook.new()
  level_index = book.last_flight?.value else 0
  places = List.filled_by(levels.all.size, index => {
    if book.places.get(index) is some(saved) { Place.at(saved.value) } else { Place.new(index) }
  })

  App { menu_choice: level_index, level_index, places, book, awaits_logbook }
}

pub fn App.place(self) -> read Place { @places[@level_index] }

// Lets `command` act on the current flight, and then takes note of where that has led.
pub fn App.fly(edit self, command: fn(edit Place)) {
  edit current = @places[@level_index]
  before = current.position
  command(edit current)
  if current.position == before { return }

  @has_new_record = current.enter_in(edit @book.records)
  if @has_new_record { @unjudged_wins.push(current.position.attempt) }
  @book.put_place(Dated { value: current.position, at: Clock.now() })
  @note_last_flight()
}

pub fn App.open_menu(edit self) { @menu_choice = @level_index }

pub fn App.move_choice(edit self, rows: Int) {
  if @menu_choice is some(choice) { @menu_choice = (choice + rows).floor_mod(levels.all.size) }
  @missing_record = none
}

// Goes to a flight, which is as it was left.
pub fn App.choose(edit self, level_index: levels.Index) {
  @level_index = level_index
  @menu_choice = none
  @missing_record = none
  @note_last_flight()
}

fn App.note_last_flight(edit self) {
  @book.last_flight = Dated { value: @level_index, at: Clock.now() }
}

pub fn App.watch(edit self, level_index: levels.Index, measure: Measure) {
  @replay = @book.records.get(level_index, measure).map(record => Replay.new(record, measure))
  @missing_record = if @replay is none { measure } else { none }
}

// If this flight is won, goes on to the next, or to the menu after the last.
pub fn App.go_on(edit self) {
  if not @place().position.attempt.is_won() { return }
  if levels.is_last(@level_index) { @open_menu() } else { @choose(@level_index + 1) }
}

pub fn App.needs_saving(self) -> Bool { @book.has_news() or not @is_being_saved }

// Takes in what's on the disk. Its places count only if it was out of reach until now.
pub fn App.catch_up(edit self, take stored: Logbook, now: Moment) {
  if @awaits_logbook {
    for level_index, saved in stored.places {
      if not @book.places.has(level_index) { @places[level_index].show(saved.value) }
    }

    @awaits_logbook = false
  }

  // A win is judged just once, since it may be among the stored records after this.
  for win in replace(edit @unjudged_wins, []) {
    edit flown = @places[win.level_index]
    flown.judge(win, stored.records)
    @book.put_place(Dated { value: flown.position, at: @book.places[win.level_index].at })
  }

  @book = @book.merged_into(stored, now)
  if (@menu_choice, @missing_record) is (some(choice), some(measure))
      and @book.records.get(choice, measure) is not none {
    @missing_record = none
  }
}

pub fn App.note_save(edit self) {
  @book.mark_saved()
  (@has_new_record, @is_being_saved) = (false, true)
}

pub fn App.note_failed_save(edit self) { (@has_new_record, @is_being_saved) = (false, false) }
