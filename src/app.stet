// The state of a sitting: the menu, the player's place in each flight, and the logbook.
import ./levels
import ./logbook { Dated, Logbook }
import ./menu { Menu }
import ./place { Place }
import ./replay { Replay }
import ./saving { Saving }
import ./score { Measure }

pub type RulesPage = first | second

pub type App {
  // This is none while the menu is closed.
  pub readonly menu: Menu?,
  // This covers the menu, which stays open behind it.
  pub replay: Replay? = none,
  // The rules cover everything else, while they're open.
  pub rules_page: RulesPage? = none,
  pub readonly level_index: levels.Index,
  // There's one for each level.
  pub readonly places: List<Place>,
  pub readonly book: Logbook,
  pub readonly saving: Saving,
}

pub fn App.new(take book: Logbook) -> App {
  level_index = book.last_flight?.value else 0
  places = List.filled_by(levels.all.size, index => {
    if book.places.get(index) is some(saved) { Place.at(saved.value) } else { Place.new(index) }
  })

  App { menu: Menu { choice: level_index }, level_index, places, book, saving: Saving.new() }
}

// Starts from nothing, because the logbook is out of reach.
pub fn App.awaiting_logbook() -> App {
  App { ..App.new(Logbook.new()), saving: Saving.awaiting_logbook() }
}

pub fn App.place(self) -> read Place { @places[@level_index] }

// Lets `command` act on the current flight, and then takes note of where that has led.
pub fn App.fly(edit self, command: fn(edit Place)) {
  edit current = @places[@level_index]
  before = current.position
  command(edit current)
  if current.position == before { return }

  if current.enter_in(edit @book.records) { @saving.note_record(current.position.attempt) }
  @book.put_place(Dated { value: current.position, at: Clock.now() })
  @note_last_flight()
}

pub fn App.open_menu(edit self) { @menu = Menu { choice: @level_index } }

pub fn App.move_choice(edit self, rows: Int) { @menu = @menu?.moved_by(rows) }

// Goes to a flight, which is as it was left.
pub fn App.choose(edit self, level_index: levels.Index) {
  @level_index = level_index
  @menu = none
  @note_last_flight()
}

fn App.note_last_flight(edit self) {
  @book.last_flight = Dated { value: @level_index, at: Clock.now() }
}

pub fn App.watch(edit self, level_index: levels.Index, measure: Measure) {
  @replay = @book.records.get(level_index, measure).map(record => Replay.new(record, measure))
  @menu = Menu { choice: level_index, wanted: if @replay is none { measure } else { none } }
}

// If this flight is won, goes on to the next, or to the menu after the last.
pub fn App.go_on(edit self) {
  if not @place().position.attempt.is_won() { return }
  if levels.is_last(@level_index) { @open_menu() } else { @choose(@level_index + 1) }
}

pub fn App.needs_saving(self) -> Bool { @book.has_news() or @saving.is_failing }

// Takes in what's on the disk. Its places count only if it was out of reach until now.
pub fn App.catch_up(edit self, take stored: Logbook, now: Moment) {
  if @saving.awaits_logbook { @take_up_places(stored) }
  @judge_wins(stored)
  @saving.note_read()
  @book = @book.merged_into(stored, now)
}

// A flight that has been played in this sitting keeps that play.
fn App.take_up_places(edit self, stored: Logbook) {
  for level_index, saved in stored.places {
    if not @book.places.has(level_index) { @places[level_index].go_to(saved.value) }
  }
}

// A verdict that's corrected has to be saved, but it isn't new play, so its place keeps its date.
fn App.judge_wins(edit self, stored: Logbook) {
  for win in @saving.unjudged_wins {
    edit flown = @places[win.level_index]
    flown.judge(win, stored.records)
    @book.put_place(Dated { value: flown.position, at: @book.places[win.level_index].at })
  }
}

pub fn App.note_damage(edit self) { @saving.note_damage() }

pub fn App.note_save(edit self) {
  @book.mark_saved()
  @saving.note_save(has_failed: false)
}

pub fn App.note_failed_save(edit self) { @saving.note_save(has_failed: true) }
