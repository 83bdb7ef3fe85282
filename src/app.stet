// The state of a sitting: the menu, and the player's place in each flight.
import ./levels
import ./place { Place }

pub type App {
  // The level that's highlighted, while the menu is open.
  pub readonly menu_choice: levels.Index? = 0,
  pub is_reading_rules: Bool = false,
  pub readonly level_index: levels.Index = 0,
  // There's one for each level.
  places: List<Place>,
}

pub fn App.new() -> App {
  App { places: List.filled_by(levels.all.size, index => Place.new(index)) }
}

pub fn App.place(self) -> edit Place { @places[@level_index] }

pub fn App.open_menu(edit self) { @menu_choice = @level_index }

pub fn App.move_choice(edit self, rows: Int) {
  if @menu_choice is some(choice) { @menu_choice = (choice + rows).floor_mod(levels.all.size) }
}

// Goes to a flight, which is as it was left.
pub fn App.choose(edit self, level_index: levels.Index) {
  @level_index = level_index
  @menu_choice = none
}

// If this flight is won, goes on to the next, or to the menu after the last.
pub fn App.go_on(edit self) {
  if @place().flight().outcome() != :delivered { return }
  if levels.is_last(@level_index) { @open_menu() } else { @choose(@level_index + 1) }
}
