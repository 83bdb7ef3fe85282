// What each key does, on each screen.
import extra/term_ui as ui
import extra/tui { Key }
import ./app { App, RulesPage }
import ./grid { Direction }
import ./levels
import ./place { Place }

data DirectionKeys { arrow: Key, step: Char, run: Char }

table keys_for(direction: Direction) -> DirectionKeys {
  :up    => DirectionKeys { arrow: :up, step: 'k', run: 'K' }
  :down  => DirectionKeys { arrow: :down, step: 'j', run: 'J' }
  :left  => DirectionKeys { arrow: :left, step: 'h', run: 'H' }
  :right => DirectionKeys { arrow: :right, step: 'l', run: 'L' }
}

// This is the only key that works on a terminal that's too small.
pub fn for_quitting() {
  if ui.is_pressed(:char('q')) { ui.quit() }
}

pub fn on_every_screen(edit app: App) {
  if ui.is_pressed(:char('?')) {
    app.rules_page = if app.rules_page is none { :first } else { none }
  }
}

pub fn in_rules(edit app: App, page: RulesPage) {
  if ui.is_pressed(:char(' ')) {
    app.rules_page = if page is :first { :second } else { :first }
  }

  if ui.is_pressed(:escape) or ui.is_pressed(:enter) { app.rules_page = none }
}

pub fn in_menu(edit app: App, choice: levels.Index) {
  if is_pointing(:up) { app.move_choice(-1) }
  if is_pointing(:down) { app.move_choice(1) }
  if ui.is_pressed(:enter) { app.choose(choice) }
  if ui.is_pressed(:escape) { app.choose(app.level_index) }
  if ui.is_pressed(:char('d')) { app.watch(choice, :damage) }
  if ui.is_pressed(:char('v')) { app.watch(choice, :moves) }
  for index in 0..levels.all.size {
    if ui.is_pressed(:char(Char(u8(Int('1') + index)))) { app.choose(index) }
  }
}

pub fn in_replay(edit app: App) {
  edit watched = app.replay else panic("no record is being watched")
  if ui.is_pressed(:char(' ')) { watched.play_next() }
  if ui.is_pressed(:char('u')) { watched.place.undo() }
  if ui.is_pressed(:tab) { watched.place.look_ahead() }
  if ui.is_pressed(:escape) { app.replay = none }
}

pub fn in_flight(edit app: App) {
  app.fly(current => commands(edit current))
  if ui.is_pressed(:char('m')) { app.open_menu() }
  if ui.is_pressed(:enter) { app.go_on() }
}

fn commands(edit place: Place) {
  for direction in Direction.all {
    if is_pointing(direction) { place.point(direction) }
    if is_running(direction) { place.run(direction) }
  }

  if ui.is_pressed(:char('s')) { place.strap() }
  if ui.is_pressed(:char(' ')) or ui.is_pressed(:char('.')) { place.play(:wait) }
  if ui.is_pressed(:char('f')) { place.fast_forward() }
  if ui.is_pressed(:tab) { place.look_ahead() }
  if ui.is_pressed(:char('u')) { place.undo() }
  if ui.is_pressed(:char('r')) { place.restart() }
  if ui.is_pressed(:char('i')) { place.prompt = :hint }
  if ui.is_pressed(:escape) { place.prompt = none }
}

fn is_pointing(direction: Direction) -> Bool {
  keys = keys_for(direction)
  ui.is_pressed(keys.arrow) or ui.is_pressed(:char(keys.step))
}

fn is_running(direction: Direction) -> Bool {
  keys = keys_for(direction)
  ui.is_pressed(keys.arrow, mods: :shift) or ui.is_pressed(:char(keys.run))
}
