// What the screen shows, and what each key does.
import extra/term_ui as ui
import extra/tui { Key }
import ./animation
import ./app { App }
import ./flight_screen
import ./grid { Direction }
import ./levels
import ./notices
import ./pages
import ./palette
import ./place { Place }
import ./replay { Replay }

const side_margin = 1
const screen_width = flight_screen.width + 2 * side_margin
const screen_height = 24

table keys_for(direction: Direction) -> (Key, Key, Key) {
  :up    => (:up, :char('k'), :char('K'))
  :down  => (:down, :char('j'), :char('J'))
  :left  => (:left, :char('h'), :char('H'))
  :right => (:right, :char('l'), :char('L'))
}

// This runs again after every key or timer, so it changes the state only inside a handler.
pub fn show(edit app: App) {
  ui.column(height: :fill, style: palette.plain, () => ui.with_size((columns, rows) => {
    if columns < screen_width or rows < screen_height {
      ui.text("Please make the terminal {screen_width} by {screen_height}, or press q to quit.")
      return notices.show_if_failing(app.saving)
    }

    margins = ((columns - screen_width) / 2 + side_margin, (rows - screen_height) / 2)
    ui.column(height: :fill, padding: margins, () => current_screen(edit app))
  }))

  if ui.is_pressed(:char('q')) { ui.quit() }
}

fn current_screen(edit app: App) {
  if app.rules_page is some(page) {
    pages.show_rules(app, page)
    if ui.is_pressed(:char(' ')) {
      app.rules_page = if page is :first { :second } else { :first }
    }

    if ui.is_pressed(:escape) or ui.is_pressed(:enter) { app.rules_page = none }
  } else if edit app.replay is some(watched) {
    flight_screen.show_replay(watched, app.book.records, app.saving)
    if is_frame_due(watched.place) { watched.place.animation.advance() }
    replay_keys(edit watched)
    if ui.is_pressed(:escape) { app.replay = none }
  } else if app.menu is some(menu) {
    pages.show_menu(app, menu)
    menu_keys(edit app, menu.choice)
  } else {
    flight_screen.show(app.place(), app.saving)
    if is_frame_due(app.place()) { app.fly(current => current.animation.advance()) }
    app.fly(current => flight_keys(edit current))
    if ui.is_pressed(:char('m')) { app.open_menu() }
    if ui.is_pressed(:enter) { app.go_on() }
  }

  if ui.is_pressed(:char('?')) {
    app.rules_page = if app.rules_page is none { :first } else { none }
  }
}

fn is_frame_due(shown: Place) -> Bool {
  shown.animation.is_running() and ui.every("fall", animation.frame_time)
}

fn menu_keys(edit app: App, choice: Size) {
  if is_pointing(:up) { app.move_choice(-1) }
  if is_pointing(:down) { app.move_choice(1) }
  if ui.is_pressed(:enter) { app.choose(choice) }
  if ui.is_pressed(:escape) { app.choose(app.level_index) }
  if ui.is_pressed(:char('d')) { app.watch(choice, :damage) }
  if ui.is_pressed(:char('v')) { app.watch(choice, :moves) }
  for index in 0..levels.all.size {
    if ui.is_pressed(:char(Char(u8(Int('1') + index)))) { app.choose(index) }
  }
}

fn replay_keys(edit watched: Replay) {
  if ui.is_pressed(:char(' ')) { watched.play_next() }
  if ui.is_pressed(:char('u')) { watched.place.undo() }
  if ui.is_pressed(:tab) { watched.place.look_ahead() }
}

fn flight_keys(edit place: Place) {
  for direction in Direction.all {
    if is_pointing(direction) { place.point(direction) }
    if is_running(direction) { place.run(direction) }
  }

  if ui.is_pressed(:char('s')) { place.strap() }
  if ui.is_pressed(:char(' ')) or ui.is_pressed(:char('.')) { place.play(:wait) }
  if ui.is_pressed(:char('f')) { place.fast_forward() }
  if ui.is_pressed(:tab) { place.look_ahead() }
  if ui.is_pressed(:char('u')) { place.undo() }
  if ui.is_pressed(:char('r')) { place.restart() }
  if ui.is_pressed(:char('i')) { place.prompt = :hint }
  if ui.is_pressed(:escape) { place.prompt = none }
}

fn is_pointing(direction: Direction) -> Bool {
  (arrow, letter, _) = keys_for(direction)
  ui.is_pressed(arrow) or ui.is_pressed(letter)
}

fn is_running(direction: Direction) -> Bool {
  (arrow, _, capital) = keys_for(direction)
  ui.is_pressed(arrow, mods: :shift) or ui.is_pressed(capital)
}
