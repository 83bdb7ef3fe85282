// Chooses the screen that's up, centers it on the terminal, and gives it its keys and its timer.
import extra/term_ui as ui
import ./animation
import ./app { App }
import ./flight_screen
import ./keys
import ./notices
import ./pages
import ./palette
import ./place { Place }

const side_margin = 1
const screen_width = flight_screen.width + 2 * side_margin
const screen_height = 24

// This runs again after every key or timer, so it changes the state only inside a handler.
pub fn show(edit app: App) {
  ui.column(height: :fill, style: palette.plain, () => ui.with_size((columns, rows) => {
    if columns < screen_width or rows < screen_height {
      ui.text("Please make the terminal {screen_width} by {screen_height}, or press q to quit.")
      return notices.show_if_failing(app.saving)
    }

    margins = ((columns - screen_width) / 2 + side_margin, (rows - screen_height) / 2)
    ui.column(height: :fill, padding: margins, () => current_screen(edit app))
  }))

  keys.for_quitting()
}

fn current_screen(edit app: App) {
  if app.rules_page is some(page) {
    pages.show_rules(app, page)
    keys.in_rules(edit app, page)
  } else if edit app.replay is some(watched) {
    flight_screen.show_replay(watched, app.book.records, app.saving)
    if is_frame_due(watched.place) { watched.place.animation.advance() }
    keys.in_replay(edit app)
  } else if app.menu is some(menu) {
    pages.show_menu(app, menu)
    keys.in_menu(edit app, menu.choice)
  } else {
    flight_screen.show(app.place(), app.saving)
    if is_frame_due(app.place()) { app.fly(current => current.animation.advance()) }
    keys.in_flight(edit app)
  }

  keys.on_every_screen(edit app)
}

fn is_frame_due(shown: Place) -> Bool {
  shown.animation.is_running() and ui.every("fall", animation.frame_time)
}
