// Lets tests play by the keys and see the screen, with no terminal and no disk.
import extra/term_ui as ui
import extra/tui { Frame }
import ../animation
import ../app { App }
import ../logbook { Logbook }
import ../view
import ./solutions { FlightNumber, action_of, level_of, solution }

pub fn draw(edit session: ui.Session, edit app: App) -> Frame {
  session.render((edit provider) => with ui.View = edit provider { view.show(edit app) })
}

pub fn render(edit session: ui.Session, edit app: App) -> Text {
  draw(edit session, edit app).text()
}

// A fall waits while the menu or the rules are up.
fn is_falling(app: App) -> Bool {
  if app.rules_page is not none { return false }
  if app.replay is some(watched) { return watched.place.animation.is_running() }
  app.menu is none and app.place().animation.is_running()
}

// Types the keys, and returns the screen once everything has landed.
pub fn frame_after(edit app: App, keys: Str) -> Frame {
  var session = ui.Session.new((80, 24))
  _ = draw(edit session, edit app)
  session.send_keys(keys, uses_alt: false)
  loop {
    frame = draw(edit session, edit app)
    if not is_falling(app) { return frame }
    session.advance(animation.frame_time)
  }
}

pub fn press(edit app: App, keys: Str) -> Text { frame_after(edit app, keys).text() }

// Starts a sitting with nothing in the logbook.
pub fn at_menu() -> App { App.new(Logbook.new()) }

pub fn launched(number: FlightNumber) -> App {
  var app = at_menu()
  app.choose(number - 1)
  app
}

pub fn screen_after(number: FlightNumber, keys: Str) -> Text {
  var app = launched(number)
  press(edit app, keys)
}

// Plays a script, which has a symbol for each turn, and draws nothing.
pub fn play(edit app: App, script: Str) {
  for symbol in script.chars { app.fly(current => current.play(action_of(symbol))) }
}

// Plays some of the way to a win.
pub fn part_way(number: FlightNumber, turns: u8) -> App {
  script = solution(number)
  var app = launched(number)
  play(edit app, script[..turns % (script.size + 1)])
  app
}

// Calls `visit` on each turn of a win, from turn 0 up to and including the docking.
pub fn on_every_turn(number: FlightNumber, visit: fn(edit App, Size)) {
  docking_turn = level_of(number).plan.docking_turn
  var app = launched(number)
  for turn, symbol in solution(number).pad_end(docking_turn + 1, '.').char_list() {
    expect app.place().flight().turn == turn
    visit(edit app, turn)
    play(edit app, "{symbol}")
  }
}

// Picks one of `keys` for each generated byte. A key that's listed twice is twice as likely.
pub fn keys_from(choices: [u8], keys: Str) -> List<Text> {
  choices.map(choice => "{Char(keys[choice % keys.size])}")
}
