// What the screen shows, and what each key does.
import extra/term_ui as ui
import extra/tui { Key, Run }
import ./animation
import ./app { App }
import ./grid { Direction }
import ./levels
import ./messages
import ./pages
import ./palette
import ./place { Place }
import ./plan { Plan }
import ./preview_panel
import ./records { Records }
import ./replay { Replay }
import ./scene

const screen_width = 80
const screen_height = 24

table keys_for(direction: Direction) -> (Key, Key, Key) {
  :up    => (:up, :char('k'), :char('K'))
  :down  => (:down, :char('j'), :char('J'))
  :left  => (:left, :char('h'), :char('H'))
  :right => (:right, :char('l'), :char('L'))
}

// This runs again after every key or timer, so it changes the state only inside a handler.
pub fn show(edit app: App) {
  ui.column(height: :fill, style: palette.plain, () => ui.with_size((columns, rows) => {
    if columns < screen_width or rows < screen_height {
      ui.text("Please make the terminal {screen_width} by {screen_height}, or press q to quit.")
      return pages.saving_notice(not app.saving.is_failing)
    }

    margins = ((columns - screen_width) / 2 + 1, (rows - screen_height) / 2)
    ui.column(height: :fill, padding: margins, () => current_screen(edit app))
  }))

  if ui.is_pressed(:char('q')) { ui.quit() }
}

fn current_screen(edit app: App) {
  is_being_saved = not app.saving.is_failing
  if app.rules_page is some(page) {
    pages.show_rules(page, is_being_saved)
    if ui.is_pressed(:char(' ')) {
      app.rules_page = if page is :first { :second } else { :first }
    }

    if ui.is_pressed(:escape) or ui.is_pressed(:enter) { app.rules_page = none }
  } else if edit app.replay is some(watched) {
    replay_screen(edit watched, app.book.records, is_being_saved)
    if ui.is_pressed(:escape) { app.replay = none }
  } else if app.menu is some(menu) {
    pages.show_menu(app, menu)
    menu_keys(edit app, menu.choice)
  } else {
    app.fly(current => flight_screen(edit current, is_being_saved))
    if ui.is_pressed(:char('m')) { app.open_menu() }
    if ui.is_pressed(:enter) { app.go_on() }
  }

  if ui.is_pressed(:char('?')) {
    app.rules_page = if app.rules_page is none { :first } else { none }
  }
}

fn menu_keys(edit app: App, choice: Size) {
  if is_pointing(:up) { app.move_choice(-1) }
  if is_pointing(:down) { app.move_choice(1) }
  if ui.is_pressed(:enter) { app.choose(choice) }
  if ui.is_pressed(:escape) { app.choose(app.level_index) }
  if ui.is_pressed(:char('d')) { app.watch(choice, :damage) }
  if ui.is_pressed(:char('v')) { app.watch(choice, :moves) }
  for index in 0..levels.all.size {
    if ui.is_pressed(:char(Char(u8(Int('1') + index)))) { app.choose(index) }
  }
}

fn flight_screen(edit place: Place, is_being_saved: Bool) {
  ship(edit place, is_being_saved, messages.in_flight)
  key_line([
    ("←↓↑→", "walk, push"),
    ("Shift+←↓↑→/HJKL", "run"),
    ("s", "strap"),
    ("Space", "wait"),
    ("f", "wait for maneuver"),
  ])
  key_line([
    ("Tab", "look ahead"),
    ("u", "undo"),
    ("r", "restart"),
    ("i", "hint"),
    ("m", "menu"),
    ("?", "rules"),
    ("q", "quit"),
  ])
  flight_keys(edit place)
}

fn replay_screen(edit watched: Replay, records: Records, is_being_saved: Bool) {
  ship(edit watched.place, is_being_saved, messages.in_replay)

  whose = if watched.is_still_record(records) { "your" } else { "a win that's no longer your" }
  ui.label("Replay of {whose} {watched.measure} record", style: palette.caution)
  key_line([
    ("Space", "next turn"),
    ("u", "back a turn"),
    ("Tab", "look ahead"),
    ("Esc", "menu"),
    ("?", "rules"),
    ("q", "quit"),
  ])
  if ui.is_pressed(:char(' ')) { watched.play_next() }
  if ui.is_pressed(:char('u')) { watched.place.undo() }
  if ui.is_pressed(:tab) { watched.place.look_ahead() }
}

// All of the screen above the lists of keys.
fn ship(edit place: Place, is_being_saved: Bool, message_for: fn(Place) -> List<Run>) {
  heading(place)
  flight_plan(place.flight().plan, place.shown_turn())
  if place.animation.is_running() { return falling_cargo(edit place, is_being_saved) }

  resting_cargo(place, is_being_saved)
  ui.column(height: :fixed(messages.height), () => ui.styled_text(message_for(place)))
}

// The preview, the score and the verdict are held back until everything has landed.
fn falling_cargo(edit place: Place, is_being_saved: Bool) {
  hold_and_panel(
    is_being_saved,
    hold: (edit frame) => scene.draw_falling(edit frame, place.flight(), place.animation),
    panel: () => {},
  )
  ui.column(height: :fixed(messages.height), () => {})

  if ui.every("fall", animation.frame_time) { place.animation.advance() }
}

fn resting_cargo(place: Place, is_being_saved: Bool) {
  (forecast, score) = (place.forecast(), place.position.attempt.score())
  hold_and_panel(
    is_being_saved,
    hold: (edit frame) => scene.draw(edit frame, place.flight(), forecast),
    panel: () => {
      ui.label("Score: damage {score.damage}, moves {score.moves}", style: palette.strong)
      preview_panel.show(place.flight(), forecast)
    },
  )
}

// The tallest panel leaves just the row that the notice needs.
fn hold_and_panel(is_being_saved: Bool, hold: fn(edit tui.Frame), panel: fn()) {
  ui.row(height: :fixed(scene.height), () => {
    ui.canvas(width: :fixed(scene.width), hold)
    ui.column(width: :fill, () => {
      panel()
      ui.spacer()
      pages.saving_notice(is_being_saved)
    })
  })
}

fn flight_keys(edit place: Place) {
  for direction in Direction.all {
    if is_pointing(direction) { place.point(direction) }
    if is_running(direction) { place.run(direction) }
  }

  if ui.is_pressed(:char('s')) { place.strap() }
  if ui.is_pressed(:char(' ')) or ui.is_pressed(:char('.')) { place.play(:wait) }
  if ui.is_pressed(:char('f')) { place.fast_forward() }
  if ui.is_pressed(:tab) { place.look_ahead() }
  if ui.is_pressed(:char('u')) { place.undo() }
  if ui.is_pressed(:char('r')) { place.restart() }
  if ui.is_pressed(:char('i')) { place.prompt = :hint }
  if ui.is_pressed(:escape) { place.prompt = none }
}

fn is_pointing(direction: Direction) -> Bool {
  (arrow, letter, _) = keys_for(direction)
  ui.is_pressed(arrow) or ui.is_pressed(letter)
}

fn is_running(direction: Direction) -> Bool {
  (arrow, _, capital) = keys_for(direction)
  ui.is_pressed(arrow, mods: :shift) or ui.is_pressed(capital)
}

fn heading(place: Place) {
  (current, now) = (place.flight(), place.shown_turn())
  ui.row(gap: 3, () => {
    ui.label(
      "{place.level_index() + 1}. {place.level().title}",
      style: palette.strong,
      width: :fill,
    )
    ui.label(
      "Spare straps {current.hold.spare_straps()}/{current.hold.straps}",
      style: palette.caution,
    )
    ui.label("Turn {now}, {countdown(current.plan, now)}", style: palette.strong)
  })
}

fn countdown(schedule: Plan, now: Size) -> Text {
  if schedule.legs_after(now).first() is some(next) {
    return "{next.maneuver} in {next.turn - now}"
  }

  turns_left = schedule.docking_turn - now
  if turns_left > 0 { "dock in {turns_left}" } else { "docked" }
}

// Lists each maneuver with its turn, above a track that has a mark for every turn.
fn flight_plan(schedule: Plan, now: Size) {
  var names: List<Run> = [Run { text: "Plan", style: palette.faint }]
  for leg in schedule.legs {
    style = tui.Style { ..palette.of_maneuver(leg.maneuver), reverse: leg == schedule.leg_on(now) }
    names.push(Run { text: " {leg.maneuver} {leg.turn} ", style })
  }

  names.push(Run { text: " dock {schedule.docking_turn}", style: palette.good })
  ui.styled_text(names, wraps: false)

  mark_width = (screen_width - 3) / schedule.docking_turn
  var track = List.filled_by(schedule.docking_turn, turn => {
    text = if turn < now {
      "━".repeat(mark_width)
    } else {
      (if turn == now { "▶" } else { "·" }).pad_end(mark_width)
    }

    Run { text, style: palette.of_maneuver(schedule.leg_on(turn).maneuver) }
  })

  track.push(Run { text: "◆", style: palette.good })
  ui.styled_text(track, wraps: false)
}

fn key_line(keys: [(Str, Str)]) {
  var runs = List<Run>()
  for (key, job) in keys {
    if not runs.is_empty() { runs.push(Run { text: "  " }) }
    runs.push(Run { text: key, style: palette.strong })
    runs.push(Run { text: " {job}", style: palette.faint })
  }

  ui.styled_text(runs, wraps: false)
}
