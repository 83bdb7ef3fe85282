// Lays out the screen of a flight, whether it's being played or watched.
import extra/term_ui as ui
import extra/tui { Run }
import ./messages
import ./notices
import ./palette
import ./place { Place }
import ./plan_track
import ./preview { Forecast }
import ./preview_panel
import ./records { Records }
import ./replay { Replay }
import ./saving { Saving }
import ./scene

// This is the widest screen, so the game's size goes by it.
pub const width = 78

pub fn show(place: Place, status: Saving) {
  ship(place, status, messages.in_flight)
  key_line([
    ("←↓↑→", "walk, push"),
    ("Shift+←↓↑→/HJKL", "run"),
    ("s", "strap"),
    ("Space", "wait"),
    ("f", "wait for maneuver"),
  ])
  key_line([
    ("Tab", "look ahead"),
    ("u", "undo"),
    ("r", "restart"),
    ("i", "hint"),
    ("m", "menu"),
    ("?", "rules"),
    ("q", "quit"),
  ])
}

pub fn show_replay(watched: Replay, best: Records, status: Saving) {
  ship(watched.place, status, messages.in_replay)

  is_record = watched.is_still_record(best)
  whose = if is_record { "your" } else { "a win that's no longer your" }
  ui.label("Replay of {whose} {watched.measure} record", style: palette.caution)
  key_line([
    ("Space", "next turn"),
    ("u", "back a turn"),
    ("Tab", "look ahead"),
    ("Esc", "menu"),
    ("?", "rules"),
    ("q", "quit"),
  ])
}

// All of the screen above the lists of keys. The preview, the score and the message are held back
// until everything has landed.
fn ship(place: Place, status: Saving, message_for: fn(Place) -> List<Run>) {
  heading(place)
  plan_track.show(place.flight().plan, place.shown_turn(), width)

  has_landed = not place.animation.is_running()
  forecast = if has_landed { place.forecast() } else { none }
  ui.row(height: :fixed(scene.height), () => {
    picture(place, forecast)

    // The tallest panel leaves just the row that the notice needs.
    ui.column(width: :fill, () => {
      if has_landed { panel(place, forecast) }
      ui.spacer()
      notices.show_if_failing(status)
    })
  })

  ui.column(height: :fixed(messages.height), () => {
    if has_landed { ui.styled_text(message_for(place)) }
  })
}

fn heading(place: Place) {
  (current, now) = (place.flight(), place.shown_turn())
  ui.row(gap: 3, () => {
    ui.label(
      "{place.level_index() + 1}. {place.level().title}",
      style: palette.strong,
      width: :fill,
    )
    ui.label(
      "Spare straps {current.hold.spare_straps()}/{current.hold.straps}",
      style: palette.caution,
    )
    ui.label("Turn {now}, {plan_track.countdown(current.plan, now)}", style: palette.strong)
  })
}

fn picture(place: Place, forecast: Forecast?) {
  ui.canvas(width: :fixed(scene.width), (edit frame) => if place.animation.is_running() {
    scene.draw_falling(edit frame, place.flight(), place.animation)
  } else {
    scene.draw(edit frame, place.flight(), forecast)
  })
}

fn panel(place: Place, forecast: Forecast?) {
  score = place.position.attempt.score()
  ui.label("Score: damage {score.damage}, moves {score.moves}", style: palette.strong)
  preview_panel.show(place.flight(), forecast)
}

fn key_line(keys: [(Str, Str)]) {
  var runs = List<Run>()
  for (key, job) in keys {
    if not runs.is_empty() { runs.push(Run { text: "  " }) }
    runs.push(Run { text: key, style: palette.strong })
    runs.push(Run { text: " {job}", style: palette.faint })
  }

  ui.styled_text(runs, wraps: false)
}
