// The preview in words: what will fall, and how its damage is worked out.
import extra/term_ui as ui
import extra/tui { Run }
import ./flight { Flight }
import ./hold { Body, Fall }
import ./palette
import ./preview { Forecast }
import ./sprites

// The longest working, such as "5×4 + hit 5×4 = 40", just fits after these two columns.
const name_width = 8
const path_width = 6

// With no forecast, it lists the damage so far.
pub fn show(current: Flight, forecast: Forecast?) {
  if forecast is some(ahead) {
    ui.label(
      "Preview: {ahead.leg.maneuver} on turn {ahead.leg.turn}",
      style: palette.of_maneuver(ahead.leg.maneuver),
    )
    (_, last_turn) = preview.ending(current)
    if ahead.leg.turn > last_turn {
      ui.label("Only if you get past turn {last_turn}", style: palette.caution)
    }

    ui.label(
      "{" ".repeat(name_width)}{"falls".pad_end(path_width)}weight×cells",
      style: palette.faint,
    )
    for index, body in ahead.hold.bodies {
      fall = ahead.falls[index]
      path = if fall.own.cells > 0 and ahead.leg.maneuver.pull.at(fall.from) is some(direction) {
        "{sprites.arrow(direction)}{fall.own.cells}"
      } else {
        "–"
      }

      entry(body, index, Run { text: "{path.pad_end(path_width)}{working(fall)}" })
      if standing(body, added: fall.damage()) is some(total) {
        ui.label(" total {total.text}", style: total.style)
      }
    }
  } else {
    ui.label("Damage so far", style: palette.strong)
    for index, body in current.hold.bodies {
      entry(body, index, standing(body, added: 0) else Run { text: "{body.damage}" })
    }
  }

  if current.outcome() is none { prospects(current) }
}

fn entry(body: Body, index: Size, details: Run) {
  title = Run {
    text: sprites.name(body, index).pad_end(name_width),
    style: palette.of_kind(body.kind),
  }

  ui.styled_text([title, details], wraps: false)
}

// Returns a body's total damage with its limit or its fate, or none if it only dents.
fn standing(body: Body, added: Size) -> Run? {
  limit = try body.kind.limit
  total = if added > 0 { "{body.damage - added}→{body.damage}" } else { "{body.damage}" }
  fate = if body.kind is :deckhand { "knocked out" } else { "crushed" }
  if body.is_broken() {
    Run { text: "{total}: {fate.upper_ascii()}", style: palette.bad }
  } else {
    Run { text: "{total}, {fate} at {limit}", style: palette.faint }
  }
}

fn working(fall: Fall) -> Text {
  var terms = List<Text>()
  if fall.own.cells > 0 { terms.push("{fall.own.weight}×{fall.own.cells}") }
  if fall.received is some(blow) and blow.cells > 0 { terms.push("hit {blow.weight}×{blow.cells}") }
  if terms.is_empty() { "" } else { "{terms.join(" + ")} = {fall.damage()}" }
}

fn prospects(current: Flight) {
  (outcome, turn) = preview.ending(current)
  ending = match outcome {
    :delivered => "delivered"
    :missed_hatch => "hatch missed"
    :eggs_crushed => "eggs crushed"
    :knocked_out => "knocked out"
  }

  ui.column(padding: (0, 1), () => {
    ui.label("If you only wait from here:", style: palette.faint)
    ui.label(
      "{ending} on turn {turn}",
      style: if outcome is :delivered { palette.good } else { palette.bad },
    )
    if outcome is :delivered {
      ui.label("with damage {preview.damage_on_docking(current)}", style: palette.good)
    }
  })
}
