// The flight plan on the screen, and how far along it the ship is.
import extra/term_ui as ui
import extra/tui { Run }
import ./palette
import ./plan { Plan }

// Lists each maneuver with its turn, above a track that has a mark for every turn.
pub fn show(schedule: Plan, now: Size, width: Size) {
  var names: List<Run> = [Run { text: "Plan", style: palette.faint }]
  for leg in schedule.legs {
    style = tui.Style { ..palette.of_maneuver(leg.maneuver), reverse: leg == schedule.leg_on(now) }
    names.push(Run { text: " {leg.maneuver} {leg.turn} ", style })
  }

  names.push(Run { text: " dock {schedule.docking_turn}", style: palette.good })
  ui.styled_text(names, wraps: false)

  // One column is kept for the docking.
  mark_width = (width - 1) / schedule.docking_turn
  var track = List.filled_by(schedule.docking_turn, turn => {
    text = if turn < now {
      "━".repeat(mark_width)
    } else {
      (if turn == now { "▶" } else { "·" }).pad_end(mark_width)
    }

    Run { text, style: palette.of_maneuver(schedule.leg_on(turn).maneuver) }
  })

  track.push(Run { text: "◆", style: palette.good })
  ui.styled_text(track, wraps: false)
}

pub fn countdown(schedule: Plan, now: Size) -> Text {
  if schedule.legs_after(now).first() is some(next) {
    return "{next.maneuver} in {next.turn - now}"
  }

  turns_left = schedule.docking_turn - now
  if turns_left > 0 { "dock in {turns_left}" } else { "docked" }
}
