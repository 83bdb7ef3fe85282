// Checks that the top of the screen has the flight plan right.
import extra/tui { Frame }
import ../palette
import ../plan { Leg, Maneuver, Plan }
import ./frames { text_in_style }

// Returns the leg for each turn, up to and including the docking, without the plan's own methods.
pub fn legs_by_turn(schedule: Plan) -> List<Leg> {
  var legs = List.filled(schedule.docking_turn + 1, schedule.legs[0])
  for leg in schedule.legs {
    for turn in leg.turn..legs.size { legs[turn] = leg }
  }

  legs
}

pub fn expect_countdown(frame: Frame, schedule: Plan, now: Size) {
  next = match schedule.legs.first_where(leg => leg.turn > now) {
    some(leg) => "{leg.maneuver} in {leg.turn - now}"
    none if now < schedule.docking_turn => "dock in {schedule.docking_turn - now}"
    none => "docked"
  }

  expect frame.text().lines()[0].trim().ends_with(" Turn {now}, {next}")
}

pub fn expect_plan_line(frame: Frame, schedule: Plan, now: Size) {
  names = schedule.legs.map(leg => "{leg.maneuver} {leg.turn}").join("  ")
  expect frame.text().lines()[1].trim() == "Plan {names}  dock {schedule.docking_turn}"

  flying = legs_by_turn(schedule)[now]
  expect text_in_style(frame, 1, style => style.reverse).trim() == "{flying.maneuver} {flying.turn}"

  // The names are the key to the track's colors.
  for maneuver in Maneuver.all {
    color = palette.of_maneuver(maneuver).color
    alike = schedule.legs.filter(leg => leg.maneuver.pull == maneuver.pull)
    expect text_in_style(frame, 1, style => style.color == color).words().list().join(" ")
      == alike.map(leg => "{leg.maneuver} {leg.turn}").join(" ")
  }
}

pub fn expect_track(frame: Frame, schedule: Plan, now: Size) {
  (legs, width) = (legs_by_turn(schedule), 77 / schedule.docking_turn)
  expect width > 0

  var marks = List.filled(now, "━".repeat(width))
  if now < schedule.docking_turn { marks.push("▶".pad_end(width)) }
  marks.grow_to(schedule.docking_turn, "·".pad_end(width))
  expect frame.text().lines()[2].trim() == "{marks.join("")}◆"

  for maneuver in Maneuver.all {
    var alike = " "
    for turn, mark in marks {
      alike.add(if legs[turn].maneuver.pull == maneuver.pull { mark } else { " ".repeat(width) })
    }

    color = palette.of_maneuver(maneuver).color
    expect text_in_style(frame, 2, style => style.color == color) == alike.trim_end()
  }
}

pub table sign_of(maneuver: Maneuver) -> Str {
  :burn or :brake => "▝▜██▛▘"
  :coast          => "engine off"
  :flip           => "turning end over end"
}
