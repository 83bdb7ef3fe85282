// The countdown, the plan and its track.
import ../test_helpers/plan_checks {
  expect_countdown, expect_plan_line, expect_track, legs_by_turn, sign_of,
}
import ../test_helpers/sitting { frame_after, on_every_turn, screen_after }
import ../test_helpers/solutions { every_flight, level_of }

test "the heading counts down to the next maneuver" {
  expect screen_after(1, "   ").contains("Turn 3, coast in 1")
  expect screen_after(1, "ff").contains("Turn 13, brake in 3")
}

test "the plan gives each maneuver's turn, and the track has a mark for every turn" {
  expect screen_after(1, "f ").lines()[1..3].map(line => line.trim()) == [
    "Plan burn 0  coast 4  flip 13  brake 16  dock 18",
    "━━━━━━━━━━━━━━━━━━━━▶   ·   ·   ·   ·   ·   ·   ·   ·   ·   ·   ·   ·   ◆",
  ]
}

test "the screen has the plan right on every turn of every flight" {
  number = each(every_flight)
  schedule = level_of(number).plan
  on_every_turn(number, (edit app, now) => {
    frame = frame_after(edit app, "")
    expect_countdown(frame, schedule, now)
    expect_plan_line(frame, schedule, now)
    expect_track(frame, schedule, now)
    expect frame.text().contains(sign_of(legs_by_turn(schedule)[now].maneuver))
  })
}
