// The animation of a fall.
import extra/term_ui as ui
import extra/tui { Frame }
import ../animation
import ../app { App }
import ../grid { Direction }
import ../hold
import ../sprites
import ../test_helpers/frames { shows }
import ../test_helpers/pictures { Picture }
import ../test_helpers/plan_checks {
  expect_countdown, expect_plan_line, expect_track, legs_by_turn, sign_of,
}
import ../test_helpers/sitting { draw, launched, play, press, render }
import ../test_helpers/solutions { every_flight, solution }

test "the crate is seen to fall, and the eggs are whole until it lands" {
  var app = launched(1), session = ui.Session.new((80, 24)), rows = List<Size>()
  session.send_keys("fff")
  var screen = render(edit session, edit app)
  while app.place().animation.is_running() {
    expect screen.contains("%000") and not screen.contains("crushed")
    rows.push_unique(
      screen.lines().find_where(line => line.contains("▙A▄▟")) else panic("no crate")
    )
    session.advance(animation.frame_time)
    screen = render(edit session, edit app)
  }

  expect rows == [9, 10, 11, 12, 13, 14] and screen.contains("~*~*")
}

test "the score is held back while things fall" {
  var app = launched(1), session = ui.Session.new((80, 24))
  session.send_keys("ff")
  expect not render(edit session, edit app).contains("Score")
  expect shows(press(edit app, ""), turn: 13, score: (16, 0))
}

test "a fall on the last turn of a burn is seen before the engine stops" {
  var app = launched(2), session = ui.Session.new((80, 24))
  session.send_keys("hkkkk......h")
  screen = render(edit session, edit app)
  expect app.place().animation.is_running()
  expect screen.contains("Turn 11, coast in 1") and screen.contains(sign_of(:burn))
  expect press(edit app, "").contains("Turn 12, flip in 10")
}

fn turn_in(frame: Frame) -> Size {
  text = frame.text()
  (_, some(rest)) = text.cut_text("Turn ") else panic("the heading has no turn")
  rest.cut(',').0.to_int() else panic("the turn isn't a number")
}

// Watches the replay. Whatever moves has to go the way that the turn on the screen pulls it.
fn expect_falls_follow_the_screen(take app: App) {
  (schedule, bodies) = (copy app.place().flight().plan, copy app.place().flight().hold.bodies)
  var session = ui.Session.new((80, 24))
  while app.place().animation.is_running() {
    frame = draw(edit session, edit app)
    now = turn_in(frame)
    maneuver = legs_by_turn(schedule)[now].maneuver
    expect_countdown(frame, schedule, now)
    expect_plan_line(frame, schedule, now)
    expect_track(frame, schedule, now)
    expect frame.text().contains(sign_of(maneuver))

    positions = List.filled_by(bodies.size, index => app.place().animation.position(index, 4, 2))
    app.fly(current => current.animation.advance())
    if not app.place().animation.is_running() { break }

    for index, (x, y) in positions {
      (next_x, next_y) = app.place().animation.position(index, 4, 2)
      step = ((next_x - x).sign(), (next_y - y).sign())
      if step == (0, 0) { continue }

      way = maneuver.pull.at(grid.Cell { x: x / 4, y: y / 2 })
      expect way.map(pulled => (pulled.dx, pulled.dy)) == step

      // The deckhand falls feet first.
      drawn = Picture.on_screen(frame).sprite_at(x, y)
      if index == 0 {
        expect drawn == sprites.of_body(hold.Body { ..bodies[0], damage: 0 }, 0, way)[..]
      } else {
        expect drawn[1].char_list()[1] == sprites.tag(index)
      }
    }
  }
}

// Waits until the turn before the next maneuver.
fn on_the_eve(take app: App) -> App {
  next =
    app.place().flight().plan.legs_after(app.place().flight().turn).first()?.turn else return app
  for _ in app.place().flight().turn + 1..next { play(edit app, ".") }
  app
}

test "every fall is seen under the pull that caused it, whatever key is pressed" {
  number = each(every_flight)
  var app = launched(number)
  for symbol in solution(number).chars {
    for start in [app, on_the_eve(app)] {
      for key in "<>^vLRUD.".chars {
        var trial = copy start
        trial.fly(current => current.animation = animation.Animation.still())
        play(edit trial, "{key}")
        expect_falls_follow_the_screen(trial)
      }
    }

    play(edit app, "{symbol}")
  }
}

test "the fall that stops a run is replayed as its last step's would be" {
  (number, before, direction, steps) = each(
    (5, "llkkkll", Direction.left, "h"),
    (5, "llkkkhlllh", :right, "lll"),
    (3, "llK", :up, "kk"),
  )
  var ran = launched(number), walked = launched(number), session = ui.Session.new((80, 24))
  _ = press(edit ran, before)
  ran.fly(current => current.run(direction))
  session.send_keys("{before}{steps}")
  _ = draw(edit session, edit walked)
  expect ran.place().animation.is_running() and ran.place().animation == walked.place().animation
  expect_falls_follow_the_screen(ran)
}
