// A Session runs the view with no terminal.
import ./levels
import ./solutions

fn render(edit session: ui.Session, edit app: App) -> Text {
  session.render((edit provider) => with ui.View = edit provider { show(edit app) }).text()
}

// Types the keys, and returns the text on the screen once everything has landed.
fn press(edit app: App, keys: Str) -> Text {
  var session = ui.Session.new((80, 24))
  _ = render(edit session, edit app)
  session.send_keys(keys, uses_alt: false)
  loop {
    screen = render(edit session, edit app)
    if not app.animation.is_running() { return screen }
    session.advance(animation.frame_time)
  }
}

fn launched(level: Size) -> App {
  var app = App.new()
  app.launch(level)
  app
}

fn screen_after(level: Size, keys: Str) -> Text {
  var app = launched(level)
  press(edit app, keys)
}

test "every flight can be won from the keyboard, one after another" {
  var app = launched(0)
  for index, script in solutions.by_level {
    expect app.level_index == index
    for symbol in script.chars {
      expect not press(edit app, "\t").contains("…")
      match solutions.action_of(symbol) {
        :wait => _ = press(edit app, " ")
        :walk(direction) => _ = press(edit app, arrow_key(direction))
        :strap(direction) => if press(edit app, "s").contains("Which cargo?") {
          _ = press(edit app, arrow_key(direction))
        }
      }
    }

    expect press(edit app, "fffffff").contains("Delivered")
    _ = press(edit app, "\r")
  }
}

table arrow_key(direction: Direction) -> Str {
  :up    => "\x1b[A"
  :down  => "\x1b[B"
  :right => "\x1b[C"
  :left  => "\x1b[D"
}

test "the whole plan, the briefing and the hint fit on the screen" {
  index = each(0..levels.all.size)
  screen = screen_after(index, each("", "i"))
  for leg in levels.all[index].plan.legs { expect screen.contains(" {leg.maneuver} {leg.turn} ") }
  expect not screen.contains("…")
}

test "the heading counts down to the next maneuver" {
  expect screen_after(0, "   ").contains("Turn 3, coast in 1")
  expect screen_after(0, "ff").contains("Turn 13, brake in 3")
}

test "a refusal is explained, and takes no turn" {
  screen = screen_after(0, "k")
  expect screen.contains("You need a ladder") and screen.contains("Turn 0,")
}

test "with cargo on two sides, s asks which, and Esc takes the question back" {
  between = "llkkkhlll"
  expect screen_after(4, "{between}s").contains("Which cargo?")
  expect screen_after(4, "{between}sl").contains("Spare straps 0/1")
  expect screen_after(4, "{between}s\x1bl").contains("Spare straps 1/1")
}

test "a lost flight stops, and can be undone" {
  lost = screen_after(0, "fff hsf")
  expect lost.contains("The eggs are crushed") and lost.contains("Turn 16,")
  expect screen_after(0, "fff hsfu") == screen_after(0, "ff")
}

test "a restart can be undone" {
  expect screen_after(0, "llr") == screen_after(0, "")
  expect screen_after(0, "llru") == screen_after(0, "ll")
}

test "any keys can be pressed on a screen of any size" (
  level: u8,
  columns: u8,
  rows: u8,
  choices: List<u8>,
) {
  var app = launched(level % levels.all.size), session = ui.Session.new((80, 24))
  _ = render(edit session, edit app)
  for choice in choices {
    events = session.active_events().filter(event => event is not :key(:char('q'), _))
    session.send_event(events[choice % events.size])
    _ = render(edit session, edit app)
  }

  session.resize((Int(columns), Int(rows)))
  _ = render(edit session, edit app)
}

test "a small terminal asks for more room, and no turn is played blind" {
  var app = launched(0), session = ui.Session.new(each((79, 24), (80, 23)))
  session.send_keys("l")
  expect render(edit session, edit app).contains("80 by 24") and app.flight.turn == 0
}

test "the preview shows weight times cells, and Tab goes around the maneuvers" {
  flip = screen_after(0, "")
  expect flip.contains("Preview: flip on turn 13") and flip.contains("crate A  →3  5×3 = 15")
  expect flip.contains("eggs crushed on turn 16")

  brake = screen_after(0, "\t")
  expect brake.contains("eggs C   –   hit 5×3 = 15") and brake.contains("total 1→16: CRUSHED")
  expect screen_after(0, "\t\t") == flip
}

test "the damage that the preview showed is the damage that's done" {
  expect screen_after(0, "fff").contains("total 16: CRUSHED")
}

test "a step that would do harm has a warning" {
  expect screen_after(1, "hkkkkl").contains("Going → does 4 damage to eggs B!")
}

test "the game opens on the menu, where a flight is chosen by arrows or its number" {
  var app = App.new()
  expect press(edit app, "").contains("8. The Long Way Home")
  expect press(edit app, each("8", "k\r")).contains("Turn 0") and app.level_index == 7
}

test "a look at the menu or the rules leaves the flight as it was" {
  expect screen_after(1, "hk{each("m\r", "mj\x1b", "?kf?", "?\x1b")}") == screen_after(1, "hk")
}

test "the menu and the rules fit on the screen" {
  expect screen_after(0, "?").contains("Esc back")
  expect not screen_after(0, each("m", "?")).contains("…")
}

test "the crate is seen to fall, and the eggs are whole until it lands" {
  var app = launched(0), session = ui.Session.new((80, 24)), rows = List<Size>()
  session.send_keys("fff")
  var screen = render(edit session, edit app)
  while app.animation.is_running() {
    expect screen.contains("%000") and not screen.contains("crushed")
    rows.push_unique(
      screen.lines().find_where(line => line.contains("▙A▄▟")) else panic("no crate")
    )
    session.advance(animation.frame_time)
    screen = render(edit session, edit app)
  }

  expect rows == [9, 10, 11, 12, 13, 14] and screen.contains("~*~*")
}
