// A Session runs the view with no terminal.
import ./test_helpers/sitting { draw, keys_from, launched, on_every_turn, part_way, press, render }
import ./test_helpers/solutions { FlightNumber, every_flight, level_of }
import /test/wins { two_records }

fn without_blank_lines(screen: Str) -> List<Text> {
  screen.lines().filter(line => not line.is_blank()).map(line => copy line.trim_end())
}

// Nothing is given time to land, so this also sees falls.
fn expect_notice_hides_nothing(app: App, size: (Int, Int) = (80, 24)) {
  var saved = copy app, failing = copy app
  failing.note_failed_save()
  var session = ui.Session.new(size)
  (usual, noticed) = (render(edit session, edit saved), render(edit session, edit failing))
  expect not usual.contains(pages.not_saved) and noticed.count(pages.not_saved) == 1
  expect without_blank_lines(noticed.replace(pages.not_saved, "")) == without_blank_lines(usual)
}

test "after any keys, the screen tells of a failed save, and hides nothing to do so" (
  number: FlightNumber,
  turns: u8,
  choices: List<u8>,
) {
  set_time_limit(120s)
  var app = part_way(number, turns)
  for key in keys_from(choices, "hjklHJKLs.ffu\t\tirm?d \x1b") {
    var session = ui.Session.new((80, 24))
    session.send_keys(key, uses_alt: false)
    _ = draw(edit session, edit app)
    expect_notice_hides_nothing(app)
  }
}

test "the notice of a failed save hides nothing in any preview, on any turn of any flight" {
  number = each(every_flight)
  schedule = level_of(number).plan
  on_every_turn(number, (edit app, _) => {
    expect_notice_hides_nothing(app)
    for _ in schedule.legs.filter(leg => leg.maneuver is not :coast) {
      _ = press(edit app, "\t")
      expect_notice_hides_nothing(app)
    }
  })
}

test "the rules, the menu and a replay tell of a failed save, on a terminal of any size" {
  var app = launched(2)
  _ = press(edit app, each("?", "? ", "md", "{two_records}mv"))
  expect_notice_hides_nothing(app, size: each((80, 24), (120, 40), (60, 20)))
}
