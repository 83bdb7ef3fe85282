// The preview: its panel, looking ahead with Tab, and its marks in the hold.
import extra/tui { Frame }
import ../app { App }
import ../sprites
import ../test_helpers/frames { shows }
import ../test_helpers/pictures { Picture }
import ../test_helpers/sitting {
  frame_after, keys_from, launched, on_every_turn, part_way, press, screen_after,
}
import ../test_helpers/solutions { FlightNumber, every_flight, level_of }
import /test/wins { Win }

test "the preview shows weight times cells, and Tab goes around the maneuvers" {
  flip = screen_after(1, "")
  expect flip.contains("Preview: flip on turn 13") and flip.contains("crate A →3    5×3 = 15")
  expect flip.contains("eggs crushed on turn 16")

  brake = screen_after(1, "\t")
  expect brake.contains("eggs C  –     hit 5×3 = 15") and brake.contains("total 1→16: CRUSHED")
  expect screen_after(1, "\t\t") == flip
}

test "the panel's headings stand over their columns, and the longest working fits" {
  screen = screen_after(1, "llllkkkk")
  expect screen.lines()[5..7].map(line => copy line.cut_text("▌").1)
    == ["        falls weight×cells", "you     →1    1×1 + hit 5×2 = 11"]
}

test "the tallest panel fits on the screen" {
  screen = screen_after(8, "\t\t")
  expect screen.contains("Only if you get past turn 21") and not screen.contains("…")
  expect screen.contains("box E") and screen.contains("eggs crushed on turn 21")
}

test "when waiting would deliver, the panel gives the damage that it would dock with" {
  screen = screen_after(1, Win.best_1.keys.trim_suffix("fff"))
  expect shows(screen, turn: 10, score: (0, 9))
  expect screen.contains("▌delivered on turn 18\n") and screen.contains("▌with damage 35\n")
  expect not screen_after(1, "").contains("with damage")
}

test "the damage that the preview showed is the damage that's done" {
  expect screen_after(1, "fff").contains("eggs C  16: CRUSHED")
}

test "the damage so far gives each total once" {
  screen = screen_after(1, "lllllrfff")
  expect screen.lines()[0].contains("Turn 16,")
  expect screen.lines()[4..10].map(line => copy line.cut_text("▌").1) == [
    "Damage so far",
    "you     0, knocked out at 10",
    "crate A 30",
    "box B   0",
    "eggs C  16: CRUSHED",
    "",
  ]
}

test "on every turn, the preview is of the next maneuver, and Tab visits each later one" {
  number = each(every_flight)
  schedule = level_of(number).plan
  on_every_turn(number, (edit app, now) => {
    ahead = schedule.legs.filter(leg => leg.turn > now and leg.maneuver is not :coast)
    var screen = press(edit app, "")
    expect screen.contains("Damage so far") == ahead.is_empty()
    for leg in ahead {
      expect screen.contains("Preview: {leg.maneuver} on turn {leg.turn}\n")
      screen = press(edit app, "\t")
    }
  })
}

test "Tab looks past an accident, and says so" {
  brake = screen_after(2, "\t")
  expect brake.contains("Preview: brake on turn 25") and brake.contains("eggs crushed on turn 22")
  expect brake.contains("Only if you get past turn 22")

  flip = screen_after(2, "\t\t")
  expect flip.contains("Preview: flip on turn 22") and not flip.contains("Only if")
}

test "the preview of the maneuver that ends the flight has no proviso" {
  burn = screen_after(8, "\t")
  expect burn.contains("Preview: burn on turn 21") and burn.contains("eggs crushed on turn 21")
  expect not burn.contains("Only if")
}

test "a choice with Tab lasts through undo, but ends when Tab comes round to the next maneuver" {
  keys = "...kkhhllljlllsjff"
  expect screen_after(7, keys).contains("Turn 21,")

  (tabs, previewed) = each(("\t", "brake on turn 29"), ("\t\t", "burn on turn 21"))
  screen = screen_after(7, "{keys}{tabs}u")
  expect screen.contains("Turn 18,") and screen.contains("Preview: {previewed}")
}

test "a restart previews the first maneuver, wherever Tab had got to" {
  expect screen_after(8, "\t\t\tlr").contains("Preview: flip on turn 18")
}

test "the outlines are for the same maneuver as the panel" {
  (flip, brake) = (screen_after(8, ""), screen_after(8, "\t"))
  expect flip.contains("crate C →3    5×3 = 15") and flip.lines()[9].contains("╰15╯▌")
  expect brake.contains("crate C ↓4    5×4 = 20") and brake.lines()[17].contains("╰20╯▌")
  expect not flip.contains("╰20╯") and not brake.contains("╰15╯")
}

test "keys lead to marks in occupied cells and on the hatch, and to trails" {
  // Columns and rows count from 1.
  (number, keys, column, row, drawn) = each(
    (8, "\t", 8, 3, "╭A2╮ ▙C▄▟"),
    (8, "\t", 3, 3, " ↓    ▼▼ "),
    (6, "lkkhhkhsk", 1, 4, "╭B1╮ ╘B║╛"),
    (1, "llllkkkk", 10, 3, "A10╮ ╰()╯"),
    (1, "", 11, 7, "░░C╮ ░░1╯"),
    (1, "", 9, 3, " ↓    ►► "),
    (1, "\t", 11, 3, " ↓    ▼▼ "),
  )
  var app = launched(number)
  expect Picture.on_screen(frame_after(edit app, keys)).cell(column - 1, row - 1).join(" ") == drawn
}

// Reads each thing's damage from the panel, and looks for it in the hold.
fn expect_panel_is_marked(app: App, frame: Frame) {
  forecast = app.place().forecast() else return
  (text, picture) = (frame.text(), Picture.on_screen(frame))
  rows = text.lines()[4..19].filter_map(line => line.cut_text("▌").1)
  for index, body in forecast.hold.bodies {
    tag = sprites.tag(index)
    name = if index == 0 { "you " } else { "{body.kind} {tag} " }
    row = rows.first_where(each => each.starts_with(name)) else panic("the panel has no {name}")
    if row.cut_text(" = ").1 is some(damage) {
      drawn = picture.cell(body.cell.x, body.cell.y)
      mark = if app.place().flight().hold.index_at(body.cell) is none {
        drawn.join("")
      } else {
        drawn[0]
      }

      expect mark.char_list().filter(char => char is '0'..='9' | '@'..='Z')
        == "{tag}{damage}".char_list()
    }
  }

  // Everything can still be seen where it is now.
  for index, body in app.place().flight().hold.bodies {
    drawn = picture.cell(body.cell.x, body.cell.y)
    expect if index == 0 {
      drawn.join("").contains("()")
    } else {
      drawn[1].char_list()[1] == sprites.tag(index)
    }

    expect drawn[1].contains("║") == body.is_strapped
  }
}

test "whatever the panel says is marked in the hold, and nothing is cut off, after any keys" (
  number: FlightNumber,
  turns: u8,
  choices: List<u8>,
) {
  var app = part_way(number, turns)
  for key in keys_from(choices, "hjklHJKLs.fu\t\t\t") {
    frame = frame_after(edit app, key)
    expect_panel_is_marked(app, frame)
    expect not frame.text().contains("…")
  }
}
