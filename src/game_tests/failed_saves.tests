// Playing on while saves fail, and being told of it on the screen and on quitting.
import io
import extra/term_ui as ui
import server/scenarios { becomes_true, read_file, set_disk_fault, wait, write_file }
import ../app { App }
import ../test_helpers/frames { menu_row, not_saved, shows, starred_row_1, turn_in_menu }
import ../test_helpers/machine {
  Game, hold_lock, logbook_path, new_game, on_machine, saved_logbook, set_denied,
}
import ../test_helpers/sitting { draw, keys_from, launched, on_every_turn, part_way, press, render }
import ../test_helpers/solutions { FlightNumber, every_flight, level_of }
import /test/wins { two_records, winning }

test "with nowhere to save, I can still play, and the verdict and the menu say so" with scenarios {
  on_machine(settings: [each("XDG_STATE_HOME=/plain", "OTHER=")], () => {
    write_file("/plain", "text")
    game = new_game()
    expect game.screen().contains(not_saved)

    won = game.press(winning(:best_1))
    expect won.contains("It set both records.") and won.contains(not_saved)

    menu = game.press("m")
    expect menu_row(menu, 1) == starred_row_1 and menu.contains(not_saved)
    game.quit_after("")
    expect read_file("/plain") == "text"
  })
}

test "once there's room on the disk, everything is saved and the notice goes" with scenarios {
  on_machine(() => {
    game = new_game()
    set_disk_fault(:full)
    expect game.press(winning(:best_1)).contains("isn't being saved")
    set_disk_fault(:ok)
    expect not game.press("").contains("isn't being saved")
    game.process.signal(:kill)
    expect menu_row(new_game().screen(), 1) == starred_row_1
  })
}

test "a logbook that can't be read isn't written over" with scenarios {
  on_machine(() => {
    new_game().quit_after(winning(:best_1))
    set_denied([logbook_path])
    game = new_game()
    expect game.press(winning(:gentle_2)).contains("isn't being saved")

    set_denied([])
    expect game.press("m").contains(" 3 of 16 stars")
  })
}

test "a game that's stuck with the lock doesn't stop this one" with scenarios {
  on_machine(() => {
    new_game().quit_after(winning(:best_1))
    _lock = hold_lock()
    game = new_game()
    expect game.screen().contains("isn't being saved") and game.screen().contains(" 2 of 16 stars")
    game.type_text("2hk")
    expect becomes_true(100ms, () => shows(game.screen(), turn: 2, score: (0, 2)))
  })
}

const last_words = "shipflip: the logbook couldn't be saved"

// Returns the text that's on the terminal once the game has left it.
fn left_behind(game: Game) -> Text { game.screen().trim() }

test "a flight says that it isn't being saved, and so does quitting" with scenarios {
  on_machine(() => {
    game = new_game()
    _lock = hold_lock()
    game.type_text("3llK")
    expect becomes_true(5s, () => game.screen().contains(not_saved))
    expect game.screen().contains("Running ← does 3 damage to you.")

    (key, status) = each(("q", 0), ("\x03", 130))
    game.type_text(key)
    expect game.process.wait_for_exit(5s) == status and left_behind(game) == last_words
  })
}

test "once the lock is released, the notice goes and quitting says nothing" with scenarios {
  on_machine(() => {
    game = new_game()
    lock = hold_lock()
    game.type_text("3llK")
    expect becomes_true(5s, () => game.screen().contains(not_saved))

    _ = take lock
    expect becomes_true(1s, () => not game.screen().contains(not_saved))
    game.quit_after("")
    expect left_behind(game) == "" and turn_in_menu(new_game().screen(), 3) == 4
  })
}

test "however and whenever I quit, I'm told just if my place wasn't saved" with scenarios {
  on_machine(() => {
    game = new_game()
    obstacle = each("none", "lock", "full disk", "no access")
    _lock: io.Lock? = if obstacle == "lock" { hold_lock() } else { none }
    if obstacle == "full disk" { set_disk_fault(:full) }
    if obstacle == "no access" { set_denied([logbook_path]) }

    // That's before the first try at saving, while it waits for the lock, and after it.
    game.type_text("5L")
    wait(each(10ms, 1s, 3s))
    (way, status) = each(("q", 0), ("\x03", 130), ("term", 143), ("hup", 129), ("int", 130))
    match way {
      "term" => game.process.signal(:term)
      "hup" => game.process.signal(:hup)
      "int" => game.process.signal(:int)
      key => game.type_text(key)
    }

    expect game.process.wait_for_exit(5s) == status
    is_saved = saved_logbook().contains(`"place"`)
    expect is_saved == (obstacle == "none")
    expect left_behind(game) == if is_saved { "" } else { last_words }
  })
}

fn without_blank_lines(screen: Str) -> List<Text> {
  screen.lines().filter(line => not line.is_blank()).map(line => copy line.trim_end())
}

// Nothing is given time to land, so this also sees falls.
fn expect_notice_hides_nothing(app: App, size: (Int, Int) = (80, 24)) {
  var saved = copy app, failing = copy app
  failing.note_failed_save()
  var session = ui.Session.new(size)
  (usual, noticed) = (render(edit session, edit saved), render(edit session, edit failing))
  expect not usual.contains(not_saved) and noticed.count(not_saved) == 1
  expect without_blank_lines(noticed.replace(not_saved, "")) == without_blank_lines(usual)
}

test "after any keys, the screen tells of a failed save, and hides nothing to do so" (
  number: FlightNumber,
  turns: u8,
  choices: List<u8>,
) {
  set_time_limit(120s)
  var app = part_way(number, turns)
  for key in keys_from(choices, "hjklHJKLs.ffu\t\tirm?d \x1b") {
    var session = ui.Session.new((80, 24))
    session.send_keys(key, uses_alt: false)
    _ = draw(edit session, edit app)
    expect_notice_hides_nothing(app)
  }
}

test "the notice of a failed save hides nothing in any preview, on any turn of any flight" {
  number = each(every_flight)
  schedule = level_of(number).plan
  on_every_turn(number, (edit app, _) => {
    expect_notice_hides_nothing(app)
    for _ in schedule.legs.filter(leg => leg.maneuver is not :coast) {
      _ = press(edit app, "\t")
      expect_notice_hides_nothing(app)
    }
  })
}

test "the rules, the menu and a replay tell of a failed save, on a terminal of any size" {
  var app = launched(2)
  _ = press(edit app, each("?", "? ", "md", "{two_records}mv"))
  expect_notice_hides_nothing(app, size: each((80, 24), (120, 40), (60, 20)))
}
