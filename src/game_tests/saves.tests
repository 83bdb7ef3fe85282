// Where the logbook is kept, and when places and records reach it.
import server/scenarios { becomes_true, main_host, read_file, wait, write_file }
import ../test_helpers/frames { menu_row, shows, starred_row_1, starred_row_2, turn_in_menu }
import ../test_helpers/machine { logbook_path, new_game, on_machine, saved_logbook, start_game }
import /test/wins { Win, winning }

test "the logbook is under XDG_STATE_HOME, or else the home folder, and that's all that is written"
    with scenarios {
  (setting, path) = each(
    ("XDG_STATE_HOME=/state", logbook_path),
    ("XDG_STATE_HOME=", "/home/ann/.local/state/shipflip/logbook"),
    ("OTHER=", "/home/ann/.local/state/shipflip/logbook"),
  )
  on_machine(settings: [setting, "HOME=/home/ann"], () => {
    new_game().quit_after(winning(:best_1))
    expect main_host().edit_disk(disk => disk.files.keys()) == [path]
  })
}

// Players have logbooks like this one, so it has to go on loading just as it's written here.
const saved_lines = [
  `2d1f5b62 {"place":{"level_index":0,"actions":[{"walk":"right"},"wait"],"records_set":[],"at":"2027-01-08T00:00:00Z"}}`,
  `6340fda8 {"end":1}`,
]

test "a logbook in the format of January 2027 loads, and isn't damaged" with scenarios {
  on_machine(() => {
    write_file(logbook_path, "{saved_lines.join("\n")}\n")
    game = new_game()
    menu = game.press("")
    expect turn_in_menu(menu, 1) == 2 and not menu.contains("logbook")
    expect main_host().edit_disk(disk => disk.files.keys()) == [logbook_path]
    expect shows(game.press("1"), turn: 2, score: (0, 1))
  })
}

test "each flight keeps its place, however the game ends" with scenarios {
  on_machine(() => {
    first = new_game()
    first.type_text("2hkkkksm1llllf")
    wait(10ms)
    match each("q", "\x03", "hang up", "kill") {
      "hang up" => first.process.signal(:hup)
      "kill" => {
        wait(990ms)
        first.process.signal(:kill)
      }
      key => first.type_text(key)
    }

    expect first.process.wait_for_exit(1s) is not none

    game = new_game()
    menu = game.press("")
    expect menu_row(menu, 1) == "▶ 1. First Flip – (par 35) – (par 9) under way, turn 13"
    expect menu_row(menu, 2).ends_with("under way, turn 6")
    expect shows(game.press("1"), turn: 13, score: (15, 4))
    expect shows(game.press("u"), turn: 12, score: (0, 4))

    strapped = game.press("m2")
    expect shows(strapped, turn: 6, score: (0, 6))
    expect strapped.contains("╘B║╛") and strapped.contains("Spare straps 0/1")
    expect game.press("jjj...hhhhhhjllfff").contains("Damage 35 (par 35), moves 18 (par 16).")
  })
}

test "my place is saved before Ctrl-Z suspends the game" with scenarios {
  on_machine(() => {
    game = new_game()
    game.type_text("5L\x1a")
    wait(100ms)
    game.process.signal(:kill)
    expect turn_in_menu(new_game().screen(), 5) == 7
  })
}

test "a game comes back to the screen that it left" with scenarios {
  on_machine(() => {
    (number, keys) = each((1, Win.best_1.keys), (1, "fff"), (6, "lkkhsf"), (2, "hkr"))
    first = new_game()
    left = first.press("{number}{keys}")
    first.quit_after("")
    expect new_game().press(each("\r", "\x1b")) == left
  })
}

test "a record is saved by the time its verdict shows" with scenarios {
  on_machine(() => {
    first = new_game()
    first.type_text(winning(:best_1))
    while not first.process.terminal_output().contains("Delivered") { wait(1ms) }
    first.process.signal(:kill)
    expect menu_row(new_game().screen(), 1) == "▶ 1. First Flip 35 (par 35) ★ 9 (par 9) ★"
  })
}

test "a signal in the middle of a save loses nothing" with scenarios {
  on_machine(() => {
    game = new_game()
    _ = game.press(winning(:best_1).trim_suffix("f"))
    game.type_text("f")
    wait(2ms * each(2..12))
    game.process.signal(:term)
    expect game.process.wait_for_exit(5s) is not none
    expect menu_row(new_game().screen(), 1) == starred_row_1
  })
}

test "whatever fails, a saved record gives way only to a better one" with scenarios {
  on_machine(() => {
    new_game().quit_after(winning(:gentle_2))
    is_damaged = each(false, true)
    if is_damaged { write_file(logbook_path, "junk\n{saved_logbook()}") }

    // The first is worse by both measures, and the second has fewer moves.
    simulate(() => {
      games = [Win.slow_2, :quick_2].map(win => {
        game = start_game()
        game.type_text("2r{win.keys}q")
        game
      })

      for game in games { _ = game.process.wait_for_exit(1m) }
    })

    menu = new_game().screen()
    expect menu_row(menu, 2).starts_with(starred_row_2)
      or menu_row(menu, 2).starts_with("▶ 2. One Strap Short 35 (par 35) ★ 18 (par 16)")
    if is_damaged {
      expect read_file("/state/shipflip/damaged-1")?.starts_with("junk\n") == true
    } else {
      expect not menu.contains("damaged")
    }
  })
}

test "whatever fails, a record whose verdict didn't warn me is kept" with scenarios {
  on_machine(() => {
    game = new_game()
    _ = game.press(winning(:best_1).trim_suffix("f"))
    simulate(() => {
      game.type_text("f")
      _ = becomes_true(1m, () => game.process.terminal_output().contains("Delivered"))
      game.process.signal(:kill)
    })

    shown = game.process.terminal_output()
    if shown.contains("Delivered") and not shown.contains("isn't being saved") {
      expect menu_row(new_game().screen(), 1) == starred_row_1
    }
  })
}
