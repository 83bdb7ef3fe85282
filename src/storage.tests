// These tests run whole games on a simulated machine.
import server/scenarios { becomes_true, read_file, remove_file, set_disk_fault, wait, write_file }
import ./test_helpers/frames {
  has_win_and_run, menu_row, not_saved, shows, starred_row_1, turn_in_menu,
}
import ./test_helpers/machine {
  Game, hold_lock, logbook_path, new_game, on_machine, on_machine_with_drive, plug_in_drive,
  saved_logbook, set_denied, unplug_drive,
}
import /test/wins { win_and_run, winning }

test "a damaged logbook is set aside, and the menu says so once" with scenarios {
  on_machine(() => {
    new_game().quit_after(winning(:best_1))
    write_file(logbook_path, "junk")

    game = new_game()
    expect game.screen().contains("The logbook was damaged.") and game.screen().contains(" 0 of 16")
    game.quit_after(winning(:best_1))

    menu = new_game().screen()
    expect menu_row(menu, 1) == starred_row_1 and not menu.contains("logbook")
    expect read_file("/state/shipflip/damaged-1") == "junk"
  })
}

test "what's sound is kept, and new damage doesn't replace what was set aside" with scenarios {
  on_machine(() => {
    new_game().quit_after("2hkm{winning(:best_1)}")
    damaged = saved_logbook().replace(`"up"}],`, `"down"}],`)
    write_file(logbook_path, damaged)
    write_file("/state/shipflip/damaged-1", "junk")

    menu = new_game().screen()
    expect menu.contains("The logbook was damaged.")
    expect menu_row(menu, 1) == starred_row_1 and not menu.contains("under way")
    expect read_file("/state/shipflip/damaged-1") == "junk"
    expect read_file("/state/shipflip/damaged-2") == damaged
  })
}

test "a running game restores a logbook that's damaged or removed" with scenarios {
  on_machine(() => {
    game = new_game()
    _ = game.press(winning(:best_1))
    is_removed = each(true, false)
    if is_removed { remove_file(logbook_path) } else { write_file(logbook_path, "junk") }
    _ = game.press("\rh")
    expect game.press("m").contains("The logbook was damaged.") == not is_removed
    game.quit_after("")
    expect new_game().press("1").contains("It set both records.")
  })
}

test "with nowhere to save, I can still play, and the verdict and the menu say so" with scenarios {
  on_machine(settings: [each("XDG_STATE_HOME=/plain", "OTHER=")], () => {
    write_file("/plain", "text")
    game = new_game()
    expect game.screen().contains("The logbook isn't being saved.")

    won = game.press(winning(:best_1))
    expect won.contains("It set both records.") and won.contains("The logbook isn't being saved.")

    menu = game.press("m")
    expect menu_row(menu, 1) == starred_row_1 and menu.contains("The logbook isn't being saved.")
    game.quit_after("")
    expect read_file("/plain") == "text"
  })
}

test "once there's room on the disk, everything is saved and the notice goes" with scenarios {
  on_machine(() => {
    game = new_game()
    set_disk_fault(:full)
    expect game.press(winning(:best_1)).contains("isn't being saved")
    set_disk_fault(:ok)
    expect not game.press("").contains("isn't being saved")
    game.process.signal(:kill)
    expect menu_row(new_game().screen(), 1) == starred_row_1
  })
}

test "damage that can't be set aside is left alone, and all the notices fit" with scenarios {
  on_machine(() => {
    new_game().quit_after(winning(:best_1))
    damaged = "junk\n{saved_logbook()}"
    write_file(logbook_path, damaged)
    set_denied(["/state/shipflip/damaged-1"])

    game = new_game()
    menu = game.press("jd")
    expect menu.contains("was damaged") and menu.contains("isn't being saved")
    expect menu.contains("no damage record") and menu.contains("q quit") and not menu.contains("…")
    expect menu.contains(" 2 of 16 stars")
    game.quit_after(winning(:gentle_2))
    expect saved_logbook() == damaged
  })
}

test "a logbook that can't be read isn't written over" with scenarios {
  on_machine(() => {
    new_game().quit_after(winning(:best_1))
    set_denied([logbook_path])
    game = new_game()
    expect game.press(winning(:gentle_2)).contains("isn't being saved")

    set_denied([])
    expect game.press("m").contains(" 3 of 16 stars")
  })
}

test "a game that's stuck with the lock doesn't stop this one" with scenarios {
  on_machine(() => {
    new_game().quit_after(winning(:best_1))
    _lock = hold_lock()
    game = new_game()
    expect game.screen().contains("isn't being saved") and game.screen().contains(" 2 of 16 stars")
    game.type_text("2hk")
    expect becomes_true(100ms, () => shows(game.screen(), turn: 2, score: (0, 2)))
  })
}

test "a logbook with CR LF line ends isn't damaged" with scenarios {
  on_machine(() => {
    new_game().quit_after(win_and_run)
    write_file(logbook_path, saved_logbook().replace("\n", "\r\n"))

    menu = new_game().screen()
    expect has_win_and_run(menu) and not menu.contains("logbook")
    expect read_file("/state/shipflip/damaged-1") is none
  })
}

test "a bad line end is damage, but costs no entry" with scenarios {
  on_machine(() => {
    new_game().quit_after(win_and_run)
    sound = saved_logbook()
    (first, some(rest)) = sound.cut('\n') else panic("it has no line end")
    damaged = each("{first} {rest}", "{first}{rest}", sound.replace("\n", " "))
    write_file(logbook_path, damaged)

    game = new_game()
    expect has_win_and_run(game.screen()) and game.screen().contains("The logbook was damaged.")
    expect read_file("/state/shipflip/damaged-1") == damaged
    game.quit_after("")

    menu = new_game().screen()
    expect has_win_and_run(menu) and not menu.contains("logbook")
  })
}

test "a logbook that turns up late brings its places, but for a flight that I've played"
    with scenarios {
  on_machine_with_drive(() => {
    new_game().quit_after("3llm5L")
    unplug_drive()
    game = new_game()
    expect shows(game.press("3.m5"), turn: 0, score: (0, 0))

    plug_in_drive()
    expect becomes_true(1s, () => shows(game.screen(), turn: 7, score: (0, 7)))
    expect shows(game.press("."), turn: 8, score: (0, 7))

    this_sitting = game.press("m")
    game.quit_after("")
    for menu in [this_sitting, new_game().screen()] {
      expect menu_row(menu, 3).ends_with("turn 1") and menu_row(menu, 5).ends_with("turn 8")
    }
  })
}

// What I do in a flight before the logbook is read, and the turn that it leaves, if it's play.
table Visit       | keys: Str | turn: Int? {
  look            | "\ti"     | none
  refused_step    | "j"       | none
  nothing_to_undo | "ur"      | none
  one_turn        | "."       | 1
  undone          | ".u"      | 0
  restarted       | "..r"     | 0
}

fn turns_in_menu(menu: Str) -> List<Int> { [1, 2, 3].map(number => turn_in_menu(menu, number)) }

test "however late the logbook is, each flight has my last play in it, and no other game's" (
  visits: [Visit?; 3],
  is_unplugged: Bool,
) with scenarios {
  on_machine_with_drive(() => {
    new_game().quit_after("1..m2...")
    if is_unplugged { unplug_drive() } else { set_denied(["/drive/logbook", logbook_path]) }

    game = new_game()
    var turns: List<Int> = [2, 3, 0]
    for index, visit in visits {
      if visit is some(made) {
        game.type_text("{index + 1}{made.keys}m")
        turns[index] = made.turn else turns[index]
      }
    }

    _ = game.press("")
    if is_unplugged { plug_in_drive() } else { set_denied([]) }
    expect turns_in_menu(game.press("")) == turns

    other = new_game()
    expect turns_in_menu(other.screen()) == turns
    other.quit_after("1.m2.m3.")
    expect turns_in_menu(game.press("4.m")) == turns
  })
}

test "a late logbook leaves me on the same screen and flight" with scenarios {
  on_machine_with_drive(() => {
    new_game().quit_after("2.m5L")
    unplug_drive()
    game = new_game()
    (keys, heading, way_back) = each(
      ("j", "▶ 2. One Strap Short", "\r"),
      ("2", "2. One Strap Short  ", ""),
      ("2?", "Page 1 of 2", "?"),
    )
    _ = game.press(keys)
    plug_in_drive()
    expect game.press("").contains(heading)

    flight = game.press(way_back)
    expect flight.contains("2. One Strap Short") and shows(flight, turn: 1, score: (0, 0))
  })
}

test "a logbook that was in reach at the start brings no places later, even if it was locked"
    with scenarios {
  on_machine(() => {
    new_game().quit_after("2.")
    elsewhere = saved_logbook()
    if each(true, false) { remove_file(logbook_path) } else { new_game().quit_after("2r") }

    lock = hold_lock()
    game = new_game()
    write_file(logbook_path, elsewhere)
    _ = take lock
    expect turns_in_menu(game.press("")) == [0, 0, 0]
  })
}

test "a late logbook is taken up when it's read, even if it can't be written" with scenarios {
  on_machine_with_drive(() => {
    new_game().quit_after(win_and_run)
    if each(true, false) {
      write_file("/drive/logbook", "junk\n{read_file("/drive/logbook") else ""}")
    }

    unplug_drive()
    game = new_game()
    _ = game.press("j")
    plug_in_drive()
    set_disk_fault(:full)

    menu = game.press("")
    expect has_win_and_run(menu) and menu.contains("isn't being saved")
  })
}

const last_words = "shipflip: the logbook couldn't be saved"

// Returns the text that's on the terminal once the game has left it.
fn left_behind(game: Game) -> Text { game.screen().trim() }

test "a flight says that it isn't being saved, and so does quitting" with scenarios {
  on_machine(() => {
    game = new_game()
    _lock = hold_lock()
    game.type_text("3llK")
    expect becomes_true(5s, () => game.screen().contains(not_saved))
    expect game.screen().contains("Running ← does 3 damage to you.")

    (key, status) = each(("q", 0), ("\x03", 130))
    game.type_text(key)
    expect game.process.wait_for_exit(5s) == status and left_behind(game) == last_words
  })
}

test "once the lock is released, the notice goes and quitting says nothing" with scenarios {
  on_machine(() => {
    game = new_game()
    lock = hold_lock()
    game.type_text("3llK")
    expect becomes_true(5s, () => game.screen().contains(not_saved))

    _ = take lock
    expect becomes_true(1s, () => not game.screen().contains(not_saved))
    game.quit_after("")
    expect left_behind(game) == "" and turn_in_menu(new_game().screen(), 3) == 4
  })
}

test "however and whenever I quit, I'm told just if my place wasn't saved" with scenarios {
  on_machine(() => {
    game = new_game()
    obstacle = each("none", "lock", "full disk", "no access")
    _lock: io.Lock? = if obstacle == "lock" { hold_lock() } else { none }
    if obstacle == "full disk" { set_disk_fault(:full) }
    if obstacle == "no access" { set_denied([logbook_path]) }

    // That's before the first try at saving, while it waits for the lock, and after it.
    game.type_text("5L")
    wait(each(10ms, 1s, 3s))
    (way, status) = each(("q", 0), ("\x03", 130), ("term", 143), ("hup", 129), ("int", 130))
    match way {
      "term" => game.process.signal(:term)
      "hup" => game.process.signal(:hup)
      "int" => game.process.signal(:int)
      key => game.type_text(key)
    }

    expect game.process.wait_for_exit(5s) == status
    is_saved = saved_logbook().contains(`"place"`)
    expect is_saved == (obstacle == "none")
    expect left_behind(game) == if is_saved { "" } else { last_words }
  })
}
