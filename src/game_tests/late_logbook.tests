// A logbook that's out of reach when the game starts.
import server/scenarios { becomes_true, read_file, remove_file, set_disk_fault, write_file }
import ../test_helpers/frames { has_win_and_run, menu_row, shows, turn_in_menu }
import ../test_helpers/machine {
  hold_lock, logbook_path, new_game, on_machine, on_machine_with_drive, plug_in_drive,
  saved_logbook, set_denied, unplug_drive,
}
import /test/wins { win_and_run }

test "a logbook that turns up late brings its places, but for a flight that I've played"
    with scenarios {
  on_machine_with_drive(() => {
    new_game().quit_after("3llm5L")
    unplug_drive()
    game = new_game()
    expect shows(game.press("3.m5"), turn: 0, score: (0, 0))

    plug_in_drive()
    expect becomes_true(1s, () => shows(game.screen(), turn: 7, score: (0, 7)))
    expect shows(game.press("."), turn: 8, score: (0, 7))

    this_sitting = game.press("m")
    game.quit_after("")
    for menu in [this_sitting, new_game().screen()] {
      expect menu_row(menu, 3).ends_with("turn 1") and menu_row(menu, 5).ends_with("turn 8")
    }
  })
}

// What I do in a flight before the logbook is read, and the turn that it leaves, if it's play.
table Visit       | keys: Str | turn: Int? {
  look            | "\ti"     | none
  refused_step    | "j"       | none
  nothing_to_undo | "ur"      | none
  one_turn        | "."       | 1
  undone          | ".u"      | 0
  restarted       | "..r"     | 0
}

fn turns_in_menu(menu: Str) -> List<Int> { [1, 2, 3].map(number => turn_in_menu(menu, number)) }

test "however late the logbook is, each flight has my last play in it, and no other game's" (
  visits: [Visit?; 3],
  is_unplugged: Bool,
) with scenarios {
  on_machine_with_drive(() => {
    new_game().quit_after("1..m2...")
    if is_unplugged { unplug_drive() } else { set_denied(["/drive/logbook", logbook_path]) }

    game = new_game()
    var turns: List<Int> = [2, 3, 0]
    for index, visit in visits {
      if visit is some(made) {
        game.type_text("{index + 1}{made.keys}m")
        turns[index] = made.turn else turns[index]
      }
    }

    _ = game.press("")
    if is_unplugged { plug_in_drive() } else { set_denied([]) }
    expect turns_in_menu(game.press("")) == turns

    other = new_game()
    expect turns_in_menu(other.screen()) == turns
    other.quit_after("1.m2.m3.")
    expect turns_in_menu(game.press("4.m")) == turns
  })
}

test "a late logbook leaves me on the same screen and flight" with scenarios {
  on_machine_with_drive(() => {
    new_game().quit_after("2.m5L")
    unplug_drive()
    game = new_game()
    (keys, heading, way_back) = each(
      ("j", "▶ 2. One Strap Short", "\r"),
      ("2", "2. One Strap Short  ", ""),
      ("2?", "Page 1 of 2", "?"),
    )
    _ = game.press(keys)
    plug_in_drive()
    expect game.press("").contains(heading)

    flight = game.press(way_back)
    expect flight.contains("2. One Strap Short") and shows(flight, turn: 1, score: (0, 0))
  })
}

test "a late logbook is taken up when it's read, even if it can't be written" with scenarios {
  on_machine_with_drive(() => {
    new_game().quit_after(win_and_run)
    if each(true, false) {
      write_file("/drive/logbook", "junk\n{read_file("/drive/logbook") else ""}")
    }

    unplug_drive()
    game = new_game()
    _ = game.press("j")
    plug_in_drive()
    set_disk_fault(:full)

    menu = game.press("")
    expect has_win_and_run(menu) and menu.contains("isn't being saved")
  })
}

test "a logbook that was in reach at the start brings no places later, even if it was locked"
    with scenarios {
  on_machine(() => {
    new_game().quit_after("2.")
    elsewhere = saved_logbook()
    if each(true, false) { remove_file(logbook_path) } else { new_game().quit_after("2r") }

    lock = hold_lock()
    game = new_game()
    write_file(logbook_path, elsewhere)
    _ = take lock
    expect turns_in_menu(game.press("")) == [0, 0, 0]
  })
}
