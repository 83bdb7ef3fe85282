// A damaged logbook: what's kept, what's set aside, and what the menu says.
import server/scenarios { main_host, read_file, remove_file, write_file }
import ../test_helpers/frames { has_win_and_run, menu_row, starred_row_1 }
import ../test_helpers/machine { logbook_path, new_game, on_machine, saved_logbook, set_denied }
import /test/wins { win_and_run, winning }

test "a damaged logbook is set aside, and the menu says so once" with scenarios {
  on_machine(() => {
    new_game().quit_after(winning(:best_1))
    write_file(logbook_path, "junk")

    game = new_game()
    expect game.screen().contains("The logbook was damaged.") and game.screen().contains(" 0 of 16")
    game.quit_after(winning(:best_1))

    menu = new_game().screen()
    expect menu_row(menu, 1) == starred_row_1 and not menu.contains("logbook")
    expect read_file("/state/shipflip/damaged-1") == "junk"
  })
}

test "what's sound is kept, and new damage doesn't replace what was set aside" with scenarios {
  on_machine(() => {
    new_game().quit_after("2hkm{winning(:best_1)}")
    damaged = saved_logbook().replace(`"up"}],`, `"down"}],`)
    write_file(logbook_path, damaged)
    write_file("/state/shipflip/damaged-1", "junk")

    menu = new_game().screen()
    expect menu.contains("The logbook was damaged.")
    expect menu_row(menu, 1) == starred_row_1 and not menu.contains("under way")
    expect read_file("/state/shipflip/damaged-1") == "junk"
    expect read_file("/state/shipflip/damaged-2") == damaged
  })
}

test "the same damage is told of each time, but set aside only once" with scenarios {
  on_machine(() => {
    for damage in ["junk", "junk", "more junk"] {
      expect read_file("/state/shipflip/damaged-2") is none
      write_file(logbook_path, damage)
      game = new_game()
      expect game.screen().contains("The logbook was damaged.")
      game.quit_after("")
      expect read_file("/state/shipflip/damaged-1") == "junk"
    }

    expect read_file("/state/shipflip/damaged-2") == "more junk"
    expect main_host().edit_disk(disk => disk.files.size) == 3
  })
}

test "a running game restores a logbook that's damaged or removed" with scenarios {
  on_machine(() => {
    game = new_game()
    _ = game.press(winning(:best_1))
    is_removed = each(true, false)
    if is_removed { remove_file(logbook_path) } else { write_file(logbook_path, "junk") }
    _ = game.press("\rh")
    expect game.press("m").contains("The logbook was damaged.") == not is_removed
    game.quit_after("")
    expect new_game().press("1").contains("It set both records.")
  })
}

test "damage that can't be set aside is left alone, and all the notices fit" with scenarios {
  on_machine(() => {
    new_game().quit_after(winning(:best_1))
    damaged = "junk\n{saved_logbook()}"
    write_file(logbook_path, damaged)
    set_denied(["/state/shipflip/damaged-1"])

    game = new_game()
    menu = game.press("jd")
    expect menu.contains("was damaged") and menu.contains("isn't being saved")
    expect menu.contains("no damage record") and menu.contains("q quit") and not menu.contains("…")
    expect menu.contains(" 2 of 16 stars")
    game.quit_after(winning(:gentle_2))
    expect saved_logbook() == damaged
  })
}

test "a logbook with CR LF line ends isn't damaged" with scenarios {
  on_machine(() => {
    new_game().quit_after(win_and_run)
    write_file(logbook_path, saved_logbook().replace("\n", "\r\n"))

    menu = new_game().screen()
    expect has_win_and_run(menu) and not menu.contains("logbook")
    expect read_file("/state/shipflip/damaged-1") is none
  })
}

test "a bad line end is damage, but costs no entry" with scenarios {
  on_machine(() => {
    new_game().quit_after(win_and_run)
    sound = saved_logbook()
    (first, some(rest)) = sound.cut('\n') else panic("it has no line end")
    damaged = each("{first} {rest}", "{first}{rest}", sound.replace("\n", " "))
    write_file(logbook_path, damaged)

    game = new_game()
    expect has_win_and_run(game.screen()) and game.screen().contains("The logbook was damaged.")
    expect read_file("/state/shipflip/damaged-1") == damaged
    game.quit_after("")

    menu = new_game().screen()
    expect has_win_and_run(menu) and not menu.contains("logbook")
  })
}
