// Two games that share a logbook, and what one says when the records of the other arrive.
import server/scenarios { becomes_true, wait }
import ../logbook { Logbook }
import ../test_helpers/frames { menu_row, not_saved, shows, starred_row_1, starred_row_2 }
import ../test_helpers/machine { Game, hold_lock, new_game, on_machine }
import ../test_helpers/sitting { keys_from, launched, press }
import ../test_helpers/solutions { attempt_of }
import /test/wins { Win, winning }

test "with two games, the better records and the last place survive, whichever quits first"
    with scenarios {
  on_machine(() => {
    (one, other) = (new_game(), new_game())
    expect one.press(winning(:gentle_2)).contains("It set both records.")
    won = other.press(winning(:quick_2))
    expect won.contains("It set a new moves record.")

    (first, second) = each((one, other), (other, one))
    first.quit_after("")
    second.quit_after("")

    third = new_game()
    expect menu_row(third.screen(), 2) == starred_row_2
    expect third.press("2") == won and shows(won, turn: 27, score: (39, 16))
  })
}

test "the place that was played last is kept, even if it's saved first" with scenarios {
  on_machine(() => {
    (one, other) = (new_game(), new_game())
    one.type_text("2h")
    wait(50ms)
    other.quit_after("2hk")
    expect shows(one.press(""), turn: 1, score: (0, 1))
    one.quit_after("")
    expect menu_row(new_game().screen(), 2).ends_with("under way, turn 2")
  })
}

test "a game that only looks at a flight leaves another's place alone, and keeps its own"
    with scenarios {
  on_machine(() => {
    (one, other) = (new_game(), new_game())
    _ = one.press("2h")
    other.quit_after("2hkm3ll")
    expect shows(one.press("m3jm1lm2"), turn: 1, score: (0, 1))
    one.quit_after("")

    menu = new_game().screen()
    expect [1, 2, 3].map(number => copy menu_row(menu, number).cut_text("turn ").1)
      == ["1", "2", "2"]
    expect menu_row(menu, 2).starts_with("▶")
  })
}

test "two games that save at the same time lose nothing" with scenarios {
  on_machine(() => {
    (one, other) = (new_game(), new_game())
    _ = (
      one.press(winning(:gentle_2).trim_suffix("f")),
      other.press(winning(:quick_2).trim_suffix("f")),
    )
    simulate(only: [], () => {
      one.type_text("fq")
      other.type_text("fq")
      expect one.process.wait_for_exit(1m) == 0 and other.process.wait_for_exit(1m) == 0
    })

    expect menu_row(new_game().screen(), 2) == starred_row_2
  })
}

test "a win that only ties another game's sets no record" with scenarios {
  on_machine(() => {
    (one, other) = (new_game(), new_game())
    _ = one.press(winning(:gentle_2))
    expect other.press(winning(:gentle_2)).contains("It set no record.")
  })
}

// One game saves the first keys. Another, which was already open, then has to take the second keys
// while the logbook is locked. Returns that game, with the lock just released.
fn beaten_while_locked(saved_keys: Str, locked_keys: Str) -> Game {
  (one, other) = (new_game(), new_game())
  one.quit_after(saved_keys)
  _lock = hold_lock()
  other.type_text(locked_keys)
  wait(5s)
  expect other.screen().contains(not_saved)
  other
}

test "a win that was beaten while the logbook was locked turns out to set no record"
    with scenarios {
  on_machine(() => {
    game = beaten_while_locked(winning(:best_1), winning(:as_slow_1))
    expect becomes_true(1s, () => game.screen().contains("It set no record."))
    game.quit_after("")
    expect new_game().press("1").contains("It set no record.")
  })
}

test "undo comes back to a win that was beaten meanwhile, and it has set no record" with scenarios {
  on_machine(() => {
    game = beaten_while_locked(winning(:best_1), "{winning(:as_slow_1)}rm5")
    wait(1s)
    expect game.press("m1u").contains("It set no record.")
  })
}

test "a win that was made while the logbook was locked keeps the record that it did set"
    with scenarios {
  on_machine(() => {
    game = beaten_while_locked(winning(:gentle_2), winning(:quick_2))
    expect becomes_true(1s, () => game.screen().contains("It set a new moves record."))
    expect menu_row(game.press("m"), 2) == starred_row_2
  })
}

test "the menu stops saying that there's no record once it has arrived" with scenarios {
  on_machine(() => {
    game = beaten_while_locked(winning(:best_1), "1md")
    menu = game.press("")
    expect menu_row(menu, 1) == starred_row_1 and not menu.contains("no damage record")
  })
}

test "a replay stops passing for my record once a better one has arrived" with scenarios {
  on_machine(() => {
    game = beaten_while_locked(winning(:best_1), "{winning(:as_slow_1)}mv")
    expect game.press("").contains("Replay of a win that's no longer your moves record")
  })
}

test "whatever is on the screen when records arrive, it then says nothing false about them" (
  choices: List<u8>,
  has_won: Bool,
) {
  set_time_limit(120s)

  // What arrives is a better win than this one, or a different one with the same score.
  var app = launched(1)
  _ = press(edit app, if has_won { "{Win.as_slow_1.keys}m" } else { "m" })
  app.note_failed_save()
  for key in keys_from(choices, "dvdv\x1bjk ") { _ = press(edit app, key) }

  var stored = Logbook.new()
  _ = stored.records.enter(attempt_of(each(Win.best_1, :slow_1)))
  app.catch_up(stored, Clock.now())
  screen = press(edit app, "")
  expect not screen.contains("Flight 1 has no") and not screen.contains("It set both")

  // The only win that I can have been watching is my own, which is no record now.
  expect not screen.contains("Replay of your")
  expect press(edit app, "\x1bm1md").contains("Replay of your damage record")
}
