import ./attempt { Attempt }
import ./score { Score }
import ./test_helpers/solutions { attempt_of, played }

fn at(seconds: Int) -> Moment { Moment.from_seconds(seconds) }

// This attempt at flight 2 was played at this time.
fn logged(attempt: Attempt, seconds: Int) -> Logbook {
  var book = Logbook.new()
  _ = book.records.enter(attempt)
  book.put_place(Dated { value: Position { attempt }, at: at(seconds) })
  book.last_flight = Dated { value: 1, at: at(seconds) }
  book
}

fn saved(take book: Logbook) -> Logbook {
  book.mark_saved()
  book
}

test "the better records and the later place survive, whichever game saves first" {
  early = logged(attempt_of(:gentle_2), 1)
  late = logged(attempt_of(:quick_2), 2)
  (first, second) = each((early, late), (late, early))
  merged = saved(second.merged_into(saved(first), now: at(3)))
  expect merged.records.get(1, :damage)?.score() == Score { damage: 35, moves: 18 }
  expect merged.records.get(1, :moves)?.score() == Score { damage: 39, moves: 16 }
  expect merged.places == saved(late).places and merged.last_flight?.at == at(2)
}

test "a full tie keeps the record that was saved" {
  stored = saved(logged(attempt_of(:gentle_2), 1))
  tied = logged(attempt_of(:tied_2), 2)
  expect tied.records.get(1, :moves)?.score() == stored.records.get(1, :moves)?.score()
  expect tied.merged_into(stored, now: at(3)).records == stored.records
}

test "a place that's dated in the future gives way to new play" {
  mine = logged(played(2, "<"), 1)
  expect mine.merged_into(saved(logged(played(2, "<^"), 1000)), now: at(2)) == mine
}

test "what a game has saved before replaces nothing, but makes up for a loss" {
  (mine, theirs) =
    (saved(logged(played(2, "<"), 2)), saved(logged(played(2, "<^"), each(1, 3, 1000))))
  expect mine.merged_into(theirs, now: at(4)) == theirs
  expect mine.merged_into(Logbook.new(), now: at(4)) == mine
}

test "there's news until it's saved" {
  expect logged(played(2, "<"), 1).has_news() and not saved(logged(played(2, "<"), 1)).has_news()
  expect not Logbook.new().has_news()
}
