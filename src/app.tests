import ./flight { Action, Flight }
import ./grid { Direction }
import ./logbook_file
import ./test_helpers/maps { steps_of_run, waited_until }
import ./test_helpers/solutions { attempt_of }
import /test/wins { Win }

type Command =
  | play(Action)
  | run(Direction)
  | fast_forward
  | restart
  | undo
  | choose(u8)
  | quit_and_return

// A flight on one turn, and the moves that it took to get there.
data Stop { flight: Flight, moves: Int = 0 }

// For each level, the model is a list of all that undo can reach, which ends with the present. Each
// of those is a list of its turns.
test "a sitting agrees with a plain list of flights" (level: u8, commands: List<Command>) {
  var app = App.awaiting_logbook(), index = level % levels.all.size
  var models = List.filled_by(levels.all.size, at => List.filled(1, opening(at)))
  app.choose(index)
  for command in commands {
    edit model = models[index]
    var turns = copy model[model.size - 1]
    now = copy turns[turns.size - 1]
    match command {
      :play(action) => {
        app.fly(current => current.play(action))
        if after_action(copy now.flight, action) is some(next) {
          turns.push(Stop { flight: next, moves: now.moves + if action is :wait { 0 } else { 1 } })
          model.push(turns)
        }
      }
      :run(direction) => {
        app.fly(current => current.run(direction))
        steps = steps_of_run(now.flight, direction)
        for taken, next in steps {
          turns.push(Stop { flight: next, moves: now.moves + taken + 1 })
        }

        if not steps.is_empty() { model.push(turns) }
      }
      :fast_forward => {
        app.fly(current => current.fast_forward())
        Flight { plan, turn, .. } = now.flight
        stop = plan.legs.first_where(leg => leg.turn > turn)?.turn else plan.docking_turn
        for next in turn + 1..=waited_until(now.flight, stop).turn {
          turns.push(Stop { ..now, flight: waited_until(now.flight, next) })
        }

        if now.flight.outcome() is none { model.push(turns) }
      }
      :restart => {
        app.fly(current => current.restart())
        if turns != opening(index) { model.push(opening(index)) }
      }
      :undo => {
        app.fly(current => current.undo())
        if model.size > 1 { _ = model.pop() }
      }
      :choose(other) => {
        index = other % levels.all.size
        app.choose(index)
      }
      :quit_and_return => {
        app = App.new(logbook_file.decode(logbook_file.encode(app.book).bytes).book)
        expect app.menu?.choice == index
        for edit reach in models {
          last = copy reach[reach.size - 1]
          reach = List.filled_by(last.size, turn => copy last[..turn + 1])
        }
      }
    }

    for at, reach in models {
      attempt = app.places[at].position.attempt
      expect reach.last()?.last() == Stop { flight: attempt.flight, moves: attempt.score().moves }
    }

    expect app.level_index == index
  }
}

fn opening(level_index: Size) -> List<Stop> { [Stop { flight: levels.all[level_index].launch() }] }

fn after_action(take current: Flight, action: Action) -> Flight? {
  if current.outcome() is not none { return none }
  _ = current.act(action) catch _ { return none }
  current
}

// The wins of flights 1 and 2 tie and beat each other in every way.
type Rival = Win where it.flight <= 2

// The logbook is locked, but for these last two.
type Happening = i_win(Rival) | i_restart | i_undo | another_saves(Rival) | only_read | saved

fn records_against(win: Win, rivals: [Win]) -> List<Measure> {
  others = rivals.filter(other => other.flight == win.flight)
  Measure.all.filter(measure => others.all(other => match measure {
    :damage => (win.damage, win.moves) < (other.damage, other.moves)
    :moves => (win.moves, win.damage) < (other.moves, other.damage)
  }))
}

// Returns the records named by the verdict of each win that undo can reach, earliest first.
fn verdicts_in_reach(take place: Place, undos: Size) -> List<List<Measure>> {
  var verdicts = List<List<Measure>>()
  for _ in 0..=undos {
    if place.position.attempt.is_won() { verdicts.insert(0, place.position.records_set) }
    place.undo()
  }

  verdicts
}

// In the model, a win is judged against my earlier wins, and then just once against the logbook.
test "each win's verdict names just the records that it set, however the saves and wins fall" (
  happenings: [Happening; 8],
) {
  var app = App.new(Logbook.new()), stored = Logbook.new()
  var known = List<Win>(), in_logbook = List<Win>()
  var mine = List<(Win, List<Measure>)>(), judged = 0
  for happening in happenings[..] + [Happening.saved] {
    match happening {
      :i_win(win) => {
        app.choose(win.flight - 1)
        app.fly(current => current.restart())
        app.fly(current => for action in attempt_of(win).actions { current.play(action) })
        app.note_failed_save()
        mine.push((win, records_against(win, known)))
        known.push(win)
      }
      :i_restart => app.fly(current => current.restart())
      :i_undo => if app.place().flight().turn == 0 { app.fly(current => current.undo()) }
      :another_saves(win) => {
        _ = stored.records.enter(attempt_of(win))
        in_logbook.push(win)
      }
      :only_read | :saved => {
        app.catch_up(stored, Clock.now())
        for edit verdict in mine[judged..] {
          verdict.1.retain(measure => records_against(verdict.0, in_logbook).has(measure))
        }

        judged = mine.size
        known.extend(in_logbook)
        if happening is :only_read {
          app.note_failed_save()
        } else {
          app.note_save()
          (stored, in_logbook) = (copy app.book, copy known)
        }
      }
    }
  }

  next_sitting = App.new(logbook_file.decode(logbook_file.encode(stored).bytes).book)
  for level_index in 0..2 {
    verdicts = mine.filter(((win, _)) => win.flight == level_index + 1).map(each => each.1)
    turns = levels.all[level_index].plan.docking_turn
    expect verdicts_in_reach(app.places[level_index], verdicts.size * (turns + 1)) == verdicts
    expect next_sitting.places[level_index].position == app.places[level_index].position
  }
}
