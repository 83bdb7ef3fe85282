import ./flight { Action, Flight }
import ./grid { Direction }
import ./logbook_file
import ./maps { steps_of_run, waited_until }

type Command =
  | play(Action)
  | run(Direction)
  | fast_forward
  | restart
  | undo
  | choose(u8)
  | quit_and_return

// A flight on one turn, and the moves that it took to get there.
data Stop { flight: Flight, moves: Int = 0 }

// For each level, the model is a list of all that undo can reach, which ends with the present. Each
// of those is a list of its turns.
test "a sitting agrees with a plain list of flights" (level: u8, commands: List<Command>) {
  var app = App.new(), index = level % levels.all.size
  var models = List.filled_by(levels.all.size, at => List.filled(1, opening(at)))
  app.choose(index)
  for command in commands {
    edit model = models[index]
    var turns = copy model[model.size - 1]
    now = copy turns[turns.size - 1]
    match command {
      :play(action) => {
        app.fly(current => current.play(action))
        if after_action(copy now.flight, action) is some(next) {
          turns.push(Stop { flight: next, moves: now.moves + if action is :wait { 0 } else { 1 } })
          model.push(turns)
        }
      }
      :run(direction) => {
        app.fly(current => current.run(direction))
        steps = steps_of_run(now.flight, direction)
        for taken, next in steps {
          turns.push(Stop { flight: next, moves: now.moves + taken + 1 })
        }

        if not steps.is_empty() { model.push(turns) }
      }
      :fast_forward => {
        app.fly(current => current.fast_forward())
        Flight { plan, turn, .. } = now.flight
        stop = plan.legs.first_where(leg => leg.turn > turn)?.turn else plan.docking_turn
        for next in turn + 1..=waited_until(now.flight, stop).turn {
          turns.push(Stop { ..now, flight: waited_until(now.flight, next) })
        }

        if now.flight.outcome() is none { model.push(turns) }
      }
      :restart => {
        app.fly(current => current.restart())
        if turns != opening(index) { model.push(opening(index)) }
      }
      :undo => {
        app.fly(current => current.undo())
        if model.size > 1 { _ = model.pop() }
      }
      :choose(other) => {
        index = other % levels.all.size
        app.choose(index)
      }
      :quit_and_return => {
        app = App.new(logbook_file.decode(logbook_file.encode(app.book).bytes).book)
        expect app.menu_choice == index
        for edit reach in models {
          last = copy reach[reach.size - 1]
          reach = List.filled_by(last.size, turn => copy last[..turn + 1])
        }
      }
    }

    for at, reach in models {
      attempt = app.places[at].position.attempt
      expect reach.last()?.last() == Stop { flight: attempt.flight, moves: attempt.score().moves }
    }

    expect app.level_index == index
  }
}

fn opening(level_index: Size) -> List<Stop> { [Stop { flight: levels.all[level_index].launch() }] }

fn after_action(take current: Flight, action: Action) -> Flight? {
  if current.outcome() is not none { return none }
  _ = current.act(action) catch _ { return none }
  current
}
