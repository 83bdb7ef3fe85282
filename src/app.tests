import ./flight { Action, Flight }
import ./maps { waited_until }

type Command = play(Action) | fast_forward | restart | undo | choose(u8)

// For each level, the model is a list of every flight that undo can reach, which ends with the
// current one.
test "a sitting agrees with a plain list of flights" (level: u8, commands: List<Command>) {
  var app = App.new(), index = level % levels.all.size
  var models = List.filled_by(levels.all.size, at => List.filled(1, levels.all[at].launch()))
  app.choose(index)
  for command in commands {
    start = levels.all[index].launch()
    edit model = models[index]
    now = copy model[model.size - 1]
    match command {
      :play(action) => {
        app.fly(current => current.play(action))
        if after_action(copy now, action) is some(next) { model.push(next) }
      }
      :fast_forward => {
        app.fly(current => current.fast_forward())
        stop =
          now.plan.legs.first_where(leg => leg.turn > now.turn)?.turn else now.plan.docking_turn
        if now.outcome() is none { model.push(waited_until(now, stop)) }
      }
      :restart => {
        app.fly(current => current.restart())
        if now != start { model.push(start) }
      }
      :undo => {
        app.fly(current => current.undo())
        if model.size > 1 { _ = model.pop() }
      }
      :choose(other) => {
        index = other % levels.all.size
        app.choose(index)
      }
    }

    expect app.place().flight() == models[index].last()
  }
}

fn after_action(take current: Flight, action: Action) -> Flight? {
  if current.outcome() is not none { return none }
  _ = current.act(action) catch _ { return none }
  current
}
