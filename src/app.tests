import ./maps { waited_until }

type Command = play(Action) | fast_forward | restart | undo | relaunch

// The model is a list of every flight that undo can reach, which ends with the current one.
test "a sitting agrees with a plain list of flights" (level: u8, commands: List<Command>) {
  index = level % levels.all.size
  start = levels.all[index].launch()
  var app = App.new(), model: List<Flight> = [start]
  app.launch(index)
  for command in commands {
    now = copy model[model.size - 1]
    match command {
      :play(action) => {
        app.play(action)
        if after_action(copy now, action) is some(next) { model.push(next) }
      }
      :fast_forward => {
        app.fast_forward()
        stop =
          now.plan.legs.first_where(leg => leg.turn > now.turn)?.turn else now.plan.docking_turn
        if now.outcome() is none { model.push(waited_until(now, stop)) }
      }
      :restart => {
        app.restart()
        if now != start { model.push(start) }
      }
      :undo => {
        app.undo()
        if model.size > 1 { _ = model.pop() }
      }
      :relaunch => {
        app.launch(index)
        model = [start]
      }
    }

    expect app.flight() == model.last()
  }
}

fn after_action(take current: Flight, action: Action) -> Flight? {
  if current.outcome() is not none { return none }
  _ = current.act(action) catch _ { return none }
  current
}
