// The terms that a flight's claims are written in. The game never calls these.
part of flight

// The hold after an action and before anything falls, or none if it's refused.
fn handled(take moved: Hold, action: Action, current_pull: Pull) -> Hold? {
  match action {
    :walk(direction) => moved.walk(direction, current_pull) catch _ { return none }
    :strap(direction) => moved.toggle_strap(direction) catch _ { return none }
    :wait => {}
  }

  moved
}

// The flight after an action, or none if that isn't allowed.
pub fn after_playing(take current: Flight, action: Action) -> Flight? {
  if current.outcome() is not none { return none }
  _ = current.act(action) catch _ { return none }
  current
}

// The flight after this many steps, taken one at a time, or none if one isn't allowed.
pub spec fn stepped(start: Flight, direction: Direction, steps: Int) -> Flight? {
  if steps <= 0 { return start }
  after_playing(try stepped(start, direction, steps - 1), :walk(direction))
}

// Whether a run from `start` has to stop at `now`. Every fall does damage, so that gives one away.
spec fn has_to_stop(start: Flight, now: Flight, direction: Direction) -> Bool {
  now.outcome() is not none
    or (any leg in start.plan.legs { start.turn < leg.turn <= now.turn })
    or not has_same_damage(start.hold, now.hold)
    or not is_plain_step(now.hold, direction, now.pull())
}

spec fn has_same_damage(before: Hold, now: Hold) -> Bool {
  has_same_load(before, now)
    and every i, body in now.bodies { body.damage == before.bodies[i].damage }
}

// The falls in the report did all the damage that's been done since `before`.
spec fn accounts_for(report: TurnReport, before: Hold, now: Hold) -> Bool {
  has_same_load(before, now)
    and report.after_action.size == now.bodies.size
    and report.after_maneuver.size == now.bodies.size
    and every i, body in now.bodies {
      body.damage
        == before.bodies[i].damage
          + report.after_action[i].damage()
          + report.after_maneuver[i].damage()
    }
}

spec fn is_ready_to_unload(docked: Hold) -> Bool {
  docked.deckhand().damage < 10 and every body in docked.bodies {
    match body.kind {
      :eggs => body.damage < 3
      :crate => docked.deck.at(body.cell) is :hatch
      :deckhand | :box => true
    }
  }
}
