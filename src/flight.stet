// One flight: a hold, a plan, and the turns that pass until the ship docks.
must only panic explicitly

part flight_proof

import ./grid { Direction }
import ./hold { Fall, Hold, has_same_load, is_at_rest, is_plain_step }
import ./plan { Plan }
import ./pull { Pull }

// Each of these takes one turn.
pub type Action = walk(Direction) | strap(Direction) | wait

pub type Outcome = delivered | missed_hatch | eggs_crushed | knocked_out

// An accident ends the flight at once.
pub fn Outcome.is_accident(self) -> Bool { self is :eggs_crushed | :knocked_out }

// What fell when `turn` was played: first because of the deckhand, and then because of the next
// turn's maneuver.
pub data TurnReport { turn: Size, after_action: List<Fall>, after_maneuver: List<Fall> }

pub type Flight { pub readonly plan: Plan, pub readonly hold: Hold, pub readonly turn: Size = 0 }
  // A maneuver is never late: by its turn, everything that it pulls loose has landed.
  claim is_at_rest(@hold, @plan.pull_on(@turn))

pub fn Flight.new(take plan: Plan, take hold: Hold) -> Flight {
  _ = hold.settle(plan.pull_on(0))
  Flight { plan, hold }
}

pub fn Flight.pull(self) -> Pull { @plan.pull_on(@turn) }

// Plays one turn. An action that's refused takes no time.
pub fn Flight.act(edit self, action: Action) -> TurnReport {
  require @outcome() is none
  claim terminates
  claim if fails { self == old self } else { @turn == old @turn + 1 and @plan == old @plan }

  // Nothing is lost, and what stays strapped stays put.
  claim has_same_load(old @hold, @hold)
  claim every i, body in @hold.bodies {
    if body.is_strapped { body.cell == (old @hold).bodies[i].cell }
  }

  // A maneuver is never early: until the plan changes the pull, waiting changes nothing.
  claim if action is :wait { succeeds }
  claim if action is :wait and @plan.pull_on(@turn) == @plan.pull_on(old @turn) {
    @hold == old @hold
  }

  // A turn is one action, its falls, and then the falls under the next turn's pull, and no more.
  claim if handled(old @hold, action, old @pull()) is some(moved) {
    landed = moved.settled(old @pull())
    maneuvered = landed.hold.settled(@pull())
    succeeds
      and @hold == maneuvered.hold
      and result.turn == old @turn
      and result.after_action == landed.falls
      and result.after_maneuver == maneuvered.falls
  } else {
    fails
  }

  // The report accounts for all the damage. Between maneuvers, there's some just if anything fell.
  claim if succeeds { accounts_for(result, old @hold, @hold) }
  claim if succeeds and @pull() == old @pull() {
    result.after_action.all(fall => fall.own.cells == 0) == has_same_damage(old @hold, @hold)
  }

  (turn, current_pull) = (@turn, @pull())
  match action {
    :walk(direction) => @hold.walk(direction, current_pull)
    :strap(direction) => @hold.toggle_strap(direction)
    :wait => {}
  }

  after_action = @hold.settle(current_pull)
  prove if after_action.all(fall => fall.own.cells == 0) {
    every fall in after_action { fall.damage() == 0 }
  }

  @turn += 1
  TurnReport { turn, after_action, after_maneuver: @hold.settle(@plan.pull_on(@turn)) }
}

// Takes any step that's allowed, and carries on that way until something stops her. Nothing can
// have fallen before the last turn, so that's the one that it reports.
pub fn Flight.run(edit self, direction: Direction) -> TurnReport {
  require @outcome() is none
  claim terminates

  // It's refused just when its first step is. Otherwise it ends where its steps would.
  claim fails == (after_playing(old self, :walk(direction)) is none)
  claim if fails {
    self == old self
  } else {
    @turn > old @turn and stepped(old self, direction, @turn - old @turn) == self
  }

  // She stops at the first reason to, and no sooner.
  claim if succeeds { has_to_stop(old self, self, direction) }
  claim every steps in 1..@turn - old @turn {
    stepped(old self, direction, steps) is some(midway)
      and not has_to_stop(old self, midway, direction)
  }

  // Whatever that rule says, no damage is done but by the falls that it reports.
  claim if succeeds { accounts_for(result, old @hold, @hold) }

  spec start = self
  var report = @act(:walk(direction))
  while @can_run_on(direction, report) {
    invariant @plan == start.plan and @turn > start.turn and report.turn == @turn - 1
    invariant stepped(start, direction, @turn - start.turn) == self
    invariant @can_run_on(direction, report) == not has_to_stop(start, self, direction)
    invariant every steps in 1..@turn - start.turn {
      stepped(start, direction, steps) is some(midway) and not has_to_stop(start, midway, direction)
    }

    invariant accounts_for(report, start.hold, @hold)
    decreases @plan.docking_turn - @turn

    report = @act(:walk(direction))
  }

  report
}

fn Flight.can_run_on(self, direction: Direction, last: TurnReport) -> Bool {
  @outcome() is none
    and @plan.leg_on(@turn) == @plan.leg_on(last.turn)
    and last.after_action.all(fall => fall.own.cells == 0)
    and @hold.is_clear_toward(direction, @pull())
}

// Returns none while the flight is still going.
pub fn Flight.outcome(self) -> Outcome? {
  claim (result == :delivered) == (@turn >= @plan.docking_turn and is_ready_to_unload(@hold))

  // It ends early only by an accident, and the verdict names what went wrong.
  spec has_crushed_eggs = any body in @hold.bodies { body.kind is :eggs and body.damage >= 3 }
  spec is_knocked_out = @hold.deckhand().damage >= 10
  claim (result == :eggs_crushed) == has_crushed_eggs
  claim (result == :knocked_out) == (is_knocked_out and not has_crushed_eggs)
  claim (result is none)
    == (@turn < @plan.docking_turn and not has_crushed_eggs and not is_knocked_out)

  outcome = outcome_on_docking(@hold)
  if outcome.is_accident() or @turn >= @plan.docking_turn { outcome } else { none }
}

// Returns how a flight would end if it docked with this hold.
pub fn outcome_on_docking(docked: Hold) -> Outcome {
  if docked.bodies.any(body => body.kind is :eggs and body.is_broken()) { return :eggs_crushed }
  if docked.deckhand().is_broken() { return :knocked_out }
  if docked.bodies.any(body => body.kind is :crate and docked.deck.at(body.cell) is not :hatch) {
    return :missed_hatch
  }

  :delivered
}
