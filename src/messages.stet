// What the lines under the ship say: the briefing, a prompt, the warnings or the verdict.
import extra/tui { Run }
import ./flight { Flight, Outcome }
import ./hold { Refusal }
import ./levels
import ./palette
import ./place { Place }
import ./score { Measure }
import ./warnings

pub const height = 2

pub fn in_flight(place: Place) -> List<Run> {
  match place.prompt {
    some(:refused(refusal)) => above_warnings(explain(refusal), place.flight(), only_straps: false)
    some(:which_cargo) =>
      above_warnings("Which cargo? Press its direction, or Esc.", place.flight(), only_straps: true)
    some(:hint) => [Run { text: "Hint: ", style: palette.good }, Run { text: place.level().hint }]
    none if place.flight().outcome() is some(outcome) => verdict(outcome, place)
    none => {
      warned = warnings.in_lines(place.flight(), lines: height)
      if warned.is_empty() { [Run { text: place.level().briefing }] } else { warned }
    }
  }
}

pub fn in_replay(place: Place) -> List<Run> {
  if not place.position.attempt.is_won() { return [] }
  [Run { text: "Delivered. That's the end of the replay.", style: palette.good }]
}

fn above_warnings(notice: Str, current: Flight, only_straps: Bool) -> List<Run> {
  warned = warnings.in_lines(current, lines: 1, only_straps: only_straps)
  [Run { text: "{notice}\n", style: palette.caution }] + warned
}

table explain(refusal: Refusal) -> Str {
  :blocked   => "There's no room to go that way."
  :no_ladder => "You need a ladder to go against the pull."
  :too_heavy => "That crate is too heavy to push. Only the ship can move it."
  :strapped  => "That's strapped in place."
  :no_cargo  => "There's no cargo there to strap. Stand next to some."
  :no_straps => "You have no strap to spare."
}

fn verdict(outcome: Outcome, place: Place) -> List<Run> {
  news = match outcome {
    :delivered => "Delivered, and the eggs made it!"
    :missed_hatch => "The ship has docked, and a crate isn't at the hatch."
    :eggs_crushed => "The eggs are crushed. It's omelettes for a month."
    :knocked_out => "You've been knocked out."
  }

  if outcome is not :delivered {
    return [
      Run { text: news, style: palette.bad },
      Run { text: "\nPress u to undo, or r to restart." },
    ]
  }

  (score, par) = (place.position.attempt.score(), place.level().par)
  advice = if levels.is_last(place.level_index()) {
    "That was the last flight. Enjoy your shore leave."
  } else {
    "Press Enter for the next flight."
  }

  [
    Run { text: news, style: palette.good },
    Run {
      text: " Damage {score.damage} (par {par.damage}), moves {score.moves} (par {par.moves}).\n",
    },
    records_news(place.position.records_set),
    Run { text: " {advice}" },
  ]
}

fn records_news(records_set: [Measure]) -> Run {
  match records_set {
    [] => Run { text: "It set no record." }
    [measure] => Run { text: "It set a new {measure} record.", style: palette.good }
    else => Run { text: "It set both records.", style: palette.good }
  }
}
