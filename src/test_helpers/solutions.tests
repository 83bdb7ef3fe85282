// The flights as tests know them, and a way to win each, which follows its hint.
import ../attempt { Attempt }
import ../flight { Action }
import ../levels { Level }
import ../place { Place }
import ../score { Score }
import /test/wins { Win }

// Tests count flights from 1, as the menu does. Only what's called a `level_index` counts from 0.
pub type FlightNumber = Int where 1 <= it <= levels.all.size

pub const every_flight = List.filled_by(levels.all.size, index => FlightNumber(index + 1))

pub fn level_of(number: FlightNumber) -> Level { levels.all[number - 1] }

// Each symbol is a turn. The deckhand waits from the last until the ship docks.
pub table solution(number: FlightNumber) -> Str {
  1 => ">>>.^>>v<<"
  2 => "<^^^^Rvvv...<<<<<<v>>"
  3 => ">>^^^^^^<<<<vvv"
  4 => "<<^^L>>>>>>>v>^^<v<<<"
  5 => ">>^^^<L>>>>...>>vvvv<<"
  6 => ">^^<L.....L>>^^U<"
  7 => "...^^<<>>>v>>>Rv"
  8 => ">^^^^>R<vvv<<L>>^.......>>>>v>^^<^<L^L^<<<v"
}

pub table action_of(symbol: Char) -> Action {
  '<'  => :walk(:left)
  '>'  => :walk(:right)
  '^'  => :walk(:up)
  'v'  => :walk(:down)
  'L'  => :strap(:left)
  'R'  => :strap(:right)
  'U'  => :strap(:up)
  'D'  => :strap(:down)
  else => :wait
}

// Plays just these turns.
pub fn played(number: FlightNumber, script: Str) -> Attempt {
  var attempt = Attempt.new(number - 1)
  for symbol in script.chars {
    _ = attempt.act(action_of(symbol)) catch refusal { panic("{script} is refused: {refusal}") }
  }

  attempt
}

// Plays a win's keys with no screen, which is far quicker than drawing one for each.
pub fn attempt_of(win: Win) -> Attempt {
  var current = Place.new(win.flight - 1)
  for key in win.keys.chars {
    match key {
      'h' => current.point(:left)
      'j' => current.point(:down)
      'k' => current.point(:up)
      'l' => current.point(:right)
      'J' => current.run(:down)
      'L' => current.run(:right)
      's' => current.strap()
      '.' => current.play(:wait)
      'f' => current.fast_forward()
      else => panic("{key} needs a case here")
    }
  }

  attempt = current.position.attempt
  expect attempt.is_won() and attempt.score() == Score { damage: win.damage, moves: win.moves }
  attempt
}
