// A way to win each flight, which follows its hint.
import ../attempt { Attempt }
import ../flight { Action }
import ../levels

// Each symbol is a turn. The deckhand waits from the last until the ship docks.
pub const by_level: [Str] = [
  ">>>.^>>v<<",
  "<^^^^Rvvv...<<<<<<v>>",
  ">>^^^^^^<<<<vvv",
  "<<^^L>>>>>>>v>^^<v<<<",
  ">>^^^<L>>>>...>>vvvv<<",
  ">^^<L.....L>>^^U<",
  "...^^<<>>>v>>>Rv",
  ">^^^^>R<vvv<<L>>^.......>>>>v>^^<^<L^L^<<<v",
]

pub table action_of(symbol: Char) -> Action {
  '<'  => :walk(:left)
  '>'  => :walk(:right)
  '^'  => :walk(:up)
  'v'  => :walk(:down)
  'L'  => :strap(:left)
  'R'  => :strap(:right)
  'U'  => :strap(:up)
  'D'  => :strap(:down)
  else => :wait
}

// Plays just these turns.
pub fn played(level_index: levels.Index, script: Str) -> Attempt {
  var attempt = Attempt.new(level_index)
  for symbol in script.chars {
    _ = attempt.act(action_of(symbol)) catch refusal { panic("{script} is refused: {refusal}") }
  }

  attempt
}
