// The proof that one undo takes back a run.
part of place

// Runs, undoes that, and returns whether all is as it was, with as much left to undo. The game
// never calls this. It's here for its claim, which covers every place.
pub fn undoes_a_run(start: Place, direction: Direction) -> Bool {
  claim result

  var place = copy start
  place.run(direction)
  if place.position != start.position { place.undo() }
  place.position == start.position and place.history == start.history
}
