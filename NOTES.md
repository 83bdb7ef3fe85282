# Notes

## Open questions
- Which way does braking pull? The spec names only down, nothing and outward. The view turns with the ship and the engine is under the floor, so braking pulls down, like any burn.
- What is "away from the pivot" on a grid? Here it's straight up, down, left or right, along whichever axis the object is farther out on. On an exact diagonal it's up or down, and on the pivot there's no pull.
- When is freight delivered? Here every heavy crate has to be in front of the hatch when the ship docks. Nothing leaves the hold before then.
- Should a landing be marked in a cell that's occupied now? Here its outline is hidden, and only the panel has its damage. Press Tab at the start of flight 8: the eggs are crushed where they now stand, and have no red outline. A mark there would cover part of what's in the cell.
- Should Tab stop at a maneuver that would end the flight? Here it looks past it, as if the flight went on, which helps to plan. So flight 2 can preview turn 25 above "eggs crushed on turn 22".
- Should warnings stay up beside other messages? Here a refusal, a hint or "Which cargo?" takes the place of the warnings or the verdict until the next turn, undo, restart or Esc. So after a refused step, a harmful key has no warning on the screen. Sharing the two lines would leave room for two warnings, and none beside a hint.

## Rules that must always hold
1. A maneuver happens on exactly the turn that the flight plan shows, whatever I do.
2. Everything loose falls as far as it can: down in a burn, nowhere in a coast, and away from the pivot in the spin, by its own position. It passes through nothing.
3. A fall does its weight times the cells fallen in damage, to what fell and to what it landed on. Nothing else does damage.
4. What the preview shows is what happens if I leave things alone.
5. Strapped cargo never moves, I can't move a heavy crate by hand, and I can't use more straps than I have.
6. Nothing vanishes, enters a bulkhead or shares a cell.
7. Every flight can be won, none by just waiting, and none has a strap for every piece of cargo.

## Other rules
- A flight starts on turn 0. The deckhand acts under the current pull and things land. Then the turn advances, and any maneuver for the new turn happens at once.
- A fall finishes within its turn. Its animation is only a replay, which shows the turn and the pull that it fell under, and a move cuts it short.
- Things that fall together still hit each other as they land. A blow doesn't pass through to what's under the thing that's hit, and weight at rest does no harm, even on the deckhand's head.
- A strap doesn't protect cargo from being hit.
- The deckhand catches a ladder that she falls past, and that counts as a landing. Cargo ignores ladders.
- She pushes one thing at a time, by one cell, and can't pull.
- A coast moves nothing, so the preview skips it.
- A maneuver that's chosen with Tab stays in the preview through moves and undo, while it's still to come. A restart goes back to the first.
- If the eggs are crushed and the deckhand is knocked out on the same turn, the verdict is about the eggs.
- If a key would hurt the eggs or the deckhand more this turn than waiting would, a warning replaces the briefing. Those that end the flight come first, and then the greatest damage. If there are more than four, three are given in full, and the rest only by their keys.
- Undo has no limit, and also takes back a restart, a loss or a whole `f`. Starting another flight clears it.
- Choosing the current flight in the menu goes back to it as it was, even if it has ended.
- Every flight is open from the start, and nothing is saved.
