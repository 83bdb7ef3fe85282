# Notes

## Open questions
- Which way does braking pull? The spec names only down, nothing and outward. The view turns with the ship and the engine is under the floor, so braking pulls down, like any burn.
- What is "away from the pivot" on a grid? Here it's straight up, down, left or right, along whichever axis the object is farther out on. On an exact diagonal it's up or down, and on the pivot there's no pull.
- When is freight delivered? Here every heavy crate has to be in front of the hatch when the ship docks. Nothing leaves the hold before then.

## Rules that must always hold
1. A maneuver happens on exactly the turn that the flight plan shows, whatever I do.
2. Everything loose falls as far as it can: down in a burn, nowhere in a coast, and away from the pivot in the spin, by its own position.
3. A fall does its weight times the cells fallen in damage, to what fell and to what it landed on. Nothing else does damage.
4. What the preview shows is what happens if I leave things alone.
5. Strapped cargo never moves, I can't move a heavy crate by hand, and I can't use more straps than I have.
6. Nothing vanishes, enters a bulkhead or shares a cell.
7. Every flight can be won, none by just waiting, and none has a strap for every piece of cargo.
