# Notes

## Open questions
1. Should a win's verdict hold back its records while saving fails? Rule 19 is taken to start from the first read after the win. Until then the verdict goes by the records that this game knows of, beside the notice that the logbook isn't being saved.
2. Should `u` or `r` on turn 0, with nothing to take back, keep a late logbook's place out? For now it doesn't, since a key that did nothing would then cost the saved place.

## Rules that must always hold
1. A maneuver happens on exactly the turn that the flight plan shows, whatever I do.
2. Everything loose falls as far as it can: down in a burn, nowhere in a coast, and away from the pivot in the spin, by its own position. It passes through nothing.
3. A fall does its weight times the cells fallen in damage, to what fell and to what it landed on. Nothing else does damage.
4. What the preview shows is what happens if I leave things alone.
5. Strapped cargo never moves, I can't move a heavy crate by hand, and I can't use more straps than I have.
6. Nothing vanishes, enters a bulkhead or shares a cell.
7. Every flight can be won, none by just waiting, and none has a strap for every piece of cargo.
8. Whatever the panel says will fall or be damaged is marked in the hold, in the cell where it ends up and with the same damage, and I can still see where everything is now.
9. When everything has landed and no hint is up, each key that would do more harm than waiting has a warning on the screen.
10. A refusal gives the true reason.
11. Nothing is cut off at 80 by 24.
12. Every record shown is a real win of that flight, and watching it ends with exactly its score.
13. A saved record is only ever replaced by a better one, even if the game is killed at any moment or another is running.
14. A flight that I come back to has the turn, the hold and the score that I left, and plays on as if I'd never left.
15. A run leaves the same turn, hold and score as its steps would, taken one at a time.
16. One undo takes back a whole run, and nothing before it.
17. An entry that's intact is never lost to its line ends.
18. A failed save is never silent.
19. Once the logbook has been read, the screen says nothing false about my records.

## Other rules
- Braking pulls down, like any burn.
- The spin pulls straight up, down, left or right, along whichever axis a thing is farther out on. On an exact diagonal it's up or down, and on the pivot there's no pull.
- Every crate has to be in front of the hatch when the ship docks. Nothing leaves the hold before then.
- A flight starts on turn 0. The deckhand acts under the current pull and things land. Then the turn advances, and any maneuver for the new turn happens at once.
- A fall finishes within its turn. Its animation is only a replay, which shows the turn and the pull that it fell under, and a move cuts it short.
- Things that fall together still hit each other as they land. A blow doesn't pass through to what's under the thing that's hit, and weight at rest does no harm, even on the deckhand's head.
- A strap doesn't protect cargo from being hit.
- The deckhand catches a ladder that she falls past, and that counts as a landing. Cargo ignores ladders.
- She pushes one thing at a time, by one cell, and can't pull.
- If a step is refused for several reasons, she's told of the first of these: the hull, a missing ladder, a crate's weight, a strap, and any other lack of room.
- The start of a coast is a maneuver, so it stops a run. A run that stops short shows no refusal.
- At "Which cargo?", a run key only answers. In the menu, in a replay and on the rules page it does nothing.
- A coast moves nothing, so the preview skips it.
- Each thing that the preview damages, or leaves in another cell than its present one, is marked where it ends up. The mark has its tag and the damage that it takes in that maneuver, and is red if it's broken, or bold on a terminal with no color. No other mark is.
- With 16 colors or none, each empty cell where the flip pulls sideways has a ↔ in its bottom left corner, on every turn, also on a ladder, a hatch or an outline. With more colors the wall is lighter there instead. The rules page describes whichever I see.
- In an empty cell a mark is an outline, at full brightness. In an occupied one it takes the top row, and the bottom row shows what's there now, with any strap, but not the eggs' cracks or the deckhand's feet. A hatch shows through either, also without color.
- Each fall in the preview has a trail of triangles in the thing's color, which point its way, from the cell that it starts in to its landing. A trail never hides a thing, a mark, a ladder, a hatch or the pivot. Where two share a cell, either may show.
- Tab looks past an accident. If waiting would end the flight on turn N, and the previewed maneuver comes after that, the panel says "Only if you get past turn N".
- "Damage so far" gives each thing's damage once, with the limit or the fate for the eggs and the deckhand.
- A maneuver that's chosen with Tab stays in the preview through moves and undo, while it's still to come. When Tab comes round to the next maneuver, that ends the choice, and the preview again follows whichever is next. A restart goes back to the first.
- If the eggs are crushed and the deckhand is knocked out on the same turn, the verdict is about the eggs.
- If a key would hurt the eggs or the deckhand more this turn than waiting would, a warning replaces the briefing. Those that end the flight come first, and then the greatest damage. If there are more than four, three are given in full, and the rest only by their keys. Each is whole on one line.
- A run carries on into harm, and has its warning beforehand. It's warned of if it would hurt the eggs or the deckhand more than waiting for as many turns would. A run of one step shares the plain key's warning.
- A refusal or "Which cargo?" takes the first message line, and the warnings take the second. Two fit in full. With more, the worst is in full, and the rest are given by their keys. Beside "Which cargo?" only straps are warned of.
- A hint covers the warnings or the verdict. It lasts until the next turn, undo, restart or Esc, as a refusal and "Which cargo?" do.
- Each flight has its own undo. It has no limit, and also takes back a restart, a loss, a whole `f` or a whole run. After quitting, it goes back one turn at a time, as far as turn 0, so a restart can't be undone then.
- Choosing a flight, or going on to it by Enter, returns to it as I left it, even if it has ended. The maneuver chosen with Tab and any hint, refusal or question are kept too, but only until I quit.
- Every flight is open from the start, and every par can be met.
- The score is on the screen whenever things have landed. When waiting would deliver, the panel gives the damage that I'd dock with.
- A win's verdict gives its score beside the pars, and the records that it set at the time, also when I come back to it. A win is judged against the records of any other game that's running too.
- A win that's made while saving fails is judged against what the logbook holds when it's next read, even if that save then fails too. Until then its verdict goes by the records that this game knows of. Afterwards it names only those that it really set, whether I'm looking at it, come back to it, undo to it or start again.
- When another game's record arrives, the menu stops saying that there's none, and a replay of the one that it replaces plays on, as "a win that's no longer your" record.
- The menu gives each flight's records, pars and stars, and my total of stars, all readable without color. A flight is under way, and has its turn there, if it's past turn 0 and hasn't ended.
- The menu opens on the flight that I last chose or played. Just opening a flight doesn't replace its saved place. Only a turn, an undo or a restart does.
- The rules have two pages, with a blank line between paragraphs. They open on the first, and Space turns to the other.
- A replay starts on turn 0, and has the preview and the score but no warnings. Watching changes no record or place, nor the flight that I last played.
- A record is saved by the time its verdict shows. A place is saved within a second, and on quitting, also by Ctrl-C or a signal, and before Ctrl-Z suspends the game.
- With two games running, the better records survive, and each flight keeps the place that was played last. A saved place that's dated in the future gives way to any new play.
- If the logbook is out of reach at the start, its places are taken up when it's first read, for each flight with no turn, undo or restart yet in this sitting, even the one on the screen. An undo or a restart that had nothing to take back doesn't count. I stay on the same screen and flight.
- Otherwise, a game that's open takes up another's records whenever it saves, but not its places.
- A record or place that the rules couldn't have produced counts as damage to the logbook. If just one of a flight's records is lost, the best of its sound wins stands in. The menu tells of the damage until I quit.
- CR LF, on some lines or all, isn't damage. A line end that's lost or changed to another character is, even the last, but the entries on both sides are kept. Blank lines at the end aren't damage.
- The logbook's folder may be a link, but the logbook itself may not link out of it.
- A logbook that can't be read, or whose damage can't be set aside, is never written over.
- If the logbook can't be saved, I can still play. From a save that fails until one works, every screen says so, and hides nothing to do it. In a flight or a replay, that's at the foot of the panel. The game keeps trying, and saves everything once it can.
