# Reviews

## 2027-01-08, at 605601a
I found one small bug, in Tab, and none in the rules, in running or in saving. Keys below start at the opening menu with no logbook, and a dot is a wait.

### Bug: undo can drop the maneuver that was chosen with Tab
- **Input:** `7...kkhhllljlllsjff`, which ends on turn 21. Tab shows "Preview: brake on turn 29", and another Tab "Preview: flip on turn 26". Then press `u`, which goes back to turn 18.
- **Right answer:** "Preview: flip on turn 26". NOTES.md says that a maneuver that's chosen with Tab "stays in the preview through moves and undo, while it's still to come".
- **What it did:** it showed "Preview: burn on turn 21". After just one Tab, the brake does stay through the same undo. The harm is slight, since the panel names the maneuver that it shows.

### For the owner to decide
I saw each of these. None breaks a written rule, but each can cost a player something.
1. **Should a flight's screen, or quitting, say when saving has failed?** Start the game, hold the lock on its folder from another process, and type `5Lq`. It exits with 0 and says nothing, and the place is gone. Only the menu and a win's verdict have the notice.
2. **Should damage to a line's end cost whole entries?** Save `1L.kLJhhfffm5L`. With the logbook's first newline changed to a space, both records are lost. With CR LF line ends, everything is. Every entry and checksum is still intact, and the menu says "Whatever was still sound has been kept". The records are then only in `damaged-1`.
3. **Should the logbook work as a link to another folder?** If the file is such a link, the menu has 0 stars and says just "The logbook isn't being saved", though it wasn't read either. The file is unharmed. Quitting prints the runtime's advice to edit package.stet. A link for the whole folder works.
4. **Should a restart still be undoable after quitting?** After `5Lrq`, `5u` stays on turn 0. So one slip onto `r` before quitting loses the place.

### What I tried
All of it was with the built game, on a pseudo-terminal.
- The ticket's eight cases, in whole or in part. Shift as xterm, rxvt and kitty send it, pasted keys, and shrinking the terminal.
- About 8,000 random steps, runs, straps, waits, undos and restarts over the eight flights, against a model of my own. After each, I compared the turn, the score, the straps, where things are drawn, the damage marks, the foretold ending and the warnings.
- The longest and the most crowded warnings among about 800,000 reachable positions, up to eight harms at once, also under a refusal. They all fit.
- Winning twice, restarting and undoing a win, a replay, and 20,000 keys of runs and restarts.
- Ending by `q`, Ctrl-C, five signals and a closed terminal, and the save at Ctrl-Z. Two games at once, and a lock that's held and then released.
- A logbook that's empty, cut short, doubled, padded, behind 10 MB of junk, linked, or removed or replaced during play, and odd values of XDG_STATE_HOME.

### What's called proved
README.md said more than the claims do about the logbook and undo. In a scratch copy, all 94 claims were still proved with these five slips made together. I didn't run the tests on that copy.
- The merge before a save drops this game's new records, from memory too.
- A save writes nothing unless the logbook was damaged.
- A bad line isn't counted as damage, so it's written over with no copy.
- The command to run left takes just one step.
- A restart forgets most of what there is to undo, runs included.

## 2027-01-08, at 13d21f0
This second review looked where the first didn't. It found three small bugs, all in what the screen says. No saved record was lost or made worse. Keys are written as above.

### Bug 1: a win claims records that it didn't set, and goes on claiming them
- **Input:** Open two games. In one, type `1L.kLJhhfffq`, which saves both records at (35, 9). Hold the lock on the logbook's folder from another process, and in the other game type `1L.kLJhhkjfff`, which wins with (35, 11). Once the verdict shows, release the lock. Then quit, start again and press `1`.
- **Right answer:** "It set no record.", at least once the logbook has been read. NOTES.md says that a verdict gives "the records that it set at the time", and that a win "is judged against the records of any other game that's running too".
- **What it did:** "It set both records.", also after saving had recovered and its notice had gone, and in the next sitting. The menu rightly has 35 and 9.
- It happens with one game too, if the logbook's folder is out of reach from the start until after the win, as in the question below.

### Bug 2: with 16 colors, the rules page is wrong about the wall and about red marks
- **Input:** Start with `TERM=xterm`, `screen` or `linux`, and no COLORTERM. Press `5`, and compare the hold with the rules.
- **Right answer:** what the rules page describes can be seen, since README.md asks only for UTF-8 and 80 by 24. The page says that things fall "sideways where the back wall is lighter, and up or down where it's darker", and that a mark is "in red if it's broken".
- **What it did:** the whole back wall is the same black. The mark of box C, which only dents, is the same red (color 9) as that of the crushed eggs B. With NO_COLOR the wall has no shades either. The panel's words are right, and so is the screen with 256 colors.

### Bug 3: the menu says that a flight has no record while it shows that record
- **Input:** Open two games. In one, type `1L.kLJhhfffq`. In the other, type `1md` quickly, and wait a second. Or press `d` while a logbook with that record is out of reach, and then bring it back.
- **Right answer:** the notice goes when the record arrives, since it's no longer true.
- **What it did:** it showed "35 (par 35) ★" for flight 1, and "Flight 1 has no damage record yet." below. The harm is slight, and another `d` plays the record.

### For the owner to decide
**Should a game that couldn't read the logbook at the start take up its places once it can?** Make the logbook's folder a link, as to a drive that's mounted late, and save `5Lq`, on turn 7. Move the link's target away, start the game, and move it back. Any records return and the notice goes, so all looks well. But flight 5 is on turn 0, and one wait there replaces the saved turn 7 for good. That goes against rule 14 in NOTES.md. I haven't called it a bug, because the ticket settles that an open game doesn't take up another's places, though here no other game is running.

### What I tried
All but the search was with the built game, on a pseudo-terminal or in tmux.
- A search of every position of flights 1 to 7, in a model of my own. All 14 pars are exactly the best possible. I searched flight 8 only to turn 21, and as its briefing says, the first flip can't deliver both crates.
- A logbook with all 16 stars, written by the game from before running (148a4e1). It loads, and all 16 replays end with their record's number and leave the file unchanged. Each of their 318 frames of falling shows every thing once.
- Steps that are refused, `s`, Tab, Enter, a hint, undo, restart, the menu and the rules during a fall.
- 40 rounds of killing four games at about the time that they save, and a fifth as it starts. No record was lost, and no damage or stray file was left. Places are also saved while keys keep coming.
- A new home folder, a linked `.local`, and the logbook's whole folder removed or replaced during play. A file in the folder's place, a folder in the logbook's, and writes that fail partway, each then mended. Everything was saved.
- Two setups that no player is likely to have: a named pipe as the logbook hangs the game at the start, and a folder named `damaged-1` stops a damaged logbook from being saved, with the notice.
- Entries with good checksums, but with the year 1 or 9999, no such flight, a million turns, a false verdict or an extra field.
- Seven values of TERM, NO_COLOR, sizes from 0 by 0 to 2000 by 1000, and no terminal. Ctrl-Z, `bg` and `fg` under a shell. Arrows with other modifiers, Esc just before a key, split escape sequences, control keys and bad UTF-8.
