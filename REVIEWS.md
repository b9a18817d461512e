# Reviews

## 2027-01-08, at a1aae10

Cells are (column, row), from (0, 0) at the top left.

### What I tried
All of it was in the built program, on a terminal.

- About 15,000 random keys (moves, `u`, `r`, `n` and `p`) in over 100 gardens, against a separate
  model of NOTES.md's rules. What she sees, the shading, dawn and each undo agreed after every key.
- Most of the ticket's cases, a win on the last turn, 500 restarts undone, and undoing across `n`
  and `p` after the guide's help.
- Keys with Ctrl and Alt, function keys, pastes, digits that aren't ASCII, resizing in mid-night,
  and closing the terminal.
- The most uncertain map that a search found in garden 10. No key took over 0.02 s.

### Bugs
1. **Alt-q quits in mid-night, without asking.**
   - Input: in garden 1 type `djjlljllkkak`, Enter and `..`. That earns a tick, and leaves a night
     under way in garden 2. Then press Alt-q once, on a terminal that sends it as the bytes `1b 71`,
     as tmux does. It's the same in garden 437.
   - Right answer: the game goes on, whether it asks "Quit?" or ignores the key. Rule 8 in NOTES.md
     says that while the map is shown, no one slipped key, short of Ctrl-C, costs a night.
   - What it did: it ended at once, with status 0. The night and every tick were lost.

### For the owner to decide
These follow the tickets or NOTES.md, but could hurt a player.

1. **Enter doesn't lead back from the rules to a grown garden.** In garden 437 type `..`, and then
   Esc, Enter, Enter. Garden 11 opens, and `u` doesn't bring the night back. In the tour, Esc and
   Enter resume the night, and NOTES.md says "From the menu, Enter goes back to the night that's
   under way". From 11 on, she has to type the garden's number, which neither the menu nor the
   question shows. One who leafed there may not have noticed it.
2. **A slipped `n` or `p` at dawn can't be taken back.** In garden 10 wait 72 times. The screen says
   "Press u to undo". Press `n`, and `u` then does nothing, so all 72 turns are gone. After a slipped
   `r` they come back. It also drops an unfinished night that was kept: in garden 1, `djjn`, thirty
   waits and `n` leave no way back to it.
3. **A dancer has no width, though a bishop has.** In garden 10 type `llal`. On the last key she
   leaps from (3, 5) to (5, 6), while (5, 5) is in sight. A statue as wide as a cell would clip that
   cell's corner, and SPEC.md says that none moves "while any part of it is visible". NOTES.md counts
   only the two cells that she leaps over. Changing that could change the walks and grown gardens.

## 2027-01-08, a second review, at a1eb311

The code hasn't changed since the review above, so its Alt-q bug is still open.

### What I tried
All of it was in the built program, on a terminal.

- Leafing through all 999 gardens in one sitting, and winning each by `g` and then by hand. Each
  opened within 0.3 s and fitted 80 by 24, and the menu ended with every tick.
- A separate solver, on the maps and walks as the screen showed them. All 999 walks win however the
  ties fall, no grown garden has any of the three shortcuts, and no two are alike, even mirrored.
- About 12,000 random keys, sent in bursts, across the menu, "Which garden", "Quit?", the guide,
  restarts, leafing and undo. The garden, dawn, help and ticks agreed with a model after each burst.
- Ctrl-Z, `bg` and `fg` with a resize between, four signals, pipes, and sizes from 2 by 2 to 500 by
  200. The night outlasted the suspension and the resizing, and the terminal was always put back.
- The menu and garden 10 in 256 colors, 16 and none, the keypad's Enter, and broken UTF-8.
- 21,600 turns kept for undo in garden 10. That took 140 MB, and about 2 ms a key.
- Holding `n` for ten seconds. The screen fell about a second behind, and so did Ctrl-C.

### Bugs
1. **At "Quit?", a letter held with Alt is also played.** It's slight, since `u` takes it back, and
   is best mended together with Alt-q.
   - Input: in garden 1 type `djq`, so that "Quit?" shows with dawn 28 turns off. Then press Alt-j,
     Alt-r or Alt-n, on a terminal that sends Alt as the byte `1b` before the letter, as tmux does.
   - Right answer: the question goes, and nothing else changes. NOTES.md says that any key but `y`
     "only dismisses the question".
   - What it did: the question went, but Alt-j also took a turn, Alt-r restarted the night, and Alt-n
     opened garden 2.

### For the owner to decide
These follow the tickets or NOTES.md, but could hurt a player.

1. **After a slipped `n`, going back by the menu loses the night.** In garden 1 type `djjn`, and
   then `?`, Up, Enter. Garden 1 opens at dusk, and `u` does nothing. Going back by `p` also shows
   dusk, though there `u` still works. Nothing on the screen says that a night is being kept for
   `u`, as the guide's restart does.
2. **Reading the rules after dawn loses every undo.** In garden 1 wait 30 times. The screen says
   "Press u to undo". Press `?` and then Enter, which is the only way back to the map. It's dusk, and
   `u` does nothing. Alt-Enter does the same in one key. An unfinished night that a restart had kept
   goes too, as after `djjr` and thirty waits.
