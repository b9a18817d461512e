# Notes

"You" are the player, who is the gardener. README.md introduces the other words that are used here.

## Rules that must always hold
1. A statue never moves while you can see any part of it, directly or in a pool. So a bishop never
   brushes a lawn, pool or lamp that you see.
2. A statue that you can't see comes toward you by a shortest route that its gait allows.
3. The shading on your map always includes the cell where the statue really is. It covers only cells
   where the statue could be, and tells you nothing that you couldn't know.
4. Nobody ever stands in a hedge, a pool or a lamp, or in someone else's cell.
5. You win exactly when every statue is on its own pedestal, by dawn.
6. Every garden can be won before dawn, without luck: in each from 1 to 999, the walk wins within
   par, however the ties fall.
7. A number always gives the same garden and walk, in every run.
8. A grown garden has no shortcuts. Even with luck, you can't win it in under 8 turns, or within par
   without ever turning, or at all by only waiting.
9. Unless you quit, or leave a night that you've won, no keys cost you a turn that you've played and
   not undone. Pressing `u` enough times on the map brings it back. While the map is shown, no one
   slipped key, short of Ctrl-C, costs you a night that's under way, and `g` never costs you any
   night.
10. `g`, `n` and `p` never add a tick or remove one.
11. `n` and `p` go through the gardens in the order of their numbers, skipping none, and never open
    one outside 1 to 999.
12. A key held with Alt does nothing but dismiss "Quit?".

## Other rules that a player would notice
### Seeing
- Your gaze is a quarter circle. A cell is seen if any sliver of it is, and statues hide nothing.
- Your lantern reaches three cells and a lamp two, to the nearest whole cell. Hedges stop light too.
- Your gaze bounces once off the water's edge, as off a mirror. A reflection isn't reflected.
- A pool in your line of sight, and all that it shows, needs no light.
- You can't see between two hedges that touch at a corner.

### Moving
- Walking, turning, waiting and switching a lamp each take a turn. Bumping into something takes
  none, and tells you which statue it was. Turning the way that you already face does nothing.
- What you see after your move decides who is frozen, so a statue moves in the turn that you look
  away.
- Each statue routes around the others, and stops in any of the eight cells beside you. One that has
  no route stays still.
- If your gaze bars the first stride of every shortest route, any statue waits, and takes no detour.
- A dancer leaps over the two cells that touch both ends of her leap. She clears pools and statues,
  but not hedges or lamps.
- A bishop can slip between two things that touch at a corner. What lies outside the garden hides
  him, as a hedge does.
- Anyone may walk over any pedestal, and a statue doesn't lock onto its own. Once all are home you
  win at once, without waiting for dawn.
- Ties fall at random in each new night, even after a restart.

### Undoing, restarting and the guide
- After an undo, the same move has the same result, but the map forgets what that move showed you.
- Neither `r` nor opening another garden asks first.
- Undoing at the dusk after a restart brings back the old night exactly as it stood, even an ended
  one, and further undos go on back through it.
- Another garden always opens at dusk, even one that you have just left in mid-night. Opening one
  from a dusk adds no step to undo, and loses none.
- A night that was won with help counts as won when you leave it. Restarting isn't leaving.
- The guide goes by your moves, and not by where they led. So it restarts a night that left the walk
  and came back to it, and one that dawn has ended. Its restart isn't help, since it makes no turn.

### The screen
- The line under the map is the news. Undoing a turn clears it, and undoing a restart or the opening
  of a garden brings the old night's news back.
- The guide's line and "Press u to go back to your night" are news like any other. Neither a restart
  nor choosing the garden that's already open brings up the second.
- "Quit?" is asked with the map still shown, even once the night has ended. Any key but `y`, even
  `q`, `Y` or Ctrl-Z, only dismisses it. In the menu, at "Which garden", or when the terminal is too
  small, `q` quits at once. Ctrl-C always does, unless it's held with Alt.
- The map can be read in 16 colors or none. An empty pedestal has its cell's mark above it, and a
  lamp has it on either side of its post.

### Choosing a garden
- Every garden is open from the start. The menu's ticks last until the program ends.
- At "Which garden", a fourth digit is ignored, and `00` and `000` are zero too. The refusal shows
  until the next digit or Backspace. Esc leaves "More gardens" chosen. Of pasted text, just the
  digits count.
- Every grown garden is called "A Wild Garden", and has a statue at least 8 strides from home.
- In a grown garden neither you nor a statue starts on any pedestal. No two have the same hedges,
  pools and lamps, even mirrored.
- For a shortcut, switching a lamp or walking backward isn't turning. Only `w`, `a`, `s` and `d` are.
