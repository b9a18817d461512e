# Notes

## Open questions about the spec
None.

## Rules that must always hold
1. A statue never moves while I can see any part of it, directly or in a pool. So a bishop never
   brushes a lawn, pool or lamp that I see.
2. A statue that I can't see comes toward me by a shortest route that its gait allows.
3. The shading on my map always includes the cell where the statue really is.
4. The map shades only cells where the statue could be, and tells me nothing that I couldn't know.
5. Nobody ever stands in a hedge, a pool or a lamp, or in someone else's cell.
6. I win exactly when every statue is on its own pedestal, by dawn.
7. Every garden can be won before dawn, without luck: in each from 1 to 999, the walk wins within
   par, however the ties fall.
8. While the map is on my screen, no one slipped key, short of Ctrl-C, costs me a night that's
   under way.
9. A number always gives the same garden and walk, in every run.
10. A grown garden has no shortcuts. Even with luck, I can't win it in under 8 turns, or within par
    without ever turning, or at all by only waiting.
11. `g` never costs me a night, and never earns me a tick.
12. `n` and `p` go through the gardens in the order of their numbers, skipping none, and never open
    one outside 1 to 999.
13. `n` and `p` never add a tick or remove one.
14. A key held with Alt does nothing but dismiss "Quit?".
15. Unless I quit, or leave a night that I've won, no keys cost me a turn that I've played and not
    undone. Pressing `u` enough times on the map brings it back.

## Other rules that a player would notice
- Her gaze is a quarter circle. A cell is seen if any sliver of it is, and statues hide nothing.
- Her lantern reaches three cells and a lamp two, to the nearest whole cell. Hedges stop light too.
- Her gaze bounces once off the water's edge, as off a mirror, so a pool shows what's behind her or
  round a hedge.
- A pool in her line of sight, and all that it shows, needs no light. A reflection isn't reflected.
- What she sees after her move decides who is frozen, so a statue moves in the turn that she looks
  away.
- The statues move in order: lion, cub, dancer, bishop. Each routes around the others, and stops in
  any of the eight cells beside her. One that has no route stays still.
- A statue waits rather than step into view. If her gaze bars the first stride of every shortest
  route, it takes no detour.
- A statue doesn't lock onto its pedestal, so all of them have to be home at the same moment. That
  wins at once, without waiting for dawn.
- A dancer leaps over the two cells that touch both ends of her leap. She clears pools and statues,
  but not hedges or lamps.
- A bishop's stride brushes the two cells that share a side with both of its ends. He can't take it
  if she sees either, unless that's a hedge or lies outside the garden.
- A bishop can slip between two things that touch at a corner. The gardener can't see between two
  such hedges.
- Anyone may walk over any pedestal.
- She knows where the statues stood at dusk, and is shown where they are when the night ends.
- Walking, turning, waiting and switching a lamp each take a turn. Bumping into something takes
  none, and tells her which statue it was. Turning the way that she already faces does nothing.
- Ties fall at random in each new night. After an undo, the same move has the same result, but the
  map forgets what that move showed her.
- Opening another garden doesn't ask first, even by `n` or `p`.
- In a garden, `q` asks first, with the map still shown, even once the night has ended. `y` quits,
  and any other key, even `q`, `Y` or Ctrl-Z, only dismisses the question. In the menu, at "Which
  garden", or when the terminal is too small, `q` quits at once. Ctrl-C always does, unless it's
  held with Alt.
- `r` restarts at once, with fresh ties. Undoing at the new night's dusk brings back the old night
  exactly as it stood, even an ended one, and further undos go on back through it. An `r` at dusk
  adds no step to undo.
- Another garden always opens at dusk, even one that she has just left in mid-night. Opening one
  from a dusk adds no step to undo, and loses none.
- "Press u to go back to your night" is news like any other. Neither a restart nor choosing the
  garden that's already open brings it up.
- A night that was won with help counts as won when she leaves it. Restarting isn't leaving.
- Undoing a turn clears the news under the map. Undoing a restart or the opening of a garden brings
  the old night's news back.
- The map can be read in 16 colors or none. An empty pedestal has its cell's mark above it, and a
  lamp has it on either side of its post.
- Every garden is open from the start. The menu's ticks last until the program ends.
- The guide goes by her moves, and not by where they led. So it restarts a night that left the walk
  and came back to it, and one that dawn has ended.
- A restart by `g` isn't help, since it makes no turn. The guide's line is news like any other.
- Switching a lamp or walking backward isn't turning. Only `w`, `a`, `s` and `d` are.
- Every grown garden is called "A Wild Garden", and has a statue at least 8 strides from home.
- In a grown garden neither she nor a statue starts on any pedestal. No two have the same hedges,
  pools and lamps, even mirrored.
- At "Which garden", a fourth digit is ignored, and `00` and `000` are zero too. The refusal shows
  until the next digit or Backspace. Esc leaves "More gardens" chosen. Of pasted text, just the
  digits count.
