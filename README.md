# Putting Back the Statues

A puzzle game for the terminal, in ten gardens. The statues creep toward the gardener whenever she
isn't looking, and they're too heavy to move any other way. Get them all onto their own pedestals,
at the same moment, by dawn.

    stet build
    tmp/main

It needs a UTF-8 terminal of at least 80 by 24, and looks best in 256 colors. It saves nothing.

## Playing

| Key | What it does |
|-|-|
| arrows, or `h` `j` `k` `l` | walk, without turning. Walk into a lamp to light it or put it out |
| `w` `a` `s` `d` | turn to look north, west, south or east |
| space or `.` | wait |
| `u`, `r` | undo a turn, restart the garden |
| Esc or `?` | show the rules and the list of gardens |
| `q` | quit |

After each of your moves, each unseen statue takes one stride toward you. Lions step straight,
bishops step diagonally, and dancers leap like knights. You see what's ahead of you, if your lantern
or a lamp lights it and no hedge hides it. A pool also shows what's behind you or round a corner.
When routes tie you can't tell which a statue took, so the map shades every cell where it could be.

To win the first garden, press Enter and type `djjlljllkkak`.

## What's proved

These hold for any garden, in every turn that finishes. Indexes and overflow are checked at run time.

- No statue moves out of or into a cell that she sees, directly or in a pool, and a dancer never
  chooses a leap over one. Working out which cells she sees is only tested.
- A statue chooses only among strides that begin a shortest route to her side, and it can't choose
  to stay if it could take one unseen. That each statue gets one stride a turn, in its own gait, is
  only tested.
- A statue's shaded cells always include its true cell. Drawing them is only tested.
- No move puts anyone in a hedge, a pool, a lamp or someone else's cell. That they start apart
  and on the lawn is only tested.
- A night is won exactly when every statue is on its own pedestal, and no move changes a night that
  has ended. Counting the turns until dawn is only tested.

## What's only tested

- Lines of sight and reflections agree with a plain ray caster, in random gardens. The reach of
  lamps and the lantern is tested by examples.
- The map shades only what could have happened, and gives away nothing that she couldn't know.
- Every garden can be won however the ties fall, and none by standing still.
- The keys, the screens, undo, and putting the terminal back.
