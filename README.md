# Putting Back the Statues

A puzzle game for the terminal, with a tour of ten gardens and 989 more that it grows. The statues
creep toward the gardener whenever she isn't looking, and they're too heavy to move any other way.
Get them all onto their own pedestals, at the same moment, by dawn.

    stet build
    tmp/main

It needs a UTF-8 terminal of at least 80 by 24, and looks best in 256 colors. It saves nothing.

## Playing

| Key | What it does |
|-|-|
| arrows, or `h` `j` `k` `l` | walk, without turning. Walk into a lamp to light it or put it out |
| `w` `a` `s` `d` | turn to look north, west, south or east |
| space or `.` | wait |
| `r` | restart the garden |
| `n` `p` | go to the next garden, or the previous one |
| `u` | undo a turn, a restart, or leaving a night that you haven't won |
| `g` | ask the guide for a move |
| Esc or `?` | show the rules and the list of gardens |
| `q` | quit. In a garden it asks first: `y` quits, and any other key plays on |

A key held with Alt does nothing, except that it dismisses "Quit?". A terminal sends Alt as an Esc
before the key, so Esc followed at once by another key is taken as Alt. At once means within 50 ms,
or while the game is still busy with earlier keys.

After each of your moves, each unseen statue takes one stride toward you. Lions step straight,
bishops step diagonally, and dancers leap like knights. You see what's ahead of you, if your lantern
or a lamp lights it and no hedge hides it. A pool also shows what's behind you or round a corner.
When routes tie you can't tell which a statue took, so the map shades every cell where it could be.

A bishop has width. His stride brushes the two cells that share a side with both of its ends, and he
can't take it if you see either, directly or in a pool. Lawn, pools and lamps all count, but a hedge
hides him. If your gaze bars the first stride of every shortest route, he waits. A dancer's leap
counts only the two cells that she leaps over, and no corner that she passes.

To win the first garden, press Enter and type `djjlljllkkak`.

## Par and the guide

Every garden has a *walk*: a fixed row of moves from dusk that wins however the ties fall. Its length
is the *par*, which the sidebar shows. You may be able to beat it. Undone turns don't count.

If your turns so far are the start of the walk, `g` makes its next move. Otherwise `g` restarts the
garden, as `r` does. Either way `u` takes it back, and once the night is won `g` does nothing. A win
in which the guide made any turn that you didn't undo earns no tick in the menu, and removes none.

## More gardens

"More gardens" in the menu counts the grown gardens that you've ticked, and Enter there asks for a
number from 1 to 999. Type up to three digits and press Enter. Backspace erases one, Esc goes back
and `q` quits. While the open garden is a grown one and its night isn't won, an empty answer goes
back to that night. Otherwise it means the lowest grown garden without a tick, or 11 if all have
one. After a win, Enter opens the next garden, or the menu after 10 and 999.

Gardens 11 to 999 are grown from their numbers, so each is the same in every run. They have two
statues up to 99, and then three. Par is 8 to 16, and dawn is twice par. They have no shortcuts: even
with luck, you can't win in under 8 turns, or within par without turning, or by only waiting.

From any garden, `n` and `p` leaf through all 999 in order, whether you've won or not. The row doesn't
wrap round. Each garden opens at dusk.

## Getting your night back

Choosing the garden that's already open, by its row or its number, goes back to its night as it
stood, even after dawn.

If you open another garden, by `n`, `p`, the menu or its number, `u` at the new dusk brings your
night back with all of its undos, even after dawn, and however many gardens you've passed through.
The line under the map says which garden that night is in.

A night that you've won is different. Going on from it, leafing from it or choosing any garden after
it begins a new night with nothing to undo.

## What's proved

These hold for any garden, in every turn that finishes. Indexes and overflow are checked at run time.
The proofs take three things as given, which are only tested:

- which cells the gardener sees
- how a garden is laid out, including each statue's gait and which way the compass points
- that a garden's number leads to the right map, when you open it, restart it or leaf to it

The rules of a night:

- No statue moves out of, into or over a cell that she sees, directly or in a pool. A bishop never
  brushes a lawn, pool or lamp that she sees.
- In each turn the statues move one after another, in the garden's order. Each takes one unseen
  stride in its own gait, along a shortest route to her side, and stays only if there's no such
  stride. That the order is lion, cub, dancer, bishop is only tested.
- A statue's shaded cells always include its true cell.
- The shading is exactly what she can deduce. The map starts from the statues' true places, and after
  each move it keeps just the arrangements that fit her old map, what she felt and saw, and the
  night's not being won. When the night ends it shows the truth. Drawing it is only tested.
- From dusk on, everyone stands on the lawn, in a cell of their own.
- Each move that she can make brings dawn one turn nearer, and leaves her where she asked. One that
  she can't make takes no time and moves nobody.
- She, the statues and the lamps start as the garden says. A lamp switches just when she walks into
  it, and a bump names the statue that's really there.
- A night is won exactly when every statue is on its own pedestal, and otherwise lost exactly when
  no turns are left. No move changes a night that has ended.

Undo, the guide, ticks and leafing:

- Unless the night is won, only an undo or quitting loses a turn that you've played. Anything else
  keeps all that there was to undo, and either leaves the night's turns standing or keeps the night
  for `u`. Which key does what is only tested.
- An undo brings back exactly the night that was last kept, in its own garden.
- A restart after dusk keeps the old night and all of its undos for `u`. A restart at dusk adds no
  step to undo. That it tells the two apart rightly is only tested.
- Unless its night is won, choosing the open garden by its row or its number changes nothing but the
  screen. The same goes for giving no number in a grown garden. Reading your answer is only tested.
- `g` never adds or removes a tick, and does nothing once the night is won. If it takes a turn or
  restarts, it keeps the old night for `u`. That it makes the walk's next move is only tested.
- A turn ticks the garden exactly when it wins without help. Any turn that `g` made in that night is
  help, unless you undid it. That your own turns never count as help is only tested.
- `n` and `p` go to the very next or previous number, with all of that garden's turns left, and never
  add or remove a tick. At either end of the row they change only the line under the map. The open
  garden's number is always 1 to 999.
- If you press `n` or `p` in mid-night or at dawn, that night and all of its undos are kept for `u`.
  Leafing on before you've taken another turn leaves the undos as they were.

Each time that a garden is grown, it has to pass two checks, or another is tried in its place. It's
proved that a garden which passes them has these properties, with the statues moving by the rules
above:

- However the ties fall, each move of its walk takes a turn, and just the last one wins.
- It has none of the three shortcuts that "More gardens" lists.
- Its par is 8 to 16, and dawn is twice par.

The checks have their own version of the gardener's moves and of how a night starts. That those
match the game's is only tested, and so is that every number finds a garden which passes.

## What's only tested

src/plain.tests has a slow, plain version of the rules, which several of these compare the game with.

- Which cells she sees, by lantern, lamp and pool, agrees with a plain ray caster, in random gardens
  and in those of the tour.
- Whole nights go by the plain rules, and the map holds what those let her deduce. That also checks
  the statues' gaits and their order.
- The drawn map shades just the unseen cells where a statue could be, and the screen shows all of
  it. The sidebar calls a statue frozen just when she sees it, directly or in a pool.
- Without color, the map still shows which lawn, water, lamps and pedestals she sees. In 16 colors,
  none of its marks vanishes.
- Every way that ties could fall does happen, and they fall anew each night and in each run.
- Each walk of the tour wins however the ties fall, and none of its gardens is won by standing
  still.
- test/every_garden.stet grows all of 11 to 999. Each has its statues, hedges and a pool or a lamp,
  nobody starts on a pedestal, and its walk wins real nights. No two are alike, and a fingerprint
  shows that no garden or walk has changed.
- While the map is shown, no one key but Ctrl-C costs a night that's under way.
- From the keyboard, `u` goes back through every turn since you last left a won night, and no
  further. A garden opens with "Press u to go back" just when that's so, and names the right night.
- On every screen, a key held with Alt does nothing but dismiss "Quit?".
- A garden that's leafed to looks just as it does from "Which garden", and the menu follows it. `n`
  and `p` leaf only from the map.
- Reading a garden's plan, the keys, the question before quitting, the menu, choosing a garden by
  its number, undoing a turn, and putting the terminal back.

The limit of three seconds to open a garden was measured by hand. The slowest takes about a third
of a second.
