# Putting Back the Statues

This is a puzzle game for the terminal. You are the gardener in a sculpture garden whose statues
have wandered off their pedestals. They creep toward you whenever you aren't looking, and they're
too heavy to move any other way. You lead them home by choosing where to stand and when to look.
There's a tour of ten gardens, and the game grows 989 more.

## Building and starting it

You need Stet, and a UTF-8 terminal of at least 80 by 24. The game looks best in 256 colors, and it
saves nothing. Run these commands in this folder:

    stet build
    tmp/main

Press Enter to open the first garden. Type `djj` to turn east and walk two cells south, and the
middle of the screen looks like this:

    ╭─────────────────────────────────────────────╮ Dawn in 27 turns
    │                    ♣ ♣ ♣                    │ Par 12
    │                     ♣ ♣                     │
    │                    ♣ ♣ ♣                    │ {L} Lion, straight
    │                     ♣ ♣                     │     unseen
    │          ░{L}░     ♣ ♣ ♣     ♣ ♣ ♣     ♣ ♣ ♣│
    │          ░░░░░      ♣ ♣   ·   ♣ ♣ ╘═L═╛ ♣ ♣ │  ·  in sight
    │                 @►           ♣ ♣ ♣     ♣ ♣ ♣│  °  seen in a pool
    │                 ·    ·    ·   ♣ ♣       ♣ ♣ │  ,  lit but unseen
    │                    ♣ ♣ ♣                    │ ░░░ could be here
    │                     ♣ ♣   ·    ·            │ ╘═╛ pedestal
    ╰─────────────────────────────────────────────╯

You are the `@`, and the lion is following behind your back. Type `lljllkkak` to lead it round the
hedges to its pedestal. The line under the map then says:

    Every statue is home in 12 turns (par 12)! Press enter to go on.

To quit, press `q` and then `y`.

## How to play

One try at a garden is a *night*. It begins at *dusk*, when you know where every statue stands, and
each of your moves brings *dawn* one turn nearer. You win if all of the statues stand on their own
pedestals, at the same moment, by dawn. A win without the guide's help earns that garden a *tick*,
which the menu shows as ✓.

After each of your moves, each statue that you can't see takes one stride toward you, by a shortest
route. They move in the order lion, cub, dancer, bishop, and each has its own gait. Lions and cubs
step straight, dancers leap like knights in chess, and bishops step diagonally. When two routes
*tie* for shortest, you can't tell which one a statue took, so the map shades every cell where it
could be. When the night ends, the map shows where they really are.

You see what's ahead of you, if your lantern or a lamp lights it and no hedge hides it. A pool also
shows what's behind you or round a corner. A statue never moves out of, into or over a cell that you
see.

A bishop has width. His stride brushes the two cells that share a side with both of its ends, and he
can't take it if you see either, directly or in a pool. Lawn, pools and lamps all count, but a hedge
hides him. If your gaze bars the first stride of every shortest route, he waits. A dancer's leap
counts only the two cells that she leaps over, and no corner that she passes.

### The keys

| Key | What it does |
|-|-|
| arrows, or `h` `j` `k` `l` | Walk, without turning. The letters go west, south, north and east. Walk into a lamp to light it or put it out. |
| `w` `a` `s` `d` | Turn to look north, west, south or east. |
| space or `.` | Wait. |
| `r` | Restart the garden. |
| `n` `p` | Go to the next garden, or the previous one. |
| `u` | Undo a turn, a restart, or leaving a night that you haven't won. |
| `g` | Ask the guide for a move. |
| Enter | Go on after a win. |
| Esc or `?` | Show the menu, which has the rules and the list of gardens. |
| `q` | Quit. In a garden it asks "Quit?" first. Then `y` quits, and any other key plays on. |

A key held with Alt does nothing, except that it dismisses "Quit?". A terminal sends Alt as an Esc
before the key, so Esc followed at once by another key is taken as Alt. At once means within 50 ms,
or while the game is still busy with earlier keys.

### Par and the guide

Every garden has a *walk*, which is a fixed row of moves from dusk that wins however the ties fall.
Its length is the *par*, which the sidebar shows. You may be able to beat it. Undone turns don't
count.

The *guide* knows the walk. If your turns so far are the start of the walk, `g` makes its next move.
Otherwise `g` restarts the garden, as `r` does. Either way `u` takes it back, and once the night is
won `g` does nothing. Any turn that the guide made and you didn't undo is *help*. A win with help
earns no tick, and removes none.

### More gardens

"More gardens" in the menu counts the grown gardens that you've ticked. Enter there asks "Which
garden", and takes a number from 1 to 999. Type up to three digits and press Enter. Backspace erases
one, Esc goes back and `q` quits. While the open garden is a grown one and its night isn't won, an
empty answer goes back to that night. Otherwise it means the lowest grown garden without a tick, or
11 if all have one. After a win, Enter opens the next garden, or the menu after 10 and 999.

Gardens 11 to 999 are grown from their numbers, so each is the same in every run. They have two
statues up to 99, and then three. Par is 8 to 16, and dawn is twice par. They have no *shortcuts*:
even with luck, you can't win in under 8 turns, or within par without turning, or by only waiting.

From any garden, `n` and `p` leaf through all 999 in order, whether you've won or not. The row
doesn't wrap round. Each garden opens at dusk.

### Getting your night back

Choosing the garden that's already open, by its row or its number, goes back to its night as it
stood, even after dawn.

If you open another garden, by `n`, `p`, the menu or its number, `u` at the new dusk brings your
night back with all of its undos, even after dawn, and however many gardens you've passed through.
The line under the map says which garden that night is in.

A night that you've won is different. Going on from it, leafing from it or choosing any garden after
it begins a new night with nothing to undo.

## What's proved

Stet's prover checks the rules in this section, and tests check those in the next. These commands
run both:

    stet prove --thorough
    stet test --thorough --scripts

The proofs hold for any garden, in every turn that finishes. Indexes and overflow are checked at run
time. The proofs are about the game's rules and state, so they stop short of the keyboard and the
screen. "What the proofs leave to tests", below, lists all that they take as given.

### A night

- No statue moves out of, into or over a cell that you see, directly or in a pool. A bishop never
  brushes a lawn, pool or lamp that you see.
- In each turn the statues move one after another, in the garden's order. Each takes one unseen
  stride in its own gait, along a shortest route to your side, and stays only if there's no such
  stride.
- A statue's shaded cells always include its true cell.
- The shading is exactly what you can deduce. The map starts from the statues' true places, and
  after each move it keeps just the arrangements that fit your old map, what you felt and saw, and
  the night's not being won. When the night ends it holds the truth.
- From dusk on, everyone stands on the lawn, in a cell of their own.
- Each move that you can make brings dawn one turn nearer, and leaves you where you asked. One that
  you can't make takes no time and moves nobody.
- You, the statues and the lamps start as the garden says. A lamp switches just when you walk into
  it, and a bump names the statue that's really there.
- A night is won exactly when every statue is on its own pedestal, and otherwise lost exactly when
  no turns are left. No move changes a night that has ended.

### Undo, the guide, ticks and leafing

- Unless the night is won, only an undo or quitting loses a turn that you've played. Anything else
  keeps all that there was to undo, and either leaves the night's turns standing or keeps the night
  for undo.
- An undo brings back exactly the night that was last kept, in its own garden.
- A restart after dusk keeps the old night and all of its undos. A restart at dusk adds no step to
  undo.
- Unless its night is won, choosing the open garden by its row or its number changes nothing but the
  screen. The same goes for giving no number in a grown garden.
- The guide never adds or removes a tick, and does nothing once the night is won. If it takes a turn
  or restarts, it keeps the old night for undo.
- A turn ticks the garden exactly when it wins without help. Any turn that the guide made in that
  night is help, unless you undid it.
- Leafing goes to the very next or previous number, with all of that garden's turns left, and never
  adds or removes a tick. At either end of the row it changes only the line under the map. The open
  garden's number is always 1 to 999.
- If you leaf in mid-night or at dawn, that night and all of its undos are kept. Leafing on before
  you've taken another turn leaves the undos as they were.

### Grown gardens

Each time that a garden is grown, it has to pass two checks, or another is tried in its place. It's
proved that a garden which passes them has these properties, with the statues moving by the rules
above:

- However the ties fall, each move of its walk takes a turn, and just the last one wins.
- It has none of the three shortcuts that "More gardens" lists.
- Its par is 8 to 16, and dawn is twice par.

## What's only tested

Several of the tests compare the game with a slow, plain version of the rules in src/plain.tests.

### What the proofs leave to tests

- The cells that you see, by lantern, lamp and pool, agree with a plain ray caster, in random
  gardens and in those of the tour.
- A garden is laid out as its plan says, each statue has the right gait and the right place in the
  order, and the compass points the right way.
- A garden's number leads to the right map, when you open it, restart it or leaf to it.
- Each key does what this page says, and your answer at "Which garden" is read rightly.
- The drawn map shades just the unseen cells where a statue could be, and the screen shows all of
  it.
- The guide makes the walk's next move, and your own turns never count as help.
- The two checks on a grown garden have their own version of your moves and of how a night starts,
  and those match the game's. Every number finds a garden that passes them.

### Nights and gardens

- Whole nights go by the plain rules, and the map holds what those let you deduce.
- Every way that ties could fall does happen, and they fall anew each night and in each run.
- Each walk of the tour wins however the ties fall, and none of its gardens is won by standing
  still.
- The script test/every_garden.stet grows all of 11 to 999. Each has its statues, hedges and a pool
  or a lamp, nobody starts on a pedestal, and its walk wins real nights. No two are alike, and a
  fingerprint shows that no garden or walk has changed.

### The screen and the keys

- The sidebar calls a statue frozen just when you see it, directly or in a pool.
- Without color, the map still shows which lawn, water, lamps and pedestals you see. In 16 colors,
  none of its marks vanishes.
- While the map is shown, no one key but Ctrl-C costs a night that's under way.
- From the keyboard, `u` goes back through every turn since you last left a won night, and no
  further. A garden opens with "Press u to go back" just when that's so, and names the right night.
- On every screen, a key held with Alt does nothing but dismiss "Quit?".
- A garden that's leafed to looks just as it does from "Which garden", and the menu follows it. `n`
  and `p` leaf only from the map.
- The menu, the question before quitting and undoing a turn work as this page says, and the terminal
  is put back when the game ends.

A garden has to open within three seconds, and that was only measured by hand. The slowest takes
about a third of a second.
