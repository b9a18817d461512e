// One night in a garden, a turn at a time.
part night_terms

import random
import ./chart { Chart, found_in, look_alike, moved }
import ./chase { choices }
import ./garden { Figure, Garden, Gardener, Ground }
import ./grid { Cell, Direction }
import ./sight { Sight }
import ./turn { Turn, one_more_turn, spread_goes_on }

pub type Action = walk(Direction) | face(Direction) | wait
pub type Outcome = won | too_late

// What came of an action.
pub type Effect =
  | walked
  | turned
  | waited
  | lit_lamp
  | doused_lamp
  | blocked(Ground)
  | bumped(Figure)
  | nothing

pub fn Effect.takes_a_turn(self) -> Bool {
  match self {
    :walked | :turned | :waited | :lit_lamp | :doused_lamp => true
    :blocked(_) | :bumped(_) | :nothing => false
  }
}

pub type Night {
  pub readonly garden: Garden,
  pub readonly gardener: Gardener,
  pub readonly lit_lamps: Set<Cell>,
  pub readonly turns_left: Size,
  pub readonly chart: Chart,
  // Where the statues really are, in the garden's order. It's private, so no screen can show it.
  places: List<Cell>,
  // Chooses between routes that tie.
  whim: random.Rng,
}
  // The truth is always among the arrangements on her map.
  claim @chart.arrangements.has(@places)

  // Everyone is on the lawn, in a cell of their own.
  claim @places.size == @garden.statues.size and @garden.has_room_for(@gardener.cell, @places)

// She begins knowing where they all stood at dusk.
pub fn Night.new(garden: Garden, turns: Size, seed: u32) -> Night {
  claim result.turns_left == turns
  claim result.is_all_known()

  // Everyone starts where the garden says, and so do the lamps.
  claim identical(result.garden, garden) and result.gardener == garden.entrance
  claim every index in 0..result.places.size { result.places[index] == garden.statues[index].start }
  claim every cell: Cell { result.lit_lamps.has(cell) == garden.lit_at_dusk.has(cell) }

  places = garden.statues.map(statue => statue.start)
  Night {
    garden,
    gardener: garden.entrance,
    lit_lamps: garden.lit_at_dusk,
    turns_left: turns,
    chart: Chart(places),
    places,
    whim: random.new(seed),
  }
}

pub fn Night.sight(self) -> Sight { Sight(@garden, @gardener, @lit_lamps) }

// The cells that her map shades for one statue.
pub fn Night.shade(self, index: Size) -> Set<Cell> {
  require index < @places.size

  claim result.has(@places[index])
  claim every cell: Cell {
    result.has(cell) == any places in @chart.arrangements { places.get(index) == cell }
  }

  @chart.shade(index)
}

pub fn Night.outcome(self) -> Outcome? {
  claim (result == :won) == @garden.is_solved_by(@places)
  claim (result == :too_late) == (result != :won and @turns_left == 0)

  if @garden.are_all_home(@places) { :won } else if @turns_left == 0 { :too_late } else { none }
}

// She acts first, and then each statue that she can't see takes a stride.
pub fn Night.act(edit self, action: Action) -> Effect {
  // No statue moves out of a cell that she now sees, or into one.
  claim stood_still(@sight().direct, old @places, @places)
  claim stood_still(@sight().reflected, old @places, @places)

  // Nor does any part of one show on its way.
  claim passed_unseen(@garden, @sight().watched(), old @places, @places)

  // Whatever she can do takes a turn, and she ends up just where it leaves her.
  claim result.takes_a_turn() == ((old self).outcome() is none and (old self).is_possible(action))
  claim @gardener
    == if result.takes_a_turn() { (old self).gardener_after(action) } else { old @gardener }
  claim identical(@garden, old @garden)

  // A lamp is switched just when she walks into it.
  claim if (old self).outcome() is none { (old self).switching_leaves(action, @lit_lamps) }

  // Her map counts on her being told truly which statue she bumped into.
  claim if (old self).outcome() is none { (old self).names_bump(action, result) }

  // If she takes a turn, dawn comes one nearer, and each statue has one turn of its own.
  claim if result.takes_a_turn() {
    @turns_left == old @turns_left - 1 and @turn(@sight().watched()).leads(old @places, @places)
  } else {
    @turns_left == old @turns_left and @places == old @places
  }

  // Her map then allows just what fits her old map and all that she has felt and seen.
  claim if @outcome() is none and not result.takes_a_turn() {
    (old self).feeling_leaves(action, @chart)
  }

  claim if @outcome() is none and result.takes_a_turn() {
    watched = @sight().watched()
    every after: List<Cell> {
      @chart.arrangements.has(after)
        == (not @garden.is_solved_by(after) and any before in old @chart.arrangements {
          (old self).feels_alike(action, before)
            and look_alike(watched, before, old @places)
            and @turn(watched).leads(before, after)
        })
    }
  }

  claim if result.takes_a_turn() and @outcome() is not none { @is_all_known() }

  // The end is final.
  claim if (old self).outcome() is not none { identical(self, old self) }

  if @outcome() is not none { return :nothing }
  effect = @move_gardener(action)
  if not effect.takes_a_turn() { return effect }

  spec felt = @chart.arrangements
  prove every before in felt {
    (old @chart).arrangements.has(before) and (old self).feels_alike(action, before)
  }

  watched = @sight().watched()
  @pass_turn(watched)
  prove identical(watched, @sight().watched())
  effect
}

fn Night.move_gardener(edit self, action: Action) -> Effect {
  claim result.takes_a_turn() == (old self).is_possible(action)
  claim @gardener
    == if result.takes_a_turn() { (old self).gardener_after(action) } else { old @gardener }
  claim (old self).feeling_leaves(action, @chart)
  claim (old self).switching_leaves(action, @lit_lamps)
  claim (old self).names_bump(action, result)

  match action {
    :walk(direction) => @walk(@gardener.cell.next(direction))
    :face(direction) => @face(direction)
    :wait => :waited
  }
}

fn Night.face(edit self, direction: Direction) -> Effect {
  if direction == @gardener.facing { return :nothing }
  @gardener.facing = direction
  :turned
}

fn Night.walk(edit self, to: Cell) -> Effect {
  ground = @garden.ground(to)
  if ground is :lamp { return @switch_lamp(to) }
  if ground is not :lawn { return :blocked(ground) }

  @examine(Set.of([to]))  // She feels her way, even backward.
  if @places.find(to) is some(index) { return :bumped(@garden.statues[index].figure) }
  @gardener.cell = to
  :walked
}

fn Night.switch_lamp(edit self, lamp: Cell) -> Effect {
  if @lit_lamps.swap_remove(lamp) { return :doused_lamp }
  @lit_lamps.add(lamp)
  :lit_lamp
}

fn Night.pass_turn(edit self, watched: Set<Cell>) {
  claim @turns_left == old @turns_left - 1
  claim @turn(watched).leads(old @places, @places)
  claim stood_still(watched, old @places, @places)
  claim passed_unseen(@garden, watched, old @places, @places)
  claim every after: List<Cell> {
    @chart.arrangements.has(after)
      == if @outcome() is none {
        not @garden.is_solved_by(after) and any before in old @chart.arrangements {
          look_alike(watched, before, old @places) and @turn(watched).leads(before, after)
        }
      } else {
        after == @places
      }
  }

  spec rule = @turn(watched)
  @examine(watched)
  spec starts = @chart.arrangements
  for index in 0..@places.size {
    invariant rule.leads_partway(old @places, @places, index)
    invariant rule.spreads(starts, @chart.arrangements, index)
    invariant stood_still(watched, old @places, @places)

    spec between = @places
    spec reached = @chart.arrangements
    @creep(index, watched)
    proof one_more_turn(rule, old @places, between, @places, index)
    proof spread_goes_on(rule, starts, reached, @chart.arrangements, index)
  }

  prove every after: List<Cell> {
    @chart.arrangements.has(after) == any before in old @chart.arrangements {
      look_alike(watched, before, old @places) and rule.leads(before, after)
    }
  }

  proof turn_passes_unseen(rule, old @places, @places)
  @turns_left -= 1

  // When the night is over, she finds out where they all are.
  if @outcome() is none { @chart.note_not_won(@garden) } else { @chart = Chart(@places) }
}

fn Night.examine(edit self, cells: Set<Cell>) {
  claim every places: List<Cell> {
    @chart.arrangements.has(places)
      == ((old @chart).arrangements.has(places) and look_alike(cells, places, @places))
  }

  @chart.note_found(cells, found_in(cells, @places))
}

fn Night.creep(edit self, index: Size, watched: Set<Cell>) {
  claim stood_still(watched, old @places, @places)

  open = choices(@garden, @places, index, @gardener.cell, watched)
  @places = moved(@places, index, open[@whim.below(open.size)])
  @chart.creep(@garden, index, @gardener.cell, watched)
}
