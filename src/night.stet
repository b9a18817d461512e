// One night in a garden, a turn at a time.
import random
import ./chart { Chart, found_in, moved }
import ./chase { choices }
import ./garden { Figure, Garden, Gardener, Ground }
import ./grid { Cell, Direction }
import ./sight { Sight }
import ./turn { Turn, one_more_turn }

pub type Action = walk(Direction) | face(Direction) | wait
pub type Outcome = won | too_late

// What came of an action.
pub type Effect =
  | walked
  | turned
  | waited
  | lit_lamp
  | doused_lamp
  | blocked(Ground)
  | bumped(Figure)
  | nothing

pub fn Effect.takes_a_turn(self) -> Bool {
  match self {
    :walked | :turned | :waited | :lit_lamp | :doused_lamp => true
    :blocked(_) | :bumped(_) | :nothing => false
  }
}

pub type Night {
  pub readonly garden: Garden,
  pub readonly gardener: Gardener,
  pub readonly lit_lamps: Set<Cell>,
  pub readonly turns_left: Size,
  pub readonly chart: Chart,
  // Where the statues really are, in the garden's order. It's private, so no screen can show it.
  places: List<Cell>,
  // Chooses between routes that tie.
  whim: random.Rng,
}
  // The truth is always among the arrangements on her map.
  claim @chart.arrangements.has(@places)

  // Everyone is on the lawn, in a cell of their own.
  claim @places.size == @garden.statues.size and @garden.has_room_for(@gardener.cell, @places)

// She begins knowing where they all stood at dusk.
pub fn Night.new(garden: Garden, turns: Size, seed: u32) -> Night {
  claim result.turns_left == turns

  places = garden.statues.map(statue => statue.start)
  Night {
    garden,
    gardener: garden.entrance,
    lit_lamps: garden.lit_at_dusk,
    turns_left: turns,
    chart: Chart(places),
    places,
    whim: random.new(seed),
  }
}

pub fn Night.sight(self) -> Sight { Sight(@garden, @gardener, @lit_lamps) }

// The cells that her map shades for one statue.
pub fn Night.shade(self, index: Size) -> Set<Cell> {
  require index < @places.size

  claim result.has(@places[index])

  @chart.shade(index)
}

pub fn Night.outcome(self) -> Outcome? {
  claim (result == :won)
    == (@places.size == @garden.statues.size
      and every index in 0..@places.size { @places[index] == @garden.statues[index].pedestal })
  claim (result == :too_late) == (result != :won and @turns_left == 0)

  if @garden.are_all_home(@places) { :won } else if @turns_left == 0 { :too_late } else { none }
}

// She acts first, and then each statue that she can't see takes a stride.
pub fn Night.act(edit self, action: Action) -> Effect {
  // No statue moves out of a cell that she now sees, or into one.
  claim stood_still(@sight().direct, old @places, @places)
  claim stood_still(@sight().reflected, old @places, @places)

  // Whatever she can do takes a turn, and she ends up just where it leaves her.
  claim result.takes_a_turn() == ((old self).outcome() is none and (old self).is_possible(action))
  claim @gardener == match action {
    :walk(direction)
      if result.takes_a_turn()
        and @garden.ground((old @gardener).cell.next(direction)) is :lawn => Gardener {
          ..old @gardener,
          cell: (old @gardener).cell.next(direction),
        }
    :face(facing) if result.takes_a_turn() => Gardener { ..old @gardener, facing }
    else => old @gardener
  }

  claim identical(@garden, old @garden)

  // If she takes a turn, dawn comes one nearer, and each statue has one turn of its own.
  claim if result.takes_a_turn() {
    @turns_left == old @turns_left - 1 and @turn(@sight().watched()).leads(old @places, @places)
  } else {
    @turns_left == old @turns_left and @places == old @places
  }

  // The end is final.
  claim if (old self).outcome() is not none { identical(self, old self) }

  if @outcome() is not none { return :nothing }
  effect: Effect = match action {
    :walk(direction) => @walk(@gardener.cell.next(direction))
    :face(direction) => @face(direction)
    :wait => :waited
  }

  if effect.takes_a_turn() { @pass_turn(@sight().watched()) }
  effect
}

spec fn Night.is_possible(self, action: Action) -> Bool {
  match action {
    :wait => true
    :face(direction) => direction != @gardener.facing
    :walk(direction) => {
      to = @gardener.cell.next(direction)
      @garden.ground(to) is :lamp or (@garden.ground(to) is :lawn and not @places.has(to))
    }
  }
}

spec fn Night.turn(self, watched: Set<Cell>) -> Turn {
  Turn { garden: @garden, gardener: @gardener.cell, watched }
}

spec fn stood_still(watched: Set<Cell>, before: [Cell], after: [Cell]) -> Bool {
  after.size == before.size and every index in 0..after.size {
    if watched.has(before[index]) or watched.has(after[index]) { after[index] == before[index] }
  }
}

fn Night.face(edit self, direction: Direction) -> Effect {
  if direction == @gardener.facing { return :nothing }
  @gardener.facing = direction
  :turned
}

fn Night.walk(edit self, to: Cell) -> Effect {
  ground = @garden.ground(to)
  if ground is :lamp { return @switch_lamp(to) }
  if ground is not :lawn { return :blocked(ground) }

  @examine(Set.of([to]))  // She feels her way, even backward.
  if @places.find(to) is some(index) { return :bumped(@garden.statues[index].figure) }
  @gardener.cell = to
  :walked
}

fn Night.switch_lamp(edit self, lamp: Cell) -> Effect {
  if @lit_lamps.swap_remove(lamp) { return :doused_lamp }
  @lit_lamps.add(lamp)
  :lit_lamp
}

fn Night.pass_turn(edit self, watched: Set<Cell>) {
  claim @turns_left == old @turns_left - 1
  claim @turn(watched).leads(old @places, @places)
  claim stood_still(watched, old @places, @places)

  spec rule = @turn(watched)
  @examine(watched)
  for index in 0..@places.size {
    invariant rule.leads_partway(old @places, @places, index)
    invariant stood_still(watched, old @places, @places)

    spec between = @places
    @creep(index, watched)
    proof one_more_turn(rule, old @places, between, @places, index)
  }

  @turns_left -= 1

  // When the night is over, she finds out where they all are.
  if @outcome() is none { @chart.note_not_won(@garden) } else { @chart = Chart(@places) }
}

fn Night.examine(edit self, cells: Set<Cell>) { @chart.note_found(cells, found_in(cells, @places)) }

fn Night.creep(edit self, index: Size, watched: Set<Cell>) {
  claim stood_still(watched, old @places, @places)

  open = choices(@garden, @places, index, @gardener.cell, watched)
  @places = moved(@places, index, open[@whim.below(open.size)])
  @chart.creep(@garden, index, @gardener.cell, watched)
}
