// The terms in which a night's claims are stated.
part of night

spec fn Night.is_possible(self, action: Action) -> Bool {
  match action {
    :wait => true
    :face(direction) => direction != @gardener.facing
    :walk(direction) => {
      to = @gardener.cell.next(direction)
      @garden.ground(to) is :lamp or (@garden.ground(to) is :lawn and not @places.has(to))
    }
  }
}

// Where a possible action leaves her. To switch a lamp, she stays where she is.
spec fn Night.gardener_after(self, action: Action) -> Gardener {
  match action {
    :wait => @gardener
    :face(facing) => Gardener { ..@gardener, facing }
    :walk(direction) => {
      to = @gardener.cell.next(direction)
      if @garden.ground(to) is :lamp { @gardener } else { Gardener { ..@gardener, cell: to } }
    }
  }
}

spec fn Night.walks_into(self, action: Action, cell: Cell) -> Bool {
  action is :walk(direction) and cell == @gardener.cell.next(direction)
}

// Whether `after` has the lamps that are lit now, but with any that she walks into switched.
spec fn Night.switching_leaves(self, action: Action, after: Set<Cell>) -> Bool {
  every cell: Cell {
    is_switched = @walks_into(action, cell) and @garden.ground(cell) is :lamp
    after.has(cell) == (@lit_lamps.has(cell) != is_switched)
  }
}

// Whether the effect names a figure just when she walks into that statue.
spec fn Night.names_bump(self, action: Action, effect: Effect) -> Bool {
  every figure: Figure {
    (effect == :bumped(figure)) == any index in 0..@places.size {
      @walks_into(action, @places[index]) and @garden.statues.get(index)?.figure == figure
    }
  }
}

// Whether she'd bump into the same statue, or none, if they stood in these other places.
spec fn Night.feels_alike(self, action: Action, others: [Cell]) -> Bool {
  :walk(direction) = action else return true
  to = @gardener.cell.next(direction)
  @garden.ground(to) is not :lawn
    or (others.size == @places.size
      and every index in 0..others.size { (others[index] == to) == (@places[index] == to) })
}

// Whether `after` is her map, less just the arrangements that would have felt different.
spec fn Night.feeling_leaves(self, action: Action, after: Chart) -> Bool {
  every others: List<Cell> {
    after.arrangements.has(others)
      == (@chart.arrangements.has(others) and @feels_alike(action, others))
  }
}

spec fn Night.is_all_known(self) -> Bool {
  every places in @chart.arrangements { places == @places }
}

spec fn Night.turn(self, watched: Set<Cell>) -> Turn {
  Turn { garden: @garden, gardener: @gardener.cell, watched }
}

spec fn stood_still(watched: Set<Cell>, before: [Cell], after: [Cell]) -> Bool {
  after.size == before.size and every index in 0..after.size {
    if watched.has(before[index]) or watched.has(after[index]) { after[index] == before[index] }
  }
}

// Whether each statue that moved was out of her sight halfway, whatever its gait. It's as wide as a
// cell, and a hedge hides the part of it that's there.
spec fn passed_unseen(garden: Garden, watched: Set<Cell>, before: [Cell], after: [Cell]) -> Bool {
  after.size == before.size and every index in 0..after.size {
    (from, to) = (before[index], after[index])
    to == from or every cell in watched {
      garden.ground(cell) is :hedge
        or (from.x + to.x - 2 * cell.x).abs() >= 2
        or (from.y + to.y - 2 * cell.y).abs() >= 2
    }
  }
}

proof fn turn_passes_unseen(rule: Turn, before: [Cell], after: [Cell]) {
  require rule.leads(before, after)

  claim passed_unseen(rule.garden, rule.watched, before, after)
}
