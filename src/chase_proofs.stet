// What a shortest route is, and why the search finds one.
part of chase

spec fn Chase.is_vacant(self, cell: Cell) -> Bool {
  @garden.ground(cell) is :lawn and cell != @gardener and not @statues.has(cell)
}

spec fn Chase.goes_unseen(self, from: Cell, to: Cell, watched: Set<Cell>) -> Bool {
  not watched.has(from)
    and not watched.has(to)
    and (every cell in watched { not @gait.crosses(from, to, cell) })
    and every cell in watched {
      if @gait.brushes(from, to, cell) { @garden.ground(cell) is :hedge }
    }
}

spec fn Chase.can_stride(self, from: Cell, to: Cell) -> Bool {
  @gait.joins(from, to) and @is_vacant(to) and every cell: Cell {
    if @gait.crosses(from, to, cell) { @garden.ground(cell) is :lawn | :pool }
  }
}

spec fn Chase.arrives_within(self, from: Cell, strides: Int) -> Bool {
  if from.touches(@gardener) { return true }
  strides > 0 and any to: Cell { @can_stride(from, to) and @arrives_within(to, strides - 1) }
}

// After this stride, it can reach her in fewer strides than it could before.
spec fn Chase.begins_shortest_route(self, from: Cell, to: Cell) -> Bool {
  @can_stride(from, to) and any strides: Int {
    strides >= 0 and @arrives_within(to, strides) and not @arrives_within(from, strides)
  }
}

spec fn Chase.advances_unseen(self, from: Cell, to: Cell, watched: Set<Cell>) -> Bool {
  @begins_shortest_route(from, to) and @goes_unseen(from, to, watched)
}

// `reached` has the free cells within that many strides of her, and `rim` has the farthest of them.
spec fn Chase.has_searched(self, strides: Int, reached: Set<Cell>, rim: [Cell]) -> Bool {
  (every cell: Cell {
    reached.has(cell) == (@is_vacant(cell) and @arrives_within(cell, strides))
  })
    and (every cell in rim { reached.has(cell) })
    and every cell in reached {
      rim.has(cell) or (strides > 0 and @arrives_within(cell, strides - 1))
    }
}

spec fn Chase.spreads(
  self,
  reached: Set<Cell>,
  rim: [Cell],
  wider: Set<Cell>,
  added: [Cell],
) -> Bool {
  (every cell: Cell { wider.has(cell) == (reached.has(cell) or added.has(cell)) })
    and (every cell in added {
      @is_vacant(cell) and any to in rim { @can_stride(cell, to) }
    })
    and every to in rim {
      every cell: Cell {
        if @is_vacant(cell) and @can_stride(cell, to) { wider.has(cell) }
      }
    }
}

proof fn more_strides_suffice(chase: Chase, few: Int, many: Int) {
  claim every cell: Cell {
    if few <= many and chase.arrives_within(cell, few) { chase.arrives_within(cell, many) }
  }

  if few > 0 { more_strides_suffice(chase, few - 1, many - 1) }
}

proof fn search_goes_on(
  chase: Chase,
  strides: Int,
  reached: Set<Cell>,
  rim: [Cell],
  wider: Set<Cell>,
  added: [Cell],
) {
  require strides >= 0, chase.has_searched(strides, reached, rim)
  require chase.spreads(reached, rim, wider, added)

  claim chase.has_searched(strides + 1, wider, added)

  more_strides_suffice(chase, strides, strides + 1)
}

// The first landings that the search meets are the ones that begin shortest routes.
proof fn nearest_landings(chase: Chase, from: Cell, strides: Int, reached: Set<Cell>, rim: [Cell]) {
  require strides >= 0,
    not chase.arrives_within(from, strides),
    chase.has_searched(strides, reached, rim)

  claim chase.arrives_within(from, strides + 1) == any to in reached { chase.can_stride(from, to) }
  claim if chase.arrives_within(from, strides + 1) {
    every to: Cell {
      chase.begins_shortest_route(from, to) == (chase.can_stride(from, to) and reached.has(to))
    }
  }

  prove every other: Int {
    every cell: Cell {
      if other <= strides and chase.arrives_within(cell, other) {
        chase.arrives_within(cell, strides)
      }
    }
  } by {
    more_strides_suffice(chase, other, strides)
  }

  prove every other: Int {
    if other > strides and chase.arrives_within(from, strides + 1) {
      chase.arrives_within(from, other)
    }
  } by {
    more_strides_suffice(chase, strides + 1, other)
  }
}

// Once the rim is empty, more strides reach nothing new.
proof fn search_is_over(chase: Chase, strides: Int, reached: Set<Cell>, more: Int) {
  require strides >= 0, chase.has_searched(strides, reached, [])

  claim every cell: Cell {
    if chase.arrives_within(cell, more) { chase.arrives_within(cell, strides) }
  }

  if more > 0 { search_is_over(chase, strides, reached, more - 1) }
}

proof fn no_route(chase: Chase, from: Cell, strides: Int, reached: Set<Cell>) {
  require strides >= 0,
    not chase.arrives_within(from, strides),
    chase.has_searched(strides, reached, [])

  claim every to: Cell { not chase.begins_shortest_route(from, to) }

  prove every more: Int {
    every to: Cell {
      if chase.can_stride(from, to) { not chase.arrives_within(to, more) }
    }
  } by {
    search_is_over(chase, strides, reached, more)
  }
}
