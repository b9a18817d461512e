test "a plan gives the ground, the lamps, the gardener and the statues" {
  garden = Garden.parse("> # ~ b\n* ! B .")
  expect garden.width == 4 and garden.height == 2
  expect garden.cells().map(cell => garden.ground(cell))
    == [:lawn, :hedge, :pool, :lawn, :lamp, :lamp, :lawn, :lawn]
  expect garden.entrance == Gardener { cell: Cell { x: 0, y: 0 }, facing: :east }
  expect garden.lit_at_dusk.keys() == [Cell { x: 0, y: 1 }]
  expect garden.statues
    == [Statue { figure: :bishop, start: Cell { x: 2, y: 1 }, pedestal: Cell { x: 3, y: 0 } }]
}

test "a hedge surrounds the garden" {
  garden = Garden.parse("^")
  expect garden.ground(garden.entrance.cell.next(each(Direction.all))) == :hedge
}

test "a plan with a mistake is refused" {
  expect Garden.parse("") fails :ragged
  expect Garden.parse("> .\n.") fails :ragged
  expect Garden.parse("> ?") fails :unknown_mark('?')
  expect Garden.parse(each(". .", "> <")) fails :not_one_gardener
  expect Garden.parse(each("> L", "> l", "> L L l")) fails :unpaired(:lion)
}
