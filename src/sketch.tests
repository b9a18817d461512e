import ./garden { Garden }

test "a sketch has hedges, a pool or a lamp, and a pedestal of its own for each figure" (
  seed: u32,
) {
  var rng = random.new(seed)
  figures = rng.sample(Figure.all, 1 + seed % 4)
  sketch = Sketch(edit rng, figures)
  pedestals = rng.sample(sketch.bare_cells(), figures.size)

  plot = Garden.parse(sketch.plan(pedestals))
  grounds = plot.cells().map(cell => plot.ground(cell))
  expect grounds.has(:hedge) and (grounds.has(:pool) or grounds.has(:lamp))
  expect Set.of(plot.statues.map(statue => statue.figure)) == Set.of(figures)
  expect plot.statues.map(statue => statue.pedestal) == pedestals

  starts = plot.statues.map(statue => statue.start) + [plot.entrance.cell]
  for cell in plot.cells() {
    expect sketch.is_bare(cell) == (plot.ground(cell) == :lawn and not starts.has(cell))
  }
}
