import colors { ColorSupport }
import ./garden { Garden }
import ./night { Action }
import ./notation { actions_for }
import ./plain
import ./samples

fn drawn(rows: [Str], walk: Str = "", turns: Size = 99, seed: u32 = 0) -> List<Text> {
  var night = Night(Garden.parse(rows.join("\n")), turns, seed)
  for action in actions_for(walk) { _ = night.act(action) }
  var frame = Frame((night.garden.width * cell_columns, night.garden.height * cell_rows))
  draw(edit frame, night)
  frame.text().lines().map(line => "{line.trim_end()}")
}

test "each thing in a garden has its own marks" {
  expect drawn(["#*!.>.Ll~"]) == [
    `♣ ♣ ♣-[*]- [ ]        @►       {L}   ·  ≈ ≈ ≈`,
    ` ♣ ♣  °┴°  °┴°   °    ·    ·    ·  ╘═L═╛ ≈ ≈`,
  ]
}

test "water that a dancer could leap unseen looks different" {
  expect drawn(["~>Ll"])[0].starts_with("~ ~ ~")
  expect drawn(["~<Ll"])[0].starts_with("≈ ≈ ≈")
}

test "an empty pedestal that she's watching looks different, even without color" {
  expect drawn(["L#>l"])[0].ends_with("@►   ·")
  expect drawn(["L#<l"])[0].ends_with("◄@")
}

test "a lamp that a bishop could brush unseen looks different, even without color" {
  expect drawn(["!<Bb"])[1].starts_with(" ·┴· ")
  expect drawn(["!>Bb"])[1].starts_with("  ┴  ")
}

test "an unseen statue whose place she knows is drawn in shade" {
  expect drawn(["L.l>"], ".") == [`     ░{L}░       @►`, `     ░░░░░╘═L═╛  ·`]
}

test "the map is the same whichever way an unseen statue went" {
  rows = drawn(["L..", "...", "l.>"], ".", seed: u32(each(0..8)))
  expect rows[0] == "     ░░L?░" and rows[2] == "░░L?░"
}

test "every cell of a wide shade is marked" {
  expect drawn(["L....", ".....", ".....", "l..>."], "..")[..6] == [
    "          ░░L?░",
    "          ░░░░░",
    "     ░░L?░",
    "     ░░░░░",
    "░░L?░",
    "░░░░░                 ·",
  ]
}

test "a statue that she sees only in a pool stands on reflected ground, and not in shade" {
  expect drawn(["Ll>~"], each("", ".")) == [` {L}   °    @► ≈ ≈ ≈`, `  °  ╘═L═╛  ·   ≈ ≈`]
}

test "a cell lists each statue that could be in it" {
  expect drawn([".L..", "C...", "....", "lc.>"], ".")[2].contains("░LC?░")
}

test "dawn shows where they really are" {
  text = drawn(["L..", "...", "l.>"], ".", turns: 1).join("\n")
  expect text.count(`{L}`) == 1 and not text.contains("░")
}

test "a win shows where they are too" {
  expect drawn(["Ll.>"], ".") == [`      {L}        @►`, `     ╘═L═╛       ·`]
}

test "she's drawn facing the way that she looks" {
  (turn, sprite) = each(("w", "▲@▲"), ("d", " @►"), ("s", "▼@▼"), ("a", "◄@ "))
  expect drawn([">#Ll"], turn)[0].starts_with(" {sprite} ")
}

test "lamplight shows where she isn't looking" {
  expect drawn(["*.>Ll"])[1].starts_with(" ,┴,   ,    ·")
}

test "a statue's letter is drawn in just the cells of its shade" (seed: u32, walk: [Action; 6]) {
  var night = Night(samples.random_garden(seed), 99, seed), frame = Frame((80, 24))
  for action in walk { _ = night.act(action) }
  draw(edit frame, night)
  rows = frame.text().lines().map(line => line.pad_end(80).char_list())
  for cell in night.garden.cells() {
    marks = rows[cell.y * cell_rows][cell.x * cell_columns..][..cell_columns]
    for index, statue in night.garden.statues {
      expect marks.has(statue.figure.letter) == night.shade(index).has(cell)
    }
  }
}

// Each character of a frame, with the color behind it.
fn spots_of(frame: Frame) -> List<List<(Char, Color)>> {
  frame.runs().map(runs => {
    var row = runs.flat_map(run => run.text.char_list().map(mark => (mark, run.style.background)))
    row.grow_to(frame.columns, (' ', :usual))
    row
  })
}

// Reads each cell of the drawn map, as a player would, with and without its colors.
fn expect_true_map(night: Night) {
  var frame = Frame((80, 24))
  draw(edit frame, night)
  spots = spots_of(frame)
  view = plain.view(night.garden, night.gardener, night.lit_lamps)
  lamplit = plain.lamplight(night.garden, night.lit_lamps)
  for cell in night.garden.cells() {
    rows = [0, 1].map(row => copy spots[cell.y * 2 + row][cell.x * 5..][..5])
    [top, bottom] = rows.map(row => row.map(spot => "{spot.0}").join("")) else panic("two rows")
    backgrounds = Set.of(rows.flat_map(row => row.map(spot => spot.1)))

    here = List
      .filled_by(night.garden.statues.size, index => index)
      .filter(index => night.shade(index).has(cell))
    is_seen = view.direct.has(cell) or view.reflected.has(cell)
    is_shaded = not here.is_empty() and not is_seen and night.outcome() is none
    expect backgrounds.size == 1 and backgrounds.has(shade_style.background) == is_shaded
    if not is_shaded { expect not top.contains("░") and not bottom.contains("░") }

    // On top is whoever is there, or may be.
    figures = here.map(index => night.garden.statues[index].figure)
    if here is [index] and night.shade(index).size == 1 {
      edge = if is_shaded { "░" } else { " " }
      expect top == "{edge}{sprite_of(figures[0])}{edge}"
    } else if not here.is_empty() {
      letters = figures.map(figure => "{figure.letter}").join("")
      expect is_shaded and top.replace("░", "") == "{letters}?" and not top.contains(" ")
    }

    expect top.contains("@") == (cell == night.gardener.cell)
    expect top.contains("[*]") == night.lit_lamps.has(cell)

    if night.garden.ground(cell) == :lawn and not is_shaded {
      is_direct = view.direct.has(cell)
      expect backgrounds.has(seen_style.background) == is_direct
      expect backgrounds.has(reflected_style.background) == (is_seen and not is_direct)
      expect backgrounds.has(lamplit_style.background) == (lamplit.has(cell) and not is_seen)
    }

    // Below that is the ground, unless a pedestal takes its place.
    ground = match night.garden.ground(cell) {
      :hedge => " ♣ ♣ "
      :lamp if view.direct.has(cell) => " ·┴· "
      :lamp if is_seen => " °┴° "
      :lamp => if lamplit.has(cell) { " ,┴, " } else { "  ┴  " }
      :pool => if is_seen { " ≈ ≈ " } else { " ~ ~ " }
      :lawn if is_shaded => "░░░░░"
      :lawn if view.direct.has(cell) => "  ·  "
      :lawn if is_seen => "  °  "
      :lawn => if lamplit.has(cell) { "  ,  " } else { "     " }
    }

    if night.garden.statues.first_where(statue => statue.pedestal == cell) is some(owner) {
      expect bottom == "╘═{owner.figure.letter}═╛"
      if here.is_empty() and cell != night.gardener.cell { expect top == ground }
    } else {
      expect bottom == ground
    }
  }
}

test "just the unseen cells where a statue could be are shaded" (seed: u32, walk: [Action; 6]) {
  var night = Night(samples.random_garden(seed), 1 + seed % 12, seed)
  for action in walk {
    _ = night.act(action)
    expect_true_map(night)
  }
}

// All that decides whether a statue may enter, cross or brush a cell, and who could be there.
data Meaning { ground: garden.Ground, is_seen: Bool, figures: List<Figure> }

// It doesn't say which marks to use, so it holds whatever is drawn on top of what.
test "without color, cells that matter differently never look alike" (
  seed: u32,
  walk: [Action; 6],
) {
  var night = Night(samples.random_garden(seed), 99, seed), meanings = Map<Text, Meaning>()
  for action in walk {
    _ = night.act(action)
    if night.outcome() is not none { return }

    var frame = Frame((80, 24))
    draw(edit frame, night)
    spots = spots_of(frame)
    for cell in night.garden.cells() {
      marks = [0, 1].flat_map(row => spots[cell.y * 2 + row][cell.x * 5..][..5].map(spot => spot.0))
      ground = night.garden.ground(cell)
      var figures = List<Figure>()
      for index, statue in night.garden.statues {
        if night.shade(index).has(cell) { figures.push(statue.figure) }
      }

      // It makes no difference to any statue whether she sees a hedge.
      is_seen = ground != :hedge and night.sight().sees(cell)
      meaning = Meaning { ground, is_seen, figures }
      expect meanings.get_or_insert("{marks}", meaning) == meaning
    }
  }
}

test "shades that spread across a large lawn are drawn in full" {
  rows = [
    "LC........",
    "DB........",
    "..........",
    "..........",
    "..........",
    "..........",
    "..........",
    "..........",
    "lcdb.....>",
  ]

  var night = Night(Garden.parse(rows.join("\n")), 99, 0)
  for _ in 0..8 {
    _ = night.act(:wait)
    expect_true_map(night)
  }

  expect night.shade(3).size == 18
}

// Play seldom brings more than two shades together, so these are made by hand.
test "a cell has room for every statue that could be in it" {
  night = Night(Garden.parse("LCDBlcdb>"), 99, 0)
  cell = Cell { x: 0, y: 0 }
  (count, top) = each((1, "░░L?░"), (2, "░LC?░"), (3, "░LCD?"), (4, "LCDB?"))
  shades =
    List.filled_by(4, index => Set.of(night.garden.cells()[if index < count { 0 } else { 1 }..]))
  var tile = ground_tile(night, night.sight(), cell)
  tile.add_statues(night, shades, cell, is_seen: false)
  expect tile.frame.text().lines() == [top, "░░░░░"]
}

// The marks on the map that such a terminal would draw in the color of their own background.
fn hidden_marks(night: Night, palette: ColorSupport) -> List<Text> {
  var frame = Frame((80, 24)), terminal = tui.Pane(80, 24, 0)
  draw(edit frame, night)
  _ = terminal.push(frame.runs().map(runs => tui.format_runs(runs, palette)).join("\r\n"))
  shown = terminal.frame(0)
  expect shown.text() == frame.text()
  shown.runs().flat_map(runs => runs.filter_map(run => {
    if run.style.color == run.style.background and not run.text.is_blank() {
      run.text
    } else {
      none
    }
  }))
}

test "a hedge and a watched pool keep their marks in 16 colors" {
  expect hidden_marks(Night(Garden.parse(each("#>Ll", "~<Ll")), 99, 0), :ansi16) == []
}

test "no mark on the map vanishes, however many colors the terminal has" (
  seed: u32,
  walk: [Action; 6],
) {
  var night = Night(samples.random_garden(seed), 1 + seed % 12, seed)
  for action in walk {
    _ = night.act(action)
    for palette in [ColorSupport.ansi16, :ansi256, :true_color] {
      expect hidden_marks(night, palette) == []
    }
  }
}
