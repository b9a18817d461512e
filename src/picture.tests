import ./garden { Garden }
import ./night { Action }
import ./samples

fn drawn(rows: [Str], walk: Str = "", turns: Size = 99, seed: u32 = 0) -> List<Text> {
  var night = Night(Garden.parse(rows.join("\n")), turns, seed)
  for action in samples.actions_in(walk) { _ = night.act(action) }
  var frame = Frame((night.garden.width * cell_columns, night.garden.height * cell_rows))
  draw(edit frame, night)
  frame.text().lines().map(line => "{line.trim_end()}")
}

test "each thing in a garden has its own marks" {
  expect drawn(["#*!.>.Ll~"]) == [
    `♣ ♣ ♣-[*]- [ ]        @►       {L}      ≈ ≈ ≈`,
    ` ♣ ♣   ┴    ┴    °    ·    ·    ·  ╘═L═╛ ≈ ≈`,
  ]
}

test "water that a dancer could leap unseen looks different" {
  expect drawn(["~>Ll"])[0].starts_with("~ ~ ~")
  expect drawn(["~<Ll"])[0].starts_with("≈ ≈ ≈")
}

test "an unseen statue whose place she knows is drawn in shade" {
  expect drawn(["L.l>"], ".") == [`     ░{L}░       @►`, `     ░░░░░╘═L═╛  ·`]
}

test "the map is the same whichever way an unseen statue went" {
  rows = drawn(["L..", "...", "l.>"], ".", seed: u32(each(0..8)))
  expect rows[0] == "     ░░L?░" and rows[2] == "░░L?░"
}

test "a cell lists each statue that could be in it" {
  expect drawn([".L..", "C...", "....", "lc.>"], ".")[2].contains("░LC?░")
}

test "dawn shows where they really are" {
  text = drawn(["L..", "...", "l.>"], ".", turns: 1).join("\n")
  expect text.count(`{L}`) == 1 and not text.contains("░")
}

test "lamplight shows where she isn't looking" {
  expect drawn(["*.>Ll"])[1].starts_with("  ┴    ,    ·")
}

test "a statue's letter is drawn in just the cells of its shade" (seed: u32, walk: [Action; 6]) {
  var night = Night(samples.random_garden(seed), 99, seed), frame = Frame((80, 24))
  for action in walk { _ = night.act(action) }
  draw(edit frame, night)
  rows = frame.text().lines().map(line => line.pad_end(80).char_list())
  for cell in night.garden.cells() {
    marks = rows[cell.y * cell_rows][cell.x * cell_columns..][..cell_columns]
    for index, statue in night.garden.statues {
      expect marks.has(statue.figure.letter) == night.shade(index).has(cell)
    }
  }
}
