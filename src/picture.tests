import ./garden { Garden }
import ./samples

fn drawn(rows: [Str], walk: Str = "", turns: Size = 99, seed: u32 = 0) -> List<Text> {
  var night = Night(Garden.parse(rows.join("\n")), turns, seed)
  for action in samples.actions_in(walk) { _ = night.act(action) }
  var frame = Frame((night.garden.width * cell_columns, night.garden.height * cell_rows))
  draw(edit frame, night)
  frame.text().lines().map(line => "{line.trim_end()}")
}

test "each thing in a garden has its own marks" {
  expect drawn(["#*!.>.Ll~"]) == [
    `♣ ♣ ♣-[*]- [ ]        @►       {L}      ≈ ≈ ≈`,
    ` ♣ ♣   ┴    ┴    °    ·    ·    ·  ╘═L═╛ ≈ ≈`,
  ]
}

test "water that a dancer could leap unseen looks different" {
  expect drawn(["~>Ll"])[0].starts_with("~ ~ ~")
  expect drawn(["~<Ll"])[0].starts_with("≈ ≈ ≈")
}

test "an unseen statue whose place she knows is drawn in shade" {
  expect drawn(["L.l>"], ".") == [`     ░{L}░       @►`, `     ░░░░░╘═L═╛  ·`]
}

test "the map is the same whichever way an unseen statue went" {
  rows = drawn(["L..", "...", "l.>"], ".", seed: u32(each(0..8)))
  expect rows[0] == "     ░░L?░" and rows[2] == "░░L?░"
}

test "a cell lists each statue that could be in it" {
  expect drawn([".L..", "C...", "....", "lc.>"], ".")[2].contains("░LC?░")
}

test "dawn shows where they really are" {
  text = drawn(["L..", "...", "l.>"], ".", turns: 1).join("\n")
  expect text.count(`{L}`) == 1 and not text.contains("░")
}
