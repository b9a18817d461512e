// Gardens for other tests to use.
import random
import ./garden { Garden }

// A small, crowded garden with all of the statues. It may well be impossible to win.
pub fn random_garden(seed: u32) -> Garden {
  var rng = random.new(seed), marks = "LlCcDdBb*!".char_list()
  marks.push("^>v<".char_list()[rng.below(4)])
  marks.grow_by(rng.below(10), '#')
  marks.grow_by(rng.below(5), '~')
  marks.grow_to(8 * 6, '.')
  rng.shuffle(edit marks)
  rows = marks.chunks(8).map(row => row.map(mark => "{mark}").join(""))
  Garden.parse(rows.join("\n"))
}
