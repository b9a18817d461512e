// Gardens, walks and keys for other tests to use.
import random
import ./catalog { level_for }
import ./garden { Garden }
import ./notation { actions_for }

// A small, crowded garden with all of the statues. It may well be impossible to win.
pub fn random_garden(seed: u32) -> Garden {
  var rng = random.new(seed), marks = "LlCcDdBb*!".char_list()
  marks.push("^>v<".char_list()[rng.below(4)])
  marks.grow_by(rng.below(10), '#')
  marks.grow_by(rng.below(5), '~')
  marks.grow_to(8 * 6, '.')
  rng.shuffle(edit marks)
  rows = marks.chunks(8).map(row => row.map(mark => "{mark}").join(""))
  Garden.parse(rows.join("\n"))
}

// The keys of a garden's walk, and its par, for the tour and the grown gardens that tests win by
// hand. They're written out here so that a test notices if the game's own walk changes.
pub table walk(garden: Int) -> (Str, Int) {
  1    => ("djjlljllkkak", 12)
  2    => ("kkjkjljkj", 9)
  3    => ("kkklhljk", 8)
  4    => ("jjjhshhllwd", 11)
  5    => ("llkhhjhhh", 9)
  6    => ("khllllllljw", 11)
  7    => ("kljdhlhlhh", 10)
  8    => ("khdadwlkla", 10)
  9    => ("hadlhskkkk.jkk", 14)
  10   => ("wljdhksjjhljwl", 14)
  11   => ("dskwllsljdl", 11)
  437  => ("jhlhaw.skwh", 11)
  998  => ("hjlsj.ds", 8)
  999  => ("jswhdh..a", 9)
  else => panic("that garden's walk isn't written out")
}

test "the walks that are written out here are the game's own" {
  number = each(1, 2, 3, 4, 5, 6, 7, 8, 9, 10, 11, 437, 998, 999)
  (keys, par) = walk(number)
  level = level_for(number)
  expect level.walk == actions_for(keys) and level.par() == par
}

// A way to win a garden of the tour. Most aren't its walk, so tests play routes that the guide
// doesn't, and see that those win too.
pub table solution(garden: Int) -> Str {
  2    => "asadajls."
  3    => "kkhk.jj."
  4    => "jjjh.hhlls."
  5    => "llhhk.jwh"
  6    => "khllllljllw"
  7    => "...d......"
  8    => "hkad.wlkla"
  else => walk(garden).0
}

pub const win_garden_1: Text = walk(1).0

// These last until dawn in garden 1, and in any other whose night is no longer.
pub const thirty_waits = ".".repeat(30)

// What a terminal sends for these keys. Enter is "\r".
pub const up = "\x1b[A"
pub const down = "\x1b[B"
pub const right = "\x1b[C"
pub const left = "\x1b[D"
pub const home = "\x1b[H"
pub const end = "\x1b[F"
pub const escape = "\x1b"
pub const backspace = "\x7f"
pub const ctrl_c = "\x03"

pub fn alt(key: Str) -> Text { "{escape}{key}" }

pub fn paste(text: Str) -> Text { "\x1b[200~{text}\x1b[201~" }

// These keys go from any row of the menu to "Which garden".
pub const more_gardens = "{down.repeat(10)}\r"

// Each ASCII key but Ctrl-C, the arrows, and a few of the other kinds.
pub fn keyboard() -> List<Text> {
  ascii = List.filled_by(128, code => "{Char(u8(code))}").filter(key => key != ctrl_c)
  ascii + ["A", "B", "C", "D", "1;5A", "H", "Z", "3~", "15~"].map(code => "\x1b[{code}") + ["é"]
}
