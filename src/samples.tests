// Gardens, walks and keys for other tests to use.
import random
import ./garden { Garden }
import ./night { Action }

// A small, crowded garden with all of the statues. It may well be impossible to win.
pub fn random_garden(seed: u32) -> Garden {
  var rng = random.new(seed), marks = "LlCcDdBb*!".char_list()
  marks.push("^>v<".char_list()[rng.below(4)])
  marks.grow_by(rng.below(10), '#')
  marks.grow_by(rng.below(5), '~')
  marks.grow_to(8 * 6, '.')
  rng.shuffle(edit marks)
  rows = marks.chunks(8).map(row => row.map(mark => "{mark}").join(""))
  Garden.parse(rows.join("\n"))
}

// A way to win each garden of the tour. n e s w walk, ^ > v < turn, and a dot waits.
pub const solutions: List<Text> = [
  ">sseeseenn<n",
  "<v<><sev.",
  "nnwn.ss.",
  "sssw.wweev.",
  "eewwn.s^w",
  "nweeeeesee^",
  "...>......",
  "wn<>.^ene<",
  "w<>ewvnnnn.snn",
  "^es>wnvsswes^e",
]

pub fn actions_in(walk: Str) -> List<Action> {
  walk.char_list().map(mark => match mark {
    'n' => Action.walk(:north)
    'e' => Action.walk(:east)
    's' => Action.walk(:south)
    'w' => Action.walk(:west)
    '^' => Action.face(:north)
    '>' => Action.face(:east)
    'v' => Action.face(:south)
    '<' => Action.face(:west)
    '.' => Action.wait
    else => panic("not an action")
  })
}

// Each ASCII key but Ctrl-C, the arrows, and a few of the other kinds.
pub fn keyboard() -> List<Text> {
  ascii = List.filled_by(128, code => "{Char(u8(code))}").filter(key => key != "\x03")
  ascii + ["A", "B", "C", "D", "1;5A", "H", "Z", "3~", "15~"].map(end => "\x1b[{end}") + ["é"]
}
