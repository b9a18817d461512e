// The fewest turns that the statues could need, from where they start.
fn turns_needed(rows: [Str]) -> Int? {
  plot = Garden.parse(rows.join("\n"))
  (homeward, starts) = (Homeward(plot), plot.statues.map(statue => statue.start))
  List.filled_by(99, turns => turns).find_where(turns => homeward.is_within(starts, turns))
}

test "a statue needs a turn for each stride of its own gait" {
  expect turns_needed(["L..", "...", "^.l"]) == 4
  expect turns_needed(["B..", "...", "^.b"]) == 2
  expect turns_needed(["D..", "..d", "^.."]) == 1
}

test "it goes round hedges, pools and lamps, but a dancer clears a pool" {
  mark = each("#", "~", "!")
  expect turns_needed(["L{mark}l", "...", "^.."]) == 4
  expect turns_needed(["D{mark}^", "..d"]) == if mark == "~" { 1 } else { none }
}

test "the farthest statue decides, and nobody is in its way, since they may move" {
  expect turns_needed(["LCc^l"]) == 4 and turns_needed(["CLl^c"]) == 4
}

test "a statue with no way home is never near enough" {
  expect turns_needed(each(["Bb.", "..^"], ["L#l", ".#^"])) is none
}
