import ./notation { actions_for }
import ./forecast { is_winning_walk }

// The lion has this many strides to go, and won't take the last until she looks away.
fn alley(strides: Int) -> Garden { Garden.parse("L{".".repeat(strides - 1)}l<") }

test "a garden that could be won in under 8 turns is refused" {
  strides = each(6..10)
  expect is_winning_walk(alley(strides), actions_for("d{".".repeat(strides - 1)}"))
  expect are_ruled_out(alley(strides), par: 9, dawn: 18) == (strides >= 8)
}

test "a win without turning is a shortcut just if it's within par" {
  // She can back away until the pedestal is out of her light.
  plot = Garden.parse("L.........l<...")
  expect is_winning_walk(plot, actions_for("lll......."))
  par = each(9, 10, 11)
  expect are_ruled_out(plot, par, 2 * par) == (par < 10)
}

test "a win by waiting is a shortcut even after par, up to the last turn before dawn" {
  plot = Garden.parse("L{".".repeat(15)}l>")
  expect is_winning_walk(plot, actions_for(".".repeat(16)))
  dawn = each(15, 16, 17)
  expect are_ruled_out(plot, 8, dawn) == (dawn < 16)
}

test "putting out a lamp isn't turning" {
  lit = Garden.parse("########.*...\nL.......l<...")
  expect not is_winning_walk(lit, actions_for("lll......"))
  expect is_winning_walk(lit, actions_for("klll...."))
  expect not are_ruled_out(lit, par: 8, dawn: 16)
}

test "a shortcut that needs luck counts" {
  plot = Garden.parse("L.......l..\n...........\n..........>")
  expect not is_winning_walk(plot, actions_for(".".repeat(8)))
  expect are_ruled_out(plot, par: 7, dawn: 7) and not are_ruled_out(plot, par: 7, dawn: 8)
}

test "a search that's too wide to finish rules nothing out" {
  // The pedestal stays in her view, and after two turns the lion could be in any of three cells.
  plot = Garden.parse("L....\n.....\n.....\n...>l")
  max_positions = each(2, 3)
  var search = Search { forecast: Forecast(plot), homeward: Homeward(plot), max_positions }
  expect search.rules_out_win([:wait], 20) == (max_positions == 3)
}
