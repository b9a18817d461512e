// The menu and "Which garden", and where Enter leads from them and from a win.
import ./player { Player, screen_after }
import ./samples { alt, backspace, down, escape, more_gardens, paste, thirty_waits }
import ./screens { helped_win, news_in, no_such_garden, shows_dusk, shows_garden, which_garden }
import ./tour

// The menu

test "the menu opens the garden that's chosen" {
  var player = Player()
  menu = player.screen()
  expect menu.contains("The Grand Parterre") and menu.contains("Bishop:") and not menu.contains("…")
  expect player.type_in("{down}\r").contains(tour.numbered(2).advice)
}

test "the menu gives the bishop's rule, and still fits 80 by 24" {
  menu = screen_after("?")
  expect menu.contains("a bishop won't cut the corner")
  expect menu.contains("of a lawn, pool or lamp that you see.")
  expect menu.contains("P U T T I N G") and menu.contains("Bishop:") and menu.contains("q quit")
}

test "the menu's eleventh row asks which garden, and both screens fit 80 by 24" {
  var player = Player()
  rows = player.screen().lines().map(line => "{line}")
  tenth = rows.find_where(row => row.contains("The Grand Parterre")) else panic("no tenth row")
  expect rows[tenth + 1].contains("More gardens, 0 ticked")

  asking = player.type_in(more_gardens)
  expect asking.contains(which_garden) and asking.contains("q quit")
  expect not asking.contains("…") and not asking.contains(no_such_garden)
}

// Which garden

test "zero is refused, and the question is asked afresh" {
  var player = Player()
  refused = player.type_in("{more_gardens}{each("0", "00", "000", "0001")}\r")
  expect refused.contains(no_such_garden) and refused.contains("{which_garden} ___")

  typed = player.type_in("1x234")
  expect typed.contains("{which_garden} 123") and not typed.contains(no_such_garden)
  expect player.type_in("{backspace}\r").contains(" 12. A Wild Garden")
}

test "an answer can name a garden of the tour" {
  keys = each(Text("007"), "7", "{backspace}7", "78\x08", paste("q7\n"))
  var player = Player()
  dusk = player.type_in("{more_gardens}{keys}\r")
  expect dusk == screen_after("", garden: 7) and dusk.contains("The Looking Glass")
}

// Other tests start from `Player.in_garden`, and this ties them to "Which garden".
test "an answer opens the garden with that number, at dusk" {
  number = each(1, 2, 3, 4, 5, 6, 7, 8, 9, 10, 11, 12, 98, 100, 437, 438, 999)
  var player = Player()
  expect player.type_in("{more_gardens}{number}\r") == screen_after("", garden: number)
}

test "at the question, q quits, and keys that mean nothing there are ignored" {
  var player = Player()
  asking = player.type_in("{more_gardens}4")
  for key in samples.keyboard() + ["٣"] {
    if "0123456789q\r\n\x08{backspace}{escape}".contains(key) { continue }
    expect not player.is_ended_by(key) and player.screen() == asking
  }

  expect player.is_ended_by("q")
}

test "a key held with Alt leaves the answer and the refusal as they are" {
  var player = Player()
  refused = player.type_in("{more_gardens}0\r")
  expect refused.contains(no_such_garden)
  expect player.type_in(alt("5")) == refused and player.type_in(alt(escape)) == refused

  cleared = player.type_in(backspace)
  expect cleared.contains(which_garden) and not cleared.contains(no_such_garden)
  for keys in [Text("43"), alt(escape)] { _ = player.type_in(keys) }
  expect player.type_in("7\r") == screen_after("", garden: 437)
}

test "a grown garden is the same in two runs, fits 80 by 24, and is won by the guide" {
  number = each(99, 100, 437)
  var player = Player(1), other = Player(2)
  dusk = player.type_in("{more_gardens}{number}\r")
  expect other.type_in("{more_gardens}12\r?\r{number}\r") == dusk

  par = player.app.current.level.par()
  expect dusk.contains(" {number}. ")
    and dusk.contains(player.app.current.level.advice)
    and not dusk.contains("…")
  expect dusk.contains("Par {par}") and dusk.contains("Dawn in {2 * par} turns")
  expect not player.type_in("g".repeat(par - 1)).contains("Every statue is home")
  expect player.type_in("g").contains(helped_win)
  expect player.type_in("r") == dusk
  expect player.type_in("?").contains("More gardens, 0 ticked")
}

test "an empty answer opens the lowest grown garden without a tick, and each counts once" {
  var player = Player()
  expect player.type_in("{more_gardens}\r").contains(" 11. ")
  expect player.type_in(samples.walk(11).0).contains("Every statue is home in")
  expect player.type_in("\r").contains(" 12. ")
  expect player.type_in("?").contains("More gardens, 1 ticked")

  expect player.type_in("\r11\r").contains(" 11. ")
  expect player.type_in(samples.walk(11).0).contains("Every statue is home in")
  expect player.type_in("?").contains("More gardens, 1 ticked")
  expect player.type_in("\r").contains("An empty answer opens garden 12.")
  expect player.type_in("\r").contains(" 12. ")
}

test "after a win in a grown garden, an empty answer opens the lowest without a tick" {
  var player = Player.in_garden(437)
  expect player.type_in(samples.walk(437).0).contains("Every statue is home")
  _ = player.type_in(escape)
  expect player.type_in("\r").contains("An empty answer opens garden 11.")
  expect player.type_in("\r") == screen_after("", garden: 11)
    and player.type_in("u") == screen_after("", garden: 11)
}

// Going back to the open garden's night

test "reading the rules doesn't lose the night, and enter doesn't skip it" {
  var player = Player.in_garden(4)
  expect player.type_in("j{each(escape, "?")}").contains("Gardens")
  expect player.type_in("\r\r") == screen_after("j", garden: 4)
}

test "the question resumes a night that's under way, with its undos" {
  var player = Player()
  dusk = player.type_in("{more_gardens}11\r")
  after_one = player.type_in("g")
  after_two = player.type_in("g")
  for keys in [Text(escape), "\r12{escape}"] {
    expect player.type_in(keys).contains("More gardens")
      and player.app.screen == :menu(:more_gardens)
  }

  expect player.type_in("\r{each("11", "")}\r") == after_two
  expect player.type_in("u") == after_one and player.type_in("u") == dusk
}

test "a night of the tour outlasts a refusal and Esc, which leaves More gardens chosen" {
  var player = Player()
  _ = player.type_in("\rdj?{more_gardens}0\r{escape}")
  expect player.app.screen == :menu(:more_gardens)
  expect player.type_in("\r1\r") == screen_after("dj")
}

test "after leafing back into the tour, its number resumes the night and an empty answer doesn't" {
  var player = Player.in_garden(11)
  expect player.type_in("p..?{down}\r").contains("An empty answer opens garden 11.")

  var other = copy player
  expect shows_garden(player.type_in("010\r"), "10. The Grand Parterre", par: 14, dawn: 70)
  expect shows_dusk(other.type_in("\r"), 11, kept: 10)
}

test "an empty answer goes back to the night in a grown garden" {
  var player = Player.in_garden(437)
  playing = player.type_in("..")
  _ = player.type_in(escape)
  asking = player.type_in("\r")
  expect asking.contains("An empty answer goes back to garden 437.")
  expect not asking.contains("opens garden")
  expect player.type_in("\r") == playing and playing.contains("Dawn in 20 turns")
  expect player.type_in("u").contains("Dawn in 21 turns")
}

test "an empty answer goes back to a grown garden's dusk" {
  var player = Player.in_garden(437)
  _ = player.type_in("n{escape}")
  dusk = player.type_in("\r\r")
  expect dusk == screen_after("", garden: 438)
    and shows_garden(dusk, "438. A Wild Garden", par: 10, dawn: 20)
}

test "choosing the open garden goes back to a night that dawn has ended" {
  (number, back) =
    each((1, Text("?\r")), (1, "?{more_gardens}1\r"), (437, "?\r437\r"), (437, "?\r\r"))

  var player = Player.in_garden(number)
  dawn = player.type_in(thirty_waits)
  expect dawn.contains("Dawn breaks") and player.type_in(back) == dawn
  expect player.type_in("u").contains("Dawn in 1 turn")
}

// Going on from a win

test "enter goes on from garden 10 to the menu, and from there to its dusk again" {
  var player = Player.in_garden(10)
  menu = player.type_in("{samples.walk(10).0}\r")
  expect menu.contains("✓ 10. ") and menu.contains("More gardens, 0 ticked")
  dusk = player.type_in("\r")
  expect dusk == screen_after("", garden: 10) and news_in(dusk) == ""
}

test "enter goes on from 998 to 999, and from there to the menu" {
  var player = Player()
  _ = player.type_in("{more_gardens}998\r")
  _ = player.type_in(samples.walk(998).0)
  expect player.type_in("\r").contains(" 999. ")
  _ = player.type_in(samples.walk(999).0)
  expect player.type_in("\r").contains("More gardens, 2 ticked")
    and player.app.screen == :menu(:more_gardens)
}
