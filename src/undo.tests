// What u brings back, from the keyboard. How the ties then fall is tested in src/app.tests.
import ./night { Night }
import ./player { Player, known_of, screen_after }
import ./samples { down, end, home, more_gardens, thirty_waits, up, win_garden_1 }
import ./screens {
  above_news, helped_win, news_in, no_such_garden, shows_dusk, shows_garden, way_back,
}
import ./tour

// Turns and restarts

test "dawn ends the night, and u and r go back" {
  all_night = " ".repeat(40)
  expect screen_after(all_night).contains("Dawn breaks")
  expect screen_after("{all_night}u").contains("Dawn in 1 turn")
  expect screen_after("{all_night}r") == screen_after("")
}

test "u takes back a restart, and then goes on back through the old night" {
  keys = each("djjru", "djjrru", "djjrduu", "djjrlru", "djjrduru")
  expect screen_after(keys) == screen_after("djj")
  expect screen_after(keys).contains("Dawn in 27 turns")
  expect screen_after("{keys}u").contains("Dawn in 28 turns")
}

test "the old night comes back with its news, even if it had ended" {
  keys = each(Text("dl"), "hhh", win_garden_1, thirty_waits)
  expect screen_after("{keys}r") == screen_after("")
  expect screen_after("{keys}ru") == screen_after(keys)
}

test "a restart can still be taken back after reading the rules" {
  expect screen_after("djjr?\ru") == screen_after("djj")
}

test "a restart can still be taken back after dawn and reading the rules" {
  expect screen_after("djjr{thirty_waits}?\r{"u".repeat(31)}") == screen_after("djj")
}

test "undo goes back through every turn and restart, in order" (seed: u32, choices: [u8; 30]) {
  keys = "hjklwasd rru".char_list()
  var player = Player.in_garden(1 + seed % tour.last_number, seed), earlier = List<Night>()
  for key in choices.map(choice => keys[choice % keys.size]) + List.filled(choices.size, 'u') {
    before = player.app.current.night
    _ = player.type_in("{key}")
    match key {
      'u' => expect known_of(player.app.current.night) == known_of(earlier.pop() else before)
      'r' => if before.turns_left < player.app.current.level.turns { earlier.push(before) }
      else => if player.app.current.night.turns_left < before.turns_left { earlier.push(before) }
    }
  }
}

// A night that was left for another garden

test "u brings back a night that was leafed away from, with its news and its undos" {
  keys = "djrdl{each("n", "nnn", "np", "npp", "nr", "nku", "nknuu")}u"
  expect screen_after(keys) == screen_after("dl")
  expect screen_after("{keys}u") == screen_after("")
  expect screen_after("{keys}uu") == screen_after("dj")
}

test "a restart can still be taken back after leafing" {
  expect screen_after("dk{each("r", "g")}nu") == screen_after("dk")
}

test "a refusal at the end of the row comes back with its night, and goes with the next undo" {
  var player = Player.in_garden(999)
  expect news_in(player.type_in("..n")) == no_such_garden
  expect shows_dusk(player.type_in("p"), 998, kept: 999)

  back = player.type_in("u")
  expect shows_garden(back, "999. A Wild Garden", par: 9, dawn: 16)
  expect news_in(back) == no_such_garden
  earlier = player.type_in("u")
  expect earlier.contains("Dawn in 17 turns") and news_in(earlier) == ""
}

test "a restart at the new dusk clears the way back from the news, but u still takes it" {
  var player = Player.in_garden(1)
  dusk = player.type_in("djjnr")
  expect dusk == screen_after("", garden: 2) and news_in(dusk) == ""
  expect player.type_in("u") == screen_after("djj")
}

test "a win that was restarted before leafing is kept, with the nights before it" {
  var player = Player.in_garden(1)
  expect shows_dusk(player.type_in("djjn{samples.walk(2).0}rn"), 3, kept: 2)
  expect player.type_in("u").contains("Every statue is home in 9 turns (par 9)!")
  expect player.type_in("u".repeat(10)) == screen_after("djj")
  expect player.type_in("?").contains("✓  2. ")
}

test "a night that's brought back keeps its help, and ticks only its own garden" {
  is_helped = each(true, false)
  var player = Player.in_garden(11)
  (walk, _) = samples.walk(11)
  first = if is_helped { "g" } else { walk[..1] }
  won = player.type_in("{first}{each("n", "p")}u{walk[1..]}")
  expect won.contains(if is_helped { helped_win } else { "home in 11 turns (par 11)" })
  expect player.app.ticks.keys() == if is_helped { [] } else { [11] }
  expect player.type_in("r") == screen_after("", garden: 11)
}

test "after a slipped n, going back by the menu keeps the night for u" {
  var player = Player.in_garden(1)
  expect shows_dusk(player.type_in("djjn"), 2, kept: 1)
  expect shows_dusk(player.type_in("?{up}\r"), 1, kept: 1)
  expect player.type_in("u") == screen_after("djj")
  expect player.type_in("uuu") == screen_after("")
}

test "opening another garden by its row, its number or an empty answer keeps the night for u" {
  (keys, number) = each((Text("{down}\r"), 2), ("{more_gardens}7\r", 7), ("{more_gardens}\r", 11))
  var player = Player.in_garden(1)
  dusk = player.type_in("{each("djj", "djjr")}?{keys}")
  expect shows_dusk(dusk, number, kept: 1)
  back = player.type_in("u")
  expect back == screen_after("djj") and back.contains("Dawn in 27 turns")
}

test "u brings back a night that dawn had ended, however it was left" {
  (keys, number) = each((Text("n"), 11), ("p", 9), ("?{up}\r", 9), ("?{down}\r\r", 11))
  var player = Player.in_garden(10)
  dawn = player.type_in(".".repeat(72))
  expect shows_dusk(player.type_in(keys), number, kept: 10)
  expect player.type_in("u") == dawn and dawn.contains("Dawn breaks")
  expect player.type_in("u").contains("Dawn in 1 turn")
}

test "leafing at dawn keeps the nights before that one too" {
  var player = Player.in_garden(1)
  expect shows_dusk(player.type_in("djjn{thirty_waits}n"), 3, kept: 2)
  expect player.type_in("u".repeat(32)) == screen_after("djj")
}

test "the way back is news, which names the kept night however far she leafs" {
  var player = Player.in_garden(1)
  dusk = player.type_in("djjnn")
  expect shows_dusk(dusk, 3, kept: 1) and player.type_in("?\r") == dusk
  expect news_in(player.type_in(".")) == "" and player.type_in("u") == screen_after("", garden: 3)
}

// When there's nothing to undo

test "after a win, enter begins a night with no news and nothing to undo" {
  (keys, number) = each(
    ("{win_garden_1}?\r", 1),
    ("djr{win_garden_1}?{down}\r", 2),
    ("djr{win_garden_1}\r", 2),
    ("djr{win_garden_1}?\r", 1),
  )

  expect screen_after(keys) == screen_after("", garden: number)
  expect screen_after("{keys}u") == screen_after("", garden: number)
}

test "leafing from a fresh dusk, or from a win, leaves no news and nothing to undo" {
  keys = each(Text(""), "l", win_garden_1, "djr{"g".repeat(12)}")
  expect screen_after("{keys}n") == screen_after("", garden: 2)
  expect screen_after("{keys}nu") == screen_after("", garden: 2)
}

// Whatever the keys

test "no one key costs a night that's under way" {
  var playing = Player()
  _ = playing.type_in("\r{each("", "djr")}{each(Text("dj"), win_garden_1[..9], " ".repeat(28))}k")
  for key in samples.keyboard() {
    var player = copy playing
    expect not player.is_ended_by(key)

    // It did no harm, or else one key mends it: an undo, leaving the menu, or her last move again.
    expect ["", "u", "\r", "k"].any(mend => {
      var mended = copy player
      _ = mended.type_in(mend)
      mended.app.screen is :garden
        and known_of(mended.app.current.night) == known_of(playing.app.current.night)
    })
  }
}

// What a player might do from the map. Each Text ends back there, and takes one turn at most.
const errands: List<List<Text>> = [
  ["d", "j"],
  List.filled(30, "."),
  List.filled(13, "g"),
  ["u"],
  ["r"],
  ["n"],
  ["p"],
  ["?{home}\r"],
  ["?{home}{down}\r"],
  ["?{end}\r\r"],
  ["?{end}\r0\r1\r"],
]

test "a garden opens with news just when u would bring back a night" {
  var player = Player()
  _ = player.type_in(each("\r", "\rdjn"))
  for _ in 0..2 {
    keys = errands[each(0..errands.size)].join("")
    number = player.app.current.number
    news = news_in(player.type_in(keys))
    if keys == "u" or player.app.current.number == number { continue }

    var undone = copy player.app
    undone.undo()
    expect news
      == if undone.current.turns_taken() > 0 { way_back(undone.current.number) } else { "" }
  }
}

test "u goes back through every turn since a won night was left" (seed: u32, choices: [u8; 10]) {
  var player = Player(seed), earlier = List<Text>()
  var screen = player.type_in("\r")
  for keys in choices.flat_map(choice => errands[choice % errands.size]) {
    (before, number, turns) =
      (above_news(screen), player.app.current.number, player.app.current.turns_taken())
    was_won = screen.contains("Every statue is home")
    screen = player.type_in(keys)
    if keys == "u" {
      expect above_news(screen) == (earlier.pop() else before)
    } else if (player.app.current.number, player.app.current.turns_taken()) != (number, turns) {
      if turns > 0 or player.app.current.turns_taken() > 0 { earlier.push(before) }
      if was_won and keys != "r" { earlier.clear() }
    }
  }

  while earlier.pop() is some(before) {
    screen = player.type_in("u")
    expect above_news(screen) == before
  }

  expect player.type_in("u") == screen
}
