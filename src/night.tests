import ./samples

fn night_in(rows: [Str], turns: Size = 99, seed: u32 = 0) -> Night {
  Night(Garden.parse(rows.join("\n")), turns, seed)
}

test "a lion is frozen while she looks, and follows once she turns away" {
  var night = night_in(["lL..<"])
  expect night.act(:wait) == :waited and night.places[0].x == 1
  expect night.act(:face(:east)) == :turned and night.places[0].x == 2
}

test "a statue in the dark comes as far as the edge of her light" {
  var night = night_in(["L......l<"])
  for _ in 0..9 { _ = night.act(:wait) }
  expect night.places[0].x == 4
}

test "she walks without turning" {
  var night = night_in(["lL.<."])
  expect night.act(:walk(:east)) == :walked
  expect night.gardener == Gardener { cell: Cell { x: 4, y: 0 }, facing: :west }
}

test "a pool freezes a statue behind her" {
  var night = night_in(["lL.....>~"])
  expect night.act(:wait) == :waited and night.places[0].x == 1
}

test "walking into a lamp switches it, and takes a turn" {
  var night = night_in([">!Ll"], turns: 5)
  expect night.act(:walk(:east)) == :lit_lamp and night.lit_lamps.size == 1
  expect night.act(:walk(:east)) == :doused_lamp and night.lit_lamps.is_empty()
  expect night.gardener.cell.x == 0 and night.turns_left == 3
}

test "what she can't do takes no time" {
  var night = night_in(["~>Ll"], turns: 5)
  expect night.act(:walk(:west)) == :blocked(:pool)
  expect night.act(:walk(:north)) == :blocked(:hedge)
  expect night.act(:walk(:east)) == :bumped(:lion)
  expect night.act(:face(:east)) == :nothing
  expect night.turns_left == 5 and night.gardener.cell.x == 1
}

test "the last turn before dawn can still win, and nothing happens after the end" {
  turns = each(1, 2, 3)
  var night = night_in(["L.l..>"], turns: turns)
  for _ in 0..2 { _ = night.act(:wait) }
  expect night.act(:wait) == :nothing
  expect night.outcome() == if turns == 1 { :too_late } else { :won }
}

test "each other's pedestals won't do" {
  var night = night_in(["Lc.^.lC"])
  _ = night.act(:wait)
  expect night.places.map(place => place.x) == [1, 5] and night.outcome() is none
}

test "nothing is seen to move, and nobody collides" (seed: u32, actions: List<Action>) {
  var night = Night(samples.random_garden(seed), 40, seed)
  for action in actions {
    before = night.places
    _ = night.act(action)
    watched = night.sight().watched()
    for index, place in night.places {
      expect place == before[index] or not (watched.has(place) or watched.has(before[index]))
    }

    everyone = Set.of(night.places + [night.gardener.cell])
    expect everyone.size == 5 and everyone.all(cell => night.garden.ground(cell) == :lawn)
  }
}
