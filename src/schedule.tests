const ship = Cue { name: "ship", threshold: 80, allowance: 3, hold: 2, release: 4 }

test "a length has to cover every allowance and hold, and each release but the last" {
  expect first_misfit([ship], 4) == :too_short(5)
  expect first_misfit([ship, ship], each(1, 13)) == :too_short(14)
  expect first_misfit([ship, ship], each(14, 99)) is none
  expect first_misfit([ship, ship], none) is none
}

fn due(name: Str, moment: Size) -> Cue { Cue { ..ship, name, moment } }

test "a moment has to leave room for its allowance, but not for the release before it" {
  expect first_misfit([due("whale", each(0, 2))], none) == :too_soon("whale", 3)
  expect first_misfit([due("whale", 3)], none) is none
  expect first_misfit([ship, ship, due("whale", 16)], none) == :too_soon("whale", 17)
  expect first_misfit([ship, ship, due("whale", 17)], none) is none
}

test "what follows a moment is counted from it" {
  expect first_misfit([due("whale", 50), due("gull", 9)], none) == :too_soon("gull", 55)
  expect first_misfit([due("whale", 50), ship], 60) == :too_short(61)
}

test "the first misfit is the one that's given" {
  expect first_misfit([due("whale", 1), due("gull", 1)], 1) == :too_soon("whale", 3)
}

test "forming in the pre-roll makes room for a moment or a length" {
  expect first_misfit([due("whale", 0)], none, preroll: 2) == :too_soon("whale", 1)
  expect first_misfit([due("whale", 0)], none, preroll: each(3, 99)) is none
  expect first_misfit([ship, ship], 11, preroll: 2) == :too_short(12)
  expect first_misfit([ship, ship], 12, preroll: 2) is none
}

test "however long the pre-roll is, every hold needs room in the clip" {
  preroll = each(3, 4, 86_400_000)
  expect first_misfit([ship], 1, preroll) == :too_short(2)
  expect first_misfit([ship, due("whale", 4)], none, preroll) == :too_soon("whale", 5)
  expect first_misfit([ship, due("whale", 5)], 7, preroll) is none
}
