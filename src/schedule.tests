const ship = Cue { name: "ship", threshold: 80, allowance: 3, hold: 2, release: 4 }

test "a length has to cover every allowance and hold, and each release but the last" {
  expect first_misfit([ship], 4) == :too_short(5)
  expect first_misfit([ship, ship], each(1, 13)) == :too_short(14)
  expect first_misfit([ship, ship], each(14, 99)) is none
  expect first_misfit([ship, ship], none) is none
}
