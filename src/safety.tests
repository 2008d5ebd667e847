const impact = Spot { east: 10, across: 12 }

test "someone under a rivet takes the shorter way out" {
  expect step_clear(Spot { east: 9, across: 12 }, impact).east == 6
  expect step_clear(Spot { east: 11, across: 12 }, impact).east == 14
  expect step_clear(impact, impact).east == 14
}

test "someone who's already clear doesn't move" {
  stand = each(Spot { east: 14, across: 12 }, Spot { east: 10, across: 0 })
  expect step_clear(stand, impact) == stand
}

test "the clearance is to the nearest person" {
  far = Spot { east: 40, across: 12 }
  expect scatter([far, Spot { east: 15, across: 0 }], impact).feet == 13
  expect scatter([far, impact], impact).feet == 4
}
