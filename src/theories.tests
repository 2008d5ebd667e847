import ./fixtures { plumb }

// Rivets that fall on these days, far apart, to the east, at ten, and with even numbers.
fn falls(days: [Size], floor: Floor) -> List<Drop> {
  List.filled_by(days.size, at => Drop {
    ..plumb(10 + 40 * at, :curb, days[at]),
    number: 2 * at + 2,
    floor,
  })
}

test "the clerk takes up the theory that the figures favor, when the forge is next hoisted" {
  drops = falls([13, 13, 14], 4)
  held = convictions(drops, 48)
  expect held == [Conviction { theory: :tuesdays, floor: 7 }]
  expect musings(drops, held, 6) == []
  expect musings(drops, held, 7)[0]
    .contains("2 of 3 fell on a Tuesday, where chance would give 0.5")
}

test "a theory is tried on the rivets that fall after it" {
  early = falls([13, 13, 14], 4)
  held = convictions(early, 48)
  expect musings(early + falls([37], 10), held, 14)[0].ends_with(boast(:tuesdays))
  expect musings(early + falls([38], 10), held, 14)[0].ends_with(excuse(:tuesdays))
}

test "no rivets, no theories" { expect convictions([], 102) == [] }

test "each theory counts its own evidence" {
  drops = [
    Drop { ..plumb(-5, :curb, day: 7), number: 1, minute: 11 * 60 + 59 },
    Drop { ..plumb(25, :curb, day: 8), number: 3, minute: 13 * 60 },
    Drop { ..plumb(56, :curb, day: 9), number: 5, minute: 11 * 60 },
  ]
  expect Theory.all.map(theory => score(theory, drops).hits) == [1, 3, 1, 1, 2]
}

test "the verdict follows the figures" {
  expect Score { theory: :homing, hits: 60, drops: 100 }.verdict() == "Proved."
  expect Score { theory: :homing, hits: 59, drops: 100 }.verdict().starts_with("Not proved")
  expect Score { theory: :homing, hits: 50, drops: 100 }.verdict() == "The facts are at fault."
}
