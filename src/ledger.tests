fn sample() -> Ledger {
  var ledger = Ledger.new()
  lines: List<(Floor, Fate)> = [(1, :driven), (1, :rejected(:cold)), (2, :dropped), (2, :driven)]
  for (floor, fate) in lines {
    ledger.enter(Rivet { day: 0, minute: 480, floor, catcher: :doyle, fate })
  }

  ledger
}

test "each floor has its own tally" {
  expect sample().tally_of(1) == Tally { heated: 2, driven: 1, rejected: 1, dropped: 0 }
  expect sample().tally_of(2) == Tally { heated: 2, driven: 1, rejected: 0, dropped: 1 }
  expect sample().tally_of(3).heated == 0
  expect sample().total() == Tally { heated: 4, driven: 2, rejected: 1, dropped: 1 }
}

test "rivets are numbered from 1" {
  expect sample().next_number() == 5
  expect sample().find(3)?.fate == :dropped
  expect sample().find(each(Int.min_value(), 0, 5)) is none
}

test "the best catcher misses the smallest share, and has to have caught something" {
  var ledger = sample()
  ledger.enter(Rivet { day: 1, minute: 480, floor: 2, catcher: :lahache, fate: :dropped })
  expect ledger.form(:doyle, 1) == Form { throws: 4, misses: 1 }
  expect not ledger.is_best(:nico, 1)

  ledger.enter(Rivet { day: 2, minute: 480, floor: 2, catcher: :nico, fate: :driven })
  expect ledger.is_best(:nico, 2) and not ledger.is_best(:doyle, 2) and not ledger.is_best(:nico, 1)
}

test "the best catcher may have missed more, out of more throws, but a tie isn't best" {
  var ledger = Ledger.new()
  forms: List<(Catcher, Int, Int)> = [(:doyle, 1, 2), (:lahache, 1, 3), (:nico, 2, 7)]
  for (catcher, misses, throws) in forms {
    for throw in 0..throws {
      fate: Fate = if throw < misses { :dropped } else { :driven }
      ledger.enter(Rivet {
        day: if throw < 6 { 0 } else { 1 },
        minute: 480,
        floor: 1,
        catcher,
        fate,
      })
    }
  }

  expect ledger.is_best(:nico, 1)
  expect not ledger.is_best(:nico, 0) and not ledger.is_best(:lahache, 0)
}
