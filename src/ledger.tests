fn sample() -> Ledger {
  var ledger = Ledger.new()
  lines: List<(Floor, Fate)> = [(1, :driven), (1, :rejected(:cold)), (2, :dropped), (2, :driven)]
  for (floor, fate) in lines {
    ledger.enter(Rivet { day: 0, minute: 480, floor, catcher: :doyle, fate })
  }

  ledger
}

test "each floor has its own tally" {
  expect sample().tally_of(1) == Tally { heated: 2, driven: 1, rejected: 1, dropped: 0 }
  expect sample().tally_of(2) == Tally { heated: 2, driven: 1, rejected: 0, dropped: 1 }
  expect sample().tally_of(3).heated == 0
  expect sample().total() == Tally { heated: 4, driven: 2, rejected: 1, dropped: 1 }
}

test "rivets are numbered from 1" {
  expect sample().next_number() == 5
  expect sample().find(3)?.fate == :dropped
  expect sample().find(each(Int.min_value(), 0, 5)) is none
}
