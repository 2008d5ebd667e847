test "the drops are exactly the rivets that the ledger calls dropped" {
  site = raise(Plan { seed: each(1, 2), floors: 18 })
  expect site.drops.size == site.ledger.total().dropped and site.drops.size > 10
  for drop in site.drops {
    expect site.ledger.find(drop.number) == ledger.Rivet {
      day: drop.day,
      minute: drop.minute,
      floor: drop.floor,
      catcher: drop.catcher,
      fate: :dropped,
    }
  }
}
