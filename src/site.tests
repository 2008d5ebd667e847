test "the drops are exactly the rivets that the ledger calls dropped" {
  site = raise(Plan { seed: each(1, 2), floors: 18 })
  drops = site.neighborhood.history.landings().map(landing => landing.drop)
  expect drops.size == site.ledger.total().dropped and drops.size > 10
  for drop in drops {
    expect site.ledger.find(drop.number) == ledger.Rivet {
      day: drop.day,
      minute: drop.minute,
      floor: drop.floor,
      catcher: drop.catcher,
      fate: :dropped,
    }
  }
}
