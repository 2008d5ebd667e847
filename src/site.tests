test "the drops are exactly the rivets that the ledger calls dropped" {
  site = raise(Plan { seed: each(1, 2), floors: 18 })
  drops = site.neighborhood.history.drops()
  expect drops.size == site.ledger.total().dropped and drops.size > 10
  for drop in drops {
    expect site.ledger.find(drop.number) == ledger.Rivet {
      day: drop.day,
      minute: drop.minute,
      floor: drop.floor,
      catcher: drop.catcher,
      fate: :dropped,
    }
  }
}

test "twenty floors after the saucepan, the nephew is the best catcher" {
  var on_time = 0
  for seed in 0..20 {
    site = raise(Plan { seed, floors: 48 })
    history = site.neighborhood.history
    honor = history.find(:best_catcher) else panic("seed {seed} has no best catcher")
    floors_later =
      almanac.floor_on(history.entries[honor].day) - history.rivet_behind(honor).drop.floor
    expect history.rivet_behind(honor).target == :saucepan and floors_later >= 20
    expect site.ledger.is_best(:nico, site.plan.days())
    if floors_later == 20 { on_time += 1 }
  }

  expect on_time >= 18
}

test "catching one rivet changes nothing before it, and takes away what it did" {
  plan = Plan { seed: each(0..3), floors: 24 }
  real = raise(plan).neighborhood.history
  lighting = real.find(:stove_lit) else panic("the stove is lit")
  number = real.rivet_behind(lighting).drop.number

  other = raise(Plan { ..plan, saved: number }).neighborhood.history
  expect other.entries[..lighting - 1] == real.entries[..lighting - 1]
  expect not other.drops().any(drop => drop.number == number)
  if other.find(:stove_lit) is some(id) { expect other.rivet_behind(id).drop.number > number }
}
