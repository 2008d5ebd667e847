import ./reading { each_plan }

test "the drops are exactly the rivets that the ledger calls dropped" {
  site = raise(Plan { seed: each(1, 2), floors: 18 })
  drops = site.neighborhood.history.drops()
  expect drops.size == site.ledger.total().dropped and drops.size > 10
  for drop in drops {
    expect site.ledger.find(drop.number) == ledger.Rivet {
      day: drop.day,
      minute: drop.minute,
      floor: drop.floor,
      catcher: drop.catcher,
      fate: :dropped,
    }
  }
}

test "twenty floors after the saucepan, the nephew is the best catcher" {
  var on_time = 0
  for seed in 0..20 {
    site = raise(Plan { seed, floors: 48 })
    history = site.neighborhood.history
    honor = history.find(:best_catcher) else panic("seed {seed} has no best catcher")
    floors_later =
      almanac.floor_on(history.entries[honor].day) - history.rivet_behind(honor).drop.floor
    expect history.rivet_behind(honor).target == :saucepan and floors_later >= 20
    expect site.ledger.is_best(:nico, site.plan.days())
    if floors_later == 20 { on_time += 1 }
  }

  expect on_time >= 18
}

test "catching one rivet changes nothing before it, and takes away what it did" {
  plan = Plan { seed: each(0..3), floors: 24 }
  real = raise(plan).neighborhood.history
  lighting = real.find(:stove_lit) else panic("the stove is lit")
  number = real.rivet_behind(lighting).drop.number

  other = raise(plan.catching(number)).neighborhood.history
  expect other.entries[..lighting - 1] == real.entries[..lighting - 1]
  expect not other.drops().any(drop => drop.number == number)
  if other.find(:stove_lit) is some(id) { expect other.rivet_behind(id).drop.number > number }
}

test "a rivet falls in that day's wind, after a throw that the floor allows" {
  plan = each_plan()
  for drop in raise(plan).neighborhood.history.drops() {
    // The wind doubles in sixty floors, and gusts by up to three miles an hour.
    aloft = F64(almanac.weather(plan.seed, drop.day).wind) * (1.0 + F64(drop.floor) / 60.0)
    expect (F64(drop.wind) - aloft).abs() < 4.0
    expect max(39, 12 * ((drop.floor - 1) % 6)) <= drop.throw <= gang.longest_throw(drop.floor)
  }
}

test "a rivet cools through its throw, its time on a beam and its fall, in that day's weather" {
  plan = each_plan()
  for drop in raise(plan).neighborhood.history.drops() {
    weather = almanac.weather(plan.seed, drop.day)
    seconds = F64(drop.throw) / 40.0 + F64(drop.lodged) + fall.seconds(drop.floor)
    left = (-seconds * if weather.sky is :rain | :snow { 0.035 } else { 0.022 }).exp()

    // It left the forge at 1,800 to 2,000 degrees, and the clerk rounds to a degree.
    expect F64(1800 - weather.air) * left - 0.5
      <= F64(drop.heat - weather.air)
      <= F64(2000 - weather.air) * left + 0.5
  }
}

test "the ledger has every working day, and each rivet's floor is that day's" {
  plan = each_plan()
  rivets = raise(plan).ledger.rivets
  expect rivets.map(rivet => (rivet.day, rivet.minute)).is_sorted()
  expect Set.of(rivets.map(rivet => rivet.day)).size == 4 * plan.floors
  expect rivets.all(rivet => rivet.floor == rivet.day / 4 + 1 and rivet.floor <= plan.floors)
  expect rivets.all(rivet => (rivet.catcher is none) == (rivet.fate == :rejected(:burnt)))
}

test "the nephew takes every third throw from the morning after he's given a can, and none before" {
  site = raise(each_plan())
  history = site.neighborhood.history
  promoted = history.find(:nico_given_can).map(id => history.entries[id].day) else site.plan.days()
  for at, rivet in site.ledger.rivets {
    catcher = rivet.catcher else continue
    expect (catcher is :nico) == (rivet.day > promoted and at % 3 == 1)
  }
}

test "naming rivets that wouldn't have fallen changes nothing at all" (seed: Int) {
  real = raise(Plan { seed, floors: 10 })
  var caught = Set<Int>()
  for at, rivet in real.ledger.rivets {
    if rivet.fate is not :dropped { caught.add(at + 1) }
  }

  supposed = raise(Plan { ..real.plan, caught })
  expect supposed.catches == [] and supposed.ledger.rivets == real.ledger.rivets
  expect supposed.neighborhood.history.entries == real.neighborhood.history.entries
}

test "a catch is real just if the rivet would have fallen, given the earlier catches" {
  // Without the stove's rivet, the nephew joins later, and other hands take the later throws.
  real = raise(Plan { seed: 208, floors: 18 })
  falls = real.neighborhood.history.drops().map(drop => drop.number)
  without_stove = raise(real.plan.catching(5454)).neighborhood.history.drops()
  named = Set.of([5454] + (falls + without_stove.map(drop => drop.number)).filter(n => n > 9000))
  supposed = raise(Plan { ..real.plan, caught: named })

  var earlier = real.plan, expected = List<Catch>()
  for number in named.keys().sorted() {
    job = raise(earlier)
    was = job.ledger.rivets[number - 1]
    now = supposed.ledger.rivets[number - 1]
    expect now.fate is not :dropped
    expect now == if was.fate is :dropped { ledger.Rivet { ..was, fate: now.fate } } else { was }
    landing = job.neighborhood.history.entries.find_where(
      entry => entry.event is :landed(record) and record.drop.number == number
    )
    if landing is some(next_entry) { expected.push(Catch { number, next_entry }) }
    earlier = earlier.catching(number)
  }

  expect supposed.catches == expected
  expect falls.any(number => named.has(number) and not expected.any(one => one.number == number))
  expect expected.any(one => not falls.has(one.number))
}
