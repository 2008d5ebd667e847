// Twenty thousand rivets, all on one floor and in the same weather.
fn outcomes(
  floor: Floor,
  weather: Weather = Weather { air: 50, wind: 8, sky: :clear },
) -> List<Outcome> {
  shift = Shift { day: almanac.first_day(floor), weather, hands: old_hands() }
  List.filled_by(20_000, at => shift.work(7, at + 1, 600))
}

fn drops(floor: Floor) -> List<Drop> { outcomes(floor).filter_map(outcome => outcome.drop) }

test "the throws lengthen until the forge is hoisted" {
  expect List.filled_by(7, at => longest_throw(at + 1)) == [35, 37, 42, 50, 59, 69, 35]
}

test "the misses begin as the steel climbs away from the forge" {
  expect drops(1).is_empty() and drops(2).is_empty() and drops(7).is_empty()
  expect 0 < drops(4).size < drops(6).size
}

test "more rivets go cold in the rain" {
  dry = outcomes(6).count(outcome => outcome.rivet.fate == :rejected(:cold))
  wet = outcomes(6, Weather { air: 50, wind: 8, sky: :rain })
  expect wet.count(outcome => outcome.rivet.fate == :rejected(:cold)) > dry
}

test "a rivet arrives cooler than it left the forge, and cooler still if it lay on a beam" {
  for drop in drops(48) {
    expect 50 < drop.heat < 2000
    if drop.lodged > 45 { expect drop.heat < 900 }
  }
}

test "rivets from higher up land farther off" {
  low = drops(6).map(drop => drop.east().abs()).max() else 0
  high = drops(48).map(drop => drop.east().abs()).max() else 0
  expect 0 < low < high
}

test "the gang works from eight to five, and stops for lunch" (seed: Int, day: u8) {
  heats = Shift { day, weather: almanac.weather(seed, day), hands: old_hands() }.heats()
  expect heats.is_sorted() and heats.size > 150
  expect heats.all(minute => 8 * 60 <= minute < 17 * 60 and minute / 60 != 12)
}

test "a rivet that's saved from falling is driven or rejected as often as any other" {
  // Everything from this floor is a long throw, and this hand misses about a tenth of them.
  hands: List<Hand> = [Hand { catcher: :doyle, clumsiness: 20.0 }]
  weather = Weather { air: 40, wind: 0, sky: :rain }
  shift = Shift { day: almanac.first_day(6), weather, hands }
  thrown = List
    .filled_by(50_000, at => shift.work(7, at + 1, 600, is_sure_catch: true))
    .filter(outcome => outcome.rivet.catcher is not none)
  saved = thrown.filter(outcome => outcome.is_saved)
  fate = each(ledger.Fate.driven, :rejected(:cold), :rejected(:loose))
  share = F64(thrown.count(outcome => outcome.rivet.fate == fate)) / F64(thrown.size)
  expected = share * F64(saved.size)
  found = F64(saved.count(outcome => outcome.rivet.fate == fate))
  expect expected > 20.0 and (found - expected).abs() < 3.0 * expected.sqrt()
}
