import ./site

// The turns that are sure to have happened before this one can.
fn forerunners(turn: Turn) -> List<Turn> {
  of(turn).needs.flat_map(need => if need is :after(earlier, _) {
    forerunners(earlier) + [earlier]
  } else {
    []
  })
}

test "every turn has exactly one tale" {
  for turn in Turn.all { expect all.count(tale => tale.turn == turn) == 1 }
}

test "a tale only sends someone to where a rivet has already fallen" {
  for tale in all {
    for effect in tale.effects {
      if effect is :moves(_, :where_it_fell(turn)) { expect forerunners(tale.turn).has(turn) }
    }
  }
}

// The street only knows that the two have just come together, and they may have been so before.
test "no meeting is called a first" {
  meetings = all.filter(tale => tale.needs.any(need => need is :beside(_, _) | :at_door(_, _)))
  expect meetings.filter(tale => tale.text.contains("first")).map(tale => tale.turn) == []
}

test "every tale happens in some street, and no street has them all" {
  set_time_limit(120s)
  var unseen = Set.of(Turn.all)
  for seed in 0..60 {
    history = site.raise(site.Plan { seed, floors: 48 }).neighborhood.history
    expect not Turn.all.all(turn => history.has(turn))
    unseen.retain(turn => not history.has(turn))
  }

  expect unseen.keys() == []
}
