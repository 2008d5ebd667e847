import ./fixtures { mark, plumb, taped }
import ./reading { Book, between, figures, flowed, read_book }
import ./prose

// Rivets that fall on these days, far apart, to the east, at ten, and with even numbers.
fn falls(days: [Size], floor: Floor) -> List<Drop> {
  List.filled_by(days.size, at => Drop {
    ..plumb(10 + 40 * at, :curb, days[at]),
    number: 2 * at + 2,
    floor,
  })
}

test "the clerk takes up the theory that the figures favor, when the forge is next hoisted" {
  drops = falls([13, 13, 14], 4)
  held = convictions(drops, 48)
  expect held == [Conviction { theory: :tuesdays, floor: 7 }]
  expect musings(drops, held, 6) == []
  expect musings(drops, held, 7)[0]
    .contains("2 of 3 fell on a Tuesday, where chance would give 0.5")
}

test "a theory is tried on the rivets that fall after it" {
  early = falls([13, 13, 14], 4)
  held = convictions(early, 48)
  expect musings(early + falls([37], 10), held, 14)[0].ends_with(boast(:tuesdays))
  expect musings(early + falls([38], 10), held, 14)[0].ends_with(excuse(:tuesdays))
}

test "no rivets, no theories" { expect convictions([], 102) == [] }

test "each theory counts its own evidence" {
  drops = [
    Drop { ..plumb(-5, :curb, day: 7), number: 1, minute: 11 * 60 + 59 },
    Drop { ..plumb(25, :curb, day: 8), number: 3, minute: 13 * 60 },
    Drop { ..plumb(56, :curb, day: 9), number: 5, minute: 11 * 60 },
  ]
  expect Theory.all.map(theory => score(theory, drops).hits) == [1, 3, 1, 1, 2]
}

test "the verdict follows the figures" {
  expect Score { theory: :homing, hits: 60, drops: 100 }.verdict() == "Proved."
  expect Score { theory: :homing, hits: 59, drops: 100 }.verdict().starts_with("Not proved")
  expect Score { theory: :homing, hits: 50, drops: 100 }.verdict() == "The facts are at fault."
}

test "the first rivet on trial is compared with the one before it, like any other" {
  early = [plumb(10, :curb), plumb(20, :curb)].map(drop => Drop { ..drop, floor: 6 })
  held = [Conviction { theory: :company, floor: 7 }]
  expect musings(early + [Drop { ..plumb(30, :curb), floor: 9 }], held, 14)[0]
    .contains("1 of 1 landed within thirty feet of the one before")
}

// How many rivets from these floors bear a theory out, and how many there were.
fn recount(book: Book, theory: Theory, first: Int, last: Int) -> List<Int> {
  drops = book.history.drops()
  var hits = 0, total = 0
  for at, record in reading.records(book.text) {
    if not (first <= record.floor <= last) { continue }
    is_hit = match theory {
      :tuesdays => record.date.starts_with("Tuesday")
      :oddness => record.number % 2 == 1
      :homing => drops[at].east() < 0
      :company => at > 0 and taped(mark(drops[at]), mark(drops[at - 1])) <= 30.0
      :appetite => record.clock.starts_with("11:")
    }

    total += 1
    if is_hit { hits += 1 }
  }

  [hits, total]
}

test "every count that the clerk gives for a theory is true" {
  var reviewed = Set<Theory>()
  for plan in reading.plans {
    book = read_book(plan)
    var floor = 0, framed = Map<Theory, Int>()
    for block in book.text.split_text("\n\n") {
      if block.contains(" FLOOR, ") { floor = figures(block)[0] }
      said = flowed(block)
      for theory in Theory.all {
        if said.contains("I call this the Theory of {theory.title}.") {
          expect figures(between(said, "I find that ", " {theory.evidence}"))
            == recount(book, theory, 1, floor - 1)
          framed[theory] = floor
        }

        if said.starts_with("Since I framed the Theory of {theory.title},") {
          expect figures(between(said, ", ", " {theory.evidence}"))
            == recount(book, theory, framed[theory], floor - 1)
          reviewed.add(theory)
        }
      }
    }

    audit = flowed(between(book.text, "CLOSING AUDIT", "\nTHE STREET\n"))
    for theory in Theory.all {
      heading = "{prose.capitalized(theory.title)}: "
      expect audit.contains(heading) == framed.has(theory)
      if framed.has(theory) {
        expect figures(between(audit, heading, " {theory.evidence}"))
          == recount(book, theory, 1, plan.floors)
      }
    }
  }

  expect reviewed.size == Theory.all.size
}

test "a rivet out in the road isn't within thirty feet of one at the next house along" {
  // They're twenty-five feet apart along the street and thirty across it, which makes thirty-nine.
  expect score(:company, [plumb(0, :frontage), plumb(25, :roadway)]).hits == 0
}

test "two rivets keep company just when a thirty-foot tape would reach, wherever they land" {
  one = plumb(0, each(gang.Lane.all))
  lane = each(gang.Lane.all)
  for east in -45..=45 {
    other = plumb(east, lane)
    expect (score(:company, [one, other]).hits == 1) == (taped(mark(one), mark(other)) <= 30.0)
  }
}
