// These tests read the printed book as a suspicious auditor would, and believe only its figures.
import ./reading { Book, each_plan, figures, read_book }
import ./site { Plan }

fn book(seed: Int, floors: site.Floors = 48) -> Text { write(site.raise(Plan { seed, floors })) }

test "every floor balances, and has a record for each rivet that it dropped" {
  text = book(each(0..4))
  records = reading.records(text)
  balances = text.lines().filter(line => line.starts_with("Heated ")).map(line => figures(line))
  expect balances.size == 48
  for at, balance in balances {
    [heated, driven, rejected, dropped] = balance[..] else panic("a balance has four figures")
    expect heated == driven + rejected + dropped and driven > 500
    expect dropped == records.count(record => record.floor == at + 1)
  }
}

test "in the printed records, higher drops take longer" {
  records = reading.records(book(5, 102))
  expect records.size > 100
  for a in records {
    expect a.feet == 12 * a.floor
    for b in records { expect (a.feet < b.feet) == (a.hundredths < b.hundredths) }
  }
}

test "every record says how near it came, and it's never within four feet" {
  text = book(each(0..4))
  clearances = text.lines().filter_map(line => line.cut_text("Nearest soul ").1)
  expect clearances.size == reading.records(text).size
  expect clearances.all(clearance => figures(clearance)[0] >= 4)
}

test "a record gives its own rivet's particulars" {
  printed = read_book(each_plan())
  for id, entry in printed.history.entries {
    :landed(landing) = entry.event else continue
    drop = landing.drop
    record = printed.record(id)
    expect record.number == drop.number and record.floor == drop.floor
    expect record.clock == prose.clock(drop.minute) and record.catcher == drop.catcher.title
    expect record.throw == drop.throw and record.lodged == drop.lodged
    expect record.feet == 12 * drop.floor and record.hundredths == fall.hundredths(drop.floor)
    expect record.heat == drop.heat and record.glow == fall.glow(drop.heat)
    expect record.clearance == landing.clearance.feet
  }
}

test "a record's wind blows from the side that the rivet was carried away from" {
  printed = read_book(each_plan())
  for id, entry in printed.history.entries {
    :landed(landing) = entry.event else continue
    drop = landing.drop
    carried_east = drop.east_after(1.0) - gang.Drop { ..drop, wind: 0 }.east_after(1.0)
    side = if carried_east > 0.0 { "W" } else { "E" }
    expect printed.record(id).wind
      == if carried_east == 0.0 { "no wind" } else { "wind {side} {drop.wind.abs()} mph" }
  }
}

test "a record names the place that the opening survey puts under the rivet" {
  printed = read_book(each_plan())
  rows = printed.survey()
  for id, entry in printed.history.entries {
    :landed(landing) = entry.event else continue

    // Fifteen lots of twenty-five feet, with the tower's middle at the middle of the eighth.
    from_river = landing.drop.east() + 187
    expect printed.record(id).place == match (from_river, landing.drop.lane) {
      (..=-1, _) => "Past the west end"
      (375.., _) => "Past the east end"
      (_, :frontage) => "At {rows[from_river / 25].0}"
      (_, :curb) => "On the curb by {rows[from_river / 25].0}"
      (_, :roadway) => "In the road by {rows[from_river / 25].0}"
    }
  }
}

test "the opening survey is the street before any rivet fell" {
  printed = read_book(each_plan())
  found = Street.new(printed.site.plan.seed)
  expect printed.survey().size == 15
  for lot, (premises, keeper, vendor) in printed.survey() {
    expect premises == found.fronts[lot].title and keeper == (found.fronts[lot].keeper else "-")
    expect vendor == (found.holder(lot).map(holder => "{holder.title}, {holder.trade}") else "-")
  }
}

test "each entry stands under its own floor, date and weather" {
  printed = read_book(each_plan())
  for id, entry in printed.history.entries {
    weather = almanac.weather(printed.site.plan.seed, entry.day)
    expect printed.passages[id].floor == entry.day / 4 + 1
    expect printed.passages[id].date
      == "{prose.full_date(entry.day)}. {prose.capitalized(weather.sky.name)}, {weather.air}°F."
  }
}

test "each floor's heading, forge and balance are that floor's" {
  printed = read_book(each_plan())
  sections = printed.text.cut_text("CLOSING AUDIT").0.split_text("\n\n\nTHE ").list()
  expect sections.size == 1 + printed.site.plan.floors
  for floor in 1..sections.size {
    section = sections[floor]
    expect figures(section.lines()[0]) == [floor, 12 * floor]

    below = (floor - 1) % 6
    note = section.lines()[3]
    expect figures(note) == [[35, 37, 42, 50, 59, 69][below]]
    expect note.starts_with(match (floor, below) {
      (1, _) => "Forge lit."
      (_, 0) => "Forge hoisted"
      else => "Forge {prose.in_words(below)} floor"
    })

    fates = printed.site.ledger.rivets
      .filter(rivet => rivet.day / 4 + 1 == floor)
      .map(rivet => rivet.fate)
    expect figures(reading.between(section, "\nHeated ", ".")) == [
      fates.size,
      fates.count(fate => fate is :driven),
      fates.count(fate => fate is :rejected(_)),
      fates.count(fate => fate is :dropped),
    ]
  }
}

// Checks every "No. 4,112 (…)" against the records above it, and returns how many there were.
fn check_citations(text: Str) -> Int {
  records = reading.records(text)
  var recorded = Set<Int>(), checked = 0
  words = text.words().list()
  for at, word in words {
    if word != "No." { continue }
    number = figures(words[at + 1])[0]
    if words[at - 1] == "|" { recorded.add(number) }
    if not words[at + 2].starts_with("(") { continue }

    expect recorded.has(number)
    record = records.first_where(record => record.number == number) else panic("it's recorded")
    figure = figures(words[at + 2])[0]
    match words[at + 3].cut(')').0 {
      "floor" => expect figure == record.floor
      "seconds" => expect figure == record.hundredths
      "degrees" => expect figure == record.heat
      month => expect record.date.contains(" {figure} {month} ")
    }

    checked += 1
  }

  checked
}

test "a citation agrees with the record of an earlier rivet" {
  expect List.filled_by(8, seed => check_citations(book(seed))).sum() > 400
}

test "the clerk has something to say of every rivet, and never makes the same remark twice" {
  blocks = book(each(0..4)).split_text("\n\n").list()
  var said = Set<Text>()
  for at, block in blocks {
    if not block.starts_with("  | ") { continue }
    comment = blocks[at + 1]
    expect comment.starts_with("  ")
      and not comment.starts_with("  | ")
      and not comment.starts_with("  Evening.")
    if not comment.contains("has left the pitch") and not comment.contains("No. ") {
      expect not said.has(comment)
      said.add(comment)
    }
  }
}

test "no blank is left unfilled" { expect not book(each(0..12)).contains("<") }

test "the seed decides the book" {
  expect book(1, 12) == book(1, 12)
  expect reading.records(book(1, 12)) != reading.records(book(2, 12))
}

test "every line fits the page" {
  for line in book(each(Int.min_value(), 1, 2), 102).lines() {
    expect line.char_count() <= prose.page_width
  }
}

// Only the leaders in the audit's totals have more.
fn check_periods(plan: Plan) {
  words = read_book(plan).text.words()
  expect words.filter(word => word.contains("..") and word.trim_chars(".") != "") == []
}

test "no sentence of the book ends in two periods" { check_periods(each_plan()) }

test "in any book, no sentence ends in two periods" (seed: Int) {
  check_periods(Plan { seed, floors: 24 })
}

test "the title says so if the job is a supposition, even if no catch is real" {
  plan = Plan { seed: 208, floors: 10 }
  titles = [plan, plan.catching(1), plan.catching(1).catching(5979)].map(job => {
    reading.flowed(reading.between(write(site.raise(job)), "Marl Street\n", "\n\n"))
  })

  expect titles == [
    "Job 208, of 10 floors",
    "Job 208, of 10 floors On the supposition that No. 1 was caught",
    "Job 208, of 10 floors On the supposition that two rivets were caught",
  ]
}

// All that stands between the title and the first of these words.
fn Book.up_to(self, words: Str) -> Text { reading.between(@text, "\n\n", words) }

test "up to the first real catch, the book is the true one" (seed: Int, picks: List<u8>) {
  real = read_book(Plan { seed, floors: 12 })
  supposed = read_book(reading.supposing(real.site, picks))
  named = supposed.site.plan.caught
  match reading.records(real.text).first_where(record => named.has(record.number)) {
    some(first) => {
      opening = "No. {first.number.with_commas()}, {first.clock} "
      expect supposed.up_to("\n  {opening}Caught after all") == real.up_to("\n  | {opening}")
    }
    none => expect supposed.up_to("\nCLOSING AUDIT") == real.up_to("\nCLOSING AUDIT")
  }
}

test "each real catch is noted just where its fall would have been" (seed: Int, picks: [u8; 4]) {
  real = site.raise(Plan { seed, floors: 12 })
  supposed = read_book(reading.supposing(real, picks))
  var earlier = real.plan, expected = List<reading.Note>()
  for number in supposed.site.plan.caught.keys().sorted() {
    had_it_fallen = read_book(earlier)
    for id, entry in had_it_fallen.history.entries {
      if entry.event is not :landed(_) or had_it_fallen.record(id).number != number { continue }
      record = had_it_fallen.record(id)
      text = "No. {number.with_commas()}, {record.clock} Caught after all, by {record.catcher}."
      passage = reading.Passage { ..had_it_fallen.passages[id], text }
      expected.push(reading.Note { passage, entries_above: id })
    }

    earlier = earlier.catching(number)
  }

  expect supposed.notes == expected
}
