// These tests work the difference out afresh, from what the two printed books say.
import time
import ./reading { Book, between, flowed, read_book }

// Each tale's title, and the date that it stands under, such as "25 October 1927".
fn Book.dated_tales(self) -> List<(Text, Text)> {
  var found = List<(Text, Text)>()
  for id, entry in @history.entries {
    :turned(turn) = entry.event else continue
    found.push((prose.capitalized(tale.of(turn).title), between(@passages[id].date, " ", ".")))
  }

  found
}

fn day_number(date: Str) -> Int {
  [day, month, year] = date.words().list()[..] else panic("a date has three words")
  months_before = time.month_names.find(month) else panic("that's a month")
  parsed = time.Date.of(reading.figures(year)[0], months_before + 1, reading.figures(day)[0])
  parsed?.day_number() else panic("that's a date")
}

// Where the closing survey says that a vendor was left.
fn Book.left(self, vendor: Vendor) -> Text {
  found = flowed(@text).cut_text("{vendor.title}. Found: {vendor.trade}, ").1
  (began, some(rest)) = (found else panic("he's surveyed")).cut_text(". ") else panic("it goes on")
  if rest.starts_with("No change.") { return began }
  clauses = rest.replace("Mrs. ", "Mrs ").replace("Mr. ", "Mr ").cut('.').0.split_text(", ").list()
  clauses[clauses.size - (if clauses[clauses.size - 1].starts_with("after ") { 2 } else { 1 })]
}

fn listing(heading: Str, items: [Text]) -> Text {
  if items.is_empty() {
    ""
  } else {
    "\n{heading}\n\n" + items.map(item => "  {item}.\n").join("")
  }
}

fn missing_from(other: Book, book: Book) -> List<Text> {
  book.dated_tales()
    .filter(((name, _)) => not other.dated_tales().any(((its_name, _)) => its_name == name))
    .map(((name, date)) => "{name}, {date}")
}

fn expected_lists(real: Book, supposed: Book) -> Text {
  real_dates = Map.of_pairs(real.dated_tales())
  shifted = supposed.dated_tales().filter_map(((name, date)) => {
    days = day_number(date) - day_number(try real_dates.get(name))
    match days {
      ..=-7 => "{name}, {-days} days sooner"
      7.. => "{name}, {days} days later"
      else => none
    }
  })

  moved = Vendor.all
    .filter(vendor => supposed.left(vendor) != real.left(vendor))
    .map(vendor => "{vendor.title}, {supposed.left(vendor)}, not {real.left(vendor)}")
  lists = listing("We go without:", missing_from(supposed, real))
    + listing("We gain:", missing_from(real, supposed))
    + listing("Sooner or later:", shifted)
    + listing("Left elsewhere:", moved)
  if lists == "" { "\nIt comes to much the same thing.\n" } else { lists }
}

fn expected_report(real: Book, supposed: Book) -> Text {
  named = supposed.site.plan.caught.keys().sorted().map(number => {
    name = "No. {number.with_commas()}"
    if supposed.notes.any(note => note.passage.text.starts_with("{name}, ")) {
      "  {name}: caught after all.\n"
    } else {
      "  {name}: would not have fallen anyway.\n"
    }
  })

  now = reading.records(supposed.text).size
  was = reading.records(real.text).size
  "THE DIFFERENCE\n{"-".repeat(78)}\n\n{named.join("")}\n"
    + "Rivets dropped: {now}, {if now == was { "as before" } else { "not {was}" }}.\n"
    + expected_lists(real, supposed)
}

// Checks the report and the audit's section, and returns the report.
fn check_difference(real: Book, plan: Plan) -> Text {
  supposed = read_book(plan)
  expected = expected_report(real, supposed)
  expect report(supposed.site) == expected
  expect between(supposed.text, "\nTHE STREET\n", "\n\nTHE RIVET THAT MATTERED MOST\n")
    .ends_with(".\n\n\n{expected}")
  expected
}

test "whichever rivet is caught, the difference has all that differs, and nothing else" {
  var said = ""
  for seed in [208, 2, 4, 12, 17] {
    real = read_book(Plan { seed, floors: 12 })
    for number in real.history.drops().map(drop => drop.number) + [1] {
      said.add(check_difference(real, real.site.plan.catching(number)))
    }
  }

  // The jobs have to reach each wording, and the least shift that counts.
  expect [
    "as before", "anyway", "We go without", "We gain", ", 7 days later", ", 7 days sooner", ", at ",
    "not at ", "with no pitch", "much the same",
  ].filter(words => not said.contains(words)) == []
}

test "in any street, the difference has all that differs" (seed: Int, first: u8, rest: List<u8>) {
  real = read_book(Plan { seed, floors: 18 })
  _ = check_difference(real, reading.supposing(real.site, rest + [first]))
}

test "the true book has no such section" {
  expect not read_book(Plan { seed: 208, floors: 10 }).text.contains("THE DIFFERENCE")
}
