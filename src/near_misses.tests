import ./fixtures { mark, taped }
import ./reading { Book, each_plan, read_book }
import ./site { Plan, raise }

fn Book.report_for(self, keeper: Str) -> Text {
  report(@site, cast.kept_by(keeper) else panic("he's a keeper"))
}

// Combs the book with a ruler, working outward a foot at a time from the middle of a house front.
fn Book.expected_report(self, keeper: Str, lot: Int) -> Text {
  stand = (25 * (lot - 7), 0)
  tapes = @history.drops().map(drop => taped(stand, mark(drop)))
  records = reading.records(@text)
  var lines = List<Text>(), feet = 4
  while lines.size < min(3, records.size) {
    for at, record in records {
      // Anybody who's nearer than four feet steps back to there.
      is_in_ring = tapes[at] < F64(feet + 1) and (feet == 4 or tapes[at] >= F64(feet))
      if not is_in_ring { continue }
      date = reading.between(record.date, " ", ".")
      lines.push("  No. {record.number.with_commas()}, {date}: {feet} ft.\n")
    }

    feet += 1
  }

  if lines.is_empty() { lines.push("Nothing fell.\n") }
  "NEAREST TO {keeper.upper_ascii()}\n{"-".repeat(78)}\n\n{lines.first_items(3).join("")}"
}

fn check_every_keeper(book: Book) {
  for lot, (_, keeper, _) in book.survey() {
    if keeper != "-" {
      expect book.report_for(keeper) == book.expected_report(keeper, lot)
    }
  }
}

test "every keeper's list is what a ruler finds in the book" {
  check_every_keeper(read_book(each_plan()))
}

test "a ruler finds the same in any street, whatever is supposed" (seed: Int, picks: List<u8>) {
  set_time_limit(120s)
  check_every_keeper(read_book(reading.supposing(raise(Plan { seed, floors: 10 }), picks)))
}

test "no list puts a keeper nearer to a rivet than its record's nearest soul" {
  book = read_book(each_plan())
  records = reading.records(book.text)
  for premises in Premises.all.filter(kept => kept.keeper is not none) {
    for line in report(book.site, premises).lines()[3..] {
      [number, _, _, feet] = reading.figures(line)[..] else panic("a line has four figures")
      expect records.any(record => record.number == number and record.clearance <= feet)
    }
  }
}

test "rivets that a keeper stepped clear of tie at four feet, so the earlier comes first" {
  // These came down two feet from where the clerk had been standing, and on the very spot.
  lines = report(raise(Plan { seed: 208, floors: 48 }), :hut).lines()
  expect lines[3] == "  No. 4,464, 19 October 1927: 4 ft."
  expect lines[4] == "  No. 40,387, 3 March 1928: 4 ft."
}
