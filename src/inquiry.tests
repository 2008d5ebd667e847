import ./ledger { Fate }
import ./reading { each_plan, flowed, read_book }
import ./site { Plan, raise }

fn job() -> Site { raise(Plan { seed: 1, floors: 12 }) }

fn answer(site: Site, number: Int) -> Text {
  flowed(about(site, number) else panic("that rivet was heated"))
}

fn first_with(site: Site, fate: Fate) -> Int {
  1 + (site.ledger.rivets.find_where(rivet => rivet.fate == fate) else panic("there is one"))
}

test "a rivet that never fell is accounted for too" {
  site = job()
  expect answer(site, 1)
    == "No. 1 was heated for the 1st floor at 8:00 a.m. on Monday 3 October 1927. Thrown to Lahache. Caught and driven, and is there now."
  expect answer(site, first_with(site, :rejected(:burnt)))
    .ends_with("Never thrown. Rejected, burnt in the forge.")
}

test "a dropped rivet has the same record as in the daybook" {
  site = job()
  book = daybook.write(site)
  for drop in site.neighborhood.history.drops() {
    record = (about(site, drop.number) else "").lines().filter(line => line.starts_with("  | "))
    expect record.size == 3 and book.contains(record.join("\n"))
  }
}

test "only rivets that were heated are known" {
  site = job()
  last = site.ledger.total().heated
  expect about(site, last) is not none and about(site, last + 1) is none and about(site, 0) is none
}

test "the answer for a dropped rivet is the daybook's, with all that followed from it" {
  book = read_book(each_plan())
  for id, entry in book.history.entries {
    if entry.event is not :landed(_) { continue }
    record = book.record(id)
    heated = "No. {record.number.with_commas()} was heated for the {prose.ordinal(record.floor)} "
      + "floor at {record.clock} on {record.date.cut('.').0}. Thrown to {record.catcher}. Dropped."
    sequel = book.remarks.get(id) else {
      owed = flowed(descent.lines(book.history, id).join(" "))
      "{book.passages[id + 1].text} To it we owe: {owed}"
    }

    expect answer(book.site, record.number) == "{heated} {book.passages[id].text} {sequel}"
  }
}

test "a rivet that was caught and then rejected has its flaw" {
  site = job()
  expect answer(site, first_with(site, :rejected(:cold))).ends_with("gone cold before the hammer.")
  expect answer(site, first_with(site, :rejected(:loose))).ends_with("found loose and cut out.")
}
