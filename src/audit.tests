// These tests work out the closing audit's totals afresh, from the ledger and the printed records.
import ./cast { Vendor }
import ./fixtures
import ./plate
import ./reading { between, each_plan, figures, flowed, read_book }
import ./site { Plan }

test "the topping out names the last rivet that was driven" {
  book = read_book(each_plan())
  said = flowed(between(book.text, "Topped out on ", "\n\n"))
  number = figures(between(said, "was No. ", ", caught"))[0]
  rivet = book.site.ledger.rivets[number - 1]
  expect rivet.fate == :driven
  expect not book.site.ledger.rivets[number..].any(later => later.fate is :driven)
  expect said.starts_with(
    "{prose.full_date(rivet.day)}, at {(12 * book.site.plan.floors).with_commas()} feet,"
  )
  expect said.contains("caught by {rivet.catcher?.title else ""} at {prose.clock(rivet.minute)} ")
}

test "the audit's totals are the sums of the floors' balances" {
  text = read_book(Plan { seed: each(0..3), floors: each(10, 48) }).text
  balances = text.lines().filter(line => line.starts_with("Heated ")).map(line => figures(line))
  totals = text.lines().filter(line => line.contains(" ....")).map(line => figures(line)[0])
  [driven, burnt, cold, loose, dropped, unexplained, heated] = totals[..] else panic("seven lines")
  expect [heated, driven, burnt + cold + loose, dropped]
    == List.filled_by(4, column => balances.sum(balance => balance[column]))
  expect unexplained == 0
}

test "each flaw and each catcher has its own count" {
  book = read_book(each_plan())
  rivets = book.site.ledger.rivets
  for (flaw, label) in [(Flaw.burnt, "burnt"), (:cold, "gone cold"), (:loose, "found loose")] {
    expect figures(between(book.text, "  Rejected, {label} ", "\n"))
      == [rivets.count(rivet => rivet.fate == :rejected(flaw))]
  }

  for catcher in Catcher.all {
    throws = rivets.count(rivet => rivet.catcher == catcher)
    misses = reading.records(book.text).count(record => record.catcher == catcher.title)
    line = book.text.lines().first_where(line => line.starts_with("  {catcher.title} missed "))
    expect (line is none) == (throws == 0)
    if line is some(found) { expect figures(found) == [misses, throws] }
  }

  expect book.verdict()
    .contains("There are {rivets.count(rivet => rivet.fate is :driven).with_commas()} rivets in")
}

test "the nearest miss is the nearest in the records" {
  book = read_book(each_plan())
  nearest = reading.records(book.text).map(record => record.clearance).min() else 0
  expect flowed(book.text)
    .contains("hurt: none. No rivet came nearer to anybody than {prose.in_words(nearest)} feet.")
}

test "if no rivet is dropped, the street is unchanged and the audit names none" {
  book = read_book(fixtures.none_dropped)
  expect book.site.ledger.total().dropped == 0
  expect book.text.contains("\nPersons hurt: none.\n") and not book.text.contains("THEORIES")
  expect flowed(book.text).count("No change.") == Vendor.all.size
  expect book.verdict().contains("None was dropped.") and not book.verdict().contains("No. ")
  expect not plate.draw(book.site).contains("mattered most")
}
