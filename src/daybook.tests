// These tests read the printed book as a suspicious auditor would, and believe only its figures.
import ./site { Plan }

fn book(seed: Int, floors: site.Floors = 48) -> Text { write(site.raise(Plan { seed, floors })) }

// The numbers in some text, in order. Commas and decimal points are dropped, so 1.94 is 194.
fn figures(text: Str) -> List<Int> {
  text.words().filter_map(word => word.bytes.filter(byte => byte.is_digit()).to_int())
}

// A dropped rivet, as its record in the book has it.
data Printed { number: Int, floor: Int, feet: Int, hundredths: Int, heat: Int }

fn printed_records(text: Str) -> List<Printed> {
  var records = List<Printed>(), floor = 0, number = 0
  for line in text.lines() {
    if line.starts_with("THE ") and line.contains(" FLOOR, ") { floor = figures(line)[0] }
    if line.starts_with("  | No. ") { number = figures(line)[0] }
    if line.starts_with("  | Fell ") {
      expect line.contains("wind") and line.contains("°F")
      found = figures(line)
      records.push(Printed {
        number,
        floor,
        feet: found[0],
        hundredths: found[1],
        heat: found[found.size - 1],
      })
    }
  }

  records
}

test "every floor balances, and has a record for each rivet that it dropped" {
  text = book(each(0..4))
  records = printed_records(text)
  balances = text.lines().filter(line => line.starts_with("Heated ")).map(line => figures(line))
  expect balances.size == 48
  for at, balance in balances {
    [heated, driven, rejected, dropped] = balance[..] else panic("a balance has four figures")
    expect heated == driven + rejected + dropped and driven > 500
    expect dropped == records.count(record => record.floor == at + 1)
  }
}

test "in the printed records, higher drops take longer" {
  records = printed_records(book(5, 102))
  expect records.size > 100
  for a in records {
    expect a.feet == 12 * a.floor
    for b in records { expect (a.feet < b.feet) == (a.hundredths < b.hundredths) }
  }
}

test "every record says how near it came, and it's never within four feet" {
  text = book(each(0..4))
  clearances = text.lines().filter_map(line => line.cut_text("Nearest soul ").1)
  expect clearances.size == printed_records(text).size
  expect clearances.all(clearance => figures(clearance)[0] >= 4)
}

test "the seed decides the book" {
  expect book(1, 12) == book(1, 12)
  expect printed_records(book(1, 12)) != printed_records(book(2, 12))
}

test "every line fits the page" {
  for line in book(each(Int.min_value(), 1, 2), 102).lines() {
    expect line.char_count() <= prose.page_width
  }
}
