// These tests read the printed book as a suspicious auditor would, and believe only its figures.
import ./site { Plan }

fn book(seed: Int, floors: site.Floors = 48) -> Text { write(site.raise(Plan { seed, floors })) }

// The numbers in some text, in order. Commas and decimal points are dropped, so 1.94 is 194.
fn figures(text: Str) -> List<Int> {
  text.words().filter_map(word => word.bytes.filter(byte => byte.is_digit()).to_int())
}

// A dropped rivet, as its record in the book has it.
data Printed { number: Int, floor: Int, feet: Int, hundredths: Int, heat: Int, date: Text }

fn printed_records(text: Str) -> List<Printed> {
  var records = List<Printed>(), floor = 0, number = 0, date = ""
  for line in text.lines() {
    if line.ends_with("°F.") and not line.starts_with(" ") { date = line }
    if line.starts_with("THE ") and line.contains(" FLOOR, ") { floor = figures(line)[0] }
    if line.starts_with("  | No. ") { number = figures(line)[0] }
    if line.starts_with("  | Fell ") {
      expect line.contains("wind") and line.contains("°F")
      found = figures(line)
      records.push(Printed {
        number,
        floor,
        feet: found[0],
        hundredths: found[1],
        heat: found[found.size - 1],
        date,
      })
    }
  }

  records
}

test "every floor balances, and has a record for each rivet that it dropped" {
  text = book(each(0..4))
  records = printed_records(text)
  balances = text.lines().filter(line => line.starts_with("Heated ")).map(line => figures(line))
  expect balances.size == 48
  for at, balance in balances {
    [heated, driven, rejected, dropped] = balance[..] else panic("a balance has four figures")
    expect heated == driven + rejected + dropped and driven > 500
    expect dropped == records.count(record => record.floor == at + 1)
  }
}

test "in the printed records, higher drops take longer" {
  records = printed_records(book(5, 102))
  expect records.size > 100
  for a in records {
    expect a.feet == 12 * a.floor
    for b in records { expect (a.feet < b.feet) == (a.hundredths < b.hundredths) }
  }
}

test "every record says how near it came, and it's never within four feet" {
  text = book(each(0..4))
  clearances = text.lines().filter_map(line => line.cut_text("Nearest soul ").1)
  expect clearances.size == printed_records(text).size
  expect clearances.all(clearance => figures(clearance)[0] >= 4)
}

// Checks every "No. 4,112 (…)" against the records above it, and returns how many there were.
fn check_citations(text: Str) -> Int {
  records = printed_records(text)
  var recorded = Set<Int>(), checked = 0
  words = text.words().list()
  for at, word in words {
    if word != "No." { continue }
    number = figures(words[at + 1])[0]
    if words[at - 1] == "|" { recorded.add(number) }
    if not words[at + 2].starts_with("(") { continue }

    expect recorded.has(number)
    record = records.first_where(record => record.number == number) else panic("it's recorded")
    figure = figures(words[at + 2])[0]
    match words[at + 3].cut(')').0 {
      "floor" => expect figure == record.floor
      "seconds" => expect figure == record.hundredths
      "degrees" => expect figure == record.heat
      month => expect record.date.contains(" {figure} {month} ")
    }

    checked += 1
  }

  checked
}

test "a citation agrees with the record of an earlier rivet" {
  expect List.filled_by(8, seed => check_citations(book(seed))).sum() > 400
}

test "the clerk has something to say of every rivet, and never makes the same remark twice" {
  blocks = book(each(0..4)).split_text("\n\n").list()
  var said = Set<Text>()
  for at, block in blocks {
    if not block.starts_with("  | ") { continue }
    comment = blocks[at + 1]
    expect comment.starts_with("  ")
      and not comment.starts_with("  | ")
      and not comment.starts_with("  Evening.")
    if not comment.contains("has left the pitch") and not comment.contains("No. ") {
      expect not said.has(comment)
      said.add(comment)
    }
  }
}

test "the audit's totals are the sums of the floors' balances" {
  text = book(each(0..3), each(10, 48))
  balances = text.lines().filter(line => line.starts_with("Heated ")).map(line => figures(line))
  totals = text.lines().filter(line => line.contains(" ....")).map(line => figures(line)[0])
  [driven, burnt, cold, loose, dropped, unexplained, heated] = totals[..] else panic("seven lines")
  expect [heated, driven, burnt + cold + loose, dropped]
    == List.filled_by(4, column => balances.sum(balance => balance[column]))
  expect unexplained == 0
}

test "the audit names the head of its own standings, and lists all that it's credited with" {
  verdict =
    book(each(0..6)).cut_text("THE RIVET THAT MATTERED MOST").1 else panic("there's a verdict")
  blocks = verdict.split_text("\n\n").list()
  standings =
    blocks[2].lines().filter(line => line.starts_with("  No. ")).map(line => figures(line))
  expect standings.size == 5 and standings.all(rival => rival[1] <= standings[0][1])
  expect figures(blocks[3])[0] == standings[0][0]
  expect blocks[4].lines().count(line => not line.starts_with("   ")) == standings[0][1]
}

test "no blank is left unfilled" { expect not book(each(0..12)).contains("<") }

test "the seed decides the book" {
  expect book(1, 12) == book(1, 12)
  expect printed_records(book(1, 12)) != printed_records(book(2, 12))
}

test "every line fits the page" {
  for line in book(each(Int.min_value(), 1, 2), 102).lines() {
    expect line.char_count() <= prose.page_width
  }
}
