import ./reading { Book, between, each_plan, flowed, read_book }

fn Book.closing_survey(self) -> Text {
  flowed(between(@text, "\nTHE STREET\n", "\nTHE RIVET THAT"))
}

// What the tales have made of each vendor and each of the premises. A later tale has the last word.
fn descriptions(history: History) -> List<(Target, Text)> {
  var latest = List<(Target, Text)>()
  for entry in history.entries {
    :turned(turn) = entry.event else continue
    for effect in tale.of(turn).effects {
      :becomes(subject, description) = effect else continue
      latest.retain(((other, _)) => other != subject)
      latest.push((subject, description))
    }
  }

  latest
}

test "the closing survey says where each vendor began and ended, and after how many moves" {
  book = read_book(each_plan())
  rows = book.survey()
  left = book.site.neighborhood.street
  for vendor in Vendor.all {
    first_row = rows.first_where(row => row.2.starts_with(vendor.title))
    began = first_row.map(row => "by {row.0}") else "with no pitch"
    ended = left.tenancy(vendor).map(premises => "at {premises.title}")
      else left.pitch(vendor).map(lot => "by {rows[lot].0}")
      else "with no pitch"
    trade = descriptions(book.history).first_where(made => made.0 == :vendor(vendor))?.1
    moves =
      book.history.entries.count(entry => entry.event is :moved(move) and move.vendor == vendor)
    change = match moves {
      0 if trade is none and began == ended => "No change."
      0 => "Left: {trade else "the same"}, {ended}."
      1 => "Left: {trade else "the same"}, {ended}, after one move."
      else => "Left: {trade else "the same"}, {ended}, after {prose.in_words(moves)} moves."
    }

    expect book.closing_survey()
      .contains("{vendor.title}. Found: {vendor.trade}, {began}. {change}")
  }
}

test "the closing survey lists just the premises that a tale has changed, as it left them" {
  book = read_book(each_plan())
  for premises in cast.Premises.all {
    heading = "{prose.capitalized(premises.title)}: "
    match descriptions(book.history).first_where(made => made.0 == :premises(premises)) {
      some(made) => expect book.closing_survey().contains("{heading}{made.1}.")
      none => expect not book.closing_survey().contains(heading)
    }
  }
}
