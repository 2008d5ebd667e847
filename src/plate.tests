import ./reading { between, each_plan, figures, read_book }
import ./site { Plan, raise }

test "the plate has a line for each dropped rivet, and one of them is the winner's" {
  site = raise(Plan { seed: each(0..3), floors: each(10, 48) })
  svg = draw(site)
  expect svg.starts_with("<svg ") and svg.ends_with("</svg>\n")
  expect svg.count("class=\"fall\"") == site.ledger.total().dropped
  expect svg.count("class=\"fall\" stroke=\"#ffe873\"") == 1
  for drop in site.neighborhood.history.drops() { expect svg.contains("L{drop.east()} 0\"") }
}

test "each line is drawn from its own rivet's floor to its mark, in the color of its record" {
  book = read_book(each_plan())
  groups = draw(book.site).split_text("<g class=\"fall\"").list()[1..]
  winner = figures(between(book.text, "is therefore", "("))[0]
  colors = Map.of_pairs([
    ("black", "#9aa7b5"),
    ("dull red", "#d0564f"),
    ("cherry", "#f2604a"),
    ("bright red", "#ff8552"),
    ("orange", "#ffab5c"),
  ])
  for id, entry in book.history.entries {
    :landed(landing) = entry.event else continue
    record = book.record(id)
    title = "<title>No. {record.number.with_commas()}, {prose.ordinal(record.floor)} floor<"
    group = groups.first_where(group => group.contains(title)) else panic("every fall is drawn")
    path = between(group, " d=\"", "\"")
    expect path.starts_with("M{landing.drop.start.to_fixed(1)} -{record.feet}.0L")
    expect path.ends_with("L{landing.drop.east()} 0")

    color = if record.number == winner { "#ffe873" } else { colors[record.glow] }
    expect between(group, "stroke=\"", "\"") == color
    expect (between(group, "opacity=\"", "\"") == "0.6") == book.remarks.has(id)
  }
}

test "the plate's totals, winner and street are the book's" {
  book = read_book(each_plan())
  svg = draw(book.site)
  total = book.site.ledger.total()
  expect figures(between(svg, "A. Tidd del.</text>", "</text>").cut('>').1 else "")
    == [total.heated, total.driven, total.rejected, total.dropped]

  winner = figures(between(book.text, "is therefore", "("))[0]
  expect svg.contains(">No. {winner.with_commas()}, which mattered most<")
  for lot, (premises, _, _) in book.survey() {
    sign = between(between(svg, "translate({25 * (lot - 7)} 0)", "</g>"), "y=\"8\">", "<")
    expect premises.ends_with(sign.replace("&#39;", "'"))
  }
}

test "the caption says so if the job is a supposition, and only then" {
  plan = Plan { seed: 208, floors: 10 }
  expect not draw(raise(plan)).contains("supposition")
  expect draw(raise(plan.catching(5979)))
    .contains(">On the supposition that No. 5,979 was caught.<")
}
