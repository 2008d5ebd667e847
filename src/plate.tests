import ./site { Plan, raise }

test "the plate has a line for each dropped rivet, and one of them is the winner's" {
  site = raise(Plan { seed: each(0..3), floors: each(10, 48) })
  svg = draw(site)
  expect svg.starts_with("<svg ") and svg.ends_with("</svg>\n")
  expect svg.count("class=\"fall\"") == site.ledger.total().dropped
  expect svg.count("class=\"fall\" stroke=\"#ffe873\"") == 1
  for drop in site.neighborhood.history.drops() { expect svg.contains("L{drop.east()} 0\"") }
}
