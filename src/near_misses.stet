// Leads the reader from a keeper to the dropped rivets that came nearest to him.
import ./cast { Premises }
import ./prose { Page }
import ./site { Site }

const most_listed = 3

// A dropped rivet, and how near it came to one keeper.
data Miss { number: Int, day: Size, feet: Int }

fn all_misses(site: Site, premises: Premises) -> List<Miss> {
  street = site.neighborhood.street
  site.neighborhood.history.drops().map(drop => {
    Miss { number: drop.number, day: drop.day, feet: street.feet_from_keeper(premises, drop) }
  })
}

// Rivets are numbered as they're heated, so of two that tie, the lower number is the earlier.
fn nearest(misses: [Miss]) -> List<Miss> {
  var ranked = misses.sorted_by(miss => (miss.feet, miss.number))
  ranked.truncate(most_listed)
  ranked
}

pub fn report(site: Site, premises: Premises) -> Text uses nothing {
  keeper = premises.keeper else panic("only a keeper is asked about")
  listed = nearest(all_misses(site, premises))

  var page = Page.headed("Nearest to {keeper}", "-")
  if listed.is_empty() {
    page.paragraph("Nothing fell.")
  } else {
    page.lines(listed.map(miss => {
      "  {prose.rivet(miss.number)}, {prose.short_date(miss.day)}: {miss.feet} ft."
    }))
  }

  page.text()
}
