// Leads the reader from a keeper to the dropped rivets that came nearest to him.
import ./cast { Premises }
import ./prose { Page }
import ./site { Site }

const most_listed = 3

// A dropped rivet, and how near it came to one keeper.
data Miss { number: Int, day: Size, feet: Int }

fn all_misses(site: Site, premises: Premises) -> List<Miss> {
  // Each record gives one miss, wherever the rivet came down and whatever came of it.
  spec records = site.neighborhood.history.records()
  claim result.size == records.size
  claim every at, record in records {
    result[at].number == record.drop.number
      and result[at].day == record.drop.day
      and site.neighborhood.street.is_miss_by(premises, record.drop, result[at].feet)
  }

  street = site.neighborhood.street
  site.neighborhood.history.drops().map(drop => {
    Miss { number: drop.number, day: drop.day, feet: street.feet_from_keeper(premises, drop) }
  })
}

// Whether one rivet may be listed above another.
spec fn may_precede(one: Miss, other: Miss) -> Bool {
  one.feet < other.feet or (one.feet == other.feet and one.number <= other.number)
}

// Rivets are numbered as they're heated, so of two that tie, the lower number is the earlier.
fn nearest(misses: [Miss]) -> List<Miss> {
  claim result.size == min(3, misses.size)
  claim every miss in result { misses.has(miss) }
  claim every at in 1..result.size { may_precede(result[at - 1], result[at]) }

  // No rivet is listed twice to make up the three.
  claim every miss in result {
    result.count(other => other == miss) <= misses.count(other => other == miss)
  }

  // No rivet is left off for one that was farther away, or for a later one that ties with it.
  claim every miss in misses {
    result.has(miss) or every listed in result { may_precede(listed, miss) }
  }

  var ranked = misses.sorted_by(miss => (miss.feet, miss.number))
  ranked.truncate(most_listed)
  ranked
}

pub fn report(site: Site, premises: Premises) -> Text uses nothing {
  keeper = premises.keeper else panic("only a keeper is asked about")
  listed = nearest(all_misses(site, premises))

  var page = Page.headed("Nearest to {keeper}", "-")
  if listed.is_empty() {
    page.paragraph("Nothing fell.")
  } else {
    page.lines(listed.map(miss => {
      "  {prose.rivet(miss.number)}, {prose.short_date(miss.day)}: {miss.feet} ft."
    }))
  }

  page.text()
}
