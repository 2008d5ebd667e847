// Tells the reader which rivets to try, by running the job again without each one that fell.
import ./difference
import ./prose { Page }
import ./site { Site, raise }

const most_listed = 5

// How many of a job's tales would never happen, were this rivet caught too.
fn loss(site: Site, number: Int) -> Size {
  other = raise(site.plan.catching(number))
  difference.only_in(site.neighborhood.history, other.neighborhood.history).size
}

data Weight { number: Int, lost: Size }

// Whether one rivet may be listed above another.
spec fn may_precede(one: Weight, other: Weight) -> Bool {
  one.lost > other.lost or (one.lost == other.lost and one.number <= other.number)
}

// The largest losses, the earlier rivet first on a tie, and none of zero.
fn heaviest(weights: [Weight]) -> List<Weight> {
  claim result.size == min(5, weights.count(weight => weight.lost > 0))
  claim every weight in result { weights.has(weight) and weight.lost > 0 }
  claim every at in 1..result.size { may_precede(result[at - 1], result[at]) }

  // No rivet is listed twice to make up the five.
  claim every weight in result {
    result.count(other => other == weight) <= weights.count(other => other == weight)
  }

  // No rivet is passed over for one that would lose less, or for a later one that ties with it.
  claim every weight in weights {
    weight.lost == 0 or result.has(weight) or every listed in result { may_precede(listed, weight) }
  }

  var ranked =
    weights.filter(weight => weight.lost > 0).sorted_by(weight => (-weight.lost, weight.number))
  ranked.truncate(most_listed)
  ranked
}

pub fn report(site: Site) -> Text uses nothing {
  drops = site.neighborhood.history.drops()
  listed =
    heaviest(drops.map(drop => Weight { number: drop.number, lost: loss(site, drop.number) }))

  var page = Page.headed("The rivets least to be spared", "-")
  if listed.is_empty() {
    page.paragraph("Any of them could have been spared.")
  } else {
    page.lines(listed.map(weight => {
      "  {prose.rivet(weight.number)}: {weight.lost.with_noun("thing", "things")} lost."
    }))
  }

  page.text()
}
