// Tells the reader which rivets to try, by running the job again without each one that fell.
import ./difference
import ./prose { Page }
import ./site { Site, raise }

const most_listed = 5

// How many of a job's tales would never happen, were this rivet caught too.
fn tales_lost(site: Site, number: Int) -> Size {
  other = raise(site.plan.catching(number))
  difference.only_in(site.neighborhood.history, other.neighborhood.history).size
}

// A dropped rivet, and how many tales its catching would lose.
data Loss { number: Int, tales: Size }

// Whether one rivet may be listed above another.
spec fn may_precede(one: Loss, other: Loss) -> Bool {
  one.tales > other.tales or (one.tales == other.tales and one.number <= other.number)
}

// The largest losses, the earlier rivet first on a tie, and none of zero.
fn largest(losses: [Loss]) -> List<Loss> {
  claim result.size == min(5, losses.count(loss => loss.tales > 0))
  claim every loss in result { losses.has(loss) and loss.tales > 0 }
  claim every at in 1..result.size { may_precede(result[at - 1], result[at]) }

  // No rivet is listed twice to make up the five.
  claim every loss in result {
    result.count(other => other == loss) <= losses.count(other => other == loss)
  }

  // No rivet is passed over for one that would lose less, or for a later one that ties with it.
  claim every loss in losses {
    loss.tales == 0 or result.has(loss) or every listed in result { may_precede(listed, loss) }
  }

  var ranked = losses.filter(loss => loss.tales > 0).sorted_by(loss => (-loss.tales, loss.number))
  ranked.truncate(most_listed)
  ranked
}

pub fn report(site: Site) -> Text uses nothing {
  drops = site.neighborhood.history.drops()
  listed =
    largest(drops.map(drop => Loss { number: drop.number, tales: tales_lost(site, drop.number) }))

  var page = Page.headed("The rivets least to be spared", "-")
  if listed.is_empty() {
    page.paragraph("Any of them could have been spared.")
  } else {
    page.lines(listed.map(loss => {
      "  {prose.rivet(loss.number)}: {loss.tales.with_noun("thing", "things")} lost."
    }))
  }

  page.text()
}
