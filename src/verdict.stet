// The audit's last section, which names the rivet that mattered most.
import ./citing
import ./descent
import ./fall
import ./prose { Page }
import ./reckoning
import ./second_run
import ./site { Site }

const runners_up = 4

pub fn write(edit page: Page, site: Site) {
  history = site.neighborhood.history
  winner = reckoning.weightiest(history) else {
    page.paragraph("None was dropped. I have put a dash in the third column, like anybody else.")
    return
  }

  page.paragraph(
    "I have charged each event in the street to every rivet that it follows from, however remotely. The largest accounts are these."
  )
  standings = reckoning.standings(history)
  page.lines(standings.first_items(1 + runners_up).flat_map(((id, weight)) => {
    first = history.first_consequence(id).map(next => descent.title(history, next)) else "nothing"
    prose.hanging(
      prose.sentence(
        "{prose.rivet(history.rivet_behind(id).drop.number)}: {weight}, beginning with {first}"
      )
    )
  }))

  drop = history.rivet_behind(winner).drop
  on_a_tie = if standings.get(1)?.1 == standings[0].1 { ", by seniority," } else { "" }
  page.paragraph(
    "The rivet that mattered most is therefore{on_a_tie} {citing.citation(drop, :floor)}, which {drop.catcher.title} "
      + "missed at {prose.clock(drop.minute)} on {prose.full_date(drop.day)}. Its working life was "
      + "{fall.seconds(drop.floor).to_fixed(2)} seconds. To it we owe:"
  )
  page.lines(descent.lines(history, winner))
  page.paragraph(second_run.paragraph(site, winner))
  page.paragraph(
    "There are {site.ledger.total().driven.with_commas()} rivets in the building, and they are holding it up very nicely. I do not suppose that any of them will ever do as much."
  )
}
