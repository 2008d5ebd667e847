// Answers for any one rivet, since the daybook only has room for those that fell.
import ./daybook
import ./descent
import ./prose { Page }
import ./site { Site }

// Returns none if the job never heated a rivet with this number.
pub fn about(site: Site, number: Int) -> Text? uses nothing {
  rivet = try site.ledger.find(number)
  thrown = if rivet.catcher is some(catcher) {
    "Thrown to {catcher.title}."
  } else {
    "Never thrown."
  }

  fate = match rivet.fate {
    :driven => "Caught and driven, and is there now."
    :rejected(flaw) => "Rejected, {flaw.text}."
    :dropped => "Dropped."
  }

  var page = Page.new()
  page.paragraph(
    "{prose.rivet(number)} was heated for the {prose.ordinal(rivet.floor)} floor at "
      + "{prose.clock(rivet.minute)} on {prose.full_date(rivet.day)}. {thrown} {fate}"
  )
  if rivet.fate is :dropped { write_fall(edit page, site, number) }
  page.text()
}

fn write_fall(edit page: Page, site: Site, number: Int) {
  history = site.neighborhood.history
  id = history.entries.find_where(
    entry => entry.event is :landed(landing) and landing.drop.number == number
  ) else panic("every dropped rivet is followed down")
  daybook.write_entry(edit page, site, id)

  first = history.first_consequence(id) else return
  daybook.write_entry(edit page, site, first, above: id)
  page.paragraph("To it we owe:")
  page.lines(descent.lines(history, id))
}
