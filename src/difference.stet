// Compares a supposed job with the true one.
import ./almanac
import ./cast { Vendor }
import ./history { History, Told }
import ./prose { Page }
import ./site { Plan, Site, raise }
import ./street { Street }
import ./survey
import ./tale { Turn }

const least_change = 7  // calendar days

pub const title = "The difference"

// The tales that happen in one history and not in the other, in order.
pub fn only_in(one: History, other: History) -> List<Told> {
  claim every told in result {
    one.tells(told.turn, told.day) and not other.ever_tells(told.turn)
  }

  claim every entry in one.entries {
    if entry.event is :turned(turn) and not other.ever_tells(turn) {
      result.has(Told { turn, day: entry.day })
    }
  }

  one.tales().filter(told => not other.has(told.turn))
}

// A tale that happens this many calendar days later than it really did, or sooner if it's negative.
data DateChange { turn: Turn, days: Int }

// The tales that move by a week or more, in the supposed job's order.
fn date_changes(real: History, supposed: History) -> List<DateChange> {
  claim every change in result {
    real.ever_tells(change.turn) and supposed.ever_tells(change.turn) and change.days.abs() >= 7
  }

  supposed.tales().filter_map(told => {
    days = almanac.days_between(real.entries[try real.find(told.turn)].day, told.day)
    if days.abs() >= least_change { DateChange { turn: told.turn, days } } else { none }
  })
}

// The vendors who have another pitch or other premises, in the survey's order.
pub fn displaced(one: Street, other: Street) -> List<Vendor> {
  claim every vendor: Vendor {
    (not result.has(vendor))
      == (one.pitch(vendor) == other.pitch(vendor) and one.tenancy(vendor) == other.tenancy(vendor))
  }

  Vendor.all.filter(vendor => {
    one.pitch(vendor) != other.pitch(vendor) or one.tenancy(vendor) != other.tenancy(vendor)
  })
}

// The audit's section, by itself.
pub fn report(supposed: Site) -> Text uses nothing {
  var page = Page.headed(title, "-")
  write(edit page, supposed)
  page.text()
}

pub fn write(edit page: Page, supposed: Site) {
  real = raise(Plan { ..supposed.plan, caught: Set() })
  page.lines(supposed.plan.caught.keys().sorted().map(number => {
    is_real = supposed.catches.any(saved => saved.number == number)
    fate = if is_real { "caught after all" } else { "would not have fallen anyway" }
    "  {prose.rivet(number)}: {fate}."
  }))

  dropped = supposed.ledger.total().dropped
  before = real.ledger.total().dropped
  contrast = if dropped == before { "as before" } else { "not {before}" }
  page.paragraph("Rivets dropped: {dropped}, {contrast}.")

  was = real.neighborhood
  now = supposed.neighborhood
  lists: [(Str, List<Text>); 4] = [
    ("We go without:", only_in(was.history, now.history).map(told => dated(told))),
    ("We gain:", only_in(now.history, was.history).map(told => dated(told))),
    ("Sooner or later:", date_changes(was.history, now.history).map(change => change.text())),
    (
      "Left elsewhere:",
      displaced(was.street, now.street).map(vendor => elsewhere(vendor, was.street, now.street)),
    ),
  ]
  if lists.all(((_, items)) => items.is_empty()) {
    page.paragraph("It comes to much the same thing.")
  }

  for (heading, items) in lists {
    if items.is_empty() { continue }
    page.paragraph(heading)
    page.lines(items.flat_map(item => prose.hanging(prose.capitalized(item))))
  }
}

fn dated(told: Told) -> Text { "{tale.of(told.turn).title}, {prose.short_date(told.day)}." }

fn DateChange.text(self) -> Text {
  "{tale.of(@turn).title}, {@days.abs()} days {if @days < 0 { "sooner" } else { "later" }}."
}

fn elsewhere(vendor: Vendor, was: Street, now: Street) -> Text {
  "{vendor.title}, {survey.station(now, vendor)}, not {survey.station(was, vendor)}."
}
