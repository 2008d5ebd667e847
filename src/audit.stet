// The closing audit: the totals, the theories and the street, and then the verdict.
import ./difference
import ./fall
import ./history { History }
import ./ledger { Catcher, Flaw }
import ./prose { Page }
import ./site { Site }
import ./street { Street }
import ./survey
import ./theories
import ./verdict

pub fn write(edit page: Page, site: Site) {
  history = site.neighborhood.history
  page.heading("Closing audit", "=")
  page.paragraph(topping_out(site))

  page.heading("The rivets", "-")
  write_totals(edit page, site)
  write_catchers(edit page, site)
  page.paragraph(injuries(history))

  write_theories(edit page, site)

  page.heading("The street", "-")
  survey.write_closing(edit page, Street.new(site.plan.seed), site.neighborhood.street, history)

  if not site.plan.caught.is_empty() {
    page.heading(difference.title, "-")
    difference.write(edit page, site)
  }

  page.heading("The rivet that mattered most", "-")
  verdict.write(edit page, site)
  page.lines(
    ["Every rivet accounted for.", "A. Tidd, clerk"].map(line => line.pad_start(prose.page_width))
  )
}

fn topping_out(site: Site) -> Text {
  rivets = site.ledger.rivets
  at = rivets.find_last_where(rivet => rivet.fate is :driven) else panic("a tower has rivets in it")
  catcher = rivets[at].catcher else panic("a driven rivet was caught")
  "Topped out on {prose.full_date(rivets[at].day)}, at {fall.height(site.plan.floors).with_commas()} feet, with a "
    + "flag and a fir tree. The last rivet driven was {prose.rivet(at + 1)}, caught by "
    + "{catcher.title} at {prose.clock(rivets[at].minute)} The whole street had come out to look "
    + "up, and I thought that they seemed a little sorry when it stayed there."
}

fn write_totals(edit page: Page, site: Site) {
  total = site.ledger.total()
  var rows = List<Text>()
  rows.push(account_line("Driven", total.driven))
  for flaw in Flaw.all {
    count = site.ledger.rivets.count(rivet => rivet.fate == :rejected(flaw))
    rows.push(account_line("Rejected, {flaw.text}", count))
  }

  rows.push(account_line("Dropped", total.dropped))
  rows.push(
    account_line("Unexplained", total.heated - total.driven - total.rejected - total.dropped)
  )
  rows.push("-------".pad_start(54))
  rows.push(account_line("Heated", total.heated))
  page.lines(rows)
}

fn account_line(label: Str, count: Int) -> Text {
  "  {"{label} ".pad_end(44, '.')}{count.with_commas().pad_start(8)}"
}

fn write_catchers(edit page: Page, site: Site) {
  page.lines(Catcher.all.filter_map(catcher => {
    form = site.ledger.form(catcher, site.plan.days())
    if form.throws == 0 { return none }
    "  {catcher.title} missed {form.misses} of {form.throws.with_commas()} throws."
  }))
}

fn injuries(history: History) -> Text {
  closest =
    history.landings().min_by(landing => landing.clearance.feet) else return "Persons hurt: none."
  "Persons hurt: none. No rivet came nearer to anybody than {prose.in_words(closest.clearance.feet)} "
    + "feet. I have worn out two whistles."
}

fn write_theories(edit page: Page, site: Site) {
  drops = site.neighborhood.history.drops()
  held = theories.convictions(drops, site.plan.floors)
  if held.is_empty() { return }

  page.heading("The theories", "-")
  page.lines(held.flat_map(conviction => {
    score = theories.score(conviction.theory, drops)
    prose.hanging("{prose.capitalized(score.theory.title)}: {score.text()}. {score.verdict()}")
  }))
}
