// The closing audit, which ends by naming the rivet that mattered most.
import ./citing
import ./difference
import ./fall
import ./history { EntryId, History, Told }
import ./ledger { Catcher, Flaw }
import ./prose { Page }
import ./reckoning
import ./site { Site, raise }
import ./street { Street }
import ./survey
import ./tale
import ./theories

const runners_up = 4

pub fn write(edit page: Page, site: Site) {
  history = site.neighborhood.history
  page.heading("Closing audit", "=")
  page.paragraph(topping_out(site))

  page.heading("The rivets", "-")
  write_totals(edit page, site)
  write_catchers(edit page, site)
  page.paragraph(injuries(history))

  write_theories(edit page, site)

  page.heading("The street", "-")
  survey.write_closing(edit page, Street.new(site.plan.seed), site.neighborhood.street, history)

  if not site.plan.caught.is_empty() {
    page.heading(difference.title, "-")
    difference.write(edit page, site)
  }

  page.heading("The rivet that mattered most", "-")
  write_verdict(edit page, site)
  page.lines(
    ["Every rivet accounted for.", "A. Tidd, clerk"].map(line => line.pad_start(prose.page_width))
  )
}

fn topping_out(site: Site) -> Text {
  rivets = site.ledger.rivets
  at = rivets.find_last_where(rivet => rivet.fate is :driven) else panic("a tower has rivets in it")
  catcher = rivets[at].catcher else panic("a driven rivet was caught")
  "Topped out on {prose.full_date(rivets[at].day)}, at {fall.height(site.plan.floors).with_commas()} feet, with a "
    + "flag and a fir tree. The last rivet driven was {prose.rivet(at + 1)}, caught by "
    + "{catcher.title} at {prose.clock(rivets[at].minute)} The whole street had come out to look "
    + "up, and I thought that they seemed a little sorry when it stayed there."
}

fn write_totals(edit page: Page, site: Site) {
  total = site.ledger.total()
  var rows = List<Text>()
  rows.push(account_line("Driven", total.driven))
  for flaw in Flaw.all {
    count = site.ledger.rivets.count(rivet => rivet.fate == :rejected(flaw))
    rows.push(account_line("Rejected, {flaw.text}", count))
  }

  rows.push(account_line("Dropped", total.dropped))
  rows.push(
    account_line("Unexplained", total.heated - total.driven - total.rejected - total.dropped)
  )
  rows.push("-------".pad_start(54))
  rows.push(account_line("Heated", total.heated))
  page.lines(rows)
}

fn account_line(label: Str, count: Int) -> Text {
  "  {"{label} ".pad_end(44, '.')}{count.with_commas().pad_start(8)}"
}

fn write_catchers(edit page: Page, site: Site) {
  page.lines(Catcher.all.filter_map(catcher => {
    form = site.ledger.form(catcher, site.plan.days())
    if form.throws == 0 { return none }
    "  {catcher.title} missed {form.misses} of {form.throws.with_commas()} throws."
  }))
}

fn injuries(history: History) -> Text {
  closest =
    history.landings().min_by(landing => landing.clearance.feet) else return "Persons hurt: none."
  "Persons hurt: none. No rivet came nearer to anybody than {prose.in_words(closest.clearance.feet)} "
    + "feet. I have worn out two whistles."
}

fn write_theories(edit page: Page, site: Site) {
  drops = site.neighborhood.history.drops()
  held = theories.convictions(drops, site.plan.floors)
  if held.is_empty() { return }

  page.heading("The theories", "-")
  page.lines(held.flat_map(conviction => {
    score = theories.score(conviction.theory, drops)
    prose.hanging("{prose.capitalized(score.theory.title)}: {score.text()}. {score.verdict()}")
  }))
}

fn write_verdict(edit page: Page, site: Site) {
  history = site.neighborhood.history
  winner = reckoning.weightiest(history) else {
    page.paragraph("None was dropped. I have put a dash in the third column, like anybody else.")
    return
  }

  page.paragraph(
    "I have charged each event in the street to every rivet that it follows from, however remotely. The largest accounts are these."
  )
  standings = reckoning.standings(history)
  page.lines(standings.first_items(1 + runners_up).flat_map(((id, weight)) => {
    first = if history.is_idle(id) { "nothing" } else { title(history, id + 1) }
    prose.hanging(
      prose.sentence(
        "{prose.rivet(history.rivet_behind(id).drop.number)}: {weight}, beginning with {first}"
      )
    )
  }))

  drop = history.rivet_behind(winner).drop
  on_a_tie = if standings.get(1)?.1 == standings[0].1 { ", by seniority," } else { "" }
  page.paragraph(
    "The rivet that mattered most is therefore{on_a_tie} {citing.citation(drop, 0)}, which {drop.catcher.title} "
      + "missed at {prose.clock(drop.minute)} on {prose.full_date(drop.day)}. Its working life was "
      + "{fall.seconds(drop.floor).to_fixed(2)} seconds. To it we owe:"
  )
  page.lines(descent(history, winner))
  page.paragraph(had_it_been_caught(site, winner))
  page.paragraph(
    "There are {site.ledger.total().driven.with_commas()} rivets in the building, and they are holding it up very nicely. I do not suppose that any of them will ever do as much."
  )
}

// A numbered list of what followed from a rivet, in which each line says which lines led to it.
pub fn descent(history: History, root: EntryId) -> List<Text> {
  var listed = List<EntryId>(), lines = List<Text>()
  for id, follows in reckoning.consequences(history, root) {
    if not follows { continue }
    entry = history.entries[id]
    parents = entry.causes.filter_map(cause => listed.find(cause)).sorted().map(at => "{at + 1}")
    listed.push(id)
    from = if parents.is_empty() { "" } else { ", from {prose.listed(parents)}" }
    item = prose.sentence("{prose.capitalized(title(history, id))}{from}")
    lines.append(prose.hanging("{listed.size}. {item}"))
  }

  if lines.is_empty() { ["  Nothing, but it was the first to do it."] } else { lines }
}

// Runs the whole job again with this rivet caught too, and compares the two streets.
fn had_it_been_caught(site: Site, root: EntryId) -> Text {
  real = site.neighborhood.history
  other = raise(site.plan.catching(real.rivet_behind(root).drop.number)).neighborhood
  displaced = difference.displaced(site.neighborhood.street, other.street).size

  var sentences: List<Text> = [
    "As a check, I have worked the whole job over again on the supposition that it was caught.",
  ]
  sentences.append(losses_and_gains(real, root, other.history))
  if displaced > 0 {
    sentences.push(
      "{prose.capitalized(prose.counted(displaced, "vendor ends", "vendors end"))} up in the wrong place."
    )
  }

  sentences.join(" ")
}

// The sentences that say how the other history does without a rivet.
fn losses_and_gains(real: History, root: EntryId, other: History) -> List<Text> {
  lost = difference.only_in(real, other)
  gained = difference.only_in(other, real)
  owed = reckoning.weight(real, root)
  unmade = unmade_moves(real, root, other)
  moves = prose.counted(unmade, "move", "moves")

  var sentences = List<Text>(), how = "instead"
  if not lost.is_empty() {
    if not other.landings().is_empty() {
      but = if strikes_differ(real, other) {
        ", but they find people standing in other places"
      } else {
        ""
      }

      sentences.push("Other rivets do what they can{but}.")
    }

    sentences.push(prose.sentence("We go without {sample(lost)}"))
  } else if owed == 0 {
    sentences.push("Nothing is lost.")
    how = "besides"
  } else if unmade == owed {
    sentences.push("We go without {moves}.")
  } else {
    but = if unmade == 0 { "" } else { ", but for {moves}" }
    sentences.push(
      "I find that other rivets would have seen to all of it in time{but}. I prefer to think of it as the one that did not wait to be asked."
    )
    how = "besides"
  }

  if not gained.is_empty() {
    sentences.push("We get {how} {sample(gained)}, which I cannot picture.")
  }

  sentences
}

// Counts the moves that follow from a rivet, to a pitch that the vendor never moves to without it.
fn unmade_moves(real: History, root: EntryId, other: History) -> Size {
  var unmade = 0
  for id, follows in reckoning.consequences(real, root) {
    :moved(move) = real.entries[id].event else continue
    is_made = other.entries.any(entry => {
      entry.event is :moved(again) and again.vendor == move.vendor and again.to == move.to
    })

    if follows and not is_made { unmade += 1 }
  }

  unmade
}

// Whether some rivet falls in both histories, and finds something else beneath it.
fn strikes_differ(one: History, other: History) -> Bool {
  landings = other.landings()
  one.landings().any(landing => {
    landings.any(
      again => again.drop.number == landing.drop.number and again.target != landing.target
    )
  })
}

fn sample(tales: [Told]) -> Text {
  var titles: List<Text> = tales.first_items(4).map(told => tale.of(told.turn).title)
  if tales.size > titles.size {
    titles.push(prose.counted(tales.size - titles.size, "thing more", "things more"))
  }

  prose.listed(titles)
}

fn title(history: History, id: EntryId) -> Text {
  match history.entries[id].event {
    :landed(landing) => prose.rivet(landing.drop.number)
    :moved(move) => "{move.vendor.title}'s move of {prose.day_and_month(history.entries[id].day)}"
    :turned(turn) => tale.of(turn).title
  }
}
