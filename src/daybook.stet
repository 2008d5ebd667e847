// Writes out the clerk's daybook, floor by floor.
import ./almanac
import ./audit
import ./citing
import ./fall { Floor }
import ./gang
import ./history { EntryId, History }
import ./ledger { Rivet, Tally }
import ./moves
import ./prose { Page }
import ./remarks
import ./site { Catch, Site }
import ./street { Landing, Street }
import ./survey
import ./tale
import ./telling
import ./theories

pub fn write(site: Site) -> Text uses nothing {
  var page = Page.new()
  write_title(edit page, site.plan)
  survey.write_opening(edit page, Street.new(site.plan.seed))
  for floor in 1..=site.plan.floors { write_floor(edit page, site, floor) }
  audit.write(edit page, site)
  page.text()
}

fn write_title(edit page: Page, plan: site.Plan) {
  var lines: List<Text> = [
    "EVERY RIVET ACCOUNTED FOR",
    "being the daybook of Ambrose Tidd, site clerk,",
    "at the raising of the Consolidated Button Building, Marl Street",
    "Job {plan.seed}, of {plan.floors} floors",
  ]
  if prose.supposition(plan.caught) is some(line) { lines.push(line) }
  page.centered(lines)
  page.paragraph("""
    I am engaged to count rivets. Sorensen heats them and throws them, Doyle or Lahache catches them
    in a tin can, Big Walter bucks them up and Little Walter drives them. A rivet so treated is
    explained. A rivet that is burnt, or cold, or loose is rejected, and is explained also. The
    Company's form has a third column, headed Other, and I am told that most clerks put a dash in
    it. I have bought a stopwatch, a wind gauge and a whistle.
    """)
}

fn write_floor(edit page: Page, site: Site, floor: Floor) {
  page.heading("The {prose.ordinal(floor)} floor, {fall.height(floor)} feet", "=")
  page.paragraph(forge_note(floor))
  drops = site.neighborhood.history.drops()
  for musing in theories.musings(drops, theories.convictions(drops, site.plan.floors), floor) {
    page.paragraph(musing)
  }

  first = almanac.first_day(floor)
  for day in first..first + almanac.days_per_floor { write_day(edit page, site, day) }
  page.lines([balance(site.ledger.tally_of(floor))])
}

fn forge_note(floor: Floor) -> Text {
  below = floor - gang.forge_floor(floor)
  throws = "Throws of up to {gang.longest_throw(floor)} feet."
  if floor == 1 { return "Forge lit. {throws}" }
  if below == 0 { return "Forge hoisted to the work, and about time. {throws}" }
  "Forge {prose.counted(below, "floor", "floors")} below the work. {throws}"
}

fn write_day(edit page: Page, site: Site, day: Size) {
  entries = site.neighborhood.history.entries
  first = entries.partition_point(entry => entry.day < day)
  end = entries.partition_point(entry => entry.day <= day)
  catches = site.catches.filter(saved => caught_rivet(site, saved).day == day)
  if first == end and catches.is_empty() { return }

  weather = almanac.weather(site.plan.seed, day)
  page.lines(["{prose.full_date(day)}. {prose.capitalized(weather.sky.name)}, {weather.air}°F."])
  for id in first..end {
    just_before = catches.filter(saved => saved.next_entry == id)
    write_catches(edit page, site, just_before)
    above: EntryId? = if id > first and just_before.is_empty() { id - 1 } else { none }
    write_entry(edit page, site, id, above)
  }

  // These came after the day's last entry, or on a day that has none.
  write_catches(edit page, site, catches.filter(saved => saved.next_entry == end))
}

fn caught_rivet(site: Site, saved: Catch) -> Rivet {
  site.ledger.find(saved.number) else panic("a rivet that was caught is in the ledger")
}

fn write_catches(edit page: Page, site: Site, catches: [Catch]) {
  for saved in catches {
    rivet = caught_rivet(site, saved)
    catcher = rivet.catcher else panic("a rivet that would have fallen was thrown")
    page.paragraph(
      "{prose.rivet(saved.number)}, {prose.clock(rivet.minute)} Caught after all, by {catcher.title}.",
      indent: 2,
    )
  }
}

// `above` is the entry just above this one on the page, unless a date or a catch comes between.
pub fn write_entry(edit page: Page, site: Site, id: EntryId, above: EntryId? = none) {
  history = site.neighborhood.history
  match history.entries[id].event {
    :landed(landing) => write_landing(edit page, site, id, landing)
    :moved(move) => {
      account = moves.describe(site.neighborhood.street, history, id, move)
      write_account(edit page, history, id, above, account)
    }
    :turned(turn) => {
      // Without this, the day's last rivet would seem to be the cause.
      hour = if tale.of(turn).cue is :evening { "Evening. " } else { "" }
      account = telling.tell(site.ledger, history, id, turn)
      write_account(edit page, history, id, above, "{hour}{account}")
    }
  }
}

fn write_account(edit page: Page, history: History, id: EntryId, above: EntryId?, account: Str) {
  page.paragraph("{account} {citing.charge(history, id, above, account) else ""}", indent: 2)
}

fn write_landing(edit page: Page, site: Site, id: EntryId, landing: Landing) {
  history = site.neighborhood.history
  page.lines(record(site.neighborhood.street, landing))
  if history.is_idle(id) {
    page.paragraph(remarks.on(history, id, landing, site.plan.seed), indent: 2)
  }
}

fn record(street: Street, landing: Landing) -> List<Text> {
  drop = landing.drop
  lodged = if drop.lodged > 0 { " Lay {drop.lodged} s on a beam." } else { "" }
  seconds = fall.seconds(drop.floor).to_fixed(2)
  [
    "  | {prose.rivet(drop.number)}, {prose.clock(drop.minute)} "
      + "Thrown {drop.throw} ft to {drop.catcher.title}.{lodged}",
    "  | Fell {fall.height(drop.floor)} ft in {seconds} s, {prose.wind(drop.wind)}. "
      + "Arrived at {drop.heat.with_commas()}°F, {fall.glow(drop.heat)}.",
    "  | {whereabouts(street, landing)}. Nearest soul {landing.clearance.feet} ft.",
  ]
}

fn whereabouts(street: Street, landing: Landing) -> Text {
  lot = landing.lot
    else return "Past the {if landing.target is :river { "west" } else { "east" }} end"
  front = street.fronts[lot].title
  match landing.drop.lane {
    :frontage => "At {front}"
    :curb => "On the curb by {front}"
    :roadway => "In the road by {front}"
  }
}

fn balance(tally: Tally) -> Text {
  "Heated {tally.heated.with_commas()} = driven {tally.driven.with_commas()}"
    + " + rejected {tally.rejected.with_commas()} + dropped {tally.dropped.with_commas()}."
}
