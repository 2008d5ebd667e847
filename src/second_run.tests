// These tests run the job again for themselves, and hold the clerk to what happens in it.
import ./cast { Vendor }
import ./descent
import ./fixtures { history_of, job_308_dropping }
import ./history { Entry }
import ./reading { Book, between, rare_plans, read_book }
import ./recount { descendants, ranking }
import ./site { Plan }
import ./street

// What the clerk makes of his second run.
fn Book.findings(self) -> Text { between(@verdict(), "that it was caught. ", " There are ") }

// A book, and the book of the same job with its winner caught too.
data Runs { real: Book, other: Book }

fn Runs.new(take real: Book) -> Runs {
  winner = real.record(ranking(real.history)[0]).number
  plan = real.site.plan
  other = read_book(Plan { ..plan, caught: plan.caught.union(Set.of([winner])) })
  expect not reading.records(other.text).any(record => record.number == winner)
  Runs { real, other }
}

fn Book.tales(self) -> List<Text> {
  @history.entries.filter_map(entry => {
    :turned(turn) = entry.event else return none
    tale.of(turn).title
  })
}

fn Runs.lost(self) -> List<Text> { @real.tales().filter(title => not @other.tales().has(title)) }

fn Runs.gained(self) -> List<Text> { @other.tales().filter(title => not @real.tales().has(title)) }

// The entries that are owed to the winner.
fn Runs.owed(self) -> List<Entry> {
  descendants(@real.history, ranking(@real.history)[0]).map(id => @real.history.entries[id])
}

// Who moved and where to, in order.
fn arrivals(entries: [Entry]) -> List<(Vendor, street.Lot)> {
  entries.filter_map(entry => {
    :moved(move) = entry.event else return none
    (move.vendor, move.to)
  })
}

// How many of the moves that are owed to the winner are never made without it.
fn Runs.unmade_moves(self) -> Size {
  made = arrivals(@other.history.entries)
  arrivals(@owed()).count(arrival => not made.has(arrival))
}

// How many of the things that are owed to the winner get done without it.
fn Runs.done_by_others(self) -> Size {
  @owed().count(entry => match entry.event {
    :landed(_) => panic("a landing follows from nothing")
    :moved(move) => arrivals(@other.history.entries).has((move.vendor, move.to))
    :turned(turn) => @other.history.has(turn)
  })
}

// The clerk names four things, and counts the rest.
fn summary(titles: [Text]) -> Text {
  if titles.size <= 4 { return prose.listed(titles) }
  rest = if titles.size == 5 { "one thing" } else { "{prose.in_words(titles.size - 4)} things" }
  "{titles[..4].join(", ")} and {rest} more"
}

fn Runs.fair_loss_of_tales(self) -> Text {
  loss = "We go without {summary(@lost()).trim_suffix(".")}."
  if reading.records(@other.text).is_empty() { return loss }

  struck = Map.of(@real.history.landings(), landing => (landing.drop.number, landing.target))
  finds_others = @other.history.landings().any(landing => {
    struck.get(landing.drop.number) is some(target) and target != landing.target
  })

  but = if finds_others { ", but they find people standing in other places" } else { "" }
  "Other rivets do what they can{but}. {loss}"
}

// What the clerk should say first of his second run.
fn Runs.fair_finding(self) -> Text {
  if not @lost().is_empty() { return @fair_loss_of_tales() }
  if @owed().is_empty() { return "Nothing is lost." }

  unmade = @unmade_moves()
  moves = if unmade == 1 { "one move" } else { "{prose.in_words(unmade)} moves" }
  if @owed().all(entry => entry.event is :moved(_)) and @done_by_others() == 0 {
    return "We go without {moves}."
  }

  but = if unmade == 0 { "" } else { ", but for {moves}" }
  "I find that other rivets would have seen to all of it in time{but}. I prefer to think of it as "
    + "the one that did not wait to be asked."
}

// All that he should say of it.
fn Runs.fair_findings(self) -> Text {
  var said = @fair_finding()
  if not @gained().is_empty() {
    how = if said.contains("We go without") { "instead" } else { "besides" }
    said.add(" We get {how} {summary(@gained())}, which I cannot picture.")
  }

  here = @real.site.neighborhood.street
  there = @other.site.neighborhood.street
  displaced = Vendor.all.count(vendor => {
    here.pitch(vendor) != there.pitch(vendor) or here.tenancy(vendor) != there.tenancy(vendor)
  })

  said + match displaced {
    0 => ""
    1 => " One vendor ends up in the wrong place."
    else => " {prose.capitalized(prose.in_words(displaced))} vendors end up in the wrong place."
  }
}

fn Runs.check(self) {
  said = @real.findings()
  expect said == @fair_findings()

  // However it's worded, other rivets get no credit for work that none of them did.
  if said.contains("seen to") { expect @done_by_others() > 0 }
  if said.lower_ascii().contains("other rivets") { expect @other.site.ledger.total().dropped > 0 }
}

fn check_drawn(plan: Plan) {
  book = read_book(plan)

  // If nothing fell there's no winner, and so no second run.
  if not book.history.entries.is_empty() { Runs(book).check() }
}

test "the audit says just what's lost, gained and left elsewhere in its second run" {
  var outcomes = Set<(Bool, Bool)>()
  for plan in reading.plans + rare_plans {
    runs = Runs(read_book(plan))
    runs.check()
    outcomes.add((runs.lost().is_empty(), runs.gained().is_empty()))
  }

  // The plans have to be with and without a lost tale, and with and without a gain.
  expect outcomes.size == 4
}

test "in any street, the audit says just what happens in its second run" (seed: Int) {
  check_drawn(Plan { seed, floors: 12 })
}

test "however few fall, the audit says just what happens without one" (seed: Int, spared: [u8; 4]) {
  drops = raise(Plan { seed, floors: 10 }).neighborhood.history.drops()
  falling = spared[..each(1..=4)].filter_map(pick => drops.get(pick % 16)?.number)
  caught = drops.map(drop => drop.number).filter(number => not falling.has(number))
  check_drawn(Plan { seed, floors: 10, caught: Set.of(caught) })
}

// The rest try the rarer wordings, one at a time.

test "other rivets haven't seen to all of it, if they leave some of its moves unmade" {
  runs = Runs(read_book(Plan { seed: 4, floors: 10 }))
  expect runs.unmade_moves() > 0
  expect not runs.real.verdict().contains("would have seen to all of it in time.")
}

test "other rivets don't find people in other places, if everybody moves just as before" {
  runs = Runs(read_book(Plan { seed: 148, floors: 10 }))
  expect arrivals(runs.real.history.entries) == arrivals(runs.other.history.entries)
  expect not runs.real.verdict().contains("standing in other places")
}

test "if the winner is owed one move and it's lost, other rivets have seen to nothing" {
  expect read_book(Plan { seed: 14_728, floors: 10 })
    .findings()
    .starts_with("We go without one move. We get instead Senator's waltz,")

  expect read_book(job_308_dropping([5224])).findings()
    == "We go without one move. One vendor ends up in the wrong place."
}

test "if the winner is owed only moves and all are lost, the clerk counts them" {
  caught = Set.of([
    4071, 4570, 4610, 4954, 5422, 5542, 5819, 5822, 6315, 6333, 6341, 6507, 6532, 6587, 7009,
    10_805, 11_660, 11_678,
  ])
  expect read_book(Plan { seed: 629, floors: 10, caught }).findings()
    == "We go without two moves. One vendor ends up in the wrong place."
}

test "if no other rivet falls, none does what it can" {
  expect read_book(job_308_dropping([5097])).findings()
    == "We go without the lighting of Mrs. Bassi's stove, the lucky spot and the trade in lucky "
      + "chestnuts. One vendor ends up in the wrong place."
}

test "if the winner is owed nothing, there's nothing for other rivets to see to" {
  caught = Set.of([4864, 5472, 6124, 6620, 6655, 7084, 11_248])
  expect read_book(Plan { seed: 18, floors: 10, caught }).findings() == "Nothing is lost."
}

test "a firm's own period ends the sentence" {
  expect read_book(Plan { seed: 968, floors: 48 })
    .findings()
    .contains("the firm of Orsolya & Co. We get")
}

fn ends_in_one_period(sentence: Str) -> Bool {
  sentence.ends_with(".") and not sentence.ends_with("..")
}

test "whichever tale is owed to a rivet or lost with it, the sentence ends in one period" {
  real = history_of([[], [0]], each(tale.Turn.all))
  expect ends_in_one_period(descent.lines(real, 0).join(" "))
  expect ends_in_one_period(losses_and_gains(real, 0, History.new()).join(" "))
}
