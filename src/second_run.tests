// These tests run the job again for themselves, and hold the clerk to what happens in it.
import ./cast { Vendor }
import ./descent
import ./fixtures { plumb }
import ./history { Entry }
import ./reading { Book, between, rare_plans, read_book }
import ./recount { descendants, ranking }
import ./site { Plan }
import ./street { Street }

// What the clerk makes of his second run.
fn Book.findings(self) -> Text { between(@verdict(), "that it was caught. ", " There are ") }

fn Book.tales(self) -> List<Text> {
  @history.entries.filter_map(entry => {
    :turned(turn) = entry.event else return none
    tale.of(turn).title
  })
}

// The clerk names four things, and counts the rest.
fn summary(titles: [Text]) -> Text {
  if titles.size <= 4 { return prose.listed(titles) }
  rest = if titles.size == 5 { "one thing" } else { "{prose.in_words(titles.size - 4)} things" }
  "{titles[..4].join(", ")} and {rest} more"
}

fn going_without(titles: [Text]) -> Text { "We go without {summary(titles).trim_suffix(".")}." }

test "had the winner been caught, we lose what only the real job has, and gain the reverse" {
  var outcomes = Set<(Bool, Bool)>()
  for plan in reading.plans + rare_plans {
    book = read_book(plan)
    number = book.record(ranking(book.history)[0]).number
    other = read_book(Plan { ..plan, caught: plan.caught.union(Set.of([number])) })
    expect not reading.records(other.text).any(record => record.number == number)

    lost = book.tales().filter(title => not other.tales().has(title))
    gained = other.tales().filter(title => not book.tales().has(title))
    outcomes.add((lost.is_empty(), gained.is_empty()))
    said = between(book.verdict(), "that it was caught. ", "There are ")
    expect said.starts_with("I find that other rivets would have seen to") == lost.is_empty()
    expect said.contains(going_without(lost)) == not lost.is_empty()
    expect said.contains("We get ") == not gained.is_empty()
    if not gained.is_empty() {
      how = if lost.is_empty() { "besides" } else { "instead" }
      expect said.contains("We get {how} {summary(gained)}, which")
    }

    here = book.site.neighborhood.street
    there = other.site.neighborhood.street
    displaced = Vendor.all.count(vendor => {
      here.pitch(vendor) != there.pitch(vendor) or here.tenancy(vendor) != there.tenancy(vendor)
    })

    expect said.contains(" in the wrong place.") == (displaced > 0)
    if displaced > 0 {
      expect said.contains(". {prose.capitalized(prose.in_words(displaced))} vendor")
    }
  }

  // The plans have to reach each wording: with and without a loss, and with and without a gain.
  expect outcomes.size == 4
}

fn Book.second_run(self) -> Book {
  winner = @record(ranking(@history)[0]).number
  read_book(Plan { ..@site.plan, caught: @site.plan.caught.union(Set.of([winner])) })
}

// Who moved and where to, in order.
fn arrivals(entries: [history.Entry]) -> List<(Vendor, street.Lot)> {
  entries.filter_map(entry => if entry.event is :moved(move) {
    (move.vendor, move.to)
  } else {
    none
  })
}

// The moves that are owed to the winner, and that the second run never makes.
fn Book.unmade_moves(self) -> List<(Vendor, street.Lot)> {
  owed = descendants(@history, ranking(@history)[0]).map(id => @history.entries[id])
  made = arrivals(@second_run().history.entries)
  arrivals(owed).filter(arrival => not made.has(arrival))
}

test "other rivets haven't seen to all of it, if they leave some of its moves unmade" {
  book = read_book(Plan { seed: 4, floors: 10 })
  expect not book.unmade_moves().is_empty()
  expect not book.verdict().contains("would have seen to all of it in time.")
}

test "other rivets don't find people in other places, if everybody moves just as before" {
  book = read_book(Plan { seed: 148, floors: 10 })
  expect arrivals(book.history.entries) == arrivals(book.second_run().history.entries)
  expect not book.verdict().contains("standing in other places")
}

// How many of the things that are owed to the winner get done without it.
fn Book.done_by_others(self, other: Book) -> Size {
  descendants(@history, ranking(@history)[0]).count(id => match @history.entries[id].event {
    :landed(_) => panic("a landing follows from nothing")
    :moved(move) => arrivals(other.history.entries).has((move.vendor, move.to))
    :turned(turn) => other.history.has(turn)
  })
}

// What the clerk should say first of his second run.
fn Book.fair_finding(self, other: Book) -> Text {
  lost = @tales().filter(title => not other.tales().has(title))
  if lost.is_empty() {
    owed = descendants(@history, ranking(@history)[0])
    unmade = @unmade_moves().size
    moves = if unmade == 1 { "one move" } else { "{prose.in_words(unmade)} moves" }
    if owed.is_empty() { return "Nothing is lost." }
    if owed.all(id => @history.entries[id].event is :moved(_)) and @done_by_others(other) == 0 {
      return "We go without {moves}."
    }

    but = if unmade == 0 { "" } else { ", but for {moves}" }
    return "I find that other rivets would have seen to all of it in time{but}. I prefer to think "
      + "of it as the one that did not wait to be asked."
  }

  loss = going_without(lost)
  if reading.records(other.text).is_empty() { return loss }

  struck = Map.of(@history.landings(), landing => (landing.drop.number, landing.target))
  finds_others = other.history.landings().any(landing => {
    struck.get(landing.drop.number) is some(target) and target != landing.target
  })

  but = if finds_others { ", but they find people standing in other places" } else { "" }
  "Other rivets do what they can{but}. {loss}"
}

// Holds what's said of the other rivets to what they do in the second run.
fn check_other_rivets(plan: Plan) {
  book = read_book(plan)
  if book.history.entries.is_empty() { return }  // There's no winner, and so no second run.

  other = book.second_run()
  said = book.findings()

  // However it's worded, they get no credit for work that none of them did.
  if said.contains("seen to") { expect book.done_by_others(other) > 0 }
  if said.lower_ascii().contains("other rivets") { expect other.site.ledger.total().dropped > 0 }

  finding = book.fair_finding(other)
  expect said.starts_with(finding)
  rest = said[finding.size..]
  gains = other.tales().any(title => not book.tales().has(title))
  how = if said.contains("We go without") { "instead" } else { "besides" }
  expect rest.starts_with(" We get {how} ") == gains
  expect gains or rest == "" or (rest.ends_with(" in the wrong place.") and rest.count(".") == 1)
}

test "the audit says only what the other rivets do in its second run" {
  for plan in reading.plans + rare_plans { check_other_rivets(plan) }
}

test "in any street, the audit says only what the other rivets do" (seed: Int) {
  check_other_rivets(Plan { seed, floors: 12 })
}

test "however few fall, the audit says only what the other rivets do" (seed: Int, spared: [u8; 4]) {
  drops = raise(Plan { seed, floors: 10 }).neighborhood.history.drops()
  falling = spared[..each(1..=4)].filter_map(pick => drops.get(pick % 16)?.number)
  caught = drops.map(drop => drop.number).filter(number => not falling.has(number))
  check_other_rivets(Plan { seed, floors: 10, caught: Set.of(caught) })
}

test "if the winner is owed one move and it's lost, other rivets have seen to nothing" {
  expect read_book(Plan { seed: 14_728, floors: 10 })
    .findings()
    .starts_with("We go without one move. We get instead Senator's waltz,")

  caught = Set.of([4300, 5097, 5615, 7169, 11_458])
  expect read_book(Plan { seed: 308, floors: 10, caught }).findings()
    == "We go without one move. One vendor ends up in the wrong place."
}

test "if the winner is owed only moves and all are lost, the clerk counts them" {
  caught = Set.of([
    4071, 4570, 4610, 4954, 5422, 5542, 5819, 5822, 6315, 6333, 6341, 6507, 6532, 6587, 7009,
    10_805, 11_660, 11_678,
  ])
  expect read_book(Plan { seed: 629, floors: 10, caught }).findings()
    == "We go without two moves. One vendor ends up in the wrong place."
}

test "if no other rivet falls, none does what it can" {
  caught = Set.of([4300, 5224, 5615, 7169, 11_458])
  expect read_book(Plan { seed: 308, floors: 10, caught }).findings()
    == "We go without the lighting of Mrs. Bassi's stove, the lucky spot and the trade in lucky "
      + "chestnuts. One vendor ends up in the wrong place."
}

test "if the winner is owed nothing, there's nothing for other rivets to see to" {
  caught = Set.of([4864, 5472, 6124, 6620, 6655, 7084, 11_248])
  expect read_book(Plan { seed: 18, floors: 10, caught }).findings() == "Nothing is lost."
}

test "a firm's own period ends the sentence" {
  expect read_book(Plan { seed: 968, floors: 48 })
    .findings()
    .contains("the firm of Orsolya & Co. We get")
}

fn ends_in_one_period(sentence: Str) -> Bool {
  sentence.ends_with(".") and not sentence.ends_with("..")
}

test "whichever tale is owed to a rivet or lost with it, the sentence ends in one period" {
  var told = History.new()
  landing = Street.new(1).receive(plumb(0, :roadway))
  root = told.add(Entry { day: 8, event: :landed(landing), causes: [] })
  _ = told.add(Entry { day: 8, event: :turned(each(tale.Turn.all)), causes: [root] })
  expect ends_in_one_period(descent.lines(told, root).join(" "))
  expect ends_in_one_period(losses_and_gains(told, root, History.new()).join(" "))
}
