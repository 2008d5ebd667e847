// Reads a printed book back, so that tests can set each passage beside the job that it tells of.
// Nothing here calls the code that writes a passage.
import ./daybook
import ./history { EntryId, History }
import ./prose
import ./site { Plan, Site }

// The numbers in some text, in order. Commas and decimal points are dropped, so 1.94 is 194.
pub fn figures(text: Str) -> List<Int> {
  text.words().filter_map(word => word.bytes.filter(byte => byte.is_digit()).to_int())
}

// Undoes the line breaks and margins.
pub fn flowed(text: Str) -> Text { text.words().list().join(" ") }

pub fn between(text: Str, before: Str, after: Str) -> Text {
  rest = text.cut_text(before).1 else panic("the text has the opening words")
  (found, some(_)) = rest.cut_text(after) else panic("the text has the closing words")
  found
}

// A dropped rivet, as its record in the book has it.
pub data Record {
  number: Int,
  floor: Int,  // from the heading above it
  date: Text,  // from the day's line above it
  clock: Text,
  throw: Int,
  catcher: Text,
  lodged: Int,
  feet: Int,
  hundredths: Int,
  wind: Text,
  heat: Int,
  glow: Text,
  place: Text,
  clearance: Int,
}

// A record or an indented paragraph, with the floor and the day that it stands under.
pub data Passage { floor: Int, date: Text, text: Text }

fn passages(text: Str) -> List<Passage> {
  var found = List<Passage>(), floor = 0, date = ""
  for block in text.cut_text("CLOSING AUDIT").0.split_text("\n\n") {
    if block.starts_with("\nTHE ") { floor = figures(block)[0] }
    if block.ends_with("°F.") and not block.starts_with(" ") { date = block }
    if floor > 0 and block.starts_with("  ") {
      found.push(Passage { floor, date, text: flowed(block) })
    }
  }

  found
}

fn Passage.record(self) -> Record {
  [_, thrown, fell, landed] = @text.split('|').list()[..] else panic("a record has three lines")
  Record {
    number: figures(thrown)[0],
    floor: @floor,
    date: @date,
    clock: between(thrown, ", ", " Thrown"),
    throw: figures(between(thrown, "Thrown ", " ft"))[0],
    catcher: between(thrown, " ft to ", "."),
    lodged: if thrown.contains("Lay") { figures(between(thrown, "Lay ", " s on"))[0] } else { 0 },
    feet: figures(between(fell, "Fell ", " ft"))[0],
    hundredths: figures(between(fell, " ft in ", " s,"))[0],
    wind: between(fell, " s, ", ". Arrived"),
    heat: figures(between(fell, "Arrived at ", "°F"))[0],
    glow: between(fell, "°F, ", "."),
    place: between(landed, " ", ". Nearest"),
    clearance: figures(between(landed, "Nearest soul ", " ft."))[0],
  }
}

// The ways in which this record may be cited.
pub fn Record.citations(self) -> List<Text> {
  date = @date.words().list()
  particulars: List<Text> = [
    "{prose.ordinal(@floor)} floor",
    "{@hundredths / 100}.{(@hundredths % 100).zero_pad(2)} seconds",
    "{@heat.with_commas()} degrees",
    "{date[1]} {date[2]}",
  ]

  particulars.map(particular => "No. {@number.with_commas()} ({particular})")
}

pub fn records(text: Str) -> List<Record> {
  passages(text).filter(passage => passage.text.starts_with("|")).map(passage => passage.record())
}

// The note of a rivet that was caught after all, and how many entries stand above it.
pub data Note { passage: Passage, entries_above: Size }

fn Passage.is_note(self) -> Bool { @text.starts_with("No. ") and @text.contains("after all") }

pub data Book {
  site: Site,
  history: History,
  text: Text,
  passages: List<Passage>,      // one for each entry of the history
  remarks: Map<EntryId, Text>,  // under the records of the rivets that nothing came of
  notes: List<Note>,
}

// Panics unless the book has a passage for each entry of the history, and no others but notes.
pub fn read_book(plan: Plan) -> Book {
  finished = site.raise(plan)
  history = finished.neighborhood.history
  text = daybook.write(finished)
  var unread = passages(text).reversed(), found = List<Passage>(), remarks = Map<EntryId, Text>()
  var notes = take_notes(edit unread, 0)
  for id, entry in history.entries {
    found.push(unread.pop() else panic("every entry is in the book"))
    if entry.event is :landed(_) and not history.entries.any(later => later.causes.has(id)) {
      remarks[id] = unread.pop()?.text else panic("an idle rivet has a remark")
    }

    notes.append(take_notes(edit unread, id + 1))
  }

  if not unread.is_empty() { panic("the book tells of nothing else") }
  Book { site: finished, history, text, passages: found, remarks, notes }
}

fn take_notes(edit unread: List<Passage>, entries_above: Size) -> List<Note> {
  var notes = List<Note>()
  while unread.last() is some(passage) and passage.is_note() {
    notes.push(Note { passage, entries_above })
    _ = unread.pop()
  }

  notes
}

// The default job, the shortest and tallest towers, some between, and two suppositions.
pub const plans: List<Plan> = [
  Plan { seed: 208, floors: 48 },
  Plan { seed: 1, floors: 102 },
  Plan { seed: 2, floors: 10 },
  Plan { seed: 3, floors: 48 },
  Plan { seed: 4, floors: 60 },
  Plan { seed: 5, floors: 24 },
  Plan { seed: -6, floors: 48 },
  Plan { seed: 208, floors: 48, caught: Set.of([5979]) },
  Plan { seed: 208, floors: 18, caught: Set.of([172, 5454, 6000, 11_673, 12_968]) },
]

pub fn each_plan() -> Plan { plans[each(0..plans.size)] }

// Short jobs that end in the rarer verdicts: a tie, a winner that only prevented things, one that
// made no difference, and one that prevented nothing.
pub const rare_plans: List<Plan> = [
  Plan { seed: 17, floors: 10 },
  Plan { seed: 4, floors: 10 },
  Plan { seed: 9, floors: 10 },
  Plan { seed: 10, floors: 10 },
]

// Some of a job's drops and some of its other rivets, as these numbers happen to choose them.
pub fn supposing(real: Site, picks: [u8]) -> Plan {
  drops = real.neighborhood.history.drops()
  numbers = picks.map(pick => drops.get(pick % 32)?.number else (40 * Int(pick) + 1))
  Plan { ..real.plan, caught: Set.of(numbers) }
}

pub fn Book.record(self, landing: EntryId) -> Record { @passages[landing].record() }

// The rows of the opening survey, from west to east, as premises, keeper and vendor.
pub fn Book.survey(self) -> List<(Text, Text, Text)> {
  between(@text, "ON THE CURB\n", "\n\n")
    .lines()
    .map(row => (flowed(row[..21]), flowed(row[21..40]), flowed(row[40..])))
}

// The audit's last section.
pub fn Book.verdict(self) -> Text {
  flowed(@text.cut_text("THE RIVET THAT MATTERED MOST").1 else panic("there's a verdict"))
}
