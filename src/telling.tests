import ./fixtures { history_of }
import ./reading { Book, flowed, read_book }
import ./site

// The tale in which the rivet fell that another tale's words are about.
table subject(turn: Turn) -> Turn {
  :best_catcher or :nico_hired => :saucepan
  :lucky_chestnuts             => :stove_lit
  :doomsday or :clapper_hung   => :bell_rung
  :rivet_rag                   => :cornet_dented
  :forgeries                   => :third_ball
  :tin_umbrella                => :umbrella_holed
  :daily_drop                  => :headline_burnt
  :garden_blooms               => :weeds_burnt
  else                         => turn
}

fn misses_to_date(book: Book, day: Size) -> Text {
  forms = ["Doyle", "Lahache", "Nico"].map(name => {
    his = book.site.ledger.rivets.filter(rivet => rivet.day <= day and rivet.catcher?.title == name)
    "{name} {his.count(rivet => rivet.fate is :dropped)} in {his.size.with_commas()}"
  })

  "Throws missed: {forms[0]}, {forms[1]} and {forms[2]}."
}

// Whether a move led to an entry, or came of it.
fn has_a_move(book: Book, id: EntryId) -> Bool {
  entries = book.history.entries
  entries[id].causes.any(cause => entries[cause].event is :moved(_))
    or entries.any(later => later.event is :moved(_) and later.causes.has(id))
}

// What a tale may say, with its blanks filled from the printed record of the rivet that it's about.
fn fair_tellings(book: Book, id: EntryId, turn: Turn) -> List<Text> {
  words = flowed(match tale.of(turn).text_if_unmoved {
    some(text) if not has_a_move(book, id) => text
    else => tale.of(turn).text
  })

  if not words.contains("<") { return [words] }

  struck = book.history.find(subject(turn)) else panic("the subject has happened")
  record = book.record(struck - 1)
  record.citations().map(citation => {
    words
      .replace("<rivet>", citation)
      .replace("<heat>", record.heat.with_commas())
      .replace("<seconds>", "{record.hundredths / 100}.{(record.hundredths % 100).zero_pad(2)}")
      .replace("<floors>", prose.in_words(book.passages[id].floor - record.floor))
      .replace("<form>", misses_to_date(book, book.history.entries[id].day))
  })
}

test "a tale's blanks are filled from the record of the rivet that it's about" {
  var untold = tale.all.filter(tale => tale.text.contains("<")).map(tale => tale.turn)
  for plan in reading.plans {
    book = read_book(plan)
    for id, entry in book.history.entries {
      :turned(turn) = entry.event else continue
      hour = if tale.of(turn).cue is :evening { "Evening. " } else { "" }
      passage = book.passages[id].text
      expect fair_tellings(book, id, turn).any(telling => passage.starts_with(hour + telling))
      untold.retain(other => other != turn)
    }
  }

  // If a new tale with a blank is left here, add a plan in which it happens.
  expect untold == []
}

test "Senator isn't new to the cornet in a street where he began beside it" {
  book = read_book(site.Plan { seed: 19, floors: 48 })
  rows = book.survey().map(row => row.2)
  wagon = rows.find_where(row => row.starts_with("Mr. Dooley")) else panic("he has a pitch")
  cornet = rows.find_where(row => row.starts_with("Mr. Lindqvist")) else panic("so has he")
  expect (wagon - cornet).abs() == 1

  waltz = book.history.find(:horse_waltzes) else panic("they're parted, and meet again")
  expect not book.passages[waltz].text.contains("first time")
}

test "a vendor who's there already isn't said to go there" {
  (seed, floors, turn, words): (Int, site.Floors, Turn, Str) = each(
    (28, 10, :parrot_mimics, "has fetched Senator along the curb"),
    (3, 48, :borrowers, "has gone to supply them"),
    (19, 48, :rivet_futures, "has gone to cry"),
    (10, 48, :aldine_descends, "to come"),
  )
  book = read_book(site.Plan { seed, floors })
  id = book.history.find(turn) else panic("the tale still happens")
  expect book.history.is_idle(id) and not book.passages[id].text.contains(words)
}

// Words of coming and going, and words that put somebody on a spot, which Mrs. Bassi may have.
const travels: [Str] = [
  " along ", " at the door", " attendance", " brought ", " came ", " claimed ", " come ", " comes ",
  " door and", " fetch", " follow", " go ", " goes ", " gone ", " left ", " move", " now at ",
  " on the steps", " opening ", " underneath", " went ",
]

// These have been read, and move no vendor.
const other_travels: [Str] = [
  "the end would come",
  "he has come from a distance and will shortly go on a journey",
  "He went round backward",
  "It came back pressed",
]

fn travels_in(passage: Str) -> List<Str> {
  var text = flowed(passage)
  for words in other_travels { text = text.replace(words, "") }
  travels.filter(words => text.contains(words))
}

// Whether a tale is about a vendor's pitch, and yet can happen though nobody has moved.
fn may_lack_its_move(candidate: tale.Tale) -> Bool {
  candidate.effects.any(effect => effect is :moves(_, _))
    or (candidate.needs.any(need => need is :beside(_, _) | :at_door(_, _))
      and (candidate.cue is not :evening
        or candidate.needs.any(need => need is :after(_, _) | :let_to_another(_))))
}

// This can't understand English, so a new tale of the kind still needs reading.
test "in a street where nobody moves, no tale has a vendor change his pitch" {
  turns =
    tale.all.filter(candidate => may_lack_its_move(candidate)).map(candidate => candidate.turn)
  travelers = turns.filter(turn => {
    still = history_of([[], [0]], turn)
    not travels_in(tell(Ledger.new(), still, 1, turn)).is_empty()
  })

  expect travelers == []
}

test "in any book, a tale only has a vendor change his pitch if he did" (seed: Int) {
  book = read_book(site.Plan { seed, floors: 24 })
  for id, entry in book.history.entries {
    if entry.event is :turned(turn)
        and may_lack_its_move(tale.of(turn))
        and not has_a_move(book, id) {
      expect travels_in(book.passages[id].text) == []
    }
  }
}
