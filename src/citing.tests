import ./reading { Book, each_plan, figures, read_book }
import ./reckoning
import ./site

// The numbers of the rivets that a passage names, in order.
fn named(text: Str) -> List<Int> {
  text.split_text("No. ").list()[1..].map(rest => figures(rest)[0])
}

// The number of the rivet at the head of an entry's line of first causes.
fn first_cause(book: Book, id: EntryId) -> Int {
  cause = book.history.entries[id].causes.first() else return book.record(id).number
  first_cause(book, cause)
}

test "an entry names the rivet behind each of its causes, once, and no other rivet" {
  book = read_book(each_plan())
  for id, entry in book.history.entries {
    if entry.event is :landed(_) { continue }
    cited = named(book.passages[id].text)
    var owed = Set.of(entry.causes.map(cause => first_cause(book, cause)))

    // What follows straight on from the passage above needn't name its rivet again.
    is_plain = entry.causes[0] == id - 1
      and book.passages[id - 1].date == book.passages[id].date
      and not book.notes.any(note => note.entries_above == id)
    if is_plain { _ = owed.swap_remove(first_cause(book, id)) }
    expect cited.sorted() == owed.keys().sorted()
  }
}

test "no rivet is blamed for something that the audit wouldn't credit it with" {
  book = read_book(each_plan())
  for landing, entry in book.history.entries {
    if entry.event is not :landed(_) { continue }
    record = book.record(landing)
    for id, follows in reckoning.consequences(book.history, landing) {
      text = book.passages[id].text
      if book.history.entries[id].event is :landed(_) { continue }
      if named(text).has(record.number) {
        expect follows and record.citations().any(citation => text.contains(citation))
      }
    }
  }
}

test "the whole blame is given only when the page points to no other rivet" {
  book = read_book(each_plan())
  for id, entry in book.history.entries {
    for opening in ["Charged to ", "I carry this to the account of ", "All this proceeds from "] {
      charged = book.passages[id].text.cut_text(opening).1 else continue
      expect entry.causes.all(cause => named(charged).has(first_cause(book, cause)))
    }
  }
}

test "an evening's tale names its rivet if the note of a catch comes between them" {
  book = read_book(site.Plan { seed: 8, floors: 10, caught: Set.of([5774]) })
  spot = book.history.find(:lucky_spot) else panic("she chalks the ring")
  expect book.history.find(:stove_lit) == spot - 1 and book.notes[0].entries_above == spot
  expect named(book.passages[spot].text) == [5485]
}
