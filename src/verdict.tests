// These tests work out the standings, the winner and what's owed to it afresh, from the history.
import ./fixtures
import ./history { EntryId }
import ./reading { Book, between, each_plan, figures, rare_plans, read_book }
import ./recount { descendants, ranking }
import ./site { Plan }
import ./tale

fn Book.name_of(self, id: EntryId) -> Text {
  date = @passages[id].date.words().list()
  match @history.entries[id].event {
    :landed(_) => panic("a landing follows from nothing")
    :moved(move) => "{move.vendor.title}'s move of {date[1]} {date[2]}"
    :turned(turn) => tale.of(turn).title
  }
}

test "the audit names the head of its own standings, and lists all that it's credited with" {
  text = read_book(Plan { seed: each(0..6), floors: 48 }).text
  verdict = text.cut_text("THE RIVET THAT MATTERED MOST").1 else panic("there's a verdict")
  blocks = verdict.split_text("\n\n").list()
  standings =
    blocks[2].lines().filter(line => line.starts_with("  No. ")).map(line => figures(line))
  expect standings.size == 5 and standings.all(rival => rival[1] <= standings[0][1])
  expect figures(blocks[3])[0] == standings[0][0]
  expect blocks[4].lines().count(line => not line.starts_with("   ")) == standings[0][1]
}

test "the standings and the winner are what a recount gives" {
  var ties = 0
  for plan in reading.plans + rare_plans {
    book = read_book(plan)
    ranked = ranking(book.history)
    lines = ranked.first_items(5).map(id => {
      followed = descendants(book.history, id)
      first = followed.first().map(next => book.name_of(next)) else "nothing"
      "No. {book.record(id).number.with_commas()}: {followed.size}, beginning with {first}."
    })

    expect between(book.verdict(), "are these. ", " The rivet that") == lines.join(" ")

    winner = book.record(ranked[0])
    is_tied = descendants(book.history, ranked[0]).size == descendants(book.history, ranked[1]).size
    if is_tied { ties += 1 }
    expect between(book.verdict(), "is therefore", " To it we owe:")
      == "{if is_tied { ", by seniority," } else { "" }} {winner.citations()[0]}, "
        + "which {winner.catcher} missed at {winner.clock} on {winner.date.cut('.').0}. "
        + "Its working life was {(F64(winner.hundredths) / 100.0).to_fixed(2)} seconds."
  }

  expect ties > 0
}

test "what we owe to the winner is all that follows from it, each with the lines that led to it" {
  book = read_book(each_plan())
  owed = descendants(book.history, ranking(book.history)[0])
  lines = List.filled_by(owed.size, at => {
    parents = List
      .filled_by(at, earlier => earlier)
      .filter(earlier => book.history.entries[owed[at]].causes.has(owed[earlier]))
      .map(earlier => "{earlier + 1}")
    from = if parents.is_empty() { "" } else { ", from {prose.listed(parents)}" }
    "{at + 1}. {prose.capitalized(book.name_of(owed[at]))}{from}."
  })

  expect between(book.verdict(), "To it we owe: ", " As a check") == lines.join(" ")
}

test "if nothing came of any rivet, the first to fall wins by seniority" {
  book = read_book(fixtures.all_idle)
  expect book.history.entries.size == 5 and book.remarks.size == 5
  expect book.verdict().count(": 0, beginning with nothing.") == 5
  expect book.verdict().contains("is therefore, by seniority, {book.record(0).citations()[0]},")
  expect between(book.verdict(), "To it we owe: ", " As a check")
    == "Nothing, but it was the first to do it."
}
