import ./fixtures
import ./reading { read_book }
import ./site { Plan }
import ./tale { Turn }

const heading: Text = "THE RIVETS LEAST TO BE SPARED\n{"-".repeat(78)}\n\n"

// Catches each rivet that has a record in the book, and goes through all the tales that there are.
fn expected_report(plan: Plan) -> Text {
  book = read_book(plan)
  counts = reading.records(book.text).map(record => {
    other = raise(Plan { ..plan, caught: plan.caught.union(Set.of([record.number])) })
    lost =
      Turn.all.count(turn => book.history.has(turn) and not other.neighborhood.history.has(turn))
    (record.number, lost)
  })

  var lines = List<Text>()
  for count in reverse 1..=Turn.all.size {
    for (number, lost) in counts {
      if lost != count { continue }
      lines.push(
        "  No. {number.with_commas()}: {lost} thing{if lost == 1 { "" } else { "s" }} lost.\n"
      )
    }
  }

  if lines.is_empty() { lines.push("Any of them could have been spared.\n") }
  heading + lines.first_items(5).join("")
}

test "in any street, each count is what catching that rivet loses" (seed: Int, picks: List<u8>) {
  set_time_limit(120s)
  plan = reading.supposing(raise(Plan { seed, floors: 10 }), picks)
  expect report(raise(plan)) == expected_report(plan)
}

test "the default job's counts are what its differences go without" {
  job = raise(Plan { seed: 208, floors: 48 })
  said = report(job)
  expect said == expected_report(job.plan) and said.count(" lost.") == 5
  for line in said.lines()[3..] {
    [number, lost] = reading.figures(line)[..] else panic("a line has two figures")
    without = difference.report(raise(job.plan.catching(number)))
    expect reading.between(without, "We go without:\n\n", "\n\n").lines().size == lost
  }
}

test "if nothing came of any rivet, or none was dropped, any could have been spared" {
  expect report(raise(each(fixtures.all_idle, fixtures.none_dropped)))
    == "{heading}Any of them could have been spared.\n"
}
