import ./reading { read_book }

test "a move names who moved, from where and to where" {
  var motives = Set<history.Motive>()
  for plan in reading.plans {
    book = read_book(plan)
    rows = book.survey()
    for id, entry in book.history.entries {
      :moved(move) = entry.event else continue
      text = book.passages[id].text
      name = move.vendor.title
      to = rows[move.to].0
      from = move.from.map(lot => rows[lot].0)
      motives.add(move.motive)

      is_plain = text.starts_with(match from {
        some(left) => "{name} has left the pitch by {left} for one by {to}."
        none => "{name} now has the pitch by {to}."
      })

      expect match move.motive {
        :design => is_plain
        :making_do => text.contains("shifted. {name} makes do with the curb by {to}.")
        :eviction => text.starts_with("This turns out {name}, who has gone along to {to},")
        :fright | :hope => is_plain or reasons(move.vendor).any(reason => {
          text.starts_with("{reason} (Pitch removed from {from else "nowhere"} to {to}.)")
        })
      }
    }
  }

  expect motives.size == history.Motive.all.size
}

test "a vendor gives his reasons in order, and then no more" {
  book = read_book(reading.each_plan())
  var given = Map<Vendor, Int>()
  for id, entry in book.history.entries {
    :moved(move) = entry.event else continue
    if move.motive is not :fright | :hope { continue }
    reason = reasons(move.vendor).get(given.get(move.vendor) else 0)
    expect book.passages[id].text.starts_with(reason else "{move.vendor.title} has left")
    given.increment(move.vendor)
  }
}
