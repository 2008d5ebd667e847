import ./reading { each_plan, read_book }

test "a remark is about what the rivet struck, or is a comparison once those have run out" {
  book = read_book(each_plan())
  var made = List<Target>()
  for id, remark in book.remarks {
    target = book.history.rivet_behind(id).target
    stock = remarks(target)
    expect stock.has(remark) == (made.count(earlier => earlier == target) < stock.size)
    made.push(target)
  }
}

test "a comparison gives the true distance to the nearest earlier mark in the same lane" {
  var compared = 0, on_the_mark = 0
  for plan in reading.plans {
    book = read_book(plan)
    for id, remark in book.remarks {
      (distance, some(cited)) = remark.cut_text(" mark of ") else continue
      drop = book.history.rivet_behind(id).drop
      var gaps = Map<EntryId, Int>()
      for earlier, entry in book.history.entries[..id] {
        :landed(other) = entry.event else continue
        if other.drop.lane == drop.lane and other.target is not :saucepan {
          gaps[earlier] = (other.drop.east() - drop.east()).abs()
        }
      }

      least = gaps.values().min() else panic("there's an earlier mark")
      expect gaps.any((earlier, gap) => {
        gap == least and book.record(earlier).citations().any(form => cited.starts_with(form))
      })

      expect distance.lower_ascii() == match least {
        0 => "on the very"
        1 => "one foot from the"
        else => "{prose.in_words(least)} feet from the"
      }

      compared += 1
      if least == 0 { on_the_mark += 1 }
    }
  }

  expect compared > 100 and on_the_mark > 0
}
