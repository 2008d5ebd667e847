// The clerk's check on his verdict: the whole job over again, with the winner caught too.
import ./difference
import ./history { EntryId, History, Told }
import ./prose
import ./reckoning
import ./site { Site, raise }
import ./tale

// Runs the job again with this rivet caught too, and compares the two streets.
pub fn paragraph(site: Site, root: EntryId) -> Text {
  real = site.neighborhood.history
  other = raise(site.plan.catching(real.rivet_behind(root).drop.number)).neighborhood
  displaced = difference.displaced(site.neighborhood.street, other.street).size

  var sentences: List<Text> = [
    "As a check, I have worked the whole job over again on the supposition that it was caught.",
  ]
  sentences.append(losses_and_gains(real, root, other.history))
  if displaced > 0 {
    sentences.push(
      "{prose.capitalized(prose.counted(displaced, "vendor ends", "vendors end"))} up in the wrong place."
    )
  }

  sentences.join(" ")
}

// The sentences that say how the other history does without a rivet.
fn losses_and_gains(real: History, root: EntryId, other: History) -> List<Text> {
  lost = difference.only_in(real, other)
  gained = difference.only_in(other, real)
  owed = reckoning.weight(real, root)
  unmade = unmade_moves(real, root, other)
  moves = prose.counted(unmade, "move", "moves")

  var sentences = List<Text>(), how = "instead"
  if not lost.is_empty() {
    if not other.landings().is_empty() {
      but = if strikes_differ(real, other) {
        ", but they find people standing in other places"
      } else {
        ""
      }

      sentences.push("Other rivets do what they can{but}.")
    }

    sentences.push(prose.sentence("We go without {sample(lost)}"))
  } else if owed == 0 {
    sentences.push("Nothing is lost.")
    how = "besides"
  } else if unmade == owed {
    sentences.push("We go without {moves}.")
  } else {
    but = if unmade == 0 { "" } else { ", but for {moves}" }
    sentences.push(
      "I find that other rivets would have seen to all of it in time{but}. I prefer to think of it as the one that did not wait to be asked."
    )
    how = "besides"
  }

  if not gained.is_empty() {
    sentences.push("We get {how} {sample(gained)}, which I cannot picture.")
  }

  sentences
}

// Counts the moves that follow from a rivet, to a pitch that the vendor never moves to without it.
fn unmade_moves(real: History, root: EntryId, other: History) -> Size {
  var unmade = 0
  for id, follows in reckoning.consequences(real, root) {
    :moved(move) = real.entries[id].event else continue
    is_made = other.entries.any(entry => {
      entry.event is :moved(again) and again.vendor == move.vendor and again.to == move.to
    })

    if follows and not is_made { unmade += 1 }
  }

  unmade
}

// Whether some rivet falls in both histories, and finds something else beneath it.
fn strikes_differ(one: History, other: History) -> Bool {
  landings = other.landings()
  one.landings().any(landing => {
    landings.any(
      again => again.drop.number == landing.drop.number and again.target != landing.target
    )
  })
}

fn sample(tales: [Told]) -> Text {
  var titles: List<Text> = tales.first_items(4).map(told => tale.of(told.turn).title)
  if tales.size > titles.size {
    titles.push(prose.counted(tales.size - titles.size, "thing more", "things more"))
  }

  prose.listed(titles)
}
