// The clerk's check on his verdict: the whole job over again, with the winner caught too.
import ./difference
import ./history { EntryId, History, Told }
import ./prose
import ./reckoning
import ./site { Site, raise }
import ./tale

// Runs the job again with this rivet caught too, and compares the two streets.
pub fn paragraph(site: Site, root: EntryId) -> Text {
  real = site.neighborhood.history
  other = raise(site.plan.catching(real.rivet_behind(root).drop.number)).neighborhood
  displaced = difference.displaced(site.neighborhood.street, other.street).size

  var sentences: List<Text> = [
    "As a check, I have worked the whole job over again on the supposition that it was caught.",
  ]
  sentences.append(losses_and_gains(real, root, other.history))
  if displaced > 0 {
    sentences.push(
      "{prose.capitalized(prose.counted(displaced, "vendor ends", "vendors end"))} up in the wrong place."
    )
  }

  sentences.join(" ")
}

// How the street does without the rivet.
type Finding =
  | tales_lost(List<Told>)
  | nothing_owed
  | all_moves_lost(Size)          // It's owed only moves, and none of them is made.
  | seen_to(but_for_moves: Size)  // Other rivets do some of its work, and no tale is lost.

fn finding_of(real: History, root: EntryId, other: History) -> Finding {
  lost = difference.only_in(real, other)
  if not lost.is_empty() { return :tales_lost(lost) }

  owed = reckoning.weight(real, root)
  if owed == 0 { return :nothing_owed }

  unmade = unmade_moves(real, root, other)
  if unmade == owed { :all_moves_lost(unmade) } else { :seen_to(unmade) }
}

fn Finding.text(self) -> Text {
  match self {
    :tales_lost(tales) => prose.sentence("We go without {sample(tales)}")
    :nothing_owed => "Nothing is lost."
    :all_moves_lost(count) => "We go without {prose.counted(count, "move", "moves")}."
    :seen_to(unmade) => {
      but = if unmade == 0 { "" } else { ", but for {prose.counted(unmade, "move", "moves")}" }
      "I find that other rivets would have seen to all of it in time{but}. I prefer to think of it as the one that did not wait to be asked."
    }
  }
}

// How a gain stands to the finding.
table instead_or_besides(finding: Finding) -> Str {
  :tales_lost(_) or :all_moves_lost(_) => "instead"
  :nothing_owed or :seen_to(_)         => "besides"
}

// The sentences that say how the other history does without a rivet.
fn losses_and_gains(real: History, root: EntryId, other: History) -> List<Text> {
  finding = finding_of(real, root, other)
  gained = difference.only_in(other, real)

  var sentences = List<Text>()
  if finding is :tales_lost(_) and not other.landings().is_empty() {
    sentences.push(what_other_rivets_do(real, other))
  }

  sentences.push(finding.text())
  if not gained.is_empty() {
    sentences.push("We get {instead_or_besides(finding)} {sample(gained)}, which I cannot picture.")
  }

  sentences
}

fn what_other_rivets_do(real: History, other: History) -> Text {
  if strikes_differ(real, other) {
    "Other rivets do what they can, but they find people standing in other places."
  } else {
    "Other rivets do what they can."
  }
}

// Counts the moves that follow from a rivet, to a pitch that the vendor never moves to without it.
fn unmade_moves(real: History, root: EntryId, other: History) -> Size {
  var unmade = 0
  for id, follows in reckoning.consequences(real, root) {
    :moved(move) = real.entries[id].event else continue
    is_made = other.entries.any(entry => {
      entry.event is :moved(again) and again.vendor == move.vendor and again.to == move.to
    })

    if follows and not is_made { unmade += 1 }
  }

  unmade
}

// Whether some rivet falls in both histories, and finds something else beneath it.
fn strikes_differ(one: History, other: History) -> Bool {
  landings = other.landings()
  one.landings().any(landing => {
    landings.any(
      again => again.drop.number == landing.drop.number and again.target != landing.target
    )
  })
}

fn sample(tales: [Told]) -> Text {
  var titles: List<Text> = tales.first_items(4).map(told => tale.of(told.turn).title)
  if tales.size > titles.size {
    titles.push(prose.counted(tales.size - titles.size, "thing more", "things more"))
  }

  prose.listed(titles)
}
