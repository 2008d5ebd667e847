// Lists what's owed to a rivet, for the audit's verdict and for --rivet.
import ./history { EntryId, History }
import ./prose
import ./reckoning
import ./tale

// A numbered list of what followed from a rivet, in which each line says which lines led to it.
pub fn lines(history: History, root: EntryId) -> List<Text> {
  var listed = List<EntryId>(), written = List<Text>()
  for id, follows in reckoning.consequences(history, root) {
    if not follows { continue }
    entry = history.entries[id]
    parents = entry.causes.filter_map(cause => listed.find(cause)).sorted().map(at => "{at + 1}")
    listed.push(id)
    from = if parents.is_empty() { "" } else { ", from {prose.listed(parents)}" }
    item = prose.sentence("{prose.capitalized(title(history, id))}{from}")
    written.append(prose.hanging("{listed.size}. {item}"))
  }

  if written.is_empty() { ["  Nothing, but it was the first to do it."] } else { written }
}

// What the clerk calls an entry in a list.
pub fn title(history: History, id: EntryId) -> Text {
  match history.entries[id].event {
    :landed(landing) => prose.rivet(landing.drop.number)
    :moved(move) => "{move.vendor.title}'s move of {prose.day_and_month(history.entries[id].day)}"
    :turned(turn) => tale.of(turn).title
  }
}
