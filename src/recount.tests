// The tests' own count of what's owed to each rivet. It repeats reckoning.stet on purpose, and
// mustn't call it, or one slip would change both.
import ./history { EntryId, History }

// The entries that follow from a landing, in order.
pub fn descendants(history: History, root: EntryId) -> List<EntryId> {
  var family: List<EntryId> = [root]
  for id, entry in history.entries {
    if entry.causes.any(cause => family.has(cause)) { family.push(id) }
  }

  family[1..]
}

// The landings, with those that led to most first, and the earlier first on a tie.
pub fn ranking(history: History) -> List<EntryId> {
  List
    .filled_by(history.entries.size, id => EntryId(id))
    .filter(id => history.entries[id].event is :landed(_))
    .sorted_by(id => (-descendants(history, id).size, id))
}
