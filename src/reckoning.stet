// Works out how much each rivet mattered.
import ./history { EntryId, History }

// Marks the entries that follow from this one, directly or through others.
pub fn consequences(history: History, root: EntryId) -> List<Bool> {
  claim result.size == history.entries.size
  claim every id, entry in history.entries {
    result[id] == entry.causes.any(cause => cause == root or result[cause])
  }

  var follows = List<Bool>()
  for next in history.entries {
    follows.push(next.causes.any(cause => cause == root or follows[cause]))
  }

  follows
}

// An entry is among the consequences of any that its first causes go back to.
pub proof fn first_causes_count(history: History, id: EntryId, root: EntryId) {
  require id < history.entries.size and history.goes_back_to(id, root)
  claim id == root or consequences(history, root)[id]
  decreases id

  if id != root and history.entries[id].causes.first() is some(cause) {
    first_causes_count(history, cause, root)
  }
}

pub fn weight(history: History, root: EntryId) -> Int {
  claim result == consequences(history, root).count_of(true)

  consequences(history, root).count(follows => follows)
}

// The landing of the rivet that mattered most.
pub fn weightiest(history: History) -> EntryId? {
  claim (result is none) == not history.entries.any(entry => entry.event is :landed(_))
  claim if result is some(winner) {
    winner < history.entries.size and history.entries[winner].event is :landed(_)
  }

  // No rivet mattered more, and no earlier one mattered as much.
  claim if result is some(winner) {
    every id, entry in history.entries {
      if entry.event is :landed(_) {
        weight(history, id) <= weight(history, winner)
          and (id >= winner or weight(history, id) < weight(history, winner))
      }
    }
  }

  var best: EntryId? = none
  for id, entry in history.entries {
    if entry.event is not :landed(_) { continue }
    if best is some(leader) and weight(history, id) <= weight(history, leader) { continue }
    best = id
  }

  best
}

// Every landing and its weight, the weightiest first.
pub fn standings(history: History) -> List<(EntryId, Int)> {
  claim every row in result {
    row.0 < history.entries.size
      and history.entries[row.0].event is :landed(_)
      and row.1 == weight(history, row.0)
  }

  claim every id, entry in history.entries {
    if entry.event is :landed(_) {
      any row in result { row.0 == id }
    }
  }

  // The earlier of two that tie comes first, as for the winner, so no rivet is listed twice.
  claim every at in 1..result.size {
    result[at - 1].1 > result[at].1
      or (result[at - 1].1 == result[at].1 and result[at - 1].0 < result[at].0)
  }

  var weights = List<(EntryId, Int)>()
  for id, entry in history.entries {
    invariant every row in weights { row.0 < id }
    invariant every a in 0..weights.size {
      every b in 0..a { weights[b].0 < weights[a].0 }
    }

    if entry.event is :landed(_) { weights.push((id, weight(history, id))) }
  }

  weights.sorted_by(((_, entries)) => -entries)
}
