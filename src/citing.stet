// How the clerk cites an earlier rivet. Every figure is read from that rivet's own record.
import ./fall
import ./gang { Drop }
import ./history { EntryId, History }
import ./prose
import ./reckoning

// What the clerk mentions of a rivet, besides its number.
pub type Particular = floor | seconds | heat | date

pub fn citation(drop: Drop, particular: Particular) -> Text {
  words = match particular {
    :floor => "{prose.ordinal(drop.floor)} floor"
    :seconds => "{fall.seconds(drop.floor).to_fixed(2)} seconds"
    :heat => "{drop.heat.with_commas()} degrees"
    :date => prose.day_and_month(drop.day)
  }

  "{prose.rivet(drop.number)} ({words})"
}

// How this entry cites a rivet. Each entry takes the next particular, so the clerk doesn't drone.
pub fn citation_in(id: EntryId, drop: Drop) -> Text {
  citation(drop, Particular.all[id % Particular.all.size])
}

// The landings that an entry's causes go back to, with its main cause's first.
fn rivets_to_charge(history: History, id: EntryId) -> List<EntryId> {
  require id < history.entries.size
  claim every cause in history.entries[id].causes {
    any source in result { history.goes_back_to(cause, source) }
  }

  // No rivet is blamed unless it fell earlier, and the entry does follow from it.
  claim every source in result {
    source < id
      and history.entries[source].event is :landed(_)
      and reckoning.consequences(history, source)[id]
  }

  var sources = List<EntryId>()
  for cause in history.entries[id].causes {
    source = history.source(cause)
    proof reckoning.first_causes_count(history, cause, source)
    sources.push_unique(source)
  }

  sources
}

// The sentence that charges an entry to the rivets behind it, leaving out those that the page
// already makes plain: any that the account cites, and its main cause's if that's the entry above.
pub fn charge(history: History, id: EntryId, above: EntryId?, account: Str) -> Text? {
  is_plain = history.entries[id].causes[0] == above
  var sources = rivets_to_charge(history, id)
  if is_plain { _ = sources.remove(0) }
  sources.retain(source => not account.contains(citation_in(id, history.rivet_behind(source).drop)))
  if sources.is_empty() { return none }

  rivets = prose.listed(sources.map(source => citation_in(id, history.rivet_behind(source).drop)))
  is_shared = is_plain or account.contains("No. ")
  openings: [Str; 3] = if is_shared {
    ["Charged in part to", "Some of this is owing to", "See also"]
  } else {
    ["Charged to", "I carry this to the account of", "All this proceeds from"]
  }

  "{openings[id % openings.size]} {rivets}."
}
