// Everything that happens in the street, in order, each entry with the earlier ones that caused it.
import ./cast { Premises, Vendor }
import ./gang { Drop }
import ./street { Landing, Lot }
import ./tale { Turn }

// An entry's position in the history.
pub type EntryId = Size

pub type Motive = fright | hope | design | making_do | eviction

pub data Move { vendor: Vendor, from: Lot?, to: Lot, motive: Motive }

pub type Event = landed(Landing) | moved(Move) | turned(Turn)

pub data Entry { day: Size, event: Event, causes: List<EntryId> }

pub type History { pub readonly entries: List<Entry> }
  // A cause comes before its effect.
  claim every id, entry in @entries {
    every cause in entry.causes { cause < id }
  }
  // A falling rivet is the only thing that happens by itself.
  claim every entry in @entries { entry.causes.is_empty() == (entry.event is :landed(_)) }

pub fn History.new() -> History { History { entries: [] } }

// The records of the rivets that have fallen, in order.
pub spec fn History.records(self) -> [Landing] {
  @entries.flat_map(entry => if entry.event is :landed(landing) { [landing] } else { [] })
}

// Whether these entries have all been written.
pub spec fn History.holds(self, ids: [EntryId]) -> Bool {
  every id in ids { id < @entries.size }
}

// This is the only way to change a history, so a record never changes once it's written.
pub fn History.add(edit self, entry: Entry) -> EntryId {
  proved require @holds(entry.causes)
  proved require entry.causes.is_empty() == (entry.event is :landed(_))
  claim identical(@entries, old @entries + [entry]) and result == (old @entries).size
  claim if entry.event is :landed(landing) {
    identical(@records(), (old self).records() + [landing])
  } else {
    identical(@records(), (old self).records())
  }

  @entries.push(entry)
  @entries.size - 1
}

// Whether a line of first causes leads back from an entry to this one.
pub spec fn History.goes_back_to(self, id: EntryId, root: EntryId) -> Bool {
  decreases id

  if id == root { return true }
  cause = @entries.get(id)?.causes.first() else return false
  cause < id and @goes_back_to(cause, root)
}

// The landing that an entry goes back to, by way of each entry's first cause.
pub fn History.source(self, id: EntryId) -> EntryId {
  require id < @entries.size
  claim terminates
  claim result <= id and @entries[result].event is :landed(_)
  claim @goes_back_to(id, result)

  var at = id
  while @entries[at].causes.first() is some(cause) {
    decreases at
    invariant every root: EntryId {
      if @goes_back_to(at, root) { @goes_back_to(id, root) }
    }

    at = cause
  }

  at
}

// The record of the rivet that an entry goes back to.
pub fn History.rivet_behind(self, id: EntryId) -> Landing {
  claim any root, entry in @entries {
    @goes_back_to(id, root) and entry.event is :landed(landing) and identical(result, landing)
  }

  :landed(landing) = @entries[@source(id)].event else panic("a source is a landing")
  landing
}

pub fn History.landings(self) -> List<Landing> {
  claim identical(result, @records())

  @entries.filter_map(entry => if entry.event is :landed(landing) { landing } else { none })
}

pub fn History.drops(self) -> List<Drop> { @landings().map(landing => landing.drop) }

// The entry that put a vendor in his present pitch, unless he has always had it.
pub fn History.last_move(self, vendor: Vendor) -> EntryId? { last_move_in(@entries, vendor) }

// The same, for the pitch that he had just after this entry.
pub fn History.last_move_by(self, then: EntryId, vendor: Vendor) -> EntryId? {
  last_move_in(@entries[..then + 1], vendor)
}

fn last_move_in(entries: [Entry], vendor: Vendor) -> EntryId? {
  id = try entries.find_last_where(entry => entry.event is :moved(move) and move.vendor == vendor)
  id
}

pub fn History.find(self, turn: Turn) -> EntryId? {
  id = try @entries.find_where(entry => entry.event is :turned(other) and other == turn)
  id
}

// A tale, and the day that it happened.
pub data Told { turn: Turn, day: Size }

// Whether the history has this tale on this day.
pub spec fn History.tells(self, turn: Turn, day: Size) -> Bool {
  any entry in @entries {
    entry.event is :turned(other) and other == turn and entry.day == day
  }
}

pub spec fn History.ever_tells(self, turn: Turn) -> Bool {
  any entry in @entries { entry.event is :turned(other) and other == turn }
}

pub fn History.tales(self) -> List<Told> {
  claim every told in result { @tells(told.turn, told.day) }
  claim every entry in @entries {
    if entry.event is :turned(turn) { result.has(Told { turn, day: entry.day }) }
  }

  @entries.filter_map(entry => {
    if entry.event is :turned(turn) { Told { turn, day: entry.day } } else { none }
  })
}

pub fn History.has(self, turn: Turn) -> Bool { @find(turn) is not none }

// The entry in which somebody took these premises.
pub fn History.letting_of(self, premises: Premises) -> EntryId? {
  id = try @entries.find_where(entry => {
    entry.event is :turned(turn)
      and tale.of(turn).effects.any(effect => effect is :takes(_, taken) and taken == premises)
  })

  id
}

// The next entry, if it came of this one. That's where the first thing to come of a landing is
// written, and the move that a tale brings about.
pub fn History.first_consequence(self, id: EntryId) -> EntryId? {
  next = try @entries.get(id + 1)
  if next.causes.has(id) { id + 1 } else { none }
}

// Whether nothing came straight of an entry. If it's a landing, then nothing ever does.
pub fn History.is_idle(self, id: EntryId) -> Bool { @first_consequence(id) is none }

// Whether a vendor's move led straight to an entry, or came straight of it.
pub fn History.goes_with_a_move(self, id: EntryId) -> Bool {
  @entries[id].causes.any(cause => @entries[cause].event is :moved(_))
    or (@first_consequence(id) is some(next) and @entries[next].event is :moved(_))
}

// The landings before this entry that nothing came of.
pub fn History.idle_landings(self, before: EntryId) -> List<Landing> {
  var idle = List<Landing>()
  for id, entry in @entries[..before] {
    if entry.event is :landed(landing) and @is_idle(id) { idle.push(landing) }
  }

  idle
}
