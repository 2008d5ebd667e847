// How the street answers the rivets. No dice are thrown here: what happens depends only on where a
// rivet lands, who is there, and what has happened before.
import ./almanac { Weather }
import ./cast { Vendor }
import ./gang { Drop }
import ./history { Entry, EntryId, History, Motive, Move }
import ./ledger { Ledger }
import ./street { Landing, Lot, Street }
import ./tale { Cue, Destination, Effect, Need, Tale }

const days_to_settle = 24  // Hope alone won't shift a vendor who has moved more lately than this.
const days_to_be_noticed = 3
const lots_in_sight = 4

pub type Neighborhood { pub readonly street: Street, pub readonly history: History }
  // No move loses a vendor, so the whistle always finds him.
  claim @street.has_everybody()

pub fn Neighborhood.new(seed: Int) -> Neighborhood {
  claim result.history.entries.is_empty()

  Neighborhood { street: Street.new(seed), history: History.new() }
}

pub fn Neighborhood.receive(edit self, drop: Drop, weather: Weather, ledger: Ledger) {
  // The rivet gets one record, everybody was clear of it, and no earlier record changes.
  claim @history.records().last() is some(record)
    and identical(@history.records(), (old @history).records() + [record])
    and identical(record.drop, drop)
    and (old @street).keeps_all_clear(record)

  is_saucepan_out = @history.has(:lucky_spot) and not @history.has(:saucepan)
  landing = @street.receive(drop, is_saucepan_out)
  id = @history.add(Entry { day: drop.day, event: :landed(landing), causes: [] })
  causes = @causes_of_strike(id, landing)
  now = Circumstances { day: drop.day, weather, heat: drop.heat, ledger }
  if not @take_turn(:strike(landing.target), now, causes) { @follow_tempers(landing, causes) }
}

pub fn Neighborhood.end_day(edit self, day: Size, weather: Weather, ledger: Ledger) {
  claim identical(@history.records(), (old @history).records())

  _ = @take_turn(:evening, Circumstances { day, weather, heat: none, ledger }, [])
}

// What a tale may depend on, besides the street and its history.
data Circumstances { day: Size, weather: Weather, heat: Int?, ledger: read Ledger }

// Lets the first tale happen that can, and returns whether there was one.
fn Neighborhood.take_turn(edit self, cue: Cue, now: Circumstances, causes: [EntryId]) -> Bool {
  proved require @history.holds(causes)
  claim identical(@history.records(), (old @history).records())
  claim result or identical(self, old self)

  for tale in tale.all {
    if tale.cue != cue or @history.has(tale.turn) { continue }
    grounds = @grounds(tale, now, causes) else continue

    id = @history.add(Entry { day: now.day, event: :turned(tale.turn), causes: grounds })
    for effect in tale.effects { @apply(effect, now.day, id) }
    return true
  }

  false
}

// All the entries that would cause a tale, or none if it can't happen now.
fn Neighborhood.grounds(self, tale: Tale, now: Circumstances, causes: [EntryId]) -> List<EntryId>? {
  proved require @history.holds(causes)
  claim if result is some(ids) { not ids.is_empty() and @history.holds(ids) }

  if not tale.effects.all(effect => @allows(effect)) { return none }

  var grounds = copy causes
  for need in tale.needs {
    for cause in try @meet(need, now) { grounds.push_unique(cause) }
  }

  if grounds.is_empty() { none } else { grounds }
}

// The entries to thank for meeting a need, or none if it isn't met.
fn Neighborhood.meet(self, need: Need, now: Circumstances) -> List<EntryId>? {
  claim if result is some(ids) { @history.holds(ids) }

  match need {
    :after(turn, days) => {
      id = try @history.find(turn)
      if now.day - @history.entries[id].day >= days { [id] } else { none }
    }
    :unless(turn) => provided(not @history.has(turn))
    :let_to_another(premises) => [try @history.letting_of(premises)]
    :beside(one, other) =>
      @brought_together(one, try @street.pitch(other), now.day, neighbor: other)
    :at_door(vendor, premises) => @brought_together(vendor, @street.lot_of(premises), now.day)
    :dry => provided(not now.weather.is_wet())
    :frost => provided(now.weather.is_freezing())
    :springtime => provided(almanac.date(now.day).month is 4..=5)
    :hotter_than(least) => provided((try now.heat) > least)
    :nephew_leads => provided(now.ledger.is_best(:nico, now.day))
  }
}

// The moves that brought a vendor to this lot, or next door to it. If the lot is a neighbor's
// pitch, that neighbor's moves count too.
// - It's none if they're apart, or came together too lately to be noticed.
// - It's empty if they've never been apart.
fn Neighborhood.brought_together(
  self,
  vendor: Vendor,
  lot: Lot,
  day: Size,
  neighbor: Vendor? = none,
) -> List<EntryId>? {
  claim if result is some(ids) { @history.holds(ids) }

  var here: Lot? = @street.pitch(vendor), there: Lot? = lot
  if not are_adjoining(here, there) { return none }

  // Undo their moves, the latest first, until they're apart.
  for id, entry in reverse @history.entries {
    :moved(move) = entry.event else continue
    if move.vendor == vendor { here = move.from }
    if move.vendor == neighbor { there = move.from }
    if are_adjoining(here, there) { continue }
    if day - entry.day < days_to_be_noticed { return none }
    return [vendor, neighbor].filter_map(mover => @history.last_move_by(id, try mover))
  }

  []
}

fn are_adjoining(one: Lot?, other: Lot?) -> Bool {
  one is some(a) and other is some(b) and (a - b).abs() <= 1
}

// A need that nobody is to thank for.
fn provided(is_met: Bool) -> List<EntryId>? {
  if is_met { [] } else { none }
}

fn Neighborhood.allows(self, effect: Effect) -> Bool {
  match effect {
    :moves(vendor, destination) =>
      @street.tenancy(vendor) is none and @locate(destination) is not none
    :takes(vendor, premises) => @street.tenancy(vendor) is none and not @street.is_let(premises)
    :becomes(_, _) => true
  }
}

fn Neighborhood.apply(edit self, effect: Effect, day: Size, cause: EntryId) {
  proved require cause < @history.entries.size
  claim identical(@history.records(), (old @history).records())
  claim @history.entries.size >= (old @history).entries.size

  match effect {
    :moves(vendor, destination) => {
      wanted = @locate(destination) else panic("the effect was allowed")
      @move(day, vendor, wanted, :design, [cause])
    }
    // allow(slow-guard): the curb has only fifteen pitches
    :takes(vendor, premises) => @street.let_to(vendor, premises)
    :becomes(_, _) => {}  // This changes only what the clerk calls someone.
  }
}

fn Neighborhood.locate(self, destination: Destination) -> Lot? {
  match destination {
    :where_it_fell(turn) => @history.rivet_behind(try @history.find(turn)).lot
    :outside(premises) => @street.lot_of(premises)
    :next_to(neighbor) => {
      pitch = try @street.pitch(neighbor)
      if pitch == 0 { 1 } else { pitch - 1 }
    }
  }
}

// A vendor who was only in the way because of an earlier move owes the strike to that move too.
fn Neighborhood.causes_of_strike(self, id: EntryId, landing: Landing) -> List<EntryId> {
  if landing.target is :vendor(vendor) and @history.last_move(vendor) is some(move) {
    return [id, move]
  }

  [id]
}

fn Neighborhood.follow_tempers(edit self, landing: Landing, causes: [EntryId]) {
  proved require not causes.is_empty() and @history.holds(causes)
  claim identical(@history.records(), (old @history).records())

  day = landing.drop.day
  lot = landing.lot else return
  if landing.target is :vendor(vendor) and vendor.temper is :wary {
    @move(day, vendor, @quietest_pitch(lot), :fright, causes)
  } else if landing.target is :bare_curb and @most_tempted(lot, day) is some(vendor) {
    @move(day, vendor, lot, :hope, (copy causes) + @brought_in_sight(vendor, lot))
  }
}

// The free pitch where the fewest rivets have fallen, and of those the farthest from this one.
fn Neighborhood.quietest_pitch(self, from: Lot) -> Lot {
  landings = @history.landings()
  @street.free_pitches()
      .min_by(lot => (landings.count(landing => landing.lot == lot), -(lot - from).abs()))
    else panic("there are more pitches than vendors")
}

// The nearest hopeful vendor who can see this pitch, and is ready to move again.
fn Neighborhood.most_tempted(self, lot: Lot, day: Size) -> Vendor? {
  nearest = try @street.pitches()
    .filter(((vendor, pitch)) => {
      vendor.temper is :hopeful
        and (pitch - lot).abs() <= lots_in_sight
        and @is_restless(vendor, day)
    })
    .min_by(((_, pitch)) => (pitch - lot).abs())
  nearest.0
}

// The vendor's last move, if he couldn't have seen this pitch from the one before.
fn Neighborhood.brought_in_sight(self, vendor: Vendor, lot: Lot) -> List<EntryId> {
  id = @history.last_move(vendor) else return []
  :moved(move) = @history.entries[id].event else panic("it's a move")
  if move.from is some(from) and (from - lot).abs() > lots_in_sight { [id] } else { [] }
}

fn Neighborhood.is_restless(self, vendor: Vendor, day: Size) -> Bool {
  move = @history.last_move(vendor) else return true
  day - @history.entries[move].day >= days_to_settle
}

// Where a vendor goes when he wants a pitch, or none if he stays put. If its holder can't be turned
// out, he makes do with the nearest free one, but only if that's nearer than his own.
fn Neighborhood.pitch_to_move_to(self, vendor: Vendor, wanted: Lot) -> Lot? {
  own = @street.pitch(vendor)
  if own == wanted { return none }
  if @street.holder(wanted)?.temper != :rooted { return wanted }

  nearest = @street.nearest_free_pitch(wanted)
  if own is some(lot) and (lot - wanted).abs() <= (nearest - wanted).abs() { return none }
  nearest
}

// Sends a vendor after a pitch. Unless he stays put, it records his move, and then that of anyone
// whom he turns out.
fn Neighborhood.move(
  edit self,
  day: Size,
  vendor: Vendor,
  wanted: Lot,
  motive: Motive,
  causes: [EntryId],
) {
  proved require not causes.is_empty() and @history.holds(causes)
  proved require motive is not :making_do
  claim identical(@history.records(), (old @history).records())
  claim @history.entries.size >= (old @history).entries.size

  // Whoever makes do was after Mrs. Bassi's pitch, and ends nearer to it than he was.
  claim every id in (old @history).entries.size..@history.entries.size {
    if @history.entries[id].event is :moved(move) and move.motive is :making_do {
      @street.holder(wanted) == :chestnuts
        and @street.holder(move.to) == move.vendor
        and move.from == (old @street).pitch(move.vendor)
        and if move.from is some(from) { (move.to - wanted).abs() < (from - wanted).abs() }
    }
  }

  to = @pitch_to_move_to(vendor, wanted) else return
  from = @street.pitch(vendor)
  turned_out = @street.give_pitch(vendor, to)

  move = Move { vendor, from, to, motive: if to == wanted { motive } else { :making_do } }
  id = @history.add(Entry { day, event: :moved(move), causes })
  if turned_out is some((holder, refuge)) {
    eviction = Move { vendor: holder, from: to, to: refuge, motive: :eviction }
    _ = @history.add(Entry { day, event: :moved(eviction), causes: [id] })
  }
}
