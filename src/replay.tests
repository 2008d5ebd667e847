// Replays a job's history on a plain model of the street, and asks of each entry whether the street
// as it then stood could have led to it. It repeats neighborhood.stet's rules on purpose, and
// mustn't call them, or one slip would change both.
import ./almanac
import ./cast { Premises, Target, Vendor }
import ./fall
import ./fixtures { mark, taped }
import ./gang { Drop }
import ./history { Entry, EntryId, Motive, Move }
import ./reading { each_plan }
import ./site { Plan, Site }
import ./street { Landing, Lot, Street }
import ./tale { Need, Tale, Turn }

// The street just before an entry.
data Scene {
  site: read Site,
  past: List<Entry> = [],
  pitches: Map<Vendor, Lot>,
  tenants: Map<Vendor, Premises> = Map(),
  last_moves: Map<Vendor, EntryId> = Map(),
  lettings: Map<Premises, EntryId> = Map(),
  tales: Map<Turn, EntryId> = Map(),
  // the moves that last brought a need's two together
  gatherings: Map<Need, List<EntryId>> = Map(),
}

const all_needs: List<Need> = tale.all.flat_map(candidate => candidate.needs)

fn Scene.new(site: Site) -> Scene {
  Scene { site, pitches: Map.of_pairs(Street.new(site.plan.seed).pitches()) }
}

fn Scene.play(edit self, entry: Entry) {
  id = @past.size
  match entry.event {
    :landed(_) => {}
    :moved(move) => {
      apart = all_needs.filter(need => @are_together(need) == false)
      @pitches[move.vendor] = move.to
      @last_moves[move.vendor] = id
      for need in apart {
        if @are_together(need) == true { @gatherings[need] = @last_moves_for(need) }
      }
    }
    :turned(turn) => {
      @tales[turn] = id
      for effect in tale.of(turn).effects {
        :takes(vendor, premises) = effect else continue
        _ = @pitches.swap_remove(vendor)
        @tenants[vendor] = premises
        @lettings[premises] = id
      }
    }
  }

  @past.push(entry)
}

fn Scene.lot_of(self, premises: Premises) -> Int {
  @site.neighborhood.street.fronts.find(premises) else panic("all the premises are in the street")
}

fn Scene.holder(self, lot: Int) -> Vendor? {
  Vendor.all.filter(vendor => @pitches.get(vendor) == lot).first()
}

fn east_of(lot: Int) -> Int { 25 * (lot - 7) }

// Mrs. Bassi goes from fifty feet east to fifty feet west and back, every fifty minutes.
fn cart_east(minute: Int) -> Int {
  if minute % 50 <= 25 { 50 - 4 * (minute % 50) } else { 4 * (minute % 50) - 150 }
}

fn Scene.target(self, drop: Drop) -> Target {
  east = drop.east()
  if east < -187 { return :river }
  if east > 187 { return :railway }
  if @tales.has(:lucky_spot) and not @tales.has(:saucepan) {
    seconds = F64(drop.throw) / 40.0 + F64(drop.lodged) + fall.seconds(drop.floor)
    if taped(mark(drop), (east_of(@pitches[:chestnuts]), 12)) <= 24.0 * seconds { return :saucepan }
  }

  lot = (east + 187) / 25
  if drop.lane is :frontage { return :premises(@site.neighborhood.street.fronts[lot]) }
  if not @pitches.has(:chestnuts) and taped(mark(drop), (cart_east(drop.minute), 12)) <= 20.0 {
    return :vendor(:chestnuts)
  }

  if drop.lane is :roadway { return :roadway }
  if @holder(lot) is some(vendor) { :vendor(vendor) } else { :bare_curb }
}

// Where each vendor and each keeper is, in feet east and feet out from the house fronts.
fn Scene.people(self, minute: Int) -> List<(Int, Int)> {
  vendors = Vendor.all.map(vendor => match (@tenants.get(vendor), @pitches.get(vendor)) {
    (some(premises), _) => (east_of(@lot_of(premises)), 0)
    (none, some(lot)) => (east_of(lot), 12)
    (none, none) => (cart_east(minute), 12)
  })

  kept = Premises.all.filter(premises => premises.keeper is not none)
  vendors + kept.map(premises => (east_of(@lot_of(premises)), 0))
}

fn Scene.clearance(self, landing: Landing) -> Int {
  if landing.target is :saucepan { return 4 }
  (_, out) = mark(landing.drop)
  distances = @people(landing.drop.minute).map(((east, across)) => {
    ((east - landing.drop.east()).pow(2) + (across - out).pow(2)).isqrt()
  })

  // Whoever is nearer than four feet steps back to that.
  max(4, distances.min() else panic("there are people in the street"))
}

// Whether the two that a need asks for are side by side, or none if it's another kind of need.
fn Scene.are_together(self, need: Need) -> Bool? {
  (here, there): (Int?, Int?) = match need {
    :beside(one, other) => (@pitches.get(one), @pitches.get(other))
    :at_door(vendor, premises) => (@pitches.get(vendor), @lot_of(premises))
    else => return none
  }

  here is some(a) and there is some(b) and (a - b).abs() <= 1
}

fn Scene.last_moves_for(self, need: Need) -> List<EntryId> {
  movers: List<Vendor> = match need {
    :beside(one, other) => [one, other]
    :at_door(vendor, _) => [vendor]
    else => []
  }

  movers.filter_map(vendor => @last_moves.get(vendor))
}

// The entries to thank for a need, or none if it isn't met.
fn Scene.thanks(self, need: Need, day: Size, heat: Int?) -> List<EntryId>? {
  weather = almanac.weather(@site.plan.seed, day)
  (is_met, causes): (Bool, List<EntryId>) = match need {
    :after(turn, days) => (day >= @past[try @tales.get(turn)].day + days, [@tales[turn]])
    :unless(turn) => (not @tales.has(turn), [])
    :let_to_another(premises) => (true, [try @lettings.get(premises)])
    :beside(_, _) | :at_door(_, _) => {
      moves = @gatherings.get(need) else []
      (@are_together(need) == true and moves.all(move => day >= @past[move].day + 3), moves)
    }
    :dry => (weather.sky is :clear | :overcast | :fog, [])
    :frost => (weather.air <= 32, [])
    :springtime => (almanac.date(day).month is 4 | 5, [])
    :hotter_than(least) => ((try heat) > least, [])
    :nephew_leads => (@site.ledger.is_best(:nico, day), [])
  }

  if is_met { causes } else { none }
}

fn Scene.can_carry_out(self, effect: tale.Effect) -> Bool {
  match effect {
    :moves(vendor, :next_to(other)) => not @tenants.has(vendor) and @pitches.has(other)
    :moves(vendor, _) => not @tenants.has(vendor)
    :takes(vendor, premises) => not @tenants.has(vendor) and not @lettings.has(premises)
    :becomes(_, _) => true
  }
}

// The entry for the first tale that's due on this cue, if any is.
fn Scene.due(self, cue: tale.Cue, day: Size, heat: Int?, struck_by: [EntryId]) -> Entry? {
  for candidate in tale.all {
    if candidate.cue != cue or @tales.has(candidate.turn) { continue }
    if not candidate.effects.all(effect => @can_carry_out(effect)) { continue }
    if not candidate.needs.all(need => @thanks(need, day, heat) is not none) { continue }
    var causes = copy struck_by
    for need in candidate.needs {
      for cause in @thanks(need, day, heat) else [] { causes.push_unique(cause) }
    }

    if not causes.is_empty() { return Entry { day, event: :turned(candidate.turn), causes } }
  }

  none
}

// A strike is owed to the rivet, and to the move that put the vendor under it.
fn Scene.strike_causes(self, landing: Landing) -> List<EntryId> {
  if landing.target is :vendor(vendor) and @last_moves.get(vendor) is some(move) {
    return [@past.size - 1, move]
  }

  [@past.size - 1]
}

fn check_landings(plan: Plan) {
  finished = site.raise(plan)
  var scene = Scene.new(finished)
  for entry in finished.neighborhood.history.entries {
    if entry.event is :landed(landing) {
      expect landing.target == scene.target(landing.drop)
      expect landing.clearance.feet == scene.clearance(landing)
    }

    scene.play(entry)
  }
}

test "each rivet finds what was under it, and is measured to the nearest of all the people" {
  check_landings(each_plan())
}

test "in any street, a rivet only strikes what it can reach" (seed: Int) {
  check_landings(Plan { seed, floors: 12 })
}

fn check_tales(plan: Plan) {
  finished = site.raise(plan)
  var scene = Scene.new(finished), expected = List<Entry>()
  entries = finished.neighborhood.history.entries
  for day in 0..finished.plan.days() {
    var is_evening = false
    for entry in entries.filter(entry => entry.day == day) {
      if entry.event is :turned(turn) and tale.of(turn).cue is :evening {
        expect not is_evening and entry == scene.due(:evening, day, none, [])
        is_evening = true
        expected.push(entry)
      }

      scene.play(entry)
      :landed(landing) = entry.event else continue
      expect not is_evening
      causes = scene.strike_causes(landing)
      if scene.due(:strike(landing.target), day, landing.drop.heat, causes) is some(due) {
        expect entries.get(scene.past.size) == due
        expected.push(due)
      }
    }

    if not is_evening { expect scene.due(:evening, day, none, []) is none }
  }

  expect scene.past == entries
  expect entries.filter(entry => entry.event is :turned(_)) == expected
}

test "a tale happens just when the street is ready for it, and is owed to what made it ready" {
  check_tales(each_plan())
}

test "in any street, each tale has the causes that the model gives it" (seed: Int) {
  check_tales(Plan { seed, floors: 24 })
}

test "moves are only thanked for a meeting if one of them found the two apart" (seed: Int) {
  finished = site.raise(Plan { seed, floors: 24 })
  entries = finished.neighborhood.history.entries
  for entry in entries {
    :turned(turn) = entry.event else continue
    moves = entry.causes.filter(cause => entries[cause].event is :moved(_))
    for need in tale.of(turn).needs {
      if moves.is_empty() or Scene.new(finished).are_together(need) is none { continue }
      expect moves.any(move => {
        var scene = Scene.new(finished)
        for earlier in entries[..move] { scene.play(earlier) }
        scene.are_together(need) == false
      })
    }
  }
}

// The free pitch with the lowest score, and the westernmost of those.
fn Scene.best_free_pitch(self, score: fn(Lot) -> Int) -> Lot {
  List.filled_by(15, lot => Lot(lot)).filter(lot => @holder(lot) is none).min_by(lot => score(lot))
    else panic("there are more pitches than vendors")
}

// The entries for a vendor's going after a pitch, and for anyone whom that turns out.
fn Scene.removal(
  self,
  vendor: Vendor,
  wanted: Lot,
  motive: Motive,
  causes: [EntryId],
) -> List<Entry> {
  day = @past[@past.size - 1].day
  var scene = copy self
  from = scene.pitches.swap_remove(vendor)
  is_hers = scene.holder(wanted) == :chestnuts
  if from == wanted { return [] }
  if is_hers and from is some(own) {
    nearer =
      List.filled_by(15, lot => lot).filter(lot => (lot - wanted).abs() < (own - wanted).abs())
    if nearer.all(lot => @holder(lot) is not none) { return [] }
  }

  to = if is_hers { scene.best_free_pitch(lot => (lot - wanted).abs()) } else { wanted }
  move = Move { vendor, from, to, motive: if is_hers { :making_do } else { motive } }
  arrival = Entry { day, event: :moved(move), causes }
  evicted = scene.holder(to) else return [arrival]
  refuge = scene.best_free_pitch(lot => (lot - to).abs())
  eviction = Move { vendor: evicted, from: to, to: refuge, motive: :eviction }
  [arrival, Entry { day, event: :moved(eviction), causes: [@past.size] }]
}

fn Scene.moves_for_tale(self, turn: Turn) -> List<Entry> {
  tale.of(turn).effects.flat_map(effect => {
    :moves(vendor, destination) = effect else return []
    wanted: Lot = match destination {
      :outside(premises) => @lot_of(premises)
      :next_to(neighbor) => (@pitches[neighbor] - 1).abs()
      :where_it_fell(strike) => {
        :landed(landing) = @past[@tales[strike] - 1].event else panic("a strike follows its rivet")
        (landing.drop.east() + 187) / 25
      }
    }

    @removal(vendor, wanted, :design, [@past.size - 1])
  })
}

fn Scene.moves_for_near_miss(self, landing: Landing) -> List<Entry> {
  here = landing.lot else return []
  if landing.target is :vendor(vendor) and vendor.temper is :wary {
    // One fall more outweighs any distance.
    quietest = @best_free_pitch(lot => {
      falls = @past.count(entry => entry.event is :landed(other) and other.lot == lot)
      100 * falls - (lot - here).abs()
    })

    return @removal(vendor, quietest, :fright, @strike_causes(landing))
  }

  if landing.target is not :bare_curb { return [] }
  tempted = Vendor.all
      .filter(vendor => vendor.temper is :hopeful and @pitches.has(vendor))
      .filter(vendor => (@pitches[vendor] - here).abs() <= 4)
      .filter(vendor => {
        move = @last_moves.get(vendor) else return true
        landing.drop.day >= @past[move].day + 24
      })
      .min_by(vendor => (@pitches[vendor] - here).abs())
    else return []
  var causes: List<EntryId> = [@past.size - 1]
  if @last_moves.get(tempted) is some(id) and @past[id].event is :moved(move) {
    if move.from is some(from) and (from - here).abs() > 4 { causes.push(id) }
  }

  @removal(tempted, here, :hope, causes)
}

fn check_moves(plan: Plan) {
  finished = site.raise(plan)
  var scene = Scene.new(finished)
  entries = finished.neighborhood.history.entries
  expect entries[0].event is :landed(_)
  for id, entry in entries {
    scene.play(entry)
    due = match entry.event {
      :moved(_) => continue
      :turned(turn) => scene.moves_for_tale(turn)
      :landed(landing) => {
        starts_tale =
          entries.get(id + 1) is some(next) and next.event is :turned(_) and next.causes[0] == id
        if starts_tale { [] } else { scene.moves_for_near_miss(landing) }
      }
    }

    rest = entries[id + 1..]
    expect rest[..rest.find_where(later => later.event is not :moved(_)) else rest.size] == due
  }
}

test "vendors move just as the tales and their tempers say, and for no other reason" {
  check_moves(each_plan())
}

test "in any street, vendors move just as the model says" (seed: Int) {
  check_moves(Plan { seed, floors: 24 })
}
