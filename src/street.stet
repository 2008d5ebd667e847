// Marl Street: a row of lots from the river to the railway, each with a house front and a pitch on
// the curb.
import ./cast { Premises, Target, Vendor }
import ./fall
import ./gang { Drop, Lane }
import ./luck
import ./safety { Clearance, Spot }

pub const lot_count = 15
pub const lot_width = 25  // feet
const middle_lot = 7      // The tower stands behind this lot and the two beside it.

const bounce = 20.0  // the feet that a rivet may skip along the pavement
const sprint = 24.0  // the nephew's speed, in feet per second

pub type Lot = Int where 0 <= it < lot_count

// In feet east of the tower's middle.
pub fn center(lot: Lot) -> Int { (lot - middle_lot) * lot_width }

pub fn lot_at(east: Int) -> Lot? {
  Lot.of((east + lot_width / 2).floor_div(lot_width) + middle_lot)
}

table across(lane: Lane) -> Int {
  :frontage => 0
  :curb     => 12
  :roadway  => 30
}

// Where a rivet first comes down.
pub fn impact_of(drop: Drop) -> Spot { Spot { east: drop.east(), across: across(drop.lane) } }

pub type Street {
  pub readonly fronts: List<Premises>,  // by lot
  tenants: Map<Vendor, Premises>,       // the vendors who have left the curb
  curb: List<Vendor?>,                  // by lot
}
  claim @fronts.size == lot_count and @curb.size == lot_count
  claim every premises: Premises { @fronts.has(premises) }

// Whether a vendor is somewhere in the street. Only the chestnut seller can do without a place.
pub spec fn Street.has(self, vendor: Vendor) -> Bool {
  vendor is :chestnuts or @tenants.has(vendor) or @curb.has(vendor)
}

pub spec fn Street.has_everybody(self) -> Bool {
  every vendor: Vendor { @has(vendor) }
}

pub fn Street.new(seed: Int) -> Street {
  claim result.has_everybody()

  var rng = luck.of(seed, :survey)
  var shops = Premises.all.filter(premises => not cast.site_frontage.has(premises))
  prove every premises: Premises { shops.has(premises) or cast.site_frontage.has(premises) }
  rng.shuffle(edit shops)
  prove every premises: Premises { shops.has(premises) or cast.site_frontage.has(premises) }
  west_of_site = shops.size / 2
  fronts = (copy shops[..west_of_site]) + cast.site_frontage + shops[west_of_site..]
  prove every premises: Premises { fronts.has(premises) }

  var curb = List<Vendor?>()
  for vendor in Vendor.all {
    if vendor is not :chestnuts { curb.push(vendor) }
  }

  curb.grow_to(lot_count, none)
  rng.shuffle(edit curb)

  Street { fronts, tenants: Map(), curb }
}

pub fn Street.pitch(self, vendor: Vendor) -> Lot? {
  lot = try @curb.find_where(holder => holder == vendor)
  lot
}

pub fn Street.pitches(self) -> List<(Vendor, Lot)> {
  Vendor.all.filter_map(vendor => (vendor, try @pitch(vendor)))
}

pub fn Street.free_pitches(self) -> List<Lot> {
  var free = List<Lot>()
  for lot, holder in @curb {
    if holder is none { free.push(lot) }
  }

  free
}

pub fn Street.nearest_free_pitch(self, to: Lot) -> Lot {
  @free_pitches().min_by(lot => (lot - to).abs()) else panic("there are more pitches than vendors")
}

pub fn Street.holder(self, lot: Lot) -> Vendor? { @curb[lot] }

pub fn Street.vacate(edit self, vendor: Vendor) {
  claim every other: Vendor { other == vendor or @has(other) == (old self).has(other) }

  if @pitch(vendor) is some(lot) { @curb[lot] = none }
}

pub fn Street.place(edit self, vendor: Vendor, lot: Lot) {
  require @holder(lot) is none and @pitch(vendor) is none
  claim every other: Vendor { @has(other) == (other == vendor or (old self).has(other)) }

  @curb[lot] = vendor
}

// Moves a vendor to another pitch. Whoever had it goes to the nearest that's then free, and is
// returned with that pitch.
pub fn Street.give_pitch(edit self, vendor: Vendor, lot: Lot) -> (Vendor, Lot)? {
  @vacate(vendor)
  evicted = @holder(lot)
  if evicted is some(holder) { @vacate(holder) }

  // allow(slow-guard): the curb has only fifteen pitches
  @place(vendor, lot)
  holder = try evicted
  refuge = @nearest_free_pitch(lot)

  // allow(slow-guard): the curb has only fifteen pitches
  @place(holder, refuge)
  (holder, refuge)
}

pub fn Street.lot_of(self, premises: Premises) -> Lot {
  @fronts.find(premises) else panic("the survey places all the premises")
}

pub fn Street.tenancy(self, vendor: Vendor) -> Premises? { @tenants.get(vendor) }

pub fn Street.is_let(self, premises: Premises) -> Bool {
  @tenants.any((_, taken) => taken == premises)
}

pub fn Street.let_to(edit self, vendor: Vendor, premises: Premises) {
  require @tenancy(vendor) is none and not @is_let(premises)
  claim every other: Vendor { @has(other) == (other == vendor or (old self).has(other)) }

  @vacate(vendor)
  @tenants[vendor] = premises
}

// Until she has a pitch, the chestnut seller wheels her cart to and fro in the lee of the tower.
fn Street.roaming_cart(self, minute: Size) -> Spot? {
  if @pitch(:chestnuts) is not none { return none }
  Spot { east: 4 * (minute % 50 - 25).abs() - 50, across: across(:curb) }
}

// Where a vendor is at this minute: indoors, at a pitch, or wheeling her cart.
//
// This and `doorstep` repeat the figures of `across` and `roaming_cart` on purpose. They're what
// the claims hold the code to, so if they called it, one slip would change both and still be
// proved.
pub spec fn Street.stand(self, vendor: Vendor, minute: Size) -> Spot? {
  if @tenancy(vendor) is some(premises) { return @doorstep(premises) }
  if @pitch(vendor) is some(lot) { return Spot { east: center(lot), across: 12 } }
  if vendor is :chestnuts {
    Spot { east: 4 * (minute % 50 - 25).abs() - 50, across: 12 }
  } else {
    none
  }
}

// The middle of a house front. Its bare figure is on purpose, as in `stand`.
spec fn Street.doorstep(self, premises: Premises) -> Spot? {
  Spot { east: center(try Lot.of(try @fronts.find(premises))), across: 0 }
}

// Whether every vendor and every keeper ended as far from a rivet as its record says.
pub spec fn Street.keeps_all_clear(self, landing: Landing) -> Bool {
  impact = Spot { east: landing.drop.east(), across: across(landing.drop.lane) }
  vendors_are_clear = every vendor: Vendor {
    @stand(vendor, landing.drop.minute) is some(stand) and landing.clearance.covers(stand, impact)
  }

  vendors_are_clear and every premises: Premises {
    if premises.keeper is not none {
      @doorstep(premises) is some(stand) and landing.clearance.covers(stand, impact)
    }
  }
}

// Whether this is the straight line from the middle of a house front to a rivet's mark, rounded
// down, or else four feet, if the line is shorter than that.
pub spec fn Street.is_miss_by(self, premises: Premises, drop: Drop, feet: Int) -> Bool {
  stand = @doorstep(premises) else return false
  squared = (stand.east - drop.east()).power(2) + across(drop.lane).power(2)
  if squared < 16 {
    feet == 4
  } else {
    feet > 0 and feet * feet <= squared < (feet + 1) * (feet + 1)
  }
}

// How near a rivet came to whoever keeps these premises. He stands at the middle of the house
// front, unless he has to step out from under it.
pub fn Street.feet_from_keeper(self, premises: Premises, drop: Drop) -> Int {
  claim @is_miss_by(premises, drop, result)
  claim result >= 4  // Nobody is ever under a rivet.

  stand = Spot { east: center(@lot_of(premises)), across: across(:frontage) }
  safety.clearance_of(stand, impact_of(drop)).feet
}

// A dropped rivet, and what it found at the bottom.
pub data Landing { drop: Drop, lot: Lot?, target: Target, clearance: Clearance }

pub fn Street.receive(self, drop: Drop, is_saucepan_out: Bool = false) -> Landing {
  proved require @has_everybody()
  claim identical(result.drop, drop)
  claim @keeps_all_clear(result)

  impact = impact_of(drop)
  is_caught = is_saucepan_out and @is_within_sprint(drop)
  var crowd = @crowd(drop.minute)
  if is_caught { crowd.push(impact) }  // The nephew runs right under it, and has to step clear too.

  Landing {
    drop,
    lot: lot_at(impact.east),
    target: if is_caught { :saucepan } else { @target(drop) },
    clearance: safety.scatter(crowd, impact),
  }
}

// The nephew sets off from his aunt's cart as soon as a bad throw leaves the tongs.
fn Street.is_within_sprint(self, drop: Drop) -> Bool {
  cart = Spot { east: center(@pitch(:chestnuts) else return false), across: across(:curb) }
  warning = gang.flight_seconds(drop.throw) + F64(drop.lodged) + fall.seconds(drop.floor)
  lot_at(drop.east()) is not none and cart.is_within(sprint * warning, impact_of(drop))
}

fn Street.target(self, drop: Drop) -> Target {
  lot = lot_at(drop.east()) else return if drop.east() < 0 { :river } else { :railway }
  if drop.lane is :frontage { return :premises(@fronts[lot]) }
  if @roaming_cart(drop.minute) is some(cart) and cart.is_within(bounce, impact_of(drop)) {
    return :vendor(:chestnuts)
  }

  if drop.lane is :roadway { return :roadway }
  if @curb[lot] is some(vendor) { :vendor(vendor) } else { :bare_curb }
}

// Where everybody is standing.
fn Street.crowd(self, minute: Size) -> List<Spot> {
  claim every vendor: Vendor {
    if @stand(vendor, minute) is some(stand) { result.has(stand) }
  }

  claim every premises: Premises {
    if premises.keeper is not none { @doorstep(premises) is some(stand) and result.has(stand) }
  }

  var crowd = List<Spot>()
  if @roaming_cart(minute) is some(cart) { crowd.push(cart) }
  for lot in 0..lot_count {
    invariant every done in 0..lot {
      if @fronts[done].keeper is not none or @is_let(@fronts[done]) {
        crowd.has(Spot { east: center(done), across: 0 })
      }
    }

    invariant every done in 0..lot {
      if @curb[done] is not none { crowd.has(Spot { east: center(done), across: 12 }) }
    }

    east = center(lot)
    if @fronts[lot].keeper is not none or @is_let(@fronts[lot]) {
      crowd.push(Spot { east, across: across(:frontage) })
    }

    if @curb[lot] is not none { crowd.push(Spot { east, across: across(:curb) }) }
  }

  crowd
}
