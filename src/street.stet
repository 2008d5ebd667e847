// Marl Street: a row of lots from the river to the railway, each with a house front and a pitch on
// the curb.
import ./cast { Premises, Target, Vendor }
import ./gang { Drop, Lane }
import ./luck
import ./safety { Clearance, Spot }

pub const lot_count = 15
pub const lot_width = 25  // feet
const middle_lot = 7      // The tower stands behind this lot and the two beside it.

pub type Lot = Int where 0 <= it < lot_count

// In feet east of the tower's middle.
pub fn center(lot: Lot) -> Int { (lot - middle_lot) * lot_width }

pub fn lot_at(east: Int) -> Lot? {
  Lot.of((east + lot_width / 2).floor_div(lot_width) + middle_lot)
}

table across(lane: Lane) -> Int {
  :frontage => 0
  :curb     => 12
  :roadway  => 30
}

pub type Street {
  pub readonly fronts: List<Premises>,  // by lot
  curb: List<Vendor?>,                  // by lot
}

pub fn Street.new(seed: Int) -> Street {
  var rng = luck.of(seed, :survey)
  var shops = Premises.all.filter(premises => not cast.site_frontage.has(premises))
  rng.shuffle(edit shops)
  west_of_site = shops.size / 2
  fronts = (copy shops[..west_of_site]) + cast.site_frontage + shops[west_of_site..]

  var curb = List<Vendor?>()
  for vendor in Vendor.all { curb.push(vendor) }
  curb.grow_to(lot_count, none)
  rng.shuffle(edit curb)

  Street { fronts, curb }
}

pub fn Street.pitch(self, vendor: Vendor) -> Lot? {
  lot = try @curb.find_where(holder => holder == vendor)
  lot
}

pub fn Street.pitches(self) -> List<(Vendor, Lot)> {
  Vendor.all.filter_map(vendor => (vendor, try @pitch(vendor)))
}

pub fn Street.free_pitches(self) -> List<Lot> {
  var free = List<Lot>()
  for lot, holder in @curb {
    if holder is none { free.push(lot) }
  }

  free
}

pub fn Street.swap_pitches(edit self, a: Lot, b: Lot) { @curb.swap(a, b) }

// A dropped rivet, and what it found at the bottom.
pub data Landing { drop: Drop, lot: Lot?, target: Target, clearance: Clearance }

pub fn Street.receive(self, drop: Drop) -> Landing {
  impact = Spot { east: drop.east(), across: across(drop.lane) }
  Landing {
    drop,
    lot: lot_at(impact.east),
    target: @target(drop),
    clearance: safety.scatter(@crowd(), impact),
  }
}

fn Street.target(self, drop: Drop) -> Target {
  lot = lot_at(drop.east()) else return if drop.east() < 0 { :river } else { :railway }
  match drop.lane {
    :frontage => :premises(@fronts[lot])
    :curb => if @curb[lot] is some(vendor) { :vendor(vendor) } else { :bare_curb }
    :roadway => :roadway
  }
}

// Where everybody is standing.
fn Street.crowd(self) -> List<Spot> {
  var crowd = List<Spot>()
  for lot in 0..lot_count {
    east = center(lot)
    if @fronts[lot].keeper is not none { crowd.push(Spot { east, across: across(:frontage) }) }
    if @curb[lot] is not none { crowd.push(Spot { east, across: across(:curb) }) }
  }

  crowd
}
