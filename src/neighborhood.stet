// How the street answers the rivets. No dice are thrown here: what happens depends only on where a
// rivet lands, who is there, and what has happened before.
import ./cast { Vendor }
import ./gang { Drop }
import ./history { Entry, EntryId, History, Motive, Move }
import ./street { Landing, Lot, Street }

const days_to_settle = 24  // Hope alone won't shift a vendor who has moved more lately than this.
const lots_in_sight = 4

pub type Neighborhood { pub readonly street: Street, pub readonly history: History }

pub fn Neighborhood.new(seed: Int) -> Neighborhood {
  Neighborhood { street: Street.new(seed), history: History.new() }
}

pub fn Neighborhood.receive(edit self, drop: Drop) {
  landing = @street.receive(drop)
  id = @history.add(Entry { day: drop.day, event: :landed(landing), causes: [] })
  @follow_tempers(landing, @causes_of_strike(id, landing))
}

// A vendor who was only in the way because of an earlier move owes the strike to that move too.
fn Neighborhood.causes_of_strike(self, id: EntryId, landing: Landing) -> List<EntryId> {
  if landing.target is :vendor(vendor) and @history.last_move(vendor) is some(move) {
    return [id, move]
  }

  [id]
}

fn Neighborhood.follow_tempers(edit self, landing: Landing, causes: [EntryId]) {
  day = landing.drop.day
  lot = landing.lot else return
  if landing.target is :vendor(vendor) and vendor.temper is :wary {
    @move(day, vendor, @quietest_pitch(lot), :fright, causes)
  } else if landing.target is :bare_curb and @most_tempted(lot, day) is some(vendor) {
    @move(day, vendor, lot, :hope, causes)
  }
}

// The free pitch where the fewest rivets have fallen, and of those the farthest from this one.
fn Neighborhood.quietest_pitch(self, from: Lot) -> Lot {
  landings = @history.landings()
  @street.free_pitches()
      .min_by(lot => (landings.count(landing => landing.lot == lot), -(lot - from).abs()))
    else panic("there are more pitches than vendors")
}

// The nearest hopeful vendor who can see this pitch, and is ready to move again.
fn Neighborhood.most_tempted(self, lot: Lot, day: Size) -> Vendor? {
  nearest = try @street.pitches()
    .filter(((vendor, pitch)) => {
      vendor.temper is :hopeful
        and (pitch - lot).abs() <= lots_in_sight
        and @is_restless(vendor, day)
    })
    .min_by(((_, pitch)) => (pitch - lot).abs())
  nearest.0
}

fn Neighborhood.is_restless(self, vendor: Vendor, day: Size) -> Bool {
  move = @history.last_move(vendor) else return true
  day - @history.entries[move].day >= days_to_settle
}

fn Neighborhood.move(
  edit self,
  day: Size,
  vendor: Vendor,
  to: Lot,
  motive: Motive,
  causes: [EntryId],
) {
  from = @street.pitch(vendor) else panic("only a vendor with a pitch is moved")
  @street.swap_pitches(from, to)
  _ = @history.add(Entry { day, event: :moved(Move { vendor, from, to, motive }), causes })
}
