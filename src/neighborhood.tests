import ./fixtures { plumb }
import ./site

// A street in which the chestnut cart has a pitch, so that it doesn't roam into the way.
fn settled(seed: Int) -> Neighborhood {
  var here = Neighborhood.new(seed)
  here.street.place(:chestnuts, here.street.free_pitches()[0])
  here
}

fn Neighborhood.drop(edit self, drop: Drop) { @receive(drop, Ledger.new()) }

fn Neighborhood.east_of(self, vendor: Vendor) -> Int {
  street.center(@street.pitch(vendor) else panic("the vendor has a pitch"))
}

fn Neighborhood.last(self) -> Entry { @history.entries.last() else panic("something has happened") }

test "a wary vendor moves off, and a second fright is owed to the first as well" (seed: Int) {
  var here = settled(seed)
  first_pitch = here.east_of(:flowers)
  here.drop(plumb(first_pitch, :curb))
  expect here.east_of(:flowers) != first_pitch and here.last().causes == [0]

  here.drop(plumb(here.east_of(:flowers), :curb))
  expect here.last().causes == [2, 1] and here.history.source(3) == 2
}

test "a rivet in the road moves nobody" (seed: Int) {
  var here = settled(seed)
  here.drop(plumb(here.east_of(:flowers), :roadway))
  expect here.history.entries.size == 1
}

test "a hopeful vendor moves to a fall on the bare curb, but not twice in a week" {
  var here = settled(1)
  for lot in here.street.free_pitches() { here.drop(plumb(street.center(lot), :curb)) }
  moves =
    here.history.entries.filter_map(entry => if entry.event is :moved(move) { move } else { none })
  expect moves.size > 0
  for move in moves {
    expect move.vendor.temper is :hopeful and here.street.pitch(move.vendor) == move.to
    expect moves.count(other => other.vendor == move.vendor) == 1
  }
}

test "replaying the recorded moves gives the street as it was left" {
  seed = each(0..8)
  here = site.raise(site.Plan { seed, floors: 48 }).neighborhood
  var pitches = Map.of_pairs(Street.new(seed).pitches())
  for entry in here.history.entries {
    match entry.event {
      :landed(landing) => if landing.target is :vendor(vendor) and pitches.has(vendor) {
        expect pitches.get(vendor) == landing.lot
      }
      :turned(_) => {}
      :moved(move) => {
        expect pitches.get(move.vendor) == move.from and move.from != move.to
        pitches[move.vendor] = move.to
      }
    }
  }

  expect pitches == Map.of_pairs(here.street.pitches())
  expect pitches != Map.of_pairs(Street.new(seed).pitches())
}

test "a cold rivet lights no stove" {
  var here = Neighborhood.new(1)
  here.drop(plumb(50, :curb, heat: 600))
  expect here.history.landings()[0].target == :vendor(:chestnuts)
    and not here.history.has(:stove_lit)
}

test "the cart moves to the lucky spot, whoever had it, and the nephew catches the next" (
  seed: Int,
) {
  var here = Neighborhood.new(seed)
  holder = here.street.holder(9)
  here.drop(plumb(50, :curb))
  here.end_day(8, Ledger.new())
  expect here.street.pitch(:chestnuts) == 9
  if holder is some(vendor) { expect here.street.pitch(vendor) is some(lot) and lot != 9 }

  here.drop(plumb(0, :roadway, day: 9))
  expect here.last().event == :turned(:saucepan)
}
