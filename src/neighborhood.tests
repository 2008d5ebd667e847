import ./fixtures { plumb }
import ./site

// A street in which the chestnut cart has a pitch, so that it doesn't roam into the way.
fn settled(seed: Int) -> Neighborhood {
  var here = Neighborhood.new(seed)
  here.street.place(:chestnuts, here.street.free_pitches()[0])
  here
}

const mild = Weather { air: 50, wind: 0, sky: :clear }

fn Neighborhood.drop(edit self, drop: Drop) { @receive(drop, mild, Ledger.new()) }

fn Neighborhood.drop_on(edit self, premises: cast.Premises, day: Size, heat: Int = 1700) {
  @drop(plumb(street.center(@street.lot_of(premises)), :frontage, day, heat))
}

fn Neighborhood.pass_days(edit self, first: Size, last: Size, weather: Weather = mild) {
  for day in first..=last { @end_day(day, weather, Ledger.new()) }
}

fn Neighborhood.east_of(self, vendor: Vendor) -> Int {
  street.center(@street.pitch(vendor) else panic("the vendor has a pitch"))
}

fn Neighborhood.last(self) -> Entry { @history.entries.last() else panic("something has happened") }

test "a wary vendor moves off, and a second fright is owed to the first as well" (seed: Int) {
  var here = settled(seed)
  first_pitch = here.east_of(:flowers)
  here.drop(plumb(first_pitch, :curb))
  expect here.east_of(:flowers) != first_pitch and here.last().causes == [0]

  here.drop(plumb(here.east_of(:flowers), :curb))
  expect here.last().causes == [2, 1] and here.history.source(3) == 2
}

test "a rivet in the road moves nobody" (seed: Int) {
  var here = settled(seed)
  here.drop(plumb(here.east_of(:flowers), :roadway))
  expect here.history.entries.size == 1
}

test "a hopeful vendor moves to a fall on the bare curb, but not twice in a week" {
  var here = settled(1)
  for lot in here.street.free_pitches() { here.drop(plumb(street.center(lot), :curb)) }
  moves =
    here.history.entries.filter_map(entry => if entry.event is :moved(move) { move } else { none })
  expect moves.size > 0
  for move in moves {
    expect move.vendor.temper is :hopeful and here.street.pitch(move.vendor) == move.to
    expect moves.count(other => other.vendor == move.vendor) == 1
  }
}

test "replaying the recorded moves gives the street as it was left" {
  seed = each(0..8)
  here = site.raise(site.Plan { seed, floors: 48 }).neighborhood
  var pitches = Map.of_pairs(Street.new(seed).pitches())
  for entry in here.history.entries {
    match entry.event {
      :landed(landing) => if landing.target is :vendor(vendor) and pitches.has(vendor) {
        expect pitches.get(vendor) == landing.lot
      }
      :turned(turn) => for effect in tale.of(turn).effects {
        if effect is :takes(vendor, _) { _ = pitches.swap_remove(vendor) }
      }
      :moved(move) => {
        expect pitches.get(move.vendor) == move.from and move.from != move.to
        pitches[move.vendor] = move.to
      }
    }
  }

  expect pitches == Map.of_pairs(here.street.pitches())
  expect pitches != Map.of_pairs(Street.new(seed).pitches())
}

test "a cold rivet lights no stove" {
  var here = Neighborhood.new(1)
  here.drop(plumb(50, :curb, heat: 600))
  expect here.history.landings()[0].target == :vendor(:chestnuts)
    and not here.history.has(:stove_lit)
}

test "the cart moves to the lucky spot, whoever had it, and the nephew catches the next" (
  seed: Int,
) {
  var here = Neighborhood.new(seed)
  holder = here.street.holder(9)
  here.drop(plumb(50, :curb))
  here.pass_days(8, 8)
  expect here.street.pitch(:chestnuts) == 9
  if holder is some(vendor) { expect here.street.pitch(vendor) is some(lot) and lot != 9 }

  here.drop(plumb(0, :roadway, day: 9))
  expect here.last().event == :turned(:saucepan)
}

test "with no rivets, nothing happens" (seed: Int) {
  var here = Neighborhood.new(seed)
  here.pass_days(0, 200)
  expect here.history.entries.is_empty()
}

test "a hot rivet burns the weeds, but a cool one makes a pond, which needs a frost to freeze" {
  var burnt = settled(1), flooded = settled(1)
  burnt.drop_on(:hobbs_lot, 8)
  expect burnt.last().event == :turned(:weeds_burnt)

  flooded.drop_on(:hobbs_lot, 8, heat: 700)
  flooded.pass_days(8, 30)
  expect flooded.last().event == :turned(:main_cracked)
  flooded.pass_days(31, 31, Weather { ..mild, air: 20 })
  expect flooded.history.has(:rink_opened)
}

test "the saddlery goes to whoever is ready first, and the loser has that to thank" {
  var here = settled(1)
  here.drop_on(:saddlery, 8)
  here.drop(plumb(here.east_of(:papers), :curb, day: 8))
  here.pass_days(8, 20)
  here.drop(plumb(here.east_of(:umbrellas), :curb, day: 21))
  here.pass_days(21, 80)
  expect here.street.tenancy(:papers) == :saddlery and not here.history.has(:tin_works)

  arcade = here.history.find(:tin_arcade) else panic("Mr. Zeller was too late")
  expect here.history.entries[arcade].causes.last() == here.history.find(:printing_office)
}

test "a tale that needs two rivets waits for both, and is owed to both" {
  var here = settled(1)
  here.drop_on(:clockmaker, 8)
  here.pass_days(8, 60)
  expect here.history.has(:true_time) and not here.history.has(:hours_rung)

  here.drop_on(:chapel, 61)
  here.pass_days(61, 90)
  hours = here.history.find(:hours_rung) else panic("there's a clock and a bell")
  expect here.history.entries[hours].causes.map(cause => here.history.rivet_behind(cause).drop.day)
    == [8, 61]
}

test "there's no washing out to bring down in the rain" {
  var here = settled(1)
  drop = plumb(street.center(here.street.lot_of(:laundry)), :frontage)
  here.receive(drop, Weather { ..mild, sky: :rain }, Ledger.new())
  expect not here.history.has(:washing_down)
  here.drop(drop)
  expect here.history.has(:washing_down)
}

test "neighbors meet because of the move that brought them together" (seed: Int) {
  var here = settled(seed)
  here.drop(plumb(0, :roadway))
  here.move(8, :cornet, 0, :design, [0])  // They may have started side by side.
  here.move(8, :knives, 12, :design, [0])
  here.move(8, :cornet, 13, :design, [0])
  here.pass_days(8, 10)
  expect not here.history.has(:musical_saw)
  here.pass_days(11, 40)
  moves = [Vendor.cornet, Vendor.knives].filter_map(vendor => here.history.last_move(vendor))
  expect (here.history.find(:musical_saw).map(id => here.history.entries[id].causes) else [])
    == moves
}

test "a move from one side of a door to the other doesn't bring a vendor to it" {
  var here = settled(23)
  door = here.street.lot_of(:bird_shop)
  expect here.street.pitch(:cornet) == door
  here.drop(plumb(0, :roadway))
  here.move(8, :cornet, door - 1, :design, [0])
  here.pass_days(8, 40)
  expect not here.history.has(:canaries)
}

test "neighbors who change places haven't just met" {
  var here = settled(9)
  his = here.street.pitch(:knives) else panic("he has a pitch")
  expect (here.east_of(:umbrellas) - here.east_of(:knives)).abs() == 25
  here.drop(plumb(0, :roadway))
  here.move(8, :umbrellas, his, :design, [0])
  expect (here.east_of(:umbrellas) - here.east_of(:knives)).abs() == 25
  here.pass_days(8, 40)
  expect not here.history.has(:sword_sticks)
}

test "a hopeful move is owed to the last one too, if that brought the spot in sight" {
  var here = settled(1)
  here.drop(plumb(0, :roadway))
  here.move(8, :ice, 14, :design, [0])
  here.move(8, :ice, 2, :design, [0])
  expect here.street.pitch(:ice) == 2
  expect here.brought_in_sight(:ice, 5).first() == here.history.last_move(:ice)
  expect here.brought_in_sight(:ice, 10) == []
}

test "Mrs. Bassi can't be turned out, so a rival makes do with the nearest free pitch" {
  var here = settled(1)
  hers = here.street.pitch(:chestnuts) else panic("she's settled")
  here.drop(plumb(0, :roadway))
  here.move(8, :ice, 14, :design, [0])
  here.move(8, :ice, hers, :design, [0])
  expect here.street.pitch(:chestnuts) == hers
  expect here.last().event is :moved(move) and move.vendor == :ice and move.motive == :making_do
}

test "a rival for Mrs. Bassi's pitch ends nearer to her if he can, and otherwise stays put" (
  seed: Int,
  hers: Lot,
) {
  var before = Neighborhood.new(seed)
  before.drop(plumb(0, :roadway))
  before.move(8, :chestnuts, hers, :design, [0])
  for (rival, his) in before.street.pitches() {
    if rival is :chestnuts { continue }
    var after = copy before
    after.move(8, rival, hers, :design, [0])
    gap = (his - hers).abs()
    if before.street.free_pitches().any(lot => (lot - hers).abs() < gap) {
      expect after.street.pitch(rival) is some(lot) and (lot - hers).abs() < gap
    } else {
      expect after.street.pitches() == before.street.pitches()
      expect after.history.entries == before.history.entries
    }
  }
}

test "the nephew isn't named best catcher until the ledger bears it out" {
  var here = Neighborhood.new(1)
  here.drop(plumb(50, :curb))
  here.pass_days(8, 8)
  here.drop(plumb(0, :roadway, day: 9))
  here.pass_days(9, 120)
  expect here.history.has(:nico_given_can) and not here.history.has(:best_catcher)

  var book = Ledger.new()
  for catcher in ledger.Catcher.all {
    fate: ledger.Fate = if catcher is :nico { :driven } else { :dropped }
    book.enter(ledger.Rivet { day: 121, minute: 480, floor: 31, catcher, fate })
  }

  here.end_day(121, mild, book)
  expect here.last().event == :turned(:best_catcher)
}
