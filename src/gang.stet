// The riveting gang, which heats, tosses, catches and drives one rivet at a time.
import random
import ./almanac { Weather }
import ./fall { Floor }
import ./ledger { Catcher, Rivet }
import ./luck

const floors_between_hoists = 6
const safe_throw = 38   // Nobody misses a throw of this many feet or fewer.
const widest_span = 35  // the most feet across the floor from the forge to a hole
const coolest_to_drive = 1500

// The derrick can seldom be spared, so the steel climbs away from the forge.
pub fn forge_floor(floor: Floor) -> Floor {
  claim floor - floors_between_hoists < result <= floor

  floor - (floor - 1) % floors_between_hoists
}

fn throw_feet(floor: Floor, span: Int) -> Int {
  rise = fall.height(floor) - fall.height(forge_floor(floor))
  (rise * rise + span * span).isqrt()
}

pub fn longest_throw(floor: Floor) -> Int { throw_feet(floor, widest_span) }

// One of the catchers, and how often he misses beside an ordinary good one.
pub data Hand { catcher: Catcher, clumsiness: F64 }

pub fn old_hands() -> List<Hand> {
  [Hand { catcher: :doyle, clumsiness: 1.15 }, Hand { catcher: :lahache, clumsiness: 0.85 }]
}

pub fn nephew(days_of_practice: Int) -> Hand {
  Hand { catcher: :nico, clumsiness: 0.05 + 0.7 * (F64(-days_of_practice) / 16.0).exp() }
}

fn chance_of_miss(throw: Int, wind: Int, hand: Hand) -> F64 {
  if throw <= safe_throw { return 0.0 }
  0.0009 * F64(throw - safe_throw).sqrt() * (1.0 + F64(wind.abs()) / 30.0) * hand.clumsiness
}

// How far across the street a rivet comes down.
pub type Lane = frontage | curb | roadway

// What's known of a rivet as it goes over the side.
pub data Drop {
  number: Int,
  day: Size,
  minute: Size,
  floor: Floor,
  catcher: Catcher,
  throw: Int,   // feet
  wind: Int,    // miles an hour aloft, and negative if it blows from the east
  lodged: Int,  // the seconds that it lay on a beam before it rolled off
  start: F64,   // feet east of the tower's middle
  speed: F64,   // feet per second, eastward
  lane: Lane,
  heat: Int,  // on arrival, in degrees Fahrenheit
}

// Where it is after this many seconds of its fall, in feet east of the tower's middle.
pub fn Drop.east_after(self, elapsed: F64) -> F64 { @start + fall.drift(elapsed, @speed, @wind) }

// Where it lands.
pub fn Drop.east(self) -> Int {
  @east_after(fall.seconds(@floor)).round().to_int() else panic("a fall is finite")
}

pub data Shift { day: Size, weather: Weather, hands: List<Hand> }

// The minutes at which the day's rivets leave the forge: from eight to five, but not at lunch.
pub fn Shift.heats(self) -> List<Size> {
  count = (if @weather.is_wet() { 230 } else { 340 }) - 2 * @weather.wind.abs()
  List.filled_by(count, at => {
    worked = at * 480 / count
    8 * 60 + worked + (if worked >= 240 { 60 } else { 0 })
  })
}

// Whether these are the particulars of the rivet that has this line in the ledger.
pub spec fn Drop.agrees_with(self, rivet: Rivet) -> Bool {
  rivet.fate is :dropped
    and rivet.day == @day
    and rivet.minute == @minute
    and rivet.floor == @floor
    and rivet.catcher == @catcher
}

// The ledger's line for a rivet, and the particulars of its fall if it had one.
pub data Outcome {
  rivet: Rivet,
  drop: Drop?,
  is_saved: Bool = false,  // It would have fallen, but for being a sure catch.
}

pub fn Shift.work(
  self,
  seed: Int,
  number: Int,
  minute: Size,
  is_sure_catch: Bool = false,
) -> Outcome {
  claim (result.drop is not none) == (result.rivet.fate is :dropped)
  claim if result.drop is some(drop) { drop.number == number and drop.agrees_with(result.rivet) }
  claim if is_sure_catch { result.drop is none }
  claim if result.is_saved { is_sure_catch and result.rivet.catcher is not none }

  var rng = luck.of(seed, :rivet(number))
  floor = almanac.floor_on(@day)
  var rivet = Rivet { day: @day, minute, floor, catcher: none, fate: :rejected(:burnt) }
  if rng.chance(0.008) { return Outcome { rivet, drop: none } }

  forge_heat = rng.between(1800, 2000)
  hand = @hands[number % @hands.size]
  throw = throw_feet(floor, rng.between(10, widest_span))
  wind = @weather.wind * (60 + floor) / 60 + rng.between(-3, 3)
  rivet.catcher = hand.catcher

  // This is drawn even for a sure catch, so that a rivet that wouldn't have fallen keeps its fate.
  is_missed = rng.chance(chance_of_miss(throw, wind, hand))
  if is_sure_catch or not is_missed {
    rivet.fate = drive(edit rng, forge_heat, throw, @weather)
    return Outcome { rivet, drop: none, is_saved: is_missed }
  }

  rivet.fate = :dropped
  lodged = if rng.chance(0.25) { rng.between(10, 50) } else { 0 }
  in_the_open = flight_seconds(throw) + F64(lodged) + fall.seconds(floor)
  drop = Drop {
    number,
    day: @day,
    minute,
    floor,
    catcher: hand.catcher,
    throw,
    wind,
    lodged,
    start: F64(rng.between(-widest_span, widest_span)),
    speed: (2.0 * rng.float() - 1.0) * (if lodged > 0 { 14.0 } else { 36.0 }),
    lane: match rng.below(20) {
      0..=7 => :frontage
      8..=17 => :curb
      else => :roadway
    },
    heat: fall.cooled(forge_heat, @weather.air, in_the_open, @weather.is_wet()),
  }

  Outcome { rivet, drop }
}

// Supposing a rivet caught saves it just if it would have fallen. Then it's the same throw to the
// same catcher, and otherwise it keeps its fate.
// Nothing calls this. It's here for its claim.
pub fn only_a_miss_is_saved(shift: Shift, seed: Int, number: Int, minute: Size) -> Bool {
  claim result

  real = shift.work(seed, number, minute)
  supposed = shift.work(seed, number, minute, is_sure_catch: true)
  would_fall = real.rivet.fate is :dropped
  fate = if would_fall { supposed.rivet.fate } else { real.rivet.fate }
  not real.is_saved
    and supposed.is_saved == would_fall
    and supposed.rivet == Rivet { ..real.rivet, fate }
}

pub fn flight_seconds(throw: Int) -> F64 { F64(throw) / 40.0 }

// A rivet that's been caught still has to be put in its hole while it's hot, and pass inspection.
fn drive(edit rng: random.Rng, forge_heat: Int, throw: Int, weather: Weather) -> ledger.Fate {
  in_the_open = flight_seconds(throw) + 2.0 + 3.5 * rng.float()
  if fall.cooled(forge_heat, weather.air, in_the_open, weather.is_wet()) < coolest_to_drive {
    return :rejected(:cold)
  }

  if rng.chance(0.012) { :rejected(:loose) } else { :driven }
}
