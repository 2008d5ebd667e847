// Helpers that several modules' tests share.
import ./almanac
import ./gang { Drop, Lane }
import ./history { Entry, EntryId, Event, History }
import ./site { Plan }
import ./street { Street }
import ./tale { Turn }

// Five rivets fall, and nothing comes of any. Only about one seed in some hundred thousands does
// that.
pub const all_idle = Plan { seed: 377_437, floors: 10 }

// No rivet falls at all. Only about one seed in tens of millions does that.
pub const none_dropped = Plan { seed: 9_518_168, floors: 10 }

// The drops in ten floors of seed 308, which are so few that a test can pick among them. The true
// job has the first five. The last falls if a catch keeps Nico off the gang, so that it's thrown to
// Doyle.
const drops_of_308: [Int] = [4300, 5097, 5224, 5615, 7169, 11_458]

// That job, with all its drops caught but these.
pub fn job_308_dropping(numbers: [Int]) -> Plan {
  Plan { seed: 308, floors: 10, caught: Set.of(drops_of_308.filter(drop => not numbers.has(drop))) }
}

// A rivet that falls straight down, so many feet east of the tower's middle.
pub fn plumb(east: Int, lane: Lane, day: Size = 8, heat: Int = 1700) -> Drop {
  Drop {
    number: 300 * day + 1,
    day,
    minute: 600,
    floor: 12,
    catcher: :doyle,
    throw: 40,
    wind: 0,
    lodged: 0,
    start: F64(east),
    speed: 0.0,
    lane,
    heat,
  }
}

// A history with these causes for its entries, all on one day. An entry with none is a landing, and
// any other is this tale.
pub fn history_of(all_causes: [List<EntryId>], turn: Turn = :ducks) -> History {
  landing = Street.new(1).receive(plumb(0, :roadway))
  day = almanac.first_day(landing.drop.floor)
  var history = History.new()
  for causes in all_causes {
    event: Event = if causes.is_empty() { :landed(landing) } else { :turned(turn) }
    _ = history.add(Entry { day, event, causes })
  }

  history
}

// Where a rivet came down, in feet east and feet out from the house fronts.
pub fn mark(drop: Drop) -> (Int, Int) {
  (
    drop.east(),
    match drop.lane {
      :frontage => 0
      :curb => 12
      :roadway => 30
    },
  )
}

// What a tape would show, stretched from one point in the street to another.
pub fn taped(from: (Int, Int), to: (Int, Int)) -> F64 {
  F64((from.0 - to.0).pow(2) + (from.1 - to.1).pow(2)).sqrt()
}
