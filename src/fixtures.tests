// Helpers that several modules' tests share.
import ./gang { Drop, Lane }

// A rivet that falls straight down, so many feet east of the tower's middle.
pub fn plumb(east: Int, lane: Lane, day: Size = 8, heat: Int = 1700) -> Drop {
  Drop {
    number: 300 * day + 1,
    day,
    minute: 600,
    floor: 12,
    catcher: :doyle,
    throw: 40,
    wind: 0,
    lodged: 0,
    start: F64(east),
    speed: 0.0,
    lane,
    heat,
  }
}

// Where a rivet came down, in feet east and feet out from the house fronts.
pub fn mark(drop: Drop) -> (Int, Int) {
  (
    drop.east(),
    match drop.lane {
      :frontage => 0
      :curb => 12
      :roadway => 30
    },
  )
}

// What a tape would show, stretched from one point in the street to another.
pub fn taped(from: (Int, Int), to: (Int, Int)) -> F64 {
  F64((from.0 - to.0).pow(2) + (from.1 - to.1).pow(2)).sqrt()
}
