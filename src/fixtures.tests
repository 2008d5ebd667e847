// Helpers that several modules' tests share.
import ./gang { Drop, Lane }

// A rivet that falls straight down, so many feet east of the tower's middle.
pub fn plumb(east: Int, lane: Lane, day: Size = 8, heat: Int = 1700) -> Drop {
  Drop {
    number: 300 * day + 1,
    day,
    minute: 600,
    floor: 12,
    catcher: :doyle,
    throw: 40,
    wind: 0,
    lodged: 0,
    start: F64(east),
    speed: 0.0,
    lane,
    heat,
  }
}
