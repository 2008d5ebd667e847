// How a rivet falls: how long it takes, how far it drifts and how much it cools.

pub const tallest = 102
pub const feet_per_floor = 12

pub type Floor = Int where 1 <= it <= tallest

const gravity = 32.174        // feet per second per second
const terminal_speed = 200.0  // feet per second, for a tumbling rivet of three quarters of a pound
const feet_per_second_per_mph = 22.0 / 15.0

pub fn height(floor: Floor) -> Int {
  claim result == 12 * floor

  floor * feet_per_floor
}

// The time from this floor to the street, in hundredths of a second, as the clerk's watch shows it.
pub fn hundredths(floor: Floor) -> Int {
  // Air slows a rivet, but by less than a fifth. In a vacuum, 16.087 t² would equal the height.
  claim 16_087 * (result + 1) * (result + 1) > height(floor) * 10_000_000
  claim 16_087 * result * result < height(floor) * 14_400_000

  // The square of the exact time, as a series in the height: the vacuum's term and two for drag.
  // It's in whole numbers so that the claims can be proved of the very figure that's printed.
  feet = height(floor)
  (feet * 62_162 / 100 + feet * feet / 6 + feet * feet * feet / 60_000).isqrt()
}

pub proof fn higher_takes_longer(lower: Floor, higher: Floor) {
  require lower < higher
  claim hundredths(lower) < hundredths(higher)
}

pub fn seconds(floor: Floor) -> F64 { F64(hundredths(floor)) / 100.0 }

// The feet that a rivet has fallen after this many seconds.
pub fn depth(elapsed: F64) -> F64 {
  terminal_speed * terminal_speed / gravity * (gravity * elapsed / terminal_speed).cosh().ln()
}

// The feet that a rivet has gone east after this many seconds. It sets off eastward at `speed` feet
// per second, and drag brings it gradually to the speed of the wind.
pub fn drift(elapsed: F64, speed: F64, wind_mph: Int) -> F64 {
  wind = F64(wind_mph) * feet_per_second_per_mph
  coasting = terminal_speed / gravity * (gravity * elapsed / terminal_speed).sinh().atan()
  wind * elapsed + (speed - wind) * coasting
}

// A rivet's heat in degrees Fahrenheit, after this many seconds in the open.
pub fn cooled(heat: Int, air: Int, elapsed: F64, is_wet: Bool) -> Int {
  rate = if is_wet { 0.035 } else { 0.022 }
  above_air = F64(heat - air) * (-rate * elapsed).exp()
  air + (above_air.round().to_int() else panic("cooling only shrinks the difference"))
}

// How steel looks at a heat, by the smith's chart.
pub table glow(heat: Int) -> Str {
  ..=899      => "black"
  900..=1199  => "dull red"
  1200..=1499 => "cherry"
  1500..=1699 => "bright red"
  else        => "orange"
}
