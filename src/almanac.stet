// The calendar and the weather. A day is a count of working days, from Monday 3 October 1927.
import math { tau }
import time
import ./fall { Floor }
import ./luck

pub const days_per_floor = 4
const days_per_week = 6  // Nobody rivets on a Sunday.
const weekdays: [Str; 6] = ["Monday", "Tuesday", "Wednesday", "Thursday", "Friday", "Saturday"]

pub fn date(day: Int) -> time.Date {
  first = time.Date { year: 1927, month: 10, day: 3 }
  first.plus_days(day / days_per_week * 7 + day % days_per_week)
    else panic("no tower takes thousands of years")
}

// In calendar days, so the Sundays count.
pub fn days_between(from: Int, to: Int) -> Int { date(to).day_number() - date(from).day_number() }

pub fn weekday(day: Int) -> Str { weekdays[day % days_per_week] }

pub fn first_day(floor: Floor) -> Size { (floor - 1) * days_per_floor }

pub fn floor_on(day: Int) -> Floor { day / days_per_floor + 1 }

pub type Sky = clear | overcast | fog | rain | snow

pub data Weather {
  air: Int,   // degrees Fahrenheit
  wind: Int,  // miles an hour in the street, and negative if it blows from the east
  sky: Sky,
}

pub fn Weather.is_wet(self) -> Bool { @sky is :rain | :snow }

pub fn Weather.is_freezing(self) -> Bool { @air <= 32 }

pub fn weather(seed: Int, day: Int) -> Weather {
  var rng = luck.of(seed, :day(day))

  // The year is coldest around 22 January.
  season = (tau * F64(date(day).day_of_year() - 22) / 365.0).cos()
  usual = (53.0 - 24.0 * season).to_int() else panic("a cosine is finite")
  air = usual + rng.between(-9, 9)

  strength = rng.between(0, 9) + rng.between(0, 9)
  wind = if rng.chance(0.55) { strength } else { -strength }
  sky: Sky = match rng.below(10) {
    0..=1 => if air <= 34 { :snow } else { :rain }
    2..=4 => if strength <= 5 { :fog } else { :overcast }
    else => :clear
  }

  Weather { air, wind, sky }
}
