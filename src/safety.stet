// Why nobody is hurt: at the clerk's whistle, whoever is under a rivet steps out from under it.
import ./fall { Floor }

pub const safe_distance = 4  // feet
const feet_per_second = 5    // a brisk step

// A point in the street, in feet east of the tower's middle and out from the house fronts.
pub data Spot { east: Int, across: Int }

fn distance_squared(a: Spot, b: Spot) -> Int {
  (a.east - b.east) * (a.east - b.east) + (a.across - b.across) * (a.across - b.across)
}

// Whether another spot is no farther off than this, in a straight line.
pub fn Spot.is_within(self, feet: F64, other: Spot) -> Bool {
  F64(distance_squared(self, other)) <= feet * feet
}

// Where someone is standing by the time that the rivet arrives.
fn step_clear(stand: Spot, impact: Spot) -> Spot {
  claim (result.east - impact.east).abs() >= 4 or (result.across - impact.across).abs() >= 4
  claim (result.east - stand.east).abs() <= safe_distance and result.across == stand.across

  is_under = (stand.east - impact.east).abs() < safe_distance
    and (stand.across - impact.across).abs() < safe_distance
  if not is_under { return stand }
  step = if stand.east < impact.east { -safe_distance } else { safe_distance }
  Spot { ..stand, east: impact.east + step }
}

pub proof fn there_is_time_to_step_clear(floor: Floor) {
  claim fall.hundredths(floor) * feet_per_second >= safe_distance * 100
}

// How near a rivet came to anybody, in whole feet.
pub type Clearance { pub readonly feet: Int }
  claim @feet >= 4

// Whether someone who stood here, and heard the whistle, ended at least this far from the rivet.
pub spec fn Clearance.covers(self, stand: Spot, impact: Spot) -> Bool {
  end = step_clear(stand, impact)
  (end.east - impact.east).power(2) + (end.across - impact.across).power(2) >= @feet * @feet
}

// How near a rivet came to someone who stood here, and heard the whistle.
pub fn clearance_of(stand: Spot, impact: Spot) -> Clearance {
  Clearance { feet: distance_squared(step_clear(stand, impact), impact).isqrt() }
}

// Blows the whistle, and measures the distance from the rivet to the nearest of the crowd.
pub fn scatter(crowd: [Spot], impact: Spot) -> Clearance {
  require not crowd.is_empty()
  claim every stand in crowd { result.covers(stand, impact) }

  crowd.map(stand => clearance_of(stand, impact)).min_by(clearance => clearance.feet)
    else panic("there's somebody in the crowd")
}
