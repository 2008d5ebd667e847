// The textbook time for a fall against drag that grows as the square of the speed.
fn exact_seconds(feet: F64) -> F64 {
  growth = (32.174 * feet / 40_000.0).exp()
  200.0 / 32.174 * (growth + (growth * growth - 1.0).sqrt()).ln()
}

test "every floor's time is within two hundredths of the textbook's" {
  for floor in 1..=tallest {
    expect (seconds(floor) - exact_seconds(12.0 * F64(floor))).abs() < 0.02
  }
}

test "the path reaches the street when the watch stops" {
  for floor in 1..=tallest {
    expect (depth(seconds(floor)) - F64(height(floor))).abs() < 4.0
  }
}

test "a rivet drifts with the wind, but never as fast" {
  expect drift(5.0, 0.0, 0) == 0.0
  expect 0.0 < drift(5.0, 0.0, 15) < 5.0 * 22.0
  expect drift(5.0, 0.0, -15) == -drift(5.0, 0.0, 15)
}

test "still air slows a rivet that's thrown" { expect 40.0 < drift(5.0, 10.0, 0) < 50.0 }

test "a rivet cools toward the air, and faster in the wet" {
  expect cooled(1900, 40, 0.0, false) == 1900
  expect cooled(1900, 40, 5.0, true) < cooled(1900, 40, 5.0, false) < 1900
  expect cooled(1900, 40, 3600.0, false) == 40
}

expect glow(899) == "black" and glow(900) == "dull red" and glow(1800) == "orange"

expect [1199, 1200, 1499, 1500, 1699, 1700].map(heat => glow(heat))
  == ["dull red", "cherry", "cherry", "bright red", "bright red", "orange"]
