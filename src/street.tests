import ./fixtures { plumb }

test "everybody has a place, and the site is in the middle" (seed: Int) {
  street = Street.new(seed)
  expect street.fronts.size == lot_count and Premises.all.all(shop => street.fronts.has(shop))
  expect street.fronts[6..9] == cast.site_frontage[..]
  for vendor in Vendor.all {
    expect street.curb.count(holder => holder == vendor) == if vendor is :chestnuts { 0 } else { 1 }
  }
}

test "each lot is twenty-five feet wide" {
  expect [-188, -187, -13, -12, 12, 13, 187, 188].map(east => lot_at(east) else -1)
    == [-1, 0, 6, 7, 7, 8, 14, -1]
}

test "a rivet finds what's under it" (seed: Int) {
  var street = Street.new(seed)
  street.place(:chestnuts, street.free_pitches()[0])
  expect street.receive(plumb(25, :frontage)).target == :premises(:hut)
  expect street.receive(plumb(25, :roadway)).target == :roadway
  expect street.receive(plumb(-200, :curb)).target == :river
  expect street.receive(plumb(200, :curb)).target == :railway

  pitch = street.pitch(:flowers) else panic("she has a pitch")
  landing = street.receive(plumb(center(pitch), :curb))
  expect landing.target == :vendor(:flowers) and landing.clearance.feet == 4
}

test "the chestnut cart is struck where it is at that minute" {
  street = Street.new(1)
  expect street.receive(plumb(50, :roadway)).target == :vendor(:chestnuts)
  expect street.receive(Drop { ..plumb(50, :roadway), minute: 625 }).target == :roadway
}

test "the nephew catches what he can run to, at the length of a broom" {
  var street = Street.new(1)
  street.vacate(street.holder(0) else :chestnuts)
  street.place(:chestnuts, 0)
  caught = street.receive(plumb(-100, :roadway), is_saucepan_out: true)
  expect caught.target == :saucepan and caught.clearance.feet == 4
  expect street.receive(plumb(100, :roadway), is_saucepan_out: true).target == :roadway
}

test "a vendor who takes premises leaves the curb, and is in the crowd at his own door" {
  var street = Street.new(1)
  door = center(street.lot_of(:saddlery))
  expect street.receive(plumb(door, :frontage)).clearance.feet > 4

  street.let_to(:umbrellas, :saddlery)
  expect street.pitch(:umbrellas) is none and street.is_let(:saddlery)
  expect street.receive(plumb(door, :frontage)).clearance.feet == 4
}

test "a rivet in the road has to cross it to reach the chestnut cart" {
  // The cart is twenty feet along the street and eighteen across it, which makes twenty-six.
  expect Street.new(1).receive(plumb(30, :roadway)).target == :roadway
}

test "the nephew has to cross the road too" {
  var street = Street.new(1)
  street.vacate(street.holder(0) else :chestnuts)
  street.place(:chestnuts, 0)

  // He has 4.04 seconds, which is just under ninety-seven feet.
  expect street.receive(plumb(center(0) + 96, :curb), is_saucepan_out: true).target == :saucepan
  expect street.receive(plumb(center(0) + 96, :roadway), is_saucepan_out: true).target == :roadway
}

test "a keeper's distance from a mark is a straight line, rounded down" (seed: Int) {
  street = Street.new(seed)

  // The middle of the hut is 25 feet east.
  expect street.feet_from_keeper(:hut, plumb(20, :frontage)) == 5
  expect street.feet_from_keeper(:hut, plumb(29, :curb)) == 12
  expect street.feet_from_keeper(:hut, plumb(30, :curb)) == 13
  expect street.feet_from_keeper(:hut, plumb(-15, :roadway)) == 50
  expect street.feet_from_keeper(:hut, plumb(-300, :frontage)) == 325
}

test "a keeper who was under a rivet is as far from it as its record says" {
  street = Street.new(1)
  drop = plumb(each(21..=29), :frontage)
  expect street.feet_from_keeper(:hut, drop) == 4 and street.receive(drop).clearance.feet == 4
}
