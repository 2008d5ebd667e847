import ./fixtures { plumb }

test "everybody has a place, and the site is in the middle" (seed: Int) {
  street = Street.new(seed)
  expect street.fronts.size == lot_count and Premises.all.all(shop => street.fronts.has(shop))
  expect street.fronts[6..9] == cast.site_frontage[..]
  expect Vendor.all.all(vendor => street.curb.count(holder => holder == vendor) == 1)
}

test "each lot is twenty-five feet wide" {
  expect [-188, -187, -13, -12, 12, 13, 187, 188].map(east => lot_at(east) else -1)
    == [-1, 0, 6, 7, 7, 8, 14, -1]
}

test "a rivet finds what's under it" (seed: Int) {
  street = Street.new(seed)
  expect street.receive(plumb(25, :frontage)).target == :premises(:hut)
  expect street.receive(plumb(25, :roadway)).target == :roadway
  expect street.receive(plumb(-200, :curb)).target == :river
  expect street.receive(plumb(200, :curb)).target == :railway

  pitch = street.pitch(:flowers) else panic("she has a pitch")
  landing = street.receive(plumb(center(pitch), :curb))
  expect landing.target == :vendor(:flowers) and landing.clearance.feet == 4
}
