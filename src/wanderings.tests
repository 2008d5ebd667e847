import ./reading { between }

test "each vendor's line ends where the audit leaves him" {
  seed = each(0..6)
  here = site.raise(site.Plan { seed, floors: 48 }).neighborhood
  for vendor in Vendor.all {
    route = stays(Street.new(seed), here.history, vendor)
    last = route.last() else panic("everybody gets a pitch in a tower this tall")
    expect route.map(stay => stay.day).is_sorted()
    match here.street.tenancy(vendor) {
      some(premises) => expect last.is_indoors and last.lot == here.street.lot_of(premises)
      none => expect not last.is_indoors and last.lot == here.street.pitch(vendor)
    }
  }
}

test "a line goes down with the days, and across to each new pitch" {
  job = site.raise(site.Plan { seed: 1, floors: 10 })
  route = [Stay { day: 0, lot: 0 }, Stay { day: 10, lot: 9 }, Stay { day: 20, lot: 6 }]
  expect between(thread(job, :ice, route).xml(), " d=\"", "\"")
    == "M-175 42.0V89.5H50V137.0H-25V232.0"
}
