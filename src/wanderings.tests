test "each vendor's line ends where the audit leaves him" {
  seed = each(0..6)
  here = site.raise(site.Plan { seed, floors: 48 }).neighborhood
  for vendor in Vendor.all {
    route = stays(Street.new(seed), here.history, vendor)
    last = route.last() else panic("everybody gets a pitch in a tower this tall")
    expect route.map(stay => stay.day).is_sorted()
    match here.street.tenancy(vendor) {
      some(premises) => expect last.is_indoors and last.lot == here.street.lot_of(premises)
      none => expect not last.is_indoors and last.lot == here.street.pitch(vendor)
    }
  }
}
