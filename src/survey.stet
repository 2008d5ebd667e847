// The clerk's two surveys of the street: as he finds it, and as the rivets leave it.
import ./cast { Target, Vendor }
import ./history { History }
import ./prose { Page }
import ./street { Street }
import ./tale

pub fn write_opening(edit page: Page, street: Street) {
  page.paragraph(
    "As a precaution I have surveyed the street, from the river on the west to the railway on the east."
  )
  var rows: List<Text> = [columns("PREMISES", "KEPT BY", "ON THE CURB")]
  for lot, premises in street.fronts {
    vendor = street.holder(lot).map(holder => "{holder.title}, {holder.trade}")
    rows.push(columns(premises.title, premises.keeper else "-", vendor else "-"))
  }

  page.lines(rows)
}

fn columns(premises: Str, keeper: Str, vendor: Str) -> Text {
  "  {premises.pad_end(19)}{keeper.pad_end(19)}{vendor}"
}

pub fn write_closing(edit page: Page, found: Street, left: Street, history: History) {
  var vendors = List<Text>()
  for vendor in Vendor.all {
    vendors.append(prose.hanging(vendor_line(found, left, history, vendor)))
  }

  page.lines(vendors)
  changed = left.fronts.flat_map(premises => {
    state = latest_description(history, :premises(premises)) else return []
    prose.hanging(prose.sentence("{prose.capitalized(premises.title)}: {state}"))
  })

  if not changed.is_empty() { page.lines(changed) }
}

fn vendor_line(found: Street, left: Street, history: History, vendor: Vendor) -> Text {
  was = "{vendor.title}. Found: {vendor.trade}, {station(found, vendor)}."
  moves = history.entries.count(entry => entry.event is :moved(move) and move.vendor == vendor)
  trade = latest_description(history, :vendor(vendor))
  if moves == 0 and trade is none and left.tenancy(vendor) is none { return "{was} No change." }

  after = if moves == 0 { "" } else { ", after {prose.counted(moves, "move", "moves")}" }
  "{was} Left: {trade else "the same"}, {station(left, vendor)}{after}."
}

pub fn station(street: Street, vendor: Vendor) -> Text {
  if street.tenancy(vendor) is some(premises) { return "at {premises.title}" }
  lot = street.pitch(vendor) else return "with no pitch"
  "by {street.fronts[lot].title}"
}

// What the tales have made of someone, if anything.
fn latest_description(history: History, subject: Target) -> Text? {
  var latest: Text? = none
  for entry in history.entries {
    :turned(turn) = entry.event else continue
    for effect in tale.of(turn).effects {
      if effect is :becomes(target, description) and target == subject { latest = description }
    }
  }

  latest
}
