// The chart under the street: where each vendor stood as the floors went up. It has the elevation's
// x, so that a line runs below the house that the vendor stood by, and time runs down the page.
import markup
import ./almanac
import ./cast { Vendor }
import ./history { History }
import ./site { Site }
import ./street { Lot, Street }
import ./tale

const first_y = 42.0
const span = 190.0

pub const bottom = 256

table color(vendor: Vendor) -> Literal {
  :chestnuts => "#ffab5c"
  :umbrellas => "#8fd3ff"
  :flowers   => "#ff9ec7"
  :sermons   => "#f4f0e2"
  :knives    => "#b8e06a"
  :fortunes  => "#c9a6ff"
  :cornet    => "#ffe873"
  :papers    => "#ff7a6b"
  :ice       => "#6fe3cd"
}

pub fn chart(site: Site) -> Html {
  found = Street.new(site.plan.seed)
  var parts = List<Html>()
  for floor in 1..=site.plan.floors by 6 {
    y = y_of(site, almanac.first_day(floor))
    parts.push("""
      <path class="rule" d="M-190 {y.to_fixed(1)}h380"/>
      <text class="note" text-anchor="end" x="-194" y="{(y + 1.5).to_fixed(1)}">floor {floor}</text>
      """)
  }

  // Mrs. Bassi is drawn last, since her name goes partway down, among the other lines.
  for vendor in Vendor.all.reversed() {
    parts.push(thread(site, vendor, stays(found, site.neighborhood.history, vendor)))
  }

  """
    <text class="caption" y="26">Where the vendors stood, as the floors went up. A square marks one who went indoors.</text>
    {parts}
    """
}

fn y_of(site: Site, day: Size) -> F64 { first_y + span * F64(day) / F64(site.plan.days()) }

// A place that a vendor came to, and when.
data Stay { day: Size, lot: Lot, is_indoors: Bool = false }

fn stays(found: Street, history: History, vendor: Vendor) -> List<Stay> {
  var all = List<Stay>()
  if found.pitch(vendor) is some(lot) { all.push(Stay { day: 0, lot }) }
  for entry in history.entries {
    match entry.event {
      :landed(_) => {}
      :moved(move) => if move.vendor == vendor { all.push(Stay { day: entry.day, lot: move.to }) }
      :turned(turn) => for effect in tale.of(turn).effects {
        if effect is :takes(tenant, premises) and tenant == vendor {
          all.push(Stay { day: entry.day, lot: found.lot_of(premises), is_indoors: true })
        }
      }
    }
  }

  all
}

fn thread(site: Site, vendor: Vendor, route: [Stay]) -> Html {
  first = route.first() else return ""  // The chestnut seller may never get a pitch.
  last = route[route.size - 1]
  var line = "M{street.center(first.lot)} {y_of(site, first.day).to_fixed(1)}"
  for stay in route[1..] {
    line.add("V{y_of(site, stay.day).to_fixed(1)}H{street.center(stay.lot)}")
  }

  end_x = street.center(last.lot)
  end_y = y_of(site, if last.is_indoors { last.day } else { site.plan.days() })
  line.add("V{end_y.to_fixed(1)}")
  square = if last.is_indoors { "M{end_x - 2} {(end_y - 2.0).to_fixed(1)}h4v4h-4z" } else { "" }

  // Names at neighboring lots are staggered, so that they don't run together.
  start_label_y =
    y_of(site, first.day) - 3.0 - F64(if first.day == 0 { first.lot % 2 * 5 } else { 0 })
  end_label_y = end_y + 7.0 + F64(if last.is_indoors { 0 } else { last.lot % 2 * 5 })
  """
    <g class="thread" color="{color(vendor)}">
      <path class="route" d="{line}"/><path fill="currentColor" d="{square}"/>
      <text x="{street.center(first.lot)}" y="{start_label_y.to_fixed(1)}">{vendor.title}</text>
      <text x="{end_x}" y="{end_label_y.to_fixed(1)}">{vendor.title}</text>
    </g>
    """
}
