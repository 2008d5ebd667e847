// Draws the tower, the street at its foot, and the path of every dropped rivet. The unit is the
// foot, with x east of the tower's middle and y down from the pavement.
import markup
import ./cast { Premises }
import ./fall
import ./gang { Drop }
import ./prose
import ./street { Street }

const half_tower = 37
const bay = 15  // feet between columns

pub fn tower(floors: fall.Floor) -> Html {
  top = fall.height(floors)
  var steel = "", marks = List<Html>()
  for column in 0..=5 { steel.add("M{column * bay - half_tower} 0V-{top}") }
  for floor in 1..=floors {
    y = -fall.height(floor)
    steel.add("M-{half_tower} {y}h{5 * bay}")
    steel.add(if floor % 2 == 0 { "M-7 {y}l{bay} 12" } else { "M8 {y}l-{bay} 12" })
    if floor > 1 and gang.forge_floor(floor) == floor {
      marks.push("""
        <path class="forge" d="M-3 {y}l1.5-4h4l1.5 4z"/>
        <text class="note" x="-34" y="{y - 3}">{floor}</text>
        """)
    }
  }

  """
    <path class="steel" d="{steel}"/>{marks}
    <g transform="translate(0 -{top})">
      <path class="ink" d="M8 0V-40L-37 0M8-40L38 0M8 0L42-30L8-40M42-30v16M-30 0v-26"/>
      <path fill="#f4f0e2" d="M-30-26q4-2 7 0t7 0v7q-4 2-7 0t-7 0z"/>
      <path fill="#7fcf9a" d="M22-13l3.5 6h-2l3.5 7h-10l3.5-7h-2z"/>
    </g>
    """
}

// The outline of each house front, drawn from the middle of its doorstep.
table outline(premises: Premises) -> Str {
  :laundry     => "M-12 0v-28h24V0zM-10-28v-9M10-28v-9M-10-36H10M-7-36v4h3v-4M-1-36v5h3v-5M5-36v3h3v-3"
  :bakery      => "M-12 0v-26l12-8l12 8V0zM6-30v-8h3v10"
  :pawnshop    => "M-12 0v-30h24V0zM0-37v7M-5-37H5M-5-37v2a1.5 1.5 0 1 0 .1 0M5-37v2a1.5 1.5 0 1 0 .1 0"
  :music_rooms => "M-12 0v-30l4-7h16l4 7V0zM-12-30h24"
  :barber      => "M-12 0v-27h24V0zM-13-27h26v-2h-26zM9-2v-10h2v10zM9-4l2-2M9-8l2-2"
  :bank        => "M-12 0v-27l12-8l12 8V0zM-12-27h24M-10 0v-27M10 0v-27"
  :bird_shop   => "M-12 0v-27h24V0zM-5-27v-4a5 5 0 0 1 10 0v4M-2-27v-8M2-27v-8"
  :chapel      => "M-12 0v-24l8-6v-10l4-14l4 14v10l8 6V0zM-2-33v-3a2 2 0 0 1 4 0v3z"
  :clockmaker  => "M-12 0v-28h6v-4a6 6 0 0 1 12 0v4h6V0zM0-36a4 4 0 1 0 .1 0M0-34.5v2.5h2"
  :lunchroom   => "M-12 0v-25q12-7 24 0V0z"
  :saddlery    => "M-12 0v-26h4v-3h4v-3h8v3h4v3h4V0z"
  :hobbs_lot   => "M-12-3h24M-12-7h24M-11 0v-9M-6 0v-9M-1 0l1-9M5 0v-9M11 0v-9"
  :hoarding    => "M-12 0v-11h24V0zM-6 0v-11M0 0v-11M6 0v-11"
  :gate        => "M-11 0v-14h22V0M-11-10H11M-11-10L0 0v-10V0l11-10"
  :hut         => "M-8 0v-9l16-3V0zM4-11v-6h3M-5 0v-7h4v7M2-8h4v3h-4z"
}

const shop_windows =
  "M-2 0v-9h4v9M-8-4v-5h4v5zM4-4v-5h4v5zM-8-16v-6h4v6zM-2-16v-6h4v6zM4-16v-6h4v6z"

pub fn house_fronts(row: Street) -> List<Html> {
  var fronts = List<Html>()
  for lot, premises in row.fronts {
    is_house = premises is not :hobbs_lot and not cast.site_frontage.has(premises)
    windows = if is_house { shop_windows } else { "" }
    fronts.push("""
      <g transform="translate({street.center(lot)} 0)">
        <path class="house" d="{outline(premises)}"/><path class="pane" d="{windows}"/>
        <text class="sign" y="8">{premises.title.trim_prefix("the ")}</text>
      </g>
      """)
  }

  fronts
}

table ember(heat: Int) -> Str {
  ..=899      => "#9aa7b5"
  900..=1199  => "#d0564f"
  1200..=1499 => "#f2604a"
  1500..=1699 => "#ff8552"
  else        => "#ffab5c"
}

// A rivet's path is drawn more heavily the more that came of it.
pub fn fall_line(drop: Drop, weight: Int, is_winner: Bool) -> Html {
  color = if is_winner { "#ffe873" } else { ember(drop.heat) }
  width = if is_winner { 1.5 } else { 0.25 + 0.14 * F64(weight).sqrt() }
  opacity = if weight == 0 { "0.6" } else { "0.95" }
  """
    <g class="fall" stroke="{color}" fill="{color}" opacity="{opacity}">
      <title>{prose.rivet(drop.number)}, {prose.ordinal(drop.floor)} floor</title>
      <path fill="none" stroke-width="{width.to_fixed(2)}" d="{trajectory(drop)}"/>
      <circle stroke="none" cx="{drop.start.to_fixed(1)}" cy="{-fall.height(drop.floor)}" r="{(width + 0.5).to_fixed(2)}"/>
    </g>
    """
}

fn trajectory(drop: Drop) -> Text {
  steps = 32
  points = List.filled_by(steps, step => {
    elapsed = fall.seconds(drop.floor) * F64(step) / F64(steps)
    "{drop.east_after(elapsed).to_fixed(1)} {(fall.depth(elapsed) - F64(fall.height(drop.floor))).to_fixed(1)}"
  })

  "M{points.join("L")}L{drop.east()} 0"
}
