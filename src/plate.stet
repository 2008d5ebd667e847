// The book's one picture, as SVG.
import markup
import ./elevation
import ./fall
import ./prose
import ./reckoning
import ./site { Site }
import ./street
import ./wanderings

const style: Html = embed "plate_style.html"
const headroom = 110  // feet of sky above the tower, for the derrick and the title

pub fn draw(site: Site) -> Text uses nothing {
  history = site.neighborhood.history
  half = max(235, 15 + (history.drops().map(drop => drop.east().abs()).max() else 0))
  top = -fall.height(site.plan.floors) - headroom
  bottom = wanderings.bottom

  // The weightiest are drawn last, so that they lie on top.
  winner = reckoning.weightiest(history)
  falls = reckoning.standings(history).reversed().map(((id, weight)) => {
    elevation.fall_line(history.rivet_behind(id).drop, weight, is_winner: id == winner)
  })

  picture: Html = """
    <svg xmlns="http://www.w3.org/2000/svg" viewBox="{-half} {top} {2 * half} {bottom - top}">
    <title>Every Rivet Accounted For</title>
    {style}
    <rect fill="#12304f" x="{-half}" y="{top}" width="{2 * half}" height="{bottom - top}"/>
    <rect class="pane" x="{4 - half}" y="{top + 4}" width="{2 * half - 8}" height="{bottom - top - 8}"/>
    {caption(site, top)}
    {elevation.tower(site.plan.floors)}
    {elevation.house_fronts(site.neighborhood.street)}
    {ground(half)}
    {falls}
    {wanderings.chart(site)}
    {key(site, 14 - half, top + headroom - 36)}
    </svg>
    """
  picture.xml() + "\n"
}

fn caption(site: Site, top: Int) -> Html {
  total = site.ledger.total()
  supposition: Html = match prose.supposition(site.plan.caught) {
    some(words) => """
      <text class="caption" y="{top + 63}">{words}.</text>
      """
    none => ""
  }

  """
    <text class="title" y="{top + 30}">EVERY RIVET ACCOUNTED FOR</text>
    <text class="caption" y="{top + 43}">The Consolidated Button Building, Marl Street. Job {site.plan.seed}. A. Tidd del.</text>
    <text class="caption" y="{top + 53}">{total.heated.with_commas()} heated, {total.driven.with_commas()} driven, {total.rejected.with_commas()} rejected, and these {total.dropped}.</text>{supposition}
    """
}

// The pavement, with the river at its west end and the railway cut at its east.
fn ground(half: Int) -> Html {
  end = street.center(street.lot_count - 1) + street.lot_width / 2 + 1
  beyond = half - 4 - end
  waves = "M-{end} 2" + "q-2 2-4 0".repeat(beyond / 4)
  ties = "M{end + 3} 2" + "v1.5m3-1.5".repeat(beyond / 3 - 1)
  """
    <path class="ink" d="M-{end} 5V0H{end}v2h{beyond}"/>
    <path class="pane" d="{waves}{ties}"/>
    <text class="sign" x="{-end - beyond / 2}" y="10">river</text>
    <text class="sign" x="{end + beyond / 2}" y="10">railway</text>
    """
}

fn key(site: Site, x: Int, y: Int) -> Html {
  history = site.neighborhood.history
  winner = reckoning.weightiest(history) else return ""
  drop = history.rivet_behind(winner).drop
  """
    <g transform="translate({x} {y})">
      <path stroke="#ffe873" stroke-width="1.5" d="M0-1.5h14"/>
      <text class="key" x="19">{prose.rivet(drop.number)}, which mattered most</text>
      <path stroke="#ff8552" stroke-width="0.7" d="M0 7.5h14"/>
      <text class="key" x="19" y="9">Something came of it</text>
      <path stroke="#ff8552" stroke-width="0.3" opacity="0.6" d="M0 16.5h14"/>
      <text class="key" x="19" y="18">Nothing did</text>
      <path stroke="#9aa7b5" stroke-width="0.7" d="M0 25.5h14"/>
      <text class="key" x="19" y="27">Arrived black (the rest, as they glowed)</text>
      <path class="forge" d="M3.5 36l1.5-4h4l1.5 4z"/>
      <text class="key" x="19" y="36">Where the forge stood</text>
    </g>
    """
}
