// The clerk's pet theories. He takes one up when the figures happen to favor it, and the figures
// that he quotes are always the true ones.
import ./almanac
import ./fall { Floor }
import ./gang { Drop }
import ./street { impact_of }

// `odds` is how many rivets it takes, by chance alone, for one to bear the theory out.
pub table Theory | title: Str      | odds: Int | evidence: Str {
  tuesdays       | "Tuesdays"      | 6         | "fell on a Tuesday"
  oddness        | "the Odd Rivet" | 2         | "had odd numbers"
  homing         | "Homing"        | 2         | "came down toward the west"
  company        | "Company"       | 5         | "landed within thirty feet of the one before"
  appetite       | "Appetite"      | 8         | "fell in the hour before lunch"
}

fn Theory.is_borne_out(self, drops: [Drop], at: Size) -> Bool {
  drop = drops[at]
  match self {
    :tuesdays => almanac.weekday(drop.day) == "Tuesday"
    :oddness => drop.number % 2 == 1
    :homing => drop.east() < 0
    :company => at > 0 and impact_of(drop).is_within(30.0, impact_of(drops[at - 1]))
    :appetite => drop.minute / 60 == 11
  }
}

table statement(theory: Theory) -> Str {
  :tuesdays => "Steel is rested on Monday and resigned by Wednesday, and it is on Tuesday that it thinks of leaving."
  :oddness  => "Rivets go through life in pairs, and the odd one, having nobody, has less to stay for."
  :homing   => "A rivet at liberty makes for Pittsburgh, where it was born."
  :company  => "A fallen rivet calls to those above, at a pitch that we cannot hear."
  :appetite => "Rivets are drawn down by the smell of cooking."
}

table boast(theory: Theory) -> Str {
  :tuesdays => "I have proposed to the Company that we go straight from Monday to Wednesday."
  :oddness  => "I have asked the mill whether it could supply even ones only."
  :homing   => "I have drafted a letter to the Smithsonian, and left the tone modest."
  :company  => "I have taken to keeping the fallen ones in a flannel bag."
  :appetite => "I have asked the street to boil its cabbage with the lid on."
}

table excuse(theory: Theory) -> Str {
  :tuesdays => "I now think that some other days are Tuesdays in all but name."
  :oddness  => "If I began counting one rivet too late, this would be strong support."
  :homing   => "It is possible that this lot came from Bethlehem, by way of Boston."
  :company  => "They may have quarreled."
  :appetite => "The fault, I believe, is in the cooking."
}

pub data Score { theory: Theory, hits: Size, drops: Size }

// Counts the rivets from floor `since` up. Pass the earlier ones too, since a theory may compare a
// rivet with the one before it.
pub fn score(theory: Theory, drops: [Drop], since: Floor = 1) -> Score {
  var hits = 0, tried = 0
  for at, drop in drops {
    if drop.floor < since { continue }
    tried += 1
    if theory.is_borne_out(drops, at) { hits += 1 }
  }

  Score { theory, hits, drops: tried }
}

// How far the score is above chance, in standard deviations.
fn Score.surprise(self) -> F64 {
  if @drops == 0 { return 0.0 }
  F64(@hits * @theory.odds - @drops) / F64(@drops * (@theory.odds - 1)).sqrt()
}

pub fn Score.text(self) -> Text {
  by_chance = (F64(@drops) / F64(@theory.odds)).to_fixed(1)
  "{@hits} of {@drops} {@theory.evidence}, where chance would give {by_chance}"
}

pub fn Score.verdict(self) -> Str {
  surprise = @surprise()
  if surprise >= 2.0 {
    "Proved."
  } else if surprise > 0.0 {
    "Not proved, but I know what I know."
  } else {
    "The facts are at fault."
  }
}

// A theory, and the floor at which the clerk takes it up.
pub data Conviction { theory: Theory, floor: Floor }

// He has time to think only while the forge is being hoisted.
pub fn convictions(drops: [Drop], floors: Floor) -> List<Conviction> {
  var held = List<Conviction>()
  for floor in 2..=floors {
    if gang.forge_floor(floor) != floor { continue }
    seen = drops.filter(drop => drop.floor < floor)
    best = Theory.all
        .filter(theory => not held.any(conviction => conviction.theory == theory))
        .map(theory => score(theory, seen))
        .max_by(candidate => candidate.surprise())
      else break
    if best.surprise() > 0.0 { held.push(Conviction { theory: best.theory, floor }) }
  }

  held
}

const floors_on_trial = 7

// What he has to say of his theories at the start of a floor.
pub fn musings(drops: [Drop], held: [Conviction], floor: Floor) -> List<Text> {
  seen = drops.filter(drop => drop.floor < floor)
  held.filter_map(conviction => {
    if floor == conviction.floor { return proposal(score(conviction.theory, seen)) }
    if floor != conviction.floor + floors_on_trial { return none }
    review(score(conviction.theory, seen, since: conviction.floor))
  })
}

fn proposal(so_far: Score) -> Text {
  "Going over the dropped rivets, I find that {so_far.text()}. I call this the Theory of "
    + "{so_far.theory.title}. {statement(so_far.theory)}"
}

fn review(since: Score) -> Text {
  conclusion = if since.surprise() > 0.0 { boast(since.theory) } else { excuse(since.theory) }
  "Since I framed the Theory of {since.theory.title}, {since.text()}. {conclusion}"
}
