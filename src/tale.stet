// A tale is something that can happen in the street, once, if the street is ever in the right state
// for it. The tales themselves are in tales/.
import ./cast { Premises, Target, Vendor }
import ./tales/chestnuts

pub type Turn =
  | stove_lit
  | lucky_spot
  | saucepan
  | lucky_chestnuts
  | second_helping
  | nico_hired
  | nico_given_can
  | best_catcher
  | doyle_calls
  | doyle_proposes

// When a tale gets its chance: as a rivet lands on something, or at the end of a day.
pub type Cue = strike(Target) | evening

pub type Need =
  | after(Turn, days: Int)  // It happened at least this many working days ago, and is a cause.
  | hotter_than(Int)        // of the rivet that strikes
  | nephew_leads            // The ledger shows that Nico misses least.

pub type Destination = where_it_fell(Turn)

pub type Effect =
  | moves(Vendor, Destination)
  | becomes(Target, Text)  // what the closing survey will say of someone

pub data Tale {
  turn: Turn,
  cue: Cue = :evening,
  needs: List<Need> = [],  // The first `after` is an evening tale's main cause.
  effects: List<Effect> = [],
  title: Text,  // a noun phrase, for the audit
  text: Text,   // The clerk's words, with blanks such as <heat> that telling.stet fills in.
}

// When several tales could happen at once, the first in this list does.
pub const all: List<Tale> = chestnuts.tales

pub fn of(turn: Turn) -> read Tale {
  all.first_where(tale => tale.turn == turn) else panic("every turn has a tale")
}
