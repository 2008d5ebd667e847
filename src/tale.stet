// A tale is something that can happen in the street, once, if the street is ever in the right state
// for it. The tales themselves are in tales/.
import ./cast { Premises, Target, Vendor }
import ./tales/chestnuts
import ./tales/vacancies
import ./tales/noises
import ./tales/shops
import ./tales/meetings
import ./tales/crowds

// Which tale. Each is a turn of events in the street.
pub type Turn =
  // tales/chestnuts.stet
  | stove_lit
  | lucky_spot
  | saucepan
  | lucky_chestnuts
  | second_helping
  | nico_hired
  | nico_given_can
  | best_catcher
  | doyle_calls
  | doyle_proposes
  // tales/vacancies.stet
  | saddlery_opened
  | umbrella_holed
  | tin_umbrella
  | tin_proved
  | tin_fashion
  | tin_works
  | tin_arcade
  | headline_burnt
  | daily_drop
  | sightseers
  | printing_office
  | crystal_split
  | second_opinions
  | consulting_rooms
  | weeds_burnt
  | garden_dug
  | garden_blooms
  | main_cracked
  | rink_opened
  | skates_ground
  | ducks
  // tales/noises.stet
  | bell_rung
  | doomsday
  | debts_settled
  | world_continues
  | clapper_hung
  | sexton
  | doyle_married
  | clock_started
  | true_time
  | ferry_caught
  | hours_rung
  | parrot_learns
  | false_alarm
  | collars
  | parrot_hired
  | loan_granted
  | whitlock_married
  | cornet_dented
  | aldine_descends
  | rivet_rag
  | broadcast
  // tales/shops.stet
  | third_ball
  | forgeries
  | certificates
  | museum
  | loaf_baked
  | rivet_rolls
  | second_oven
  | half_mustache
  | incognito
  | lamps_mended
  | street_dance
  | washing_down
  | introductions
  | association
  | bench
  | soup_boiled
  | gang_lunches
  | lost_chord
  | knothole
  | superintendents
  | watchman_woken
  | coke_thief
  | kettle_boiled
  | receipt
  | books_checked
  | second_cup
  | joint_account
  // tales/meetings.stet
  | roses_and_shears
  | shears_worn_out
  | cold_storage
  | fire_and_ice
  | chestnut_ice
  | horse_waltzes
  | musical_saw
  | rival_prophets
  | rain_on_commission
  | tomorrows_paper
  | crying_lessons
  | warm_hands
  | paper_cones
  | sword_sticks
  | sharp_razor
  | chestnut_bread
  | bank_run
  | daily_rose
  | chapel_flowers
  | canaries
  | clean_living
  | horse_served
  // tales/crowds.stet
  | meeting_the_bus
  | bread_line_sermon
  | bread_knives
  | parrot_mimics
  | borrowers
  | under_the_clock
  | serenades
  | lamplight_readings
  | lost_property
  | cooling_the_soup
  | rivet_futures

// When a tale gets its chance: as a rivet lands on something, or at the end of a day.
pub type Cue = strike(Target) | evening

pub type Need =
  | after(Turn, days: Int)  // It happened at least this many working days ago, and is a cause.
  | unless(Turn)
  | let_to_another(Premises)  // Whatever led the tenant to take it is a cause.
  | beside(Vendor, Vendor)  // They have adjoining pitches. The moves that brought them are causes.
  | at_door(Vendor, Premises)  // The pitch is in front of it or next door, with the same causes.
  | dry
  | frost
  | springtime
  | hotter_than(Int)  // of the rivet that strikes
  | nephew_leads      // The ledger shows that Nico misses least.

pub type Destination = where_it_fell(Turn) | outside(Premises) | next_to(Vendor)

pub type Effect =
  | moves(Vendor, Destination)
  | takes(Vendor, Premises)  // and leaves the curb for good
  | becomes(Target, Text)    // what the closing survey will say of someone

pub data Tale {
  turn: Turn,
  cue: Cue = :evening,
  needs: List<Need> = [],  // The first `after` is an evening tale's main cause.
  effects: List<Effect> = [],
  title: Text,  // a noun phrase, for the audit
  text: Text,   // The clerk's words, with blanks such as <heat> that telling.stet fills in.
  // His words when no move goes with the tale, if `text` would imply one. The vendor may be on the
  // spot already, or Mrs. Bassi may have it, so these have to be true of either.
  text_if_unmoved: Text? = none,
}

pub fn Tale.wording(self, has_move: Bool) -> Str {
  if has_move { @text } else { @text_if_unmoved else @text }
}

// When several tales could happen at once, the first in this list does.
pub const all: List<Tale> =
  chestnuts.tales + vacancies.tales + noises.tales + shops.tales + crowds.tales + meetings.tales

pub fn of(turn: Turn) -> read Tale {
  all.first_where(tale => tale.turn == turn) else panic("every turn has a tale")
}
