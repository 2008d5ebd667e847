// Who and what is in Marl Street before the first rivet falls.

// What a vendor does about a near miss.
pub type Temper =
  | wary     // moves away from it
  | hopeful  // moves to where one has fallen
  | rooted   // stays put, and can't be turned out of a pitch

pub table Vendor | title: Str       | trade: Str               | temper: Temper {
  chestnuts      | "Mrs. Bassi"     | "chestnut seller"        | :rooted
  umbrellas      | "Mr. Zeller"     | "umbrella mender"        | :hopeful
  flowers        | "Miss Roy"       | "flower seller"          | :wary
  sermons        | "Brother Lemuel" | "prophet of doom"        | :hopeful
  knives         | "Mr. Janko"      | "knife grinder"          | :wary
  fortunes       | "Madame Orsolya" | "fortune teller"         | :wary
  cornet         | "Mr. Lindqvist"  | "cornetist, of one tune" | :wary
  papers         | "Dot Feeney"     | "newsgirl"               | :hopeful
  ice            | "Mr. Dooley"     | "iceman"                 | :hopeful
}

pub table Premises | title: Str         | keeper: Str? {
  laundry          | "the laundry"      | "Mrs. Halloran"
  bakery           | "the bakery"       | "Mr. Gruber"
  pawnshop         | "the pawnshop"     | "Mr. Thrale"
  music_rooms      | "the music rooms"  | "Miss Aldine"
  barber           | "the barber's"     | "Mr. Costa"
  bank             | "the savings bank" | "Mr. Whitlock"
  bird_shop        | "the bird shop"    | "Mr. Novak"
  chapel           | "the chapel"       | "the Reverend Pym"
  clockmaker       | "the clockmaker's" | "Mr. Abend"
  lunchroom        | "the lunchroom"    | "Mrs. Odom"
  saddlery         | "the old saddlery" | none
  hobbs_lot        | "Hobb's lot"       | none
  hoarding         | "the hoarding"     | none
  gate             | "the site gate"    | "the watchman"
  hut              | "my hut"           | "myself"
}

pub fn keepers() -> List<Str> { Premises.all.filter_map(premises => premises.keeper) }

pub fn kept_by(name: Str) -> Premises? {
  Premises.all.first_where(premises => premises.keeper == name)
}

// These stand at the foot of the tower, from west to east.
pub const site_frontage: List<Premises> = [:hoarding, :gate, :hut]

// What a rivet comes down on.
pub type Target =
  | vendor(Vendor)
  | premises(Premises)
  | saucepan
  | bare_curb
  | roadway
  | river    // beyond the west end of the street
  | railway  // beyond the east end
