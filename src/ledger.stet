// The clerk's ledger: a line for every rivet that's heated, saying what became of it.
import ./fall { Floor }

pub table Catcher | title: Str {
  doyle           | "Doyle"
  lahache         | "Lahache"
  nico            | "Nico"
}

pub table Flaw | text: Str {
  burnt        | "burnt in the forge"
  cold         | "gone cold before the hammer"
  loose        | "found loose and cut out"
}

pub type Fate = driven | rejected(Flaw) | dropped

pub data Rivet {
  day: Size,     // working days since the job began
  minute: Size,  // since midnight
  floor: Floor,
  catcher: Catcher?,  // A burnt rivet is never thrown.
  fate: Fate,
}

pub type Tally {
  pub readonly heated: Int,
  pub readonly driven: Int,
  pub readonly rejected: Int,
  pub readonly dropped: Int,
}
  claim @heated == @driven + @rejected + @dropped

pub fn tally(rivets: [Rivet]) -> Tally {
  claim result.heated == rivets.size
  claim result.driven == rivets.count(rivet => rivet.fate is :driven)
  claim result.rejected == rivets.count(rivet => rivet.fate is :rejected(_))
  claim result.dropped == rivets.count(rivet => rivet.fate is :dropped)

  var driven = 0, rejected = 0, dropped = 0
  for rivet in rivets {
    match rivet.fate {
      :driven => driven += 1
      :rejected(_) => rejected += 1
      :dropped => dropped += 1
    }
  }

  Tally { heated: rivets.size, driven, rejected, dropped }
}

// Rivets are numbered from 1, in the order that they're heated.
pub type Ledger { pub readonly rivets: List<Rivet> }

pub fn Ledger.new() -> Ledger { Ledger { rivets: [] } }

pub fn Ledger.next_number(self) -> Int { @rivets.size + 1 }

pub fn Ledger.enter(edit self, rivet: Rivet) {
  claim @rivets == old @rivets + [rivet]

  @rivets.push(rivet)
}

pub fn Ledger.find(self, number: Int) -> Rivet? {
  if 1 <= number <= @rivets.size { @rivets[number - 1] } else { none }
}

pub fn Ledger.total(self) -> Tally { tally(@rivets) }

pub fn Ledger.tally_of(self, floor: Floor) -> Tally {
  claim result.heated == @rivets.count(rivet => rivet.floor == floor)
  claim result.driven == @rivets.count(rivet => rivet.floor == floor and rivet.fate is :driven)
  claim result.dropped == @rivets.count(rivet => rivet.floor == floor and rivet.fate is :dropped)

  tally(@rivets.filter(rivet => rivet.floor == floor))
}

// How a catcher has done.
pub data Form { throws: Size, misses: Size }

pub fn Ledger.form(self, catcher: Catcher, through_day: Int) -> Form {
  his = @rivets.filter(rivet => rivet.catcher == catcher and rivet.day <= through_day)
  Form { throws: his.size, misses: his.count(rivet => rivet.fate is :dropped) }
}

// Whether this catcher has missed a smaller share of his throws than each of the others.
pub fn Ledger.is_best(self, catcher: Catcher, through_day: Int) -> Bool {
  his = @form(catcher, through_day)
  Catcher.all.all(rival => {
    other = @form(rival, through_day)
    rival == catcher or his.misses * other.throws < other.misses * his.throws
  })
}
