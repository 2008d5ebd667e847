// Runs the whole job, a day at a time, from the first floor to topping out.
import ./almanac
import ./fall
import ./gang { Shift }
import ./ledger { Ledger }
import ./neighborhood { Neighborhood }

pub type Floors = Int where 10 <= it <= fall.tallest

pub data Plan {
  seed: Int,
  floors: Floors,
  // the number of a rivet that's caught after all, to see what difference it made
  saved: Int? = none,
}

pub fn Plan.days(self) -> Size { @floors * almanac.days_per_floor }

pub type Site {
  pub readonly plan: Plan,
  pub readonly ledger: Ledger,
  pub readonly neighborhood: Neighborhood,
}
  // Every rivet that the ledger calls dropped has been followed down to the street.
  claim @ledger.rivets.count(rivet => rivet.fate is :dropped)
    == @neighborhood.history.records().size
  claim every at, rivet in @ledger.rivets {
    if rivet.fate is :dropped {
      any record in @neighborhood.history.records() { record.drop.number == at + 1 }
    }
  }
  // A record agrees with its own rivet's line in the ledger.
  claim every record in @neighborhood.history.records() {
    1 <= record.drop.number <= @ledger.rivets.size
      and record.drop.agrees_with(@ledger.rivets[record.drop.number - 1])
  }
  // The rivet that's supposed caught never reaches the street.
  claim every record in @neighborhood.history.records() { record.drop.number != @plan.saved }

// It may use no clock or other port, so the plan alone decides the job.
pub fn raise(plan: Plan) -> Site uses nothing {
  claim result.plan == plan

  var site = Site { plan, ledger: Ledger.new(), neighborhood: Neighborhood.new(plan.seed) }
  for day in 0..plan.days() {
    shift = Shift { day, weather: almanac.weather(plan.seed, day), hands: site.hands(day) }
    for minute in shift.heats() { site.heat_rivet(shift, minute) }
    site.neighborhood.end_day(day, shift.weather, site.ledger)
  }

  site
}

fn Site.hands(self, day: Size) -> List<gang.Hand> {
  history = @neighborhood.history
  promotion = history.find(:nico_given_can) else return gang.old_hands()
  gang.old_hands() + [gang.nephew(day - history.entries[promotion].day)]
}

fn Site.heat_rivet(edit self, shift: Shift, minute: Size) {
  number = @ledger.next_number()
  outcome = shift.work(@plan.seed, number, minute, is_sure_catch: @plan.saved == number)
  @ledger.enter(outcome.rivet)
  if outcome.drop is some(drop) { @neighborhood.receive(drop, shift.weather, @ledger) }
}
