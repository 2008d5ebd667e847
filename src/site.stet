// Runs the whole job, a day at a time, from the first floor to topping out.
import ./almanac
import ./fall
import ./gang { Shift }
import ./history { EntryId }
import ./ledger { Ledger }
import ./neighborhood { Neighborhood }

pub type Floors = Int where 10 <= it <= fall.tallest

pub data Plan {
  seed: Int,
  floors: Floors,
  caught: Set<Int> = Set(),  // the numbers of the rivets that are supposed caught
}

pub fn Plan.days(self) -> Size { @floors * almanac.days_per_floor }

// The same job, with this rivet caught as well.
pub fn Plan.catching(self, number: Int) -> Plan {
  claim result.seed == @seed and result.floors == @floors
  claim every other: Int {
    result.caught.has(other) == (other == number or @caught.has(other))
  }

  var plan = copy self
  plan.caught.add(number)
  plan
}

// A rivet that would have fallen, had it not been supposed caught. That's no event, so it stays out
// of the history, and only marks the place where its landing would have been.
pub data Catch { number: Int, next_entry: EntryId }

pub type Site {
  pub readonly plan: Plan,
  pub readonly ledger: Ledger,
  pub readonly neighborhood: Neighborhood,
  pub readonly catches: List<Catch> = [],
}
  // Every rivet that the ledger calls dropped has been followed down to the street.
  claim @ledger.rivets.count(rivet => rivet.fate is :dropped)
    == @neighborhood.history.records().size
  claim every at, rivet in @ledger.rivets {
    if rivet.fate is :dropped {
      any record in @neighborhood.history.records() { record.drop.number == at + 1 }
    }
  }
  // A record agrees with its own rivet's line in the ledger.
  claim every record in @neighborhood.history.records() {
    1 <= record.drop.number <= @ledger.rivets.size
      and record.drop.agrees_with(@ledger.rivets[record.drop.number - 1])
  }
  // A rivet that's supposed caught never reaches the street.
  claim every record in @neighborhood.history.records() { not @plan.caught.has(record.drop.number) }
  // Only a named rivet is caught after all, and the ledger has it thrown and not dropped.
  claim every saved in @catches {
    @plan.caught.has(saved.number)
      and 1 <= saved.number <= @ledger.rivets.size
      and @ledger.rivets[saved.number - 1].catcher is not none
      and @ledger.rivets[saved.number - 1].fate is not :dropped
  }

// It may use no clock or other port, so the plan alone decides the job.
pub fn raise(plan: Plan) -> Site uses nothing {
  claim identical(result.plan, plan)

  var site = Site { plan, ledger: Ledger.new(), neighborhood: Neighborhood.new(plan.seed) }
  for day in 0..plan.days() {
    shift = Shift { day, weather: almanac.weather(plan.seed, day), hands: site.hands(day) }
    for minute in shift.heats() { site.heat_rivet(shift, minute) }
    site.neighborhood.end_day(day, shift.weather, site.ledger)
  }

  site
}

fn Site.hands(self, day: Size) -> List<gang.Hand> {
  history = @neighborhood.history
  promotion = history.find(:nico_given_can) else return gang.old_hands()
  gang.old_hands() + [gang.nephew(day - history.entries[promotion].day)]
}

fn Site.heat_rivet(edit self, shift: Shift, minute: Size) {
  number = @ledger.next_number()
  outcome = shift.work(@plan.seed, number, minute, is_sure_catch: @plan.caught.has(number))
  @ledger.enter(outcome.rivet)
  if outcome.drop is some(drop) { @neighborhood.receive(drop, shift.weather, @ledger) }
  if outcome.is_saved {
    @catches.push(Catch { number, next_entry: @neighborhood.history.entries.size })
  }
}
