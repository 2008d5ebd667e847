// Fills in the blanks of a tale from the records, so that its figures can't disagree with them.
import ./almanac
import ./citing
import ./fall
import ./history { EntryId, History }
import ./ledger { Catcher, Ledger }
import ./prose
import ./tale { Turn }

pub fn tell(ledger: Ledger, history: History, id: EntryId, turn: Turn) -> Text {
  drop = history.rivet_behind(id).drop
  day = history.entries[id].day
  text = tale.of(turn)
    .wording(has_move: history.goes_with_a_move(id))
    .replace("<rivet>", citing.citation_in(id, drop))
    .replace("<heat>", drop.heat.with_commas())
    .replace("<seconds>", fall.seconds(drop.floor).to_fixed(2))
    .replace("<floors>", prose.in_words(almanac.floor_on(day) - drop.floor))
  if text.contains("<form>") { text.replace("<form>", catching_form(ledger, day)) } else { text }
}

fn catching_form(ledger: Ledger, day: Size) -> Text {
  forms = Catcher.all.map(catcher => {
    form = ledger.form(catcher, day)
    "{catcher.title} {form.misses} in {form.throws.with_commas()}"
  })

  "Throws missed: {prose.listed(forms)}."
}
