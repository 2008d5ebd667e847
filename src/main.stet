// The command: raises a tower, and prints or saves the clerk's daybook.
import cli
import io
import system
import ./cast
import ./daybook
import ./difference
import ./inquiry
import ./near_misses
import ./saving
import ./site
import ./weighing

// Raises a skyscraper, and writes the daybook of the clerk who follows each dropped rivet down.
data Options {
  seed: Int = 208,  // the job's number, which decides the street, the weather and the misses
  floors: site.Floors = 48,  // the tower's height
  caught: List<Int>,  // suppose that this rivet was caught, and tell of that job instead
  rivet: Int?,  // account for this one rivet instead of writing the daybook
  difference: Bool,  // print only how the supposed job differs from the true one
  weigh: Bool,  // print only the dropped rivets whose catching would lose the most
  near: Text?,  // print only the dropped rivets that came nearest to this keeper
  out: cli.File?,  // save the text to this file instead of printing it
  plate: cli.File?,  // also save a drawing of the tower and every fall to this file, as SVG
}
  where not difference or not caught.is_empty(), "--difference needs --caught",
    questions(rivet, difference, weigh, near).size <= 1,
    "give only one of --difference, --weigh, --rivet and --near"

Options is cli.Cli { near as "--near NAME", out as "-o --out" }

// Which text is wanted.
type Question = daybook | rivet(Int) | difference | weighing | nearest_to(keeper: Text)

// What's asked for in place of the daybook.
fn questions(rivet: Int?, difference: Bool, weigh: Bool, near: Text?) -> List<Question> {
  var asked = List<Question>()
  if rivet is some(number) { asked.push(:rivet(number)) }
  if difference { asked.push(:difference) }
  if weigh { asked.push(:weighing) }
  if near is some(keeper) { asked.push(:nearest_to(keeper)) }
  asked
}

fn Options.question(self) -> Question {
  questions(@rivet, @difference, @weigh, @near).first() else :daybook
}

fn main() -> u8 {
  run() catch e {
    return match e {
      cli.Error(mistake) => cli.report(mistake)
      saving.SameFile(_) => cli.report(same_file())
      io.Error(failure) => io.report(1, "rivets: {failure}")
    }
  }

  0
}

fn run() {
  options = cli.read<Options>("rivets")
  plan = site.Plan { seed: options.seed, floors: options.floors, caught: Set.of(options.caught) }
  finished = site.raise(plan)
  if options.caught.any(number => finished.ledger.find(number) is none) {
    fail never_heated("--caught", finished)
  }

  text = answer(options.question(), finished)
  saving.deliver(text, options.out?.path(), finished, options.plate?.path())
}

fn answer(question: Question, finished: site.Site) -> Text {
  match question {
    :daybook => daybook.write(finished)
    :rivet(number) => inquiry.about(finished, number) else fail never_heated("--rivet", finished)
    :difference => difference.report(finished)
    :weighing => weighing.report(finished)
    :nearest_to(keeper) =>
      near_misses.report(finished, cast.kept_by(keeper) else fail no_such_keeper())
  }
}

fn never_heated(option: Literal, finished: site.Site) -> cli.Error {
  cli.invalid("rivets", "{option} must be 1 to {finished.ledger.total().heated} for this job")
}

fn no_such_keeper() -> cli.Error {
  names = system.unquoted_line(cast.keepers().join(", "))
  cli.invalid("rivets", "--near must be one of the keepers: {names}")
}

fn same_file() -> cli.Error {
  cli.invalid("rivets", "the text and the plate would go to the same file")
}
