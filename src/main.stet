// The command: raises a tower, and prints or saves the clerk's daybook.
import cli
import io
import ./daybook
import ./inquiry
import ./site

// Raises a skyscraper, and writes the daybook of the clerk who follows each dropped rivet down.
data Options {
  seed: Int = 1927,  // the job's number, which decides the street, the weather and the misses
  floors: site.Floors = 48,  // the tower's height
  rivet: Int?,  // account for this one rivet instead of writing the daybook
  out: cli.File?,  // save the text to this file instead of printing it
}

Options is cli.Cli { out as "-o --out" }

fn main() -> u8 {
  options = cli.read<Options>("rivets") catch e { return cli.report(e) }
  finished = site.raise(site.Plan { seed: options.seed, floors: options.floors })
  text = match options.rivet {
    none => daybook.write(finished)
    some(number) => inquiry.about(finished, number) else {
      heated = finished.ledger.total().heated
      return cli.report(cli.invalid("rivets", "--rivet must be 1 to {heated} for this job"))
    }
  }

  io.save_or_print(options.out?.path(), add => add(text)) catch e {
    return io.report(1, "rivets: {e}")
  }

  0
}
