# Every Rivet Accounted For

This command writes a comic chronicle, to be read for pleasure. A simulated riveting gang raises a
skyscraper over Marl Street, and what you get is the daybook of Ambrose Tidd, the site clerk, who
follows every dropped rivet down.

The gang works about 57,000 rivets, one at a time, and misses about a hundred. What a miss does
depends on who is standing there, how hot it is, the weather and what has happened before. It may
start a *tale*, such as the lighting of Mrs. Bassi's stove, and one tale leads to another. Vendors
move toward the falls or away from them, turn each other out of their *pitches* on the curb, and
meet their new neighbors. A closing audit surveys the street again, names the rivet that mattered
most, and runs the job a second time with that one caught.

## Making a book

Build the program, and then run it. It prints the whole book, of which this is one entry:

    $ stet release -o out/rivets
    $ out/rivets | grep -A 5 '| No. 5,979'
      | No. 5,979, 3:31 p.m. Thrown 52 ft to Lahache.
      | Fell 60 ft in 1.94 s, wind E 5 mph. Arrived at 1,652°F, bright red.
      | At Hobb's lot. Nearest soul 18 ft.

      It went into Hobb's lot and found a water pipe. The city says that it has no
      pipe there, and so cannot turn it off. By evening there was a pond.

That's job 208, a tower of 48 floors. Each `--seed` gives another street and another book, and
`--floors` may be from 10 to 102. `--out` saves the text instead of printing it, and `--plate` also
saves the *plate*, an SVG drawing of every fall and every move. This prints nothing, and leaves two
files:

    $ out/rivets --seed 7 --floors 60 --out out/book.txt --plate out/plate.svg

## Supposing that a rivet was caught

`--caught` names a rivet, and may be repeated. The job is then run as if those rivets had been
caught, and the book and the plate tell of that *supposed* job. Its audit says how it differs from
the true one, and `--difference` prints just that section:

    $ out/rivets --floors 10 --caught 5979 --difference
    THE DIFFERENCE
    ------------------------------------------------------------------------------

      No. 5,979: caught after all.

    Rivets dropped: 22, not 23.

    We go without:

      The pond in Hobb's lot, 25 October 1927.

    We gain:

      The burning of Hobb's weeds, 16 November 1927.

## Asking about a job

Each of these three options prints an answer in place of the book. With `--caught`, the answer is
about the supposed job. `--out` and `--plate` go with any of them, and with `--difference`.

`--rivet` accounts for any one rivet. If it was dropped, the answer lists all that came of it.

    $ out/rivets --rivet 87
    No. 87 was heated for the 1st floor at 10:05 a.m. on Monday 3 October 1927.
    Never thrown. Rejected, burnt in the forge.

`--near` lists the three dropped rivets that came nearest to a *keeper*, who is any of the twelve
people under KEPT BY in the book's opening survey. Give the name just as it's printed there, so "the
watchman" and "myself" will do. No distance is shown as less than 4 ft, since a keeper who's nearer
than that steps clear at the whistle.

    $ out/rivets --near "Mr. Gruber"
    NEAREST TO MR. GRUBER
    ------------------------------------------------------------------------------

      No. 43,857, 16 March 1928: 8 ft.
      No. 34,791, 11 February 1928: 12 ft.
      No. 13,762, 25 November 1927: 13 ft.

`--weigh` lists the five rivets whose catching would lose the most tales, so they're good ones to
try with `--caught`. It runs the job again for each dropped rivet, which takes a few seconds at 102
floors.

    $ out/rivets --weigh
    THE RIVETS LEAST TO BE SPARED
    ------------------------------------------------------------------------------

      No. 5,979: 13 things lost.
      No. 12,234: 10 things lost.
      No. 40,516: 8 things lost.
      No. 27,591: 4 things lost.
      No. 43,857: 4 things lost.

That list can disagree with the daybook. A frightened vendor's move is owed to the rivet that
frightened her, and not to all those that she counted in choosing a pitch. So a rivet of which
"nothing came" may still lose tales if it's caught.

## When it fails

It exits with 2, and writes no file, if it refuses the command. It refuses a bad option, a rivet
that the job never heated, a name that isn't a keeper's, `--difference` without `--caught`, any two
of `--difference`, `--weigh`, `--rivet` and `--near`, and a text and a plate that would go to the
same file.

It exits with 1 if it can't save a file. If either file's folder is missing, or its name is a
folder's, neither file is changed and no new one is left. Each file is saved whole or not at all,
but the plate goes first. So a later failure, such as a full disk, a closed pipe or a power cut, can
still leave the new plate beside the old text, or beside none.

## What's proved

These hold for every job, with or without `--caught`. They're about the simulated job and its
records, and not about the printed words or the plate. Those about distance take as given where each
house front and pitch is, and each rivet's *mark*, the spot where it first comes down.

The rivets:

- **The books balance.** A tally counts each rivet once under its real fate, so heated equals driven
  plus rejected plus dropped. A floor's tally counts just that floor's rivets.
- **Every dropped rivet is followed down.** It has exactly one record in the street, with the
  number, day, minute, floor and catcher that the ledger gives it. No other rivet has one, and a
  record never changes.
- **A drop from a higher floor takes longer.** To the clerk's hundredth of a second, a fall takes at
  least as long as in a vacuum, and less than a fifth longer.
- **A rivet that's supposed caught never reaches the street,** and only one that `--caught` names is
  "caught after all". Taking one throw by itself, a named rivet that would have fallen is caught, at
  the same time and by the same catcher, and one that wouldn't have fallen keeps its fate.

The street:

- **No keeper or vendor is under a rivet where it first comes down.** No move takes a vendor out of
  the street. When a rivet falls, each of them ends at least as far from its mark as the record's
  "nearest soul", which is at least four feet. Nobody has to step more than four feet, and at five
  feet a second there's time for that from any floor.
- **Nothing happens without a rivet behind it.** Every tale and every vendor's move has earlier
  causes, and following them back ends at a fall. The clerk only blames it on rivets that fell
  before it, and that its causes lead back to.
- **A vendor who makes do, because Mrs. Bassi has the pitch that he wants, ends nearer to her**
  than he was.

The rankings and comparisons:

- **No rivet mattered more than the one that the audit names,** going by how many tales and moves
  follow from each, and no earlier one mattered as much. The audit's ranking has each dropped rivet
  once, with that count, the largest first and the earlier on a tie.
- **Given two jobs, `--difference` finds the tales lost and gained.** They're all those that only
  one of the two has, with their days, and no others. The vendors left elsewhere are just those
  whose pitch or premises differ.
- **Given the counts, `--weigh` picks the five largest,** and leaves out any that's zero. The
  largest comes first, and the earlier rivet on a tie.
- **Given a house front, `--near` picks the three nearest rivets,** or all if fewer fell. Every
  dropped rivet is measured once, in a straight line from the middle of the front to its mark,
  rounded down. The nearest comes first, and the earlier on a tie. Anything under four feet counts
  as four, so a rivet at 0 ft can be left off for earlier ones at 4 ft.

The compiler also checks that the job and all that's written or drawn from it use no clock, no file
and none of the machine's random numbers, and that writing or drawing can't change the job.

## What's only tested

Most of these tests run on the same nine jobs, of 10 to 102 floors, two of which are supposed. What
a rivet strikes, the tales and their causes, the audit's second run and suppositions are also tried
on drawn seeds, in short towers.

The rivets:

- **The fall.** Times are within two hundredths of the textbook formula. A rivet drifts to its mark
  with the wind that its record gives, and its wind and heat fit that day's weather.
- **Suppositions.** Up to the first real catch, the job and its book are the true ones, word for
  word. Every such catch is noted, just where its record would have stood.

The street:

- **The street's rules.** A plain model replays each job, with its own idea of where the house
  fronts and pitches are. It has to agree on what each rivet struck, how near it really came to
  anybody, which tale or move followed, and from which causes. A meeting is only charged to moves if
  one of them found the two apart.
- **Making do.** A vendor does move if a free pitch is nearer to Mrs. Bassi, and otherwise stays
  put.
- **The nephew.** He steps clear of the rivet that he catches, and the chestnut seller's story goes
  as SPEC.md tells it.

The rankings and comparisons:

- **The audit.** Its totals, survey, standings and second run are worked out afresh, and so are the
  counts for the clerk's theories. What it says of the other rivets is held to what they do in that
  run, even in jobs where hardly any fall.
- **`--difference`** is worked out afresh from the two books. That checks that the right two jobs
  are compared, the lists' order, and which tales come sooner or later, and by how much.
- **`--weigh`** gives each dropped rivet one count, which is checked by catching that rivet.
- **`--near`** finds the keeper's house front from his name. Every keeper's list is worked out
  afresh from the opening survey and the marks, and never puts him nearer to a rivet than its
  record's nearest soul.

What's printed and saved:

- **The printed words.** Tests read the book back, and match a passage to each entry of the history.
  They check every figure and place in a record, every blank in a tale, which rivets an entry is
  charged to, every citation, each distance from an earlier mark, and each move.
- **No tale tells of a move that wasn't made.** Each tale that can happen without its move is
  screened for words of coming and going. That goes by a list, so a new tale still needs reading.
- **No sentence hurts anybody.** A test screens every string in src/ for words of injury, and for a
  blow in the same sentence as a person or a part of one. It fails until someone has read each such
  sentence and listed it in test/harmless_sentences.txt. It goes by lists of words, so an injury
  that's only hinted at would get past it. New sentences still need reading.
- **A mistyped folder costs no file.** test/mistyped.sh gives the built program each kind of bad
  name, for the text, the plate or both.
- Tests also cover the plate, `--rivet` and the command line, and that a seed always gives the same
  book.

## What's neither proved nor tested

One rule is checked as the program runs: a vendor is only given a pitch or premises that are free,
and never a second pitch. If that or one of the code's own assumptions failed, the program would
stop before it printed anything.

Nothing checks that people are clear of a rivet's bounce. Nor is any distance kept for the
passers-by, who exist only in the clerk's sentences.

## Where things are

The code is in src/.

- main.stet reads the command line, and saving.stet saves the text and the plate.
- site.stet runs the job. gang.stet and fall.stet get a rivet as far as the pavement,
  neighborhood.stet decides what comes of it, and history.stet records that. The tales are in
  tales/.
- daybook.stet writes the floors, and audit.stet the closing audit. That ends with verdict.stet,
  which names the winner, descent.stet, which lists what's owed to it, and second_run.stet, which
  does without it. plate.stet draws the picture.
- inquiry.stet is `--rivet`, difference.stet is `--difference`, weighing.stet is `--weigh`, and
  near_misses.stet is `--near`.

Tests are beside the code, and the scripts in test/ try the built program. reading.tests reads a
book back for the other tests, and fixtures.tests has the rare jobs and hand-built histories that
they share. injuries.tests, at the top, has the screen for injuries.

The model in replay.tests, the tests' recounts such as recount.tests, and the spec functions repeat
the code on purpose. Keep them apart from what they check, or one slip will change both.

Before a change lands, it has to pass `stet prove --thorough` and `stet test --thorough --scripts`.
NOTES.md has the rules that must always hold, and the finer ones that aren't given here.
