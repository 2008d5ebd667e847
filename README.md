# Every Rivet Accounted For

A simulated riveting gang raises a skyscraper over Marl Street, and this command writes the daybook
of Ambrose Tidd, the site clerk, who follows every dropped rivet down.

    | No. 5,979, 3:31 p.m. Thrown 52 ft to Lahache.
    | Fell 60 ft in 1.94 s, wind E 5 mph. Arrived at 1,652°F, bright red.
    | At Hobb's lot. Nearest soul 18 ft.

    It went into Hobb's lot and found a water pipe. The city says that it has no
    pipe there, and so cannot turn it off. By evening there was a pond.

The gang works about 57,000 rivets, one at a time, and misses about a hundred. What a miss does
depends on who is standing there, how hot it is, the weather and what has happened before. Vendors
move toward the falls or away from them, turn each other out, and meet their new neighbors. A closing
audit surveys the street again, names the rivet that mattered most, and reruns the job with that one
caught. Each seed gives a different street and a different book.

## Running it

Build it with `stet release -o out/rivets`. Then:

    out/rivets                                    # prints the daybook
    out/rivets --seed 7 --floors 60               # another street, and a taller tower (10 to 102)
    out/rivets --out book.txt --plate plate.svg   # saves it, with a drawing of every fall and move
    out/rivets --rivet 5979                       # accounts for any one rivet, dropped or not
    out/rivets --near "Mr. Gruber"                # the three dropped rivets that came nearest to him
    out/rivets --weigh                            # the five rivets whose catching would lose most tales
    out/rivets --caught 5979                      # the daybook, supposing that rivet had been caught
    out/rivets --caught 5979 --difference         # just how that job differs from the true one

`--near` takes any of the twelve names under KEPT BY in the opening survey, just as it's printed
there, so "the watchman" and "myself" will do. It never shows less than 4 ft, since a keeper who's
nearer than that steps clear at the whistle.

`--weigh` can disagree with the daybook. A frightened vendor's move is owed to the rivet that
frightened her, and not to all those that she counted in choosing a pitch. So a rivet of which
"nothing came" may still lose tales if it's caught.

`--caught` may be repeated. The daybook, the plate, `--rivet`, `--near` and `--weigh` then all tell of
the supposed job, and its audit has the difference in it. `--weigh` runs the job again for each dropped
rivet, which takes a few seconds at 102 floors. `--out` and `--plate` go with any of these.

It exits with 2, and writes no file, for a bad option, a rivet that the job never heated, a name that
isn't a keeper's, `--difference` without `--caught`, any two of `--difference`, `--weigh`, `--rivet`
and `--near`, or if the text and the plate would go to the same file.

It exits with 1 if it can't save a file. If either file's folder is missing, or its name is a
folder's, neither file is changed and no new one is left. Each file is saved whole or not at all, but
the plate goes first. So a later failure, such as a full disk, a closed pipe or a power cut, can still
leave the new plate beside the old text, or beside none.

## What's proved

The proofs are about the simulated job and its records, with or without `--caught`. They stop short
of the printed words and the plate, which are only tested. The proofs about distance take two things
as given, which are also only tested: where each house front and pitch is, and a rivet's mark, which
is the spot where it first comes down.

- **The books balance.** A tally counts each rivet once under its real fate, so heated equals driven
  plus rejected plus dropped. A floor's tally counts just that floor's rivets.
- **Every dropped rivet is followed down.** It has exactly one record in the street, with the number,
  day, minute, floor and catcher that the ledger gives it. No other rivet has one, and a record never
  changes. Its wind, its heat and what it struck are only tested.
- **A drop from a higher floor takes longer.** To the clerk's hundredth of a second, a fall takes at
  least as long as in a vacuum, and less than a fifth longer.
- **No keeper or vendor is under a rivet.** No move takes a vendor out of the street. When a rivet
  falls, each of them ends at least as far from its mark as the record's "nearest soul", which is at
  least four feet. Nobody has to step more than four feet, and at five feet a second there's time for
  that from any floor. That somebody really was as near as the record says is only tested, and so is
  the nephew's step. A bounce isn't covered, and nor are the passers-by, who exist only in the
  clerk's sentences.
- **Nothing happens without a rivet behind it.** Every tale and every vendor's move has earlier
  causes, and following them back ends at a fall. The clerk only blames it on rivets that fell before
  it, and that its causes lead back to. That it's given the right causes is only tested.
- **A vendor who makes do ends nearer to Mrs. Bassi than he was.** That he does move when a nearer
  pitch is free, and otherwise stays put, is only tested.
- **No rivet mattered more than the one that the audit names,** going by how many tales and moves
  follow from each, and no earlier one mattered as much. The audit's ranking has each dropped rivet
  once, with that count, the largest first and the earlier on a tie.
- **A rivet that's supposed caught never reaches the street,** and only one that `--caught` names is
  "caught after all". Taking one throw by itself, a named rivet that would have fallen is caught, at
  the same time and by the same catcher, and one that wouldn't have fallen keeps its fate. That every
  such catch is reported is only tested, and so is that the job is unchanged up to the first of them.
- **`--difference` finds the tales lost and gained.** They're all those that only one of the two jobs
  has, with their days, and no others. The vendors left elsewhere are just those whose pitch or
  premises differ. That the right two jobs are compared is only tested, and so are the lists' order,
  which tales come sooner or later, and by how much.
- **`--weigh` picks the five rivets with the largest counts,** and leaves out any whose count is zero.
  The largest comes first, and the earlier rivet on a tie. That each dropped rivet gets one count, and
  the right one, is only tested.
- **`--near` picks the three nearest rivets, counting anything under four feet as four.** Every
  dropped rivet is measured once, in a straight line from the middle of the house front to its mark,
  rounded down. Three are picked, or all if fewer fell, the nearest first and the earlier on a tie.
  So a rivet at 0 ft can be left off for earlier ones at 4 ft. Finding the keeper's premises from his
  name is only tested.

The compiler also checks that the job and all that's written or drawn from it use no clock, no file
and none of the machine's random numbers, and that writing or drawing can't change the job.

## What's checked at run time

A vendor is only given a pitch or premises that are free, and never a second pitch. If that or one of
the code's own assumptions failed, the program would stop before it printed anything.

## What's only tested

Most of these run on the same nine jobs, of 10 to 102 floors, two of which are supposed. What a rivet
strikes, the tales and their causes, the audit's second run and suppositions are also tried on drawn
seeds, in short towers.

- **The printed words.** Tests read the book back, and match a passage to each entry of the history.
  They check every figure and place in a record, every blank in a tale, which rivets an entry is
  charged to, every citation, each distance from an earlier mark, and each move.
- **That no tale tells of a move that wasn't made.** Each tale that can happen without its move is
  screened for words of coming and going. That goes by a list, so a new tale still needs reading.
- **The audit.** Its totals, survey, standings and second run are worked out afresh, and so are the
  counts for the clerk's theories. What it says of the other rivets is held to what they do in that
  run, even in jobs where hardly any fall.
- **Suppositions.** Up to the first real catch the book is the true one, word for word, and each
  catch is noted just where its record would have stood. The difference is worked out afresh from the
  two books, and each count of `--weigh` by catching that rivet.
- **The nearest misses.** Every keeper's list is worked out afresh from the opening survey and the
  marks, and never puts him nearer to a rivet than its record's nearest soul.
- **The street's rules.** A plain model replays each job. It has to agree on what each rivet struck,
  how near it came to anybody, which tale or move followed, and why. A meeting is only charged to
  moves if one of them found the two apart.
- **The fall.** Times are within two hundredths of the textbook formula. A rivet drifts with the wind
  that its record gives, and its wind and heat fit that day's weather.
- The chestnut seller's story, the plate, `--rivet` and the command line, and that a seed always gives
  the same book.
- **That a mistyped folder costs no file.** test/mistyped.sh gives the built program each kind of bad
  name, for the text, the plate or both.
- **That no sentence hurts anybody.** A test screens every string in src/ for words of injury, and for
  a blow in the same sentence as a person or a part of one. It fails until someone has read each such
  sentence and listed it in test/harmless_sentences.txt. It goes by lists of words, so an injury
  that's only hinted at would get past it. New sentences still need reading.

## Where things are

In src/, site.stet runs the job, gang.stet and fall.stet get a rivet as far as the pavement, and
neighborhood.stet decides what comes of it. The things that can happen are in tales/. daybook.stet
and audit.stet write the book, and plate.stet draws the picture. difference.stet compares a supposed
job with the true one, weighing.stet is `--weigh`, and near_misses.stet is `--near`.

Tests are beside the code. src/reading.tests reads a book back for the others, src/replay.tests has
the model of the street, and injuries.tests, at the top, has the screen.
