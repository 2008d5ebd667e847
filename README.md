# Every Rivet Accounted For

A simulated riveting gang raises a skyscraper over Marl Street, and this command writes the daybook
of Ambrose Tidd, the site clerk, who follows every dropped rivet down.

    | No. 5,979, 3:31 p.m. Thrown 52 ft to Lahache.
    | Fell 60 ft in 1.94 s, wind E 5 mph. Arrived at 1,652°F, bright red.
    | At Hobb's lot. Nearest soul 18 ft.

    It went into Hobb's lot and found a water pipe. The city says that it has no
    pipe there, and so cannot turn it off. By evening there was a pond.

The gang works about 57,000 rivets, one at a time, and misses about a hundred. What a miss does
depends on who is standing there, how hot it is, the weather and what has happened before. Vendors
move toward the falls or away from them, turn each other out, and meet their new neighbors. A closing
audit surveys the street again, names the rivet that mattered most, and reruns the job with that one
caught. Each seed gives a different street and a different book.

## Running it

Build it with `stet release -o out/rivets`. Then:

    out/rivets                                    # prints the daybook
    out/rivets --seed 7 --floors 60               # another street, and a taller tower (10 to 102)
    out/rivets --out book.txt --plate plate.svg   # saves it, with a drawing of every fall and move
    out/rivets --rivet 5979                       # accounts for any one rivet, dropped or not

It exits with 2 for a bad option, and with 1 if it can't save a file.

## What's proved

- A tally counts each rivet once under its real fate, so heated equals driven plus rejected plus
  dropped. The street receives as many rivets as the ledger says were dropped.
- A drop from a higher floor takes longer. To the clerk's hundredth of a second, it's never quicker
  than in a vacuum, nor a fifth slower.
- Everyone who is warned of a rivet is at least four feet from it when it lands. That takes a step of
  at most four feet, which there's time for from any floor.
- Adding an entry to the street's history changes no earlier one, and following an entry's first
  causes back always ends at a rivet that fell before it.
- No rivet has more events following from it than the one that's chosen as mattering most.

## What's checked at run time

As each entry is added, the program checks that its causes are earlier entries, and that only a
falling rivet has none.

## What's only tested

- The printed words. Tests read the finished book, and check its balances, its fall times, the
  audit's totals and standings, and the floor, seconds, heat or date in every citation.
- That each dropped rivet's record is its own, and that the warning reaches everyone in the street.
- That fall times are within two hundredths of the textbook formula, and the drift and cooling.
- The street's rules, the chestnut seller's story, the theories, the plate and the command line, and
  that a seed always gives the same book.

That no sentence of the clerk's hurts anybody was checked only by reading them.

## Where things are

In src/, site.stet runs the job, gang.stet and fall.stet get a rivet as far as the pavement, and
neighborhood.stet decides what comes of it. The things that can happen are in tales/. daybook.stet
and audit.stet write the book, and plate.stet draws the picture.
