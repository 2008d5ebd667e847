# Notes

## Open questions
- The spec doesn't say how tall the tower is. It has 48 floors unless asked otherwise, and may have
  from 10 to 102, the heights of the first skyscraper and of the tallest of the clerk's day.
- Is the chestnut seller's story owed in every book, or is it an example? The spec also says that
  consequences come from the simulated street, so it isn't forced. The street is laid out to make it
  very likely. At 48 floors he's named best catcher in all but about one job in 700, though in one
  in nine the first rivet after he's posted falls out of his reach. A tower that's too short tops
  out before he has made his name.
- The spec doesn't say what "mattered most" means. Here it's the rivet with the most entries that
  follow from it, directly or through other entries. Of two that tie, the earlier wins. In nearly a
  quarter of jobs, every tale would have happened without that rivet, and the audit says so. The
  other choice is the rivet whose catching would change the most.
- Is it enough for "nobody is ever hurt" that the surveyed people are four feet from where a rivet
  first comes down, and that no sentence tells of an injury? A rivet may still bounce into the stove
  that Mrs. Bassi is wheeling, or land in a customer's pudding, while the audit says that none came
  nearer to anybody than four feet. The other choice is to simulate bounces and passers-by.

## Rules that must always hold
1. The books balance: rivets heated equal rivets driven, rejected and dropped.
2. Every dropped rivet is followed down, with its wind, its seconds of fall and its heat on arrival.
3. A higher drop takes longer to land, and as long as a real rivet would.
4. Nothing happens in the street without a rivet behind it, and an entry that cites a rivet cites
   an earlier one, and agrees with its record.
5. Nobody is ever hurt.
6. No rivet mattered more than the one that the audit names.
7. The same seed and height give the same book.

## Other rules
- With no seed, it's job 208, in which the chestnut seller's story goes just as the spec tells it.
- The nephew catches the next rivet that he can run to once he's posted, on the evening that the
  stove is lit. In other jobs, a few may fall first. His catch still counts as a drop.
- He's named best catcher twenty floors after the saucepan, or later if the ledger doesn't yet show
  that he misses the smallest share.
- A file that's named for both the text and the plate is left as it was. If it's new, it gets the
  plate.
- A floor takes four working days, and the forge is hoisted every sixth floor.
- Seconds of fall are measured to the street, even if the rivet lands on a roof. Time spent lying on
  a beam cools it, but isn't part of its fall.
- "Nearest soul", and the audit's nearest miss, are measured from where a rivet first comes down to
  the vendors, the keepers and the nephew. It may then bounce twenty feet, as into Mrs. Bassi's stove.
- Every distance in the street is a straight line. The curb is 12 feet out from the house fronts, and
  the road 30.
- A rivet's "mark" is where it first came down, even if that was the river or a passing truck.
- If a tale sends a vendor to the pitch that he has, or to Mrs. Bassi's when he's already as near to
  it as he can get, he stays put and no move is written.
- A tale happens at most once in a job, and at most one happens in an evening.
- Two vendors meet, or a vendor and a shop, only once a move has brought them side by side for three
  days. That's owed to the moves that put them there. Those who start side by side have to be parted
  first, unless another tale leads to it. Shifting from one side to the other doesn't count.
- A vendor's move counts as an event in the audit, and an event with several rivets behind it counts
  in full for each.
- The audit's second run lists the tales that are lost. If none is, the clerk counts the winner's
  moves that are lost instead. A move isn't lost if that vendor ever moves to that pitch.
- The counts that the clerk gives for his theories are true. What "chance would give" is his own
  rough figure. A review counts the rivets since he framed the theory, and "the one before" the first
  of those is the last that fell before he framed it.
