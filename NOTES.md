# Notes

## Open questions
None.

## Rules that must always hold
1. The books balance: rivets heated equal rivets driven, rejected and dropped.
2. Every dropped rivet is followed down, with its wind, its seconds of fall and its heat on arrival.
3. A higher drop takes longer to land, and as long as a real rivet would.
4. Nothing happens in the street without a rivet behind it, and an entry that cites a rivet cites
   an earlier one, and agrees with its record.
5. Nobody is ever hurt. It's enough that the surveyed people are four feet from where a rivet first
   comes down, and that no sentence tells of an injury.
6. No rivet mattered more than the one that the audit names, and no earlier one mattered as much.
   That goes by how many tales and moves follow from each, directly or through others. One with
   several rivets behind it counts in full for each.
7. The same seed, height and named rivets give the same book, in whatever order and however often
   the rivets are named.
8. Catching a rivet changes nothing that came before it. Up to the first real catch, the book is
   word for word the true one, but for its title.
9. The difference lists all that differs, as described below, and nothing else. Each count of
   `--weigh` is what catching that rivet really loses.
10. Every rule of the true book holds in a supposed one.
11. `--near` lists the nearest rivet first, and leaves off none that came nearer to that keeper than
    one that it lists. That goes by the whole feet that it shows, and the earlier wins a tie.
12. A vendor who's sent to Mrs. Bassi's pitch makes do with a free one only if that's nearer to hers
    than his own. Otherwise he stays put, as he does if he's sent to the pitch that he has, and no
    move is written, drawn or counted. The tale that sent him still happens, with the same causes.
13. A mistyped folder costs neither of the files that were there.
14. The clerk never tells of a move that wasn't made, nor credits other rivets with work that none
    did.

## Other rules

### The job and the street
- A floor takes four working days, and the forge is hoisted every sixth floor.
- Seconds of fall are measured to the street, even if the rivet lands on a roof. Time spent lying on
  a beam cools it, but isn't part of its fall.
- Every distance in the street is a straight line. The curb is 12 feet out from the house fronts,
  and the road 30.
- Every drop has a mark and counts for `--near`, even one in the river, on a passing truck or in the
  saucepan. It may bounce twenty feet from there, as into Mrs. Bassi's stove.
- "Nearest soul", and the audit's nearest miss, are measured from the mark to the vendors, the
  keepers and the nephew.
- A tale happens at most once in a job, and at most one happens in an evening.
- Two vendors meet, or a vendor and a shop, only once a move has brought them side by side for three
  days. That's owed to the moves that put them there. Those who start side by side have to be parted
  first, unless another tale leads to it. Shifting from one side to the other doesn't count.
- The chestnut seller's story has to go just as the spec tells it only in the default job, with
  nothing supposed. In others, a few rivets may fall before the one that the nephew catches.
  - He's posted on the evening that the stove is lit, and catches the next rivet that he can run to.
    It still counts as a drop.
  - He's named best catcher twenty floors after that, or later if the ledger doesn't yet show that
    he misses the smallest share.

### The clerk's words
- A meeting may say that one vendor is "now" next to another, whichever of the two moved.
- No sentence ends in two periods: one that closes on "Co." or "p.m." gets no other.
- The counts that he gives for his theories are true. What "chance would give" is his own rough
  figure. A review counts the rivets since he framed the theory, and "the one before" the first of
  those is the last that fell before he framed it.
- The audit's second run catches its winner, as well as any named rivets, and lists the tales that
  are lost. If none is, he counts the winner's moves that are lost instead. A move isn't lost if
  that vendor ever moves to that pitch.
  - If the winner is owed only moves, all are lost and no tale is, he says "We go without two
    moves.", or however many, and any gains are "instead".
  - If it's owed nothing and no tale is lost, he says "Nothing is lost.", and any gains are
    "besides".
  - If no rivet falls in the second run, he leaves out "Other rivets do what they can."

### Supposed jobs
- A catch is real if the named rivet would have fallen, given the earlier catches. It's then driven
  or rejected like any other.
- The book's title and the plate's caption say that it's a supposition, even if no catch is real.
- The clerk's note of a real catch stands under its date, with the rivet, the time and the catcher.
  That's no event, and nothing is charged to it. So an evening's tale that comes straight after the
  note names its own rivet.
- THE DIFFERENCE follows "The street" in a supposed audit. It gives each named rivet by number, as
  "caught after all" or "would not have fallen anyway", and both counts of drops. Then it has four
  lists, and leaves out any that's empty. If all are, "It comes to much the same thing."
  - The tales that only the true job has, with their dates, in its order.
  - The same for the supposed job.
  - The tales in both whose dates differ by seven calendar days or more, in the supposed job's
    order.
  - The vendors who end at another pitch or premises, in the closing survey's order and words.

### The command
- With nothing to list, `--weigh` says under its heading "Any of them could have been spared.", and
  `--near` says "Nothing fell."
- When `--near` refuses a name, it lists the twelve keepers.
- A folder that's named for both the text and the plate is a failed save (exit 1), and not a
  refusal.
