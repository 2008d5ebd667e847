# Reviews

## 6 January 2027, at 38ece87

One small bug was found, in the audit's words. I saw no wrong figure, lost file or panic.

### The bug: the audit credits other rivets with work that none of them did

- **Input:** `--seed 308 --floors 10 --caught 4300 --caught 5097 --caught 5615 --caught 7169 --caught 11458`
- **The right answer:** Only No. 5,224 falls, and all that it's owed is one move of Dot Feeney's. In
  the audit's second run nothing falls: adding `--caught 5224 --difference` gives "Rivets dropped: 0".
  So the audit should say that the move is lost, and give other rivets no credit. The spec has
  consequences come from the simulated street, and NOTES.md holds a supposed book to the same rules.
- **What it did:** It says "I find that other rivets would have seen to all of it in time, but for
  one move. I prefer to think of it as the one that did not wait to be asked." The count is right, but
  that move is all of it, and no other rivet falls.
- **With nothing supposed,** `--seed 14728 --floors 10` says the same of No. 4,737, whose one
  consequence is a move that's lost. That was the only such book that I found in seeds 1 to 20,000.
- **Where tales are lost,** the wording has a milder form of it. With `--caught 5224` in place of
  `--caught 5097` above, it says "Other rivets do what they can" of a run in which none falls.

### For the owner to decide

NOTES.md names both of these, so they aren't counted as bugs.

1. **The four-foot minimum changes which rivets `--near` lists, as well as the feet shown.**
   `--seed 58 --near "the Reverend Pym"` lists Nos. 20,752, 21,523 and 40,261, each at 4 ft. Their
   marks are 4, 1 and 4 ft from the middle of the chapel front. No. 42,803 came down on the very
   middle, and is left off. Measured as the ticket says, it would be first, at 0 ft, and leaving it
   off breaks the ticket's first "must hold". Of 900 jobs, 805 had a list with a distance raised to
   4 ft, and 175 had one that left off a nearer mark. Should the list go by the true distance?
2. **A tale may tell of a move that isn't made.** In `--seed 28 --floors 10`, on 4 November, the
   parrot "has fetched Senator along the curb" to the bird shop. Senator is there already, because of
   an earlier rivet, and stays put. This tale does that in about one job in fifty of those tried.

### What I tried

- I read the default book through, and looked at plates of 10 and 102 floors.
- A separate script read the books and plates of 900 jobs of 10 to 102 floors, a third of them
  supposed. It checked the balances, each citation's figure, three `--rivet` answers a job, and all
  twelve `--near` lists against the marks on the plate. In 139 short jobs it recounted `--weigh`
  from `--difference`.
- Seeds 1 to 20,000 all ran, most at 10 floors. In 2,000 of them I caught one rivet, and the book
  was the true one up to that catch.
- I tried the extreme seeds, jobs with one drop and with none, 60,000 `--caught` options (0.4 s),
  `--weigh` at 102 floors (4 s), wrong and malformed names, and options that exclude each other.
- I sent the text and the plate to hard, symbolic, dangling and looping links, pipes, a folder, a
  missing folder, a full device, a closed output, and one file under two names.
