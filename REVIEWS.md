# Reviews

## 6 January 2027, at 38ece87

One small bug was found, in the audit's words. I saw no wrong figure, lost file or panic.

### The bug: the audit credits other rivets with work that none of them did

- **Input:** `--seed 308 --floors 10 --caught 4300 --caught 5097 --caught 5615 --caught 7169 --caught 11458`
- **The right answer:** Only No. 5,224 falls, and all that it's owed is one move of Dot Feeney's. In
  the audit's second run nothing falls: adding `--caught 5224 --difference` gives "Rivets dropped: 0".
  So the audit should say that the move is lost, and give other rivets no credit. The spec has
  consequences come from the simulated street, and NOTES.md holds a supposed book to the same rules.
- **What it did:** It says "I find that other rivets would have seen to all of it in time, but for
  one move. I prefer to think of it as the one that did not wait to be asked." The count is right, but
  that move is all of it, and no other rivet falls.
- **With nothing supposed,** `--seed 14728 --floors 10` says the same of No. 4,737, whose one
  consequence is a move that's lost. That was the only such book that I found in seeds 1 to 20,000.
- **Where tales are lost,** the wording has a milder form of it. With `--caught 5224` in place of
  `--caught 5097` above, it says "Other rivets do what they can" of a run in which none falls.

### For the owner to decide

NOTES.md names both of these, so they aren't counted as bugs.

1. **The four-foot minimum changes which rivets `--near` lists, as well as the feet shown.**
   `--seed 58 --near "the Reverend Pym"` lists Nos. 20,752, 21,523 and 40,261, each at 4 ft. Their
   marks are 4, 1 and 4 ft from the middle of the chapel front. No. 42,803 came down on the very
   middle, and is left off. Measured as the ticket says, it would be first, at 0 ft, and leaving it
   off breaks the ticket's first "must hold". Of 900 jobs, 805 had a list with a distance raised to
   4 ft, and 175 had one that left off a nearer mark. Should the list go by the true distance?
2. **A tale may tell of a move that isn't made.** In `--seed 28 --floors 10`, on 4 November, the
   parrot "has fetched Senator along the curb" to the bird shop. Senator is there already, because of
   an earlier rivet, and stays put. This tale does that in about one job in fifty of those tried.

### What I tried

- I read the default book through, and looked at plates of 10 and 102 floors.
- A separate script read the books and plates of 900 jobs of 10 to 102 floors, a third of them
  supposed. It checked the balances, each citation's figure, three `--rivet` answers a job, and all
  twelve `--near` lists against the marks on the plate. In 139 short jobs it recounted `--weigh`
  from `--difference`.
- Seeds 1 to 20,000 all ran, most at 10 floors. In 2,000 of them I caught one rivet, and the book
  was the true one up to that catch.
- I tried the extreme seeds, jobs with one drop and with none, 60,000 `--caught` options (0.4 s),
  `--weigh` at 102 floors (4 s), wrong and malformed names, and options that exclude each other.
- I sent the text and the plate to hard, symbolic, dangling and looping links, pipes, a folder, a
  missing folder, a full device, a closed output, and one file under two names.

## 7 January 2027, at 7db3c60

This review looked where the last one didn't. It found one bug in the street, and a slip of
punctuation. I saw no lost file or panic. The last review's bug is still there.

### Bug 1: a vendor who can get no nearer to Mrs. Bassi's pitch moves anyway

- **Input:** `--seed 61`, on the evening of 25 November 1927. The Sidewalk Superintendents send Dot
  Feeney to the hoarding, where Mrs. Bassi is. Dot is by the site gate, which is next door.
- **The right answer:** She stays by the gate. NOTES.md says that if a tale sends a vendor "to Mrs.
  Bassi's when he's already as near to it as he can get, he stays put and no move is written."
- **What it did:** It writes "But Mrs. Bassi is there, and will not be shifted. Dot Feeney makes do
  with the curb by the old saddlery." That's next door on the other side, and no nearer.
  `--rivet 11194` then owes three things to that rivet, one of which is this move.
- **It changes the story and the audit.** In `--seed 337`, on 3 November, Dot goes from the hut to the
  barber's, each two lots from the hoarding. No. 6,032 comes second in the audit with 13 events, and
  ten of them are that move and what follows from it (`--rivet 6032`).
- It happens in 87 of seeds 1 to 3,000 at 48 floors, though not in the default job.

### Bug 2: a sentence of the audit ends in two periods

- **Input:** `--seed 968`, in the audit's second run.
- **The right answer:** One period after "Co.", as the book has after "p.m."
- **What it did:** "…and the firm of Orsolya & Co.. We get instead…". It's in 2 of those 3,000 books.

### For the owner to decide

1. **The clerk may say that nothing came of a rivet whose catching loses tales.** `--seed 27 --rivet
   33619` says "Nothing came of it. I waited." But with `--caught 33619 --difference`, we go without
   Mr. Janko's sharpening Miss Roy's shears, and his proposal. She flees to where the fewest have
   fallen, so with that one caught she goes to the bird shop on 17 March, and not to Hobb's lot. In 28
   of 120 jobs, some rivet that's owed nothing loses a tale if it's caught. NOTES.md calls `--weigh`
   "the other view", so this isn't counted as a bug. Should such a rivet get a share of her move?
2. **A save that fails can leave a new plate beside no book.** With `--plate p --out missing/book`,
   it exits with 1, and p has already been replaced. Only exit 2 promises to write no file. Is that
   enough?

### What I tried

- I read every tale and remark against what has to be true for it to be told.
- A separate script followed each vendor, move by move, from the opening survey to the closing one, in
  7,000 books of 14, 48 and 102 floors. It also looked for unfilled blanks, lines that are too long,
  and a Nico who's named best catcher but isn't at the close.
- In 600 jobs, with negative and 63-bit seeds among them, I caught up to eight rivets, each chosen
  from the job that the earlier catches left.
  - Their order and repeats made no difference, and each was "caught after all" just if it fell
    without its own `--caught`. `--difference` was the audit's section, word for word.
  - Up to 31 floors, the standings agreed with `--rivet` for every drop.
  - Each plate was well-formed XML with every fall inside its frame and the audit's winner in
    yellow. Each vendor's line ended where the closing survey leaves him.
- In the same jobs, naming 20 rivets that didn't fall changed no day's entries, and each true book's
  floors were word for word the first floors of that seed's tallest tower.
- I tried numbers as the book prints them (`5,979` is refused), other ways to write them, repeated
  options, and empty, dashed and accented file names.
- I tried a save that's cut short by a size limit, eight commands saving to one file at once, a
  private file's mode, and another locale and time zone. No file was left half saved.
