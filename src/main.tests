// These tests run the real main on a simulated machine.
import server/scenarios { CommandResult, read_file, run_command, write_file }
import ./fixtures { all_idle, job_308_dropping, none_dropped }
import ./plate
import ./reading { flowed }

fn with_tool(scene: fn()) { scenarios.run(main, autostart: false, scene) }

// A run that succeeds, and prints these lines.
fn printing(lines: Str) -> CommandResult { CommandResult { stdout: "{lines}\n" } }

// The options that ask for this job.
fn options_for(plan: site.Plan) -> Text {
  caught = plan.caught.keys().map(number => " --caught {number}").join("")
  "--seed {plan.seed} --floors {plan.floors}{caught}"
}

// The daybook.

test "the default job tells the spec's story, in the spec's order" with scenarios {
  with_tool(() => {
    book = flowed(run_command("").stdout)
    after_stove = book.cut_text("The stove drew at once.").1 else panic("the stove is lit")
    (to_saucepan, some(rest)) =
      after_stove.cut_text("it went into the saucepan") else panic("he catches one")
    expect to_saucepan.contains("Mrs. Bassi now has the pitch") and to_saucepan.count("| No. ") == 1
    expect rest.contains("It is twenty floors since Nico caught")
    expect rest.contains("The rivet that mattered most is therefore No. ")
  })
}

test "the book, the plate and the answer are all of the job that was asked for" with scenarios {
  with_tool(() => {
    job = site.raise(site.Plan { seed: 7, floors: 12 })
    expect run_command("--seed 7 --floors 12 --plate a.svg").stdout == daybook.write(job)
    expect read_file("a.svg") == plate.draw(job)
    expect run_command("--seed 7 --floors 12 --rivet 900").stdout == inquiry.about(job, 900)
  })
}

test "the book, the plate and the answer all tell of the supposed job" with scenarios {
  with_tool(() => {
    job = site.raise(site.Plan { seed: 208, floors: 12, caught: Set.of([5454, 12_968]) })
    caught = each("--caught 5454 --caught 12968", "--caught 12968 --caught 5454 --caught 12968")
    expect run_command("--floors 12 {caught} --plate a.svg").stdout == daybook.write(job)
    expect read_file("a.svg") == plate.draw(job)
    expect run_command("--floors 12 {caught} --rivet 5454").stdout == inquiry.about(job, 5454)
  })
}

test "a catch is noted between the day's last rivet and its evening" with scenarios {
  with_tool(() => {
    printed = run_command("--seed 8 --floors 10 --caught 5774")
    expect printed.exit_code == 0 and printed.stdout.contains("""
        She shut the door on it, crossed herself, and sold out in an hour.

        No. 5,774, 4:46 p.m. Caught after all, by Doyle.

        Evening. Mrs. Bassi has chalked a ring round the place where her stove was
        lit, and means to stay in it. I explained that a rivet is no likelier to
        fall there than anywhere near it. She heard me out, and sent for her nephew
        Nico, who is eighteen and has no occupation, to stand by with a saucepan
        lashed to a broom handle. I carry this to the account of No. 5,485 (1,313
        degrees).

        Mrs. Bassi now has the pitch by the hoarding.

        This turns out Mr. Zeller, who has gone along to the pawnshop, with great
        dignity and a loose wheel.

      Tuesday 25 October 1927. Clear, 50°F.
      """)
  })
}

test "the audit may find that other rivets would have seen to all but some moves" with scenarios {
  with_tool(() => {
    printed = run_command("--seed 4 --floors 10")
    expect printed.exit_code == 0 and printed.stdout.contains("""
      As a check, I have worked the whole job over again on the supposition that it
      was caught. I find that other rivets would have seen to all of it in time, but
      for three moves. I prefer to think of it as the one that did not wait to be
      asked. We get besides a second rivet on the lucky spot, the hole in
      Mr. Zeller's best umbrella, the tin umbrella, Dot Feeney's lessons in
      elocution and one thing more, which I cannot picture. Six vendors end up in
      the wrong place.
      """)
  })
}

test "a job may drop no rivet at all" with scenarios {
  with_tool(() => {
    printed = run_command(options_for(none_dropped))
    expect printed.exit_code == 0 and printed.stdout.ends_with("""
      THE RIVET THAT MATTERED MOST
      ------------------------------------------------------------------------------

      None was dropped. I have put a dash in the third column, like anybody else.

                                                          Every rivet accounted for.
                                                                      A. Tidd, clerk

      """)
  })
}

// --rivet.

test "one rivet can be looked up, if there was such a rivet" with scenarios {
  with_tool(() => {
    expect run_command("--floors 10 --rivet 1200").stdout.starts_with("No. 1,200 was heated")
    refused = run_command("--floors 10 --rivet 99999")
    expect refused.exit_code == 2 and refused.stderr.contains("--rivet must be 1 to ")
  })
}

test "a rivet that was burnt was never thrown" with scenarios {
  with_tool(() => {
    expect run_command("--floors 10 --rivet 87") == printing("""
      No. 87 was heated for the 1st floor at 10:05 a.m. on Monday 3 October 1927.
      Never thrown. Rejected, burnt in the forge.
      """)
  })
}

test "a named rivet that wouldn't have fallen keeps its fate" with scenarios {
  with_tool(() => {
    expect run_command("--caught 172 --rivet 172") == printing("""
      No. 172 was heated for the 1st floor at 1:08 p.m. on Monday 3 October 1927.
      Thrown to Doyle. Rejected, found loose and cut out.
      """)
  })
}

test "a rivet that's caught after all is driven like any other" with scenarios {
  with_tool(() => {
    expect run_command("--caught 5979 --rivet 5979") == printing("""
      No. 5,979 was heated for the 5th floor at 3:31 p.m. on Tuesday 25 October
      1927. Thrown to Lahache. Caught and driven, and is there now.
      """)
  })
}

test "a later rivet does something else in a supposed job" with scenarios {
  with_tool(() => {
    expect run_command("--caught 5979 --rivet 11673") == printing("""
      No. 11,673 was heated for the 10th floor at 11:39 a.m. on Wednesday 16
      November 1927. Thrown to Doyle. Dropped.

        | No. 11,673, 11:39 a.m. Thrown 48 ft to Doyle.
        | Fell 120 ft in 2.77 s, wind W 5 mph. Arrived at 1,767°F, orange.
        | At Hobb's lot. Nearest soul 20 ft.

        The weeds in Hobb's lot were six feet high and as dry as a sermon. They went
        up in four minutes, before a good house. Underneath were a bedstead, Hobb's
        other boot, and some remarkably black soil.

      To it we owe:

        1. The burning of Hobb's weeds.
        2. Miss Roy's garden, from 1.
        3. The tulips, from 2.
      """)
  })
}

// --rivet, where what's owed depends on whether a vendor moves or stays put.

test "a vendor who can get nearer to Mrs. Bassi still makes do" with scenarios {
  with_tool(() => {
    expect run_command("--seed 4 --floors 10 --rivet 4585") == printing("""
      No. 4,585 was heated for the 4th floor at 9:56 a.m. on Wednesday 19 October
      1927. Thrown to Lahache. Dropped.

        | No. 4,585, 9:56 a.m. Thrown 49 ft to Lahache.
        | Fell 48 ft in 1.73 s, wind W 7 mph. Arrived at 1,839°F, orange.
        | At the hoarding. Nearest soul 13 ft.

        It glanced off a girder and burned a neat hole in the hoarding, at the
        height of the eye. Within ten minutes there was an eye in it.

      To it we owe:

        1. The peephole in the hoarding.
        2. The Sidewalk Superintendents, from 1.
        3. Dot Feeney's move of 28 October, from 2.
        4. The chestnut edition, from 3.
      """)
  })
}

test "a vendor who's next door to Mrs. Bassi doesn't cross to her other side" with scenarios {
  with_tool(() => {
    expect run_command("--seed 61 --rivet 11194") == printing("""
      No. 11,194 was heated for the 10th floor at 8:01 a.m. on Wednesday 16 November
      1927. Thrown to Doyle. Dropped.

        | No. 11,194, 8:01 a.m. Thrown 50 ft to Doyle.
        | Fell 120 ft in 2.77 s, wind W 20 mph. Arrived at 1,715°F, orange.
        | At the hoarding. Nearest soul 16 ft.

        It glanced off a girder and burned a neat hole in the hoarding, at the
        height of the eye. Within ten minutes there was an eye in it.

      To it we owe:

        1. The peephole in the hoarding.
        2. The Sidewalk Superintendents, from 1.
      """)
  })
}

test "a rivet isn't credited with what would follow from a move that gains nothing" with scenarios {
  with_tool(() => {
    expect run_command("--seed 337 --rivet 6032") == printing("""
      No. 6,032 was heated for the 5th floor at 2:05 p.m. on Tuesday 25 October
      1927. Thrown to Doyle. Dropped.

        | No. 6,032, 2:05 p.m. Thrown 52 ft to Doyle.
        | Fell 60 ft in 1.94 s, wind W 10 mph. Arrived at 1,759°F, orange.
        | At the hoarding. Nearest soul 13 ft.

        It glanced off a girder and burned a neat hole in the hoarding, at the
        height of the eye. Within ten minutes there was an eye in it.

      To it we owe:

        1. The peephole in the hoarding.
        2. The Sidewalk Superintendents, from 1.
      """)
  })
}

test "a tale whose vendor stays put still happens, and is owed to the same rivet" with scenarios {
  with_tool(() => {
    expect run_command("--seed 28 --floors 10 --rivet 5610") == printing("""
      No. 5,610 was heated for the 5th floor at 11:15 a.m. on Saturday 22 October
      1927. Thrown to Doyle. Dropped.

        | No. 5,610, 11:15 a.m. Thrown 53 ft to Doyle.
        | Fell 60 ft in 1.94 s, wind E 7 mph. Arrived at 1,706°F, orange.
        | At the bird shop. Nearest soul 6 ft.

        It landed in the birdbath, beside a parrot named Coolidge, whom Mr. Novak
        has never been able to sell because he does not say anything. He had heard
        my whistle, and he saw what came of it. He looked at the steam for some time
        with one eye.

      To it we owe:

        1. The education of the parrot.
        2. Mr. Whitlock's dive into the hamper, from 1.
        3. The parrot's command of the ice wagon, from 2.
        4. Mr. Whitlock's collars, from 2.
        5. Mr. Whitlock's buying a rose, from 4.
        6. The parrot's place on the payroll, from 2.
      """)
  })
}

// --difference.

test "the difference has what's lost, gained, shifted and left elsewhere" with scenarios {
  with_tool(() => {
    expect run_command("--caught 5979 --difference") == printing("""
      THE DIFFERENCE
      ------------------------------------------------------------------------------

        No. 5,979: caught after all.

      Rivets dropped: 107, not 108.

      We go without:

        The pond in Hobb's lot, 25 October 1927.
        The skating rink, 28 November 1927.
        Mr. Janko's skating, 2 December 1927.
        Mr. Janko's sharpening Miss Roy's shears, 23 December 1927.
        Mr. Janko's proposal, 16 January 1928.
        The proving of the tin umbrella, 21 January 1928.
        The custom of meeting under the clock, 26 March 1928.
        The run on the savings bank, 29 March 1928.
        The ducks, 2 April 1928.
        The serenading of the couples, 5 April 1928.
        Mr. Whitlock's buying a rose, 9 April 1928.
        The flowers for Mr. Whitlock, 13 April 1928.
        The filling of the chapel, 17 April 1928.

      We gain:

        The burning of Hobb's weeds, 16 November 1927.
        Miss Roy's garden, 25 November 1927.
        The tulips, 2 April 1928.

      Sooner or later:

        The duets for cornet and saw, 80 days sooner.
        The war of the stove and the ice wagon, 55 days later.
        The correction of the newspapers, 27 days later.
        The invention of chestnut ice cream, 55 days later.
        The founding of the Daily Drop, 27 days later.
        The coming of the sightseers, 27 days later.
        Madame Orsolya's meeting the bus, 26 days later.
        The hole in Mr. Zeller's best umbrella, 94 days later.
        Madame Orsolya's run of accuracy, 60 days later.
        The tin umbrella, 94 days later.
        The fashion for tin umbrellas, 94 days later.
        Senator's waltz, 45 days later.

      Left elsewhere:

        Miss Roy, at Hobb's lot, not by the savings bank.
        Madame Orsolya, by the music rooms, not by the old saddlery.
        Mr. Lindqvist, by the old saddlery, not by the music rooms.
      """)
  })
}

test "the difference names each rivet once, by number, and leaves out an empty list"
    with scenarios {
  with_tool(() => {
    expect run_command(
      "--floors 12 --caught 12968 --caught 5454 --caught 11673 --caught 5454 --difference"
    )
      == printing("""
        THE DIFFERENCE
        ------------------------------------------------------------------------------

          No. 5,454: caught after all.
          No. 11,673: would not have fallen anyway.
          No. 12,968: caught after all.

        Rivets dropped: 33, not 35.

        Sooner or later:

          A second rivet on the lucky spot, 22 days later.

        Left elsewhere:

          Mr. Dooley, by the laundry, not by the barber's.
        """)
  })
}

test "a catch may come to much the same thing" with scenarios {
  with_tool(() => {
    expect run_command("--floors 10 --caught 6000 --difference") == printing("""
      THE DIFFERENCE
      ------------------------------------------------------------------------------

        No. 6,000: caught after all.

      Rivets dropped: 22, not 23.

      It comes to much the same thing.
      """)
  })
}

// --weigh.

test "the supposed job's drops are weighed against the supposed job" with scenarios {
  with_tool(() => {
    expect run_command("--floors 10 --caught 4078 --weigh") == printing("""
      THE RIVETS LEAST TO BE SPARED
      ------------------------------------------------------------------------------

        No. 5,454: 2 things lost.
        No. 6,157: 2 things lost.
        No. 6,544: 2 things lost.
        No. 6,922: 2 things lost.
        No. 5,979: 1 thing lost.
      """)
  })
}

test "if nothing came of any rivet, none is listed as least to be spared" with scenarios {
  with_tool(() => {
    expect run_command("{options_for(all_idle)} --weigh") == printing("""
      THE RIVETS LEAST TO BE SPARED
      ------------------------------------------------------------------------------

      Any of them could have been spared.
      """)
  })
}

// --near.

test "a keeper's three nearest misses are listed, the nearest first" with scenarios {
  with_tool(() => {
    expect run_command("--near 'Mr. Gruber'") == printing("""
      NEAREST TO MR. GRUBER
      ------------------------------------------------------------------------------

        No. 43,857, 16 March 1928: 8 ft.
        No. 34,791, 11 February 1928: 12 ft.
        No. 13,762, 25 November 1927: 13 ft.
      """)
  })
}

test "of two misses that show the same feet, the earlier comes first" with scenarios {
  with_tool(() => {
    expect run_command("--near 'the Reverend Pym'") == printing("""
      NEAREST TO THE REVEREND PYM
      ------------------------------------------------------------------------------

        No. 12,234, 18 November 1927: 8 ft.
        No. 6,544, 28 October 1927: 13 ft.
        No. 35,286, 13 February 1928: 13 ft.
      """)
  })
}

test "the nearest misses are of the job that was asked for" with scenarios {
  with_tool(() => {
    expect run_command("--seed 7 --floors 20 --near 'the watchman'") == printing("""
      NEAREST TO THE WATCHMAN
      ------------------------------------------------------------------------------

        No. 19,912, 19 December 1927: 6 ft.
        No. 4,726, 21 October 1927: 7 ft.
        No. 6,428, 29 October 1927: 12 ft.
      """)
  })
}

test "the nearest misses tell of the supposed job" with scenarios {
  with_tool(() => {
    expect run_command("--floors 12 --caught 12234 --near 'Mr. Whitlock'") == printing("""
      NEAREST TO MR. WHITLOCK
      ------------------------------------------------------------------------------

        No. 13,101, 22 November 1927: 20 ft.
        No. 6,544, 28 October 1927: 34 ft.
        No. 6,958, 29 October 1927: 44 ft.
      """)
  })
}

test "if fewer than three fell, those that did are listed" with scenarios {
  with_tool(() => {
    expect run_command("{options_for(job_308_dropping([5097, 7169]))} --near myself")
      == printing("""
        NEAREST TO MYSELF
        ------------------------------------------------------------------------------

          No. 5,097, 22 October 1927: 13 ft.
          No. 7,169, 29 October 1927: 76 ft.
        """)
  })
}

test "if none fell, the list of nearest misses says so" with scenarios {
  with_tool(() => {
    expect run_command("{options_for(job_308_dropping([]))} --near 'Mrs. Odom'") == printing("""
      NEAREST TO MRS. ODOM
      ------------------------------------------------------------------------------

      Nothing fell.
      """)
  })
}

// Options that are refused.

test "a height out of range is refused" with scenarios {
  with_tool(() => {
    refused = run_command("--floors {each(9, 103)}")
    expect refused.exit_code == 2 and refused.stdout == "" and refused.stderr.contains("--floors")
  })
}

test "there's no rivet before the first" with scenarios {
  with_tool(() => {
    expect run_command("--rivet 0") == CommandResult {
      exit_code: 2,
      stderr: "rivets: --rivet must be 1 to 58416 for this job (see --help)\n",
    }
  })
}

test "only a rivet that was heated can be supposed caught" with scenarios {
  with_tool(() => {
    number = each(58_417, 0, -1, Int.min_value(), Int.max_value())
    refused = run_command("--caught 5979 --caught {number} --out book.txt --plate a.svg")
    expect refused.exit_code == 2 and refused.stdout == ""
    expect refused.stderr.contains("--caught must be 1 to 58416 ")
    expect read_file("book.txt") is none and read_file("a.svg") is none
    expect run_command("--caught 1 --caught 58416 --rivet 1").exit_code == 0
  })
}

test "any name but a keeper's is refused with a list of the twelve" with scenarios {
  with_tool(() => {
    name = each("Mrs. Bassi", "mr. gruber", "Gruber", "Mr. Gruber ", "the bakery", "-", "")
    refused = run_command("--near '{name}' --out list.txt --plate a.svg")
    expect refused.exit_code == 2 and refused.stdout == ""
    expect refused.stderr.contains(
      "Mrs. Halloran, Mr. Gruber, Mr. Thrale, Miss Aldine, Mr. Costa, Mr. Whitlock, Mr. Novak, "
        + "the Reverend Pym, Mr. Abend, Mrs. Odom, the watchman, myself"
    )
    expect read_file("list.txt") is none and read_file("a.svg") is none
  })
}

test "options that don't go together are refused, and no file is written" with scenarios {
  with_tool(() => {
    (options, complaint) = each(
      ("--difference", "needs --caught"),
      ("--caught 6000 --difference --rivet 1", "only one of"),
      ("--caught 6000 --difference --weigh", "only one of"),
      ("--weigh --rivet 1", "only one of"),
      ("--caught 6000 --difference --weigh --rivet 1", "only one of"),
      ("--near 'Mr. Gruber' --weigh", "--near"),
      ("--near myself --rivet 1", "--near"),
      ("--caught 6000 --difference --near myself", "--near"),
    )
    refused = run_command("--floors 10 {options} --out book.txt --plate a.svg")
    expect refused.exit_code == 2 and refused.stdout == "" and refused.stderr.contains(complaint)
    expect read_file("book.txt") is none and read_file("a.svg") is none
  })
}

// Saving. test/outputs.sh and test/mistyped.sh try links, pipes and the shell's redirections.

test "the daybook is printed, or saved" with scenarios {
  with_tool(() => {
    printed = run_command("--seed -3 --floors 10")
    expect printed.exit_code == 0 and printed.stdout.contains("Job -3, of 10 floors")
    expect run_command("--seed -3 --floors 10 --out book.txt") == CommandResult {}
    expect read_file("book.txt") == printed.stdout
  })
}

test "any text can be saved, beside the plate of the supposed job" with scenarios {
  with_tool(() => {
    question = each("--difference", "--weigh", "--rivet 4078", "--near myself")
    options = "--floors 10 --caught 4078 {question}"
    expect run_command("{options} --out text --plate a.svg") == CommandResult {}
    expect read_file("text") == run_command(options).stdout
    job = site.raise(site.Plan { seed: 208, floors: 10, caught: Set.of([4078]) })
    expect read_file("a.svg") == plate.draw(job)
  })
}

test "the plate is saved beside the text, and never overwritten by it" with scenarios {
  with_tool(() => {
    expect run_command("--floors 10 --plate a.svg") == run_command("--floors 10")
    expect (read_file("a.svg") else "").starts_with("<svg ")
    expect run_command("--floors 10 --plate b.svg --out b.svg").exit_code == 2
    expect read_file("b.svg") is none
  })
}

test "a file that's refused for being named twice keeps what it had" with scenarios {
  with_tool(() => {
    write_file("book.txt", "an earlier book")
    expect run_command("--floors 10 --out book.txt --plate book.txt").exit_code == 2
    expect read_file("book.txt") == "an earlier book"
  })
}

test "a new file that's refused for having two names isn't left behind" with scenarios {
  with_tool(() => {
    expect run_command("--floors 10 --plate both --out ./both") == CommandResult {
      exit_code: 2,
      stderr: "rivets: the text and the plate would go to the same file (see --help)\n",
    }

    scenarios.main_host().edit_disk(disk => { expect disk.files.keys() == [] })
  })
}

test "a file that can't be saved is reported" with scenarios {
  with_tool(() => {
    failed = run_command("--floors 10 --out nowhere/book.txt")
    expect failed.exit_code == 1 and failed.stderr.contains("no such file or folder")
  })
}

test "a text that can't be saved doesn't cost the old plate" with scenarios {
  with_tool(() => {
    write_file("p", "my old plate\n")
    failed = run_command("--floors 10 --plate p --out missing/book")
    expect failed.exit_code == 1 and failed.stdout == "" and failed.stderr.contains("missing")
    expect read_file("p") == "my old plate\n"
  })
}
