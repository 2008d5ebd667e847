// These tests run the real main on a simulated machine.
import server/scenarios { CommandResult, read_file, run_command, write_file }

fn with_tool(scene: fn()) { scenarios.run(main, autostart: false, scene) }

test "the daybook is printed, or saved" with scenarios {
  with_tool(() => {
    printed = run_command("--seed -3 --floors 10")
    expect printed.exit_code == 0 and printed.stdout.contains("Job -3, of 10 floors")
    expect run_command("--seed -3 --floors 10 --out book.txt") == CommandResult {}
    expect read_file("book.txt") == printed.stdout
  })
}

test "a height out of range is refused" with scenarios {
  with_tool(() => {
    refused = run_command("--floors {each(9, 103)}")
    expect refused.exit_code == 2 and refused.stdout == "" and refused.stderr.contains("--floors")
  })
}

test "a file that can't be saved is reported" with scenarios {
  with_tool(() => {
    failed = run_command("--floors 10 --out nowhere/book.txt")
    expect failed.exit_code == 1 and failed.stderr.contains("no such file or folder")
  })
}

test "one rivet can be looked up, if there was such a rivet" with scenarios {
  with_tool(() => {
    expect run_command("--floors 10 --rivet 1200").stdout.starts_with("No. 1,200 was heated")
    refused = run_command("--floors 10 --rivet 99999")
    expect refused.exit_code == 2 and refused.stderr.contains("--rivet must be 1 to ")
  })
}

test "the plate is saved beside the text, and never overwritten by it" with scenarios {
  with_tool(() => {
    expect run_command("--floors 10 --plate a.svg") == run_command("--floors 10")
    expect (read_file("a.svg") else "").starts_with("<svg ")
    expect run_command("--floors 10 --plate b.svg --out b.svg").exit_code == 2
    expect read_file("b.svg") == read_file("a.svg")
  })
}

test "a file that's refused for being named twice keeps what it had" with scenarios {
  with_tool(() => {
    write_file("book.txt", "an earlier book")
    expect run_command("--floors 10 --out book.txt --plate book.txt").exit_code == 2
    expect read_file("book.txt") == "an earlier book"
  })
}

test "the book, the plate and the answer are all of the job that was asked for" with scenarios {
  with_tool(() => {
    job = site.raise(site.Plan { seed: 7, floors: 12 })
    expect run_command("--seed 7 --floors 12 --plate a.svg").stdout == daybook.write(job)
    expect read_file("a.svg") == plate.draw(job)
    expect run_command("--seed 7 --floors 12 --rivet 900").stdout == inquiry.about(job, 900)
  })
}

test "the default job tells the spec's story, in the spec's order" with scenarios {
  with_tool(() => {
    book = run_command("").stdout.words().list().join(" ")
    after_stove = book.cut_text("The stove drew at once.").1 else panic("the stove is lit")
    (to_saucepan, some(rest)) =
      after_stove.cut_text("it went into the saucepan") else panic("he catches one")
    expect to_saucepan.contains("Mrs. Bassi now has the pitch") and to_saucepan.count("| No. ") == 1
    expect rest.contains("It is twenty floors since Nico caught")
    expect rest.contains("The rivet that mattered most is therefore No. ")
  })
}
