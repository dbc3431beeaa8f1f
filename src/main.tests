// These tests run the real main on a simulated machine, and check its options, files and errors.
// The tests of what a report says are in stories/.
import server/scenarios { CommandResult, run_command, write_file }
import ./stories/playing { january, with_story }

const example: [u8] = embed "../example/story.txt"
const readme: [u8] = embed "../README.md"
const first_story: [u8] = embed "../example/first/story.txt"
const first_statement: [u8] = embed "../example/first/statement.csv"
const example_report: [u8] = embed "../example/report.txt"

fn failure(exit_code: u8, message: Str) -> CommandResult {
  CommandResult { exit_code, stderr: "two-phones: {message}\n" }
}

// Playing a story, whatever fails

test "README.md's first run goes as it's shown" with scenarios {
  with_story(first_story, () => {
    write_file("statement.csv", first_statement)
    result = run_command("story.txt statement.csv")
    expect result.exit_code == 0
    for shown in [first_story, first_statement, result.stdout.bytes] {
      expect readme.contains(concat(["```\n", shown, "```\n"]))
    }

    steps = "sync\nben join ben-1 visa 2027-01-18 46.00 'LUIGIS TRATTORIA'\n"
    write_file("story.txt", concat([first_story, steps]))
    expect readme.contains(steps)
    expect run_command("story.txt statement.csv").stdout.contains("TOTAL          106.70")
  })
}

test "the example's report doesn't depend on what fails" with scenarios {
  with_story(example, () => {
    for seed in 0..10 {
      faults = "--seed {seed} --loss {seed * 10} --repeats 50 --crashes {seed * 5}"
      result = run_command("story.txt january.csv february.csv {faults}")
      expect result.exit_code == 0
      expect result.stdout.bytes == example_report
    }
  })
}

test "a phone's own report has only what has reached it" with scenarios {
  text = "phones ann ben\nben offline\nann write 2027-01-04 9 food Aldi\nsync\nben report\n"
  with_story(text, () => {
    (early, final) = run_command("story.txt").stdout.cut_text("== On every phone, after syncing ==")
    expect early.starts_with("== On ben's phone, at line 5 ==\n\nMonthly totals\n  none\n")
    expect final is some(report) and report.contains("2027-01  food   9.00")
  })
}

test "a phone that's left offline reports on its own, and syncs at the end" with scenarios {
  (away, other) = each(("ann", "ben"), ("ben", "ann"))
  steps = "{away} offline\n{away} write 2027-01-04 9 food Aldi\n{away} report\n{other} report\n"
  with_story("phones ann ben\n{steps}", () => {
    reports = run_command("story.txt").stdout.split_text("== On ").list()[1..]
    expect reports.map(report => report.contains("2027-01  TOTAL  9.00")) == [true, false, true]
  })
}

test "a crash in a story restarts that phone with what it had saved" with scenarios {
  with_story("phones ann ben\nben write 2027-01-04 9 food Aldi\nben crash\n", () => {
    trace = run_command("story.txt --trace --loss 0 --repeats 0 --crashes 0").stderr.lines()
    events = trace.filter(line => line.starts_with("tick ") and not line.contains("sends"))
    expect events.filter_map(line => line.cut_text(": ").1) == [
      "ann starts with 0 changes",
      "ben starts with 0 changes",
      "ben saves its owner's change",
      "ben crashes",
      "ben starts with 1 change",
      "ann gets 1 change from ben",
    ]
  })
}

test "the trace and the summary go to standard error" with scenarios {
  with_story("phones ann ben", () => {
    expect run_command("story.txt --trace --loss 0 --repeats 0 --crashes 0").stderr == """
      tick 1: ann starts with 0 changes
      tick 1: ben starts with 0 changes
      tick 1: ann sends to ben
      tick 1: ben sends to ann
      ticks: 1, messages: 2, lost: 0, repeated: 0, crashes: 0

      """
  })
}

// Files and options

test "a story may name a statement just as the command line does" with scenarios {
  with_story("phones ann ben\nann import visa bank/march.csv\n", () => {
    write_file("bank/march.csv", "date,description,amount\n2027-03-01,ALDI,9\n")
    result = run_command("story.txt bank/march.csv")
    expect result.exit_code == 0 and result.stdout.contains("2027-03  uncategorized  9.00")
  })
}

test "a statement goes by its name or its path, and never by another folder's" with scenarios {
  folders = ["", "./", "bank/", "bank/2027/"]
  (given, written) = (each(folders), each(folders))
  with_story("phones ann ben\nann import visa {written}march.csv\n", () => {
    write_file("{given.trim_prefix("./")}march.csv", january)
    is_known = written == "" or written == given
    expect run_command("story.txt {given}march.csv").exit_code == if is_known { 0 } else { 1 }
  })
}

test "bad files and options are reported" with scenarios {
  with_story(example, () => {
    expect run_command("story.txt february.csv")
      == failure(1, "story.txt:16: january.csv isn't among the statements on the command line")
    expect run_command("story.txt january.csv ./january.csv")
      == failure(2, "two statements are called january.csv")
    expect run_command("missing.txt") == failure(2, `"missing.txt": no such file or folder`)
    expect run_command("story.txt --loss 91") == failure(2, "--loss must be 0 to 90 (see --help)")
  })
}

test "a statement with a bad row ends the run, and no earlier report is printed" with scenarios {
  text = """
    phones ann ben
    ann write 2027-01-04 9.00 food Aldi
    ann report
    ann import visa s.csv
    """

  with_story(text, () => {
    write_file("s.csv", "date,description,amount\n2027-01-05,ALDI,9.00\n2027-01-06,TESCO,twelve\n")
    expect run_command("story.txt s.csv")
      == failure(1, "story.txt:4: s.csv: line 3: expected an amount such as 12.50")
  })
}

// Mistakes in a story

test "a step that a phone refuses ends the run" with scenarios {
  text = "phones ann ben\nann offline\nann write 2027-01-04 9 food Aldi\nben remove ann-1\n"
  with_story(text, () => {
    expect run_command("story.txt") == failure(
      1,
      "story.txt:4: ben's phone doesn't have the entry ann-1. If another phone has it, sync first",
    )
  })
}

test "joining a removed line ends the run" with scenarios {
  line = "visa 2027-01-07 10.99 NETFLIX.COM"
  steps = "ann import visa january.csv\nann write 2027-01-04 9 fun Film\nann remove {line}"
  with_story("phones ann ben\n{steps}\nann join ann-1 {line}\n", () => {
    expect run_command("story.txt january.csv")
      == failure(1, "story.txt:5: the line {line} has been removed. Restore it first")
  })
}

test "a rule with no word that matching reads ends the run" with scenarios {
  with_story("phones ann ben\nann rule 'the *' ignore\n", () => {
    message = "a word that matching reads, and not just punctuation or words such as 'the'"
    expect run_command("story.txt") == failure(1, "story.txt:2: a rule needs {message}")
  })
}

test "giving a tip rule a value ends the run" with scenarios {
  with_story("phones ann ben\nann rule luigis tip\nann rule luigis tip 20\n", () => {
    forms =
      "rule WORDS category CATEGORY, rule WORDS shop NAME, rule WORDS ignore or rule WORDS tip"
    expect run_command("story.txt")
      == failure(1, "story.txt:3: expected: {forms}. Quote any part that has spaces")
  })
}

test "forgetting a rule that the phone doesn't have ends the run" with scenarios {
  with_story("phones ann ben\nann rule tfl shop Tube\nann forget tfl category\n", () => {
    message = "ann's phone has no such rule: tfl category. If another phone has it, sync first"
    expect run_command("story.txt") == failure(1, "story.txt:3: {message}")
  })
}

test "forgetting a tip rule where there's only another kind ends the run" with scenarios {
  with_story("phones ann ben\nann rule luigis shop Dinner\nann forget luigis tip\n", () => {
    message = "ann's phone has no such rule: luigis tip. If another phone has it, sync first"
    expect run_command("story.txt") == failure(1, "story.txt:3: {message}")
  })
}
