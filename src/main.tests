// These tests run the real main on a simulated machine.
import server/scenarios { CommandResult, run_command, write_file }
import ./stories/playing { dinner_row, expect_reports, january, with_story }

const example: [u8] = embed "../example/story.txt"
const example_report: [u8] = embed "../example/report.txt"

fn failure(exit_code: u8, message: Str) -> CommandResult {
  CommandResult { exit_code, stderr: "two-phones: {message}\n" }
}

test "the example's report doesn't depend on what fails" with scenarios {
  with_story(example, () => {
    for seed in 0..10 {
      faults = "--seed {seed} --loss {seed * 10} --repeats 50 --crashes {seed * 5}"
      result = run_command("story.txt january.csv february.csv {faults}")
      expect result.exit_code == 0
      expect result.stdout.bytes == example_report
    }
  })
}

test "a phone's own report has only what has reached it" with scenarios {
  text = "phones ann ben\nben offline\nann write 2027-01-04 9 food Aldi\nsync\nben report\n"
  with_story(text, () => {
    (early, final) = run_command("story.txt").stdout.cut_text("== On every phone, after syncing ==")
    expect early.starts_with("== On ben's phone, at line 5 ==\n\nMonthly totals\n  none\n")
    expect final is some(report) and report.contains("2027-01  food   9.00")
  })
}

test "a phone that's left offline reports on its own, and syncs at the end" with scenarios {
  (away, other) = each(("ann", "ben"), ("ben", "ann"))
  steps = "{away} offline\n{away} write 2027-01-04 9 food Aldi\n{away} report\n{other} report\n"
  with_story("phones ann ben\n{steps}", () => {
    reports = run_command("story.txt").stdout.split_text("== On ").list()[1..]
    expect reports.map(report => report.contains("2027-01  TOTAL  9.00")) == [true, false, true]
  })
}

test "a crash in a story restarts that phone with what it had saved" with scenarios {
  with_story("phones ann ben\nben write 2027-01-04 9 food Aldi\nben crash\n", () => {
    trace = run_command("story.txt --trace --loss 0 --repeats 0 --crashes 0").stderr.lines()
    events = trace.filter(line => line.starts_with("tick ") and not line.contains("sends"))
    expect events.filter_map(line => line.cut_text(": ").1) == [
      "ann starts with 0 changes",
      "ben starts with 0 changes",
      "ben saves its owner's change",
      "ben crashes",
      "ben starts with 1 change",
      "ann gets 1 change from ben",
    ]
  })
}

test "the trace and the summary go to standard error" with scenarios {
  with_story("phones ann ben", () => {
    expect run_command("story.txt --trace --loss 0 --repeats 0 --crashes 0").stderr == """
      tick 1: ann starts with 0 changes
      tick 1: ben starts with 0 changes
      tick 1: ann sends to ben
      tick 1: ben sends to ann
      ticks: 1, messages: 2, lost: 0, repeated: 0, crashes: 0

      """
  })
}

test "a step that a phone refuses ends the run" with scenarios {
  text = "phones ann ben\nann offline\nann write 2027-01-04 9 food Aldi\nben remove ann-1\n"
  with_story(text, () => {
    expect run_command("story.txt") == failure(
      1,
      "story.txt:4: ben's phone doesn't have the entry ann-1. If another phone has it, sync first",
    )
  })
}

test "joining a removed line ends the run" with scenarios {
  line = "visa 2027-01-07 10.99 NETFLIX.COM"
  steps = "ann import visa january.csv\nann write 2027-01-04 9 fun Film\nann remove {line}"
  with_story("phones ann ben\n{steps}\nann join ann-1 {line}\n", () => {
    expect run_command("story.txt january.csv")
      == failure(1, "story.txt:5: the line {line} has been removed. Restore it first")
  })
}

test "a story may name a statement just as the command line does" with scenarios {
  with_story("phones ann ben\nann import visa bank/march.csv\n", () => {
    write_file("bank/march.csv", "date,description,amount\n2027-03-01,ALDI,9\n")
    result = run_command("story.txt bank/march.csv")
    expect result.exit_code == 0 and result.stdout.contains("2027-03  uncategorized  9.00")
  })
}

test "a statement goes by its name or its path, and never by another folder's" with scenarios {
  folders = ["", "./", "bank/", "bank/2027/"]
  (given, written) = (each(folders), each(folders))
  with_story("phones ann ben\nann import visa {written}march.csv\n", () => {
    write_file("{given.trim_prefix("./")}march.csv", january)
    is_known = written == "" or written == given
    expect run_command("story.txt {given}march.csv").exit_code == if is_known { 0 } else { 1 }
  })
}

test "bad files and options are reported" with scenarios {
  with_story(example, () => {
    expect run_command("story.txt february.csv")
      == failure(1, "story.txt:16: january.csv isn't among the statements on the command line")
    expect run_command("story.txt january.csv ./january.csv")
      == failure(2, "two statements are called january.csv")
    expect run_command("missing.txt") == failure(2, `"missing.txt": no such file or folder`)
    expect run_command("story.txt --loss 91") == failure(2, "--loss must be 0 to 90 (see --help)")
  })
}

test "fixing an entry's typo offline leaves its line's corrected amount" with scenarios {
  text = """
    phones ann ben
    ben write 2027-01-16 64.00 eating-out Luigis
    ann import visa d.csv
    sync
    ben offline
    ann correct visa 2027-01-18 46.00 'LUIGIS TRATTORIA' amount 23.00
    ben correct ben-1 amount 46.00
    """

  expect_reports(text, [("d.csv", dinner_row)], """
    == On every phone, after syncing ==

    Monthly totals
      2027-01  eating-out  23.00
      2027-01  TOTAL       23.00

    Matches
      ben-1  2027-01-16  23.00  eating-out  Luigis  visa 2027-01-18 46.00 'LUIGIS TRATTORIA'

    Unmatched
      none

    Doubtful pairs, counted as two purchases for now
      none

    """)
}

test "a joined line's corrected amount outlasts a typo's fix, but not a new amount" with scenarios {
  text = """
    phones ann ben
    ben write 2027-01-16 64.00 eating-out Luigis
    ann import visa d.csv
    sync
    ben offline
    ann join ben-1 visa 2027-01-18 46.00 'LUIGIS TRATTORIA'
    ann correct visa 2027-01-18 46.00 'LUIGIS TRATTORIA' amount 23.00
    ben correct ben-1 amount 46.00
    ben online
    sync
    ann report
    ann correct ben-1 amount 30.00
    """

  expect_reports(text, [("d.csv", dinner_row)], """
    == On ann's phone, at line 11 ==

    Monthly totals
      2027-01  eating-out  23.00
      2027-01  TOTAL       23.00

    Matches
      ben-1  2027-01-16  23.00  eating-out  Luigis  visa 2027-01-18 46.00 'LUIGIS TRATTORIA' (by hand)

    Unmatched
      none

    Doubtful pairs, counted as two purchases for now
      none

    == On every phone, after syncing ==

    Monthly totals
      2027-01  eating-out  30.00
      2027-01  TOTAL       30.00

    Matches
      ben-1  2027-01-16  30.00  eating-out  Luigis  visa 2027-01-18 46.00 'LUIGIS TRATTORIA' (by hand)

    Unmatched
      none

    Doubtful pairs, counted as two purchases for now
      none

    """)
}

test "forgetting a rule that the phone doesn't have ends the run" with scenarios {
  with_story("phones ann ben\nann rule tfl shop Tube\nann forget tfl category\n", () => {
    message = "ann's phone has no such rule: tfl category. If another phone has it, sync first"
    expect run_command("story.txt") == failure(1, "story.txt:3: {message}")
  })
}

test "a rule with no word that matching reads ends the run" with scenarios {
  with_story("phones ann ben\nann rule 'the *' ignore\n", () => {
    message = "a word that matching reads, and not just punctuation or words such as 'the'"
    expect run_command("story.txt") == failure(1, "story.txt:2: a rule needs {message}")
  })
}

test "forgetting a tip rule where there's only another kind ends the run" with scenarios {
  with_story("phones ann ben\nann rule luigis shop Dinner\nann forget luigis tip\n", () => {
    message = "ann's phone has no such rule: luigis tip. If another phone has it, sync first"
    expect run_command("story.txt") == failure(1, "story.txt:3: {message}")
  })
}

test "giving a tip rule a value ends the run" with scenarios {
  with_story("phones ann ben\nann rule luigis tip\nann rule luigis tip 20\n", () => {
    forms =
      "rule WORDS category CATEGORY, rule WORDS shop NAME, rule WORDS ignore or rule WORDS tip"
    expect run_command("story.txt")
      == failure(1, "story.txt:3: expected: {forms}. Quote any part that has spaces")
  })
}

test "a sync leaves each partner's correction with their own ticket" with scenarios {
  text = """
    phones ann ben
    ann import visa s.csv
    sync
    ann offline
    ann write 2027-01-04 80.00 work Trainline
    ben write 2027-01-04 80.00 holiday Trainline
    ann correct visa 2027-01-05 80.00 TRAINLINE amount 0
    ben correct visa 2027-01-05 80.00 TRAINLINE amount 60
    """

  rows = "2027-01-05,TRAINLINE,80.00\n2027-01-05,TRAINLINE,80.00\n"
  expect_reports(text, [("s.csv", rows)], """
    == On every phone, after syncing ==

    Monthly totals
      2027-01  holiday  60.00
      2027-01  work      0.00
      2027-01  TOTAL    60.00

    Matches
      ann-1  2027-01-04   0.00  work     Trainline  visa 2027-01-05 80.00 TRAINLINE
      ben-1  2027-01-04  60.00  holiday  Trainline  visa 2027-01-05 80.00 TRAINLINE copy 2

    Unmatched
      none

    Doubtful pairs, counted as two purchases for now
      none

    """)
}

test "a corrected date and category follow an entry whose join was displaced" with scenarios {
  text = """
    phones ann ben
    ann import visa s.csv
    sync
    ann offline
    ann write 2027-01-04 80.00 travel Trainline
    ben write 2027-01-04 80.00 holiday Trainline
    ann join ann-1 visa 2027-01-05 80.00 'TRAINLINE 111'
    ann correct visa 2027-01-05 80.00 'TRAINLINE 111' category work
    ann correct visa 2027-01-05 80.00 'TRAINLINE 111' date 2027-02-01
    ben join ben-1 visa 2027-01-05 80.00 'TRAINLINE 111'
    ben correct visa 2027-01-05 80.00 'TRAINLINE 111' amount 60
    """

  rows = "2027-01-05,TRAINLINE 111,80.00\n2027-01-06,TRAINLINE 222,80.00\n"
  expect_reports(text, [("s.csv", rows)], """
    == On every phone, after syncing ==

    Monthly totals
      2027-01  holiday  60.00
      2027-01  TOTAL    60.00
      2027-02  work     80.00
      2027-02  TOTAL    80.00

    Matches
      ann-1  2027-02-01  80.00  work     Trainline  visa 2027-01-06 80.00 'TRAINLINE 222'
      ben-1  2027-01-04  60.00  holiday  Trainline  visa 2027-01-05 80.00 'TRAINLINE 111' (by hand)

    Unmatched
      none

    Doubtful pairs, counted as two purchases for now
      none

    """)
}

test "a correction follows its entry off a removed line, and a newer one replaces it"
    with scenarios {
  text = """
    phones ann ben
    ann import visa s.csv
    sync
    ann offline
    ann write 2027-01-04 80.00 work Trainline
    ben write 2027-01-04 80.00 holiday Trainline
    ben correct visa 2027-01-05 80.00 TRAINLINE amount 60
    ann remove ann-1
    ann remove visa 2027-01-05 80.00 TRAINLINE
    ann online
    sync
    ben report
    ben correct visa 2027-01-05 80.00 TRAINLINE copy 2 amount 50
    """

  rows = "2027-01-05,TRAINLINE,80.00\n2027-01-05,TRAINLINE,80.00\n"
  expect_reports(text, [("s.csv", rows)], """
    == On ben's phone, at line 12 ==

    Monthly totals
      2027-01  holiday  60.00
      2027-01  TOTAL    60.00

    Matches
      ben-1  2027-01-04  60.00  holiday  Trainline  visa 2027-01-05 80.00 TRAINLINE copy 2

    Unmatched
      none

    Doubtful pairs, counted as two purchases for now
      none

    == On every phone, after syncing ==

    Monthly totals
      2027-01  holiday  50.00
      2027-01  TOTAL    50.00

    Matches
      ben-1  2027-01-04  50.00  holiday  Trainline  visa 2027-01-05 80.00 TRAINLINE copy 2

    Unmatched
      none

    Doubtful pairs, counted as two purchases for now
      none

    """)
}

test "a correction stays with its line if its entry is separated from it, or has no line"
    with scenarios {
  text = """
    phones ann ben
    ann import visa s.csv
    sync
    ann offline
    # A separation leaves the correction with its line.
    ann write 2027-01-04 3.20 coffee Pret
    ann correct visa 2027-01-04 3.20 PRET category work
    ann separate ann-1 visa 2027-01-04 3.20 PRET
    # So does an entry that's left with no line: we both wrote down one dinner.
    ann write 2027-01-20 46.00 food Luigis
    ben write 2027-01-20 46.00 food Luigis
    ben correct visa 2027-01-21 46.00 LUIGIS amount 23
    """

  rows = "2027-01-04,PRET,3.20\n2027-01-05,PRET,3.20\n2027-01-21,LUIGIS,46.00\n"
  expect_reports(text, [("s.csv", rows)], """
    == On every phone, after syncing ==

    Monthly totals
      2027-01  coffee   3.20
      2027-01  food    69.00
      2027-01  work     3.20
      2027-01  TOTAL   75.40

    Matches
      ann-1  2027-01-04   3.20  coffee  Pret    visa 2027-01-05 3.20 PRET
      ann-2  2027-01-20  23.00  food    Luigis  visa 2027-01-21 46.00 LUIGIS

    Unmatched
      -      2027-01-04   3.20  work  -       visa 2027-01-04 3.20 PRET
      ben-1  2027-01-20  46.00  food  Luigis

    Doubtful pairs, counted as two purchases for now
      ben-1  2027-01-20  46.00  Luigis  visa 2027-01-21 46.00 LUIGIS  the line matches ann-2, so was this written down twice?

    """)
}

test "mending a typo in a tipped meal leaves its line's corrected amount" with scenarios {
  text = """
    phones ann ben
    ann import visa s.csv
    ann rule luigis tip
    ann write 2027-01-04 64.00 food Luigis
    ann correct visa 2027-01-05 46.00 'LUIGIS TRATTORIA' amount 23
    ann correct ann-1 amount 40
    # Nobody corrected this one's line, so the entry's correction stays.
    ann write 2027-01-20 3.00 food Luigis
    ann correct ann-2 amount 30
    """

  rows = "2027-01-05,LUIGIS TRATTORIA,46.00\n2027-01-21,LUIGIS TRATTORIA,35.00\n"
  expect_reports(text, [("s.csv", rows)], """
    == On every phone, after syncing ==

    Monthly totals
      2027-01  food   53.00
      2027-01  TOTAL  53.00

    Matches
      ann-1  2027-01-04  23.00  food  Luigis  visa 2027-01-05 46.00 'LUIGIS TRATTORIA' (with tip)
      ann-2  2027-01-20  30.00  food  Luigis  visa 2027-01-21 35.00 'LUIGIS TRATTORIA' (with tip)

    Unmatched
      none

    Doubtful pairs, counted as two purchases for now
      none

    Rules
      luigis tip (2 lines)

    """)
}

test "three phones count overlapping statements once, whatever their case, spacing and columns"
    with scenarios {
  text = """
    phones ann ben tablet
    ann offline
    ann import visa jan.csv
    ben import VISA feb.csv
    tablet write 2027-01-30 3.20 coffee Pret
    ann crash
    """

  jan = """
    date,description,amount
    2027-01-29,TESCO STORES,54.30
    2027-01-31,PRET A MANGER,3.20

    """

  feb = """
    Amount,Ref,Description,Date
    3.20,a,pret  a manger,2027-01-31
    3.20,b,Pret A Manger,2027-01-31
    -10.00,c,Tesco Stores,2027-02-02

    """

  expected = """
    == On every phone, after syncing ==

    Monthly totals
      2027-01  coffee           3.20
      2027-01  uncategorized   57.50
      2027-01  TOTAL           60.70
      2027-02  uncategorized  -10.00
      2027-02  TOTAL          -10.00

    Matches
      tablet-1  2027-01-30  3.20  coffee  Pret  visa 2027-01-31 3.20 'PRET A MANGER'

    Unmatched
      -  2027-01-29   54.30  uncategorized  -  visa 2027-01-29 54.30 'TESCO STORES'
      -  2027-01-31    3.20  uncategorized  -  visa 2027-01-31 3.20 'PRET A MANGER' copy 2
      -  2027-02-02  -10.00  uncategorized  -  visa 2027-02-02 -10.00 'TESCO STORES'

    Doubtful pairs, counted as two purchases for now
      none

    """

  with_story(text, () => {
    write_file("jan.csv", jan)
    write_file("feb.csv", feb)
    result = run_command("story.txt jan.csv feb.csv --seed 7 --loss 60 --repeats 30 --crashes 20")
    expect result.exit_code == 0
    expect result.stdout == expected
  })
}

test "a join that hadn't heard of a separation is doubtful until it's made again" with scenarios {
  text = """
    phones ann ben
    ann write 2027-01-16 40.00 food Luigis
    ann import visa s.csv
    sync
    ann offline
    ann separate ann-1 visa 2027-01-18 46.00 LUIGIS
    ben join ann-1 visa 2027-01-18 46.00 LUIGIS
    ann online
    sync
    ann report
    ann join ann-1 visa 2027-01-18 46.00 LUIGIS
    """

  meal = "2027-01-18,LUIGIS,46.00\n"
  expect_reports(text, [("s.csv", meal)], """
    == On ann's phone, at line 10 ==

    Monthly totals
      2027-01  food           40.00
      2027-01  uncategorized  46.00
      2027-01  TOTAL          86.00

    Matches
      none

    Unmatched
      ann-1  2027-01-16  40.00  food           Luigis
      -      2027-01-18  46.00  uncategorized  -       visa 2027-01-18 46.00 LUIGIS

    Doubtful pairs, counted as two purchases for now
      ann-1  2027-01-16  40.00  Luigis  visa 2027-01-18 46.00 LUIGIS  one phone joined these while another separated them

    == On every phone, after syncing ==

    Monthly totals
      2027-01  food   46.00
      2027-01  TOTAL  46.00

    Matches
      ann-1  2027-01-16  46.00  food  Luigis  visa 2027-01-18 46.00 LUIGIS (by hand)

    Unmatched
      none

    Doubtful pairs, counted as two purchases for now
      none

    """)
}

test "a corrected entry can match, and a join replaces only the amount that it had seen"
    with scenarios {
  text = """
    phones ann ben
    ann write 2027-02-04 8.50 health Bots
    ann write 2027-01-10 30.00 food Dinner
    ann write 2027-01-20 20.00 home Shelf
    ann import visa s.csv
    ann correct ann-1 date 2027-01-04
    ann correct ann-1 shop Boots
    ann correct ann-2 amount 40
    sync
    ann offline
    ann correct ann-3 amount 12
    # Ben has seen the correction to ann-2, but not the one to ann-3.
    ben join ann-2 visa 2027-01-11 46.00 LUIGIS
    ben join ann-3 visa 2027-01-21 24.99 AMZN
    """

  rows = """
    2027-01-05,BOOTS,8.50
    2027-01-11,LUIGIS,46.00
    2027-01-21,AMZN,24.99

    """

  expect_reports(text, [("s.csv", rows)], """
    == On every phone, after syncing ==

    Monthly totals
      2027-01  food    46.00
      2027-01  health   8.50
      2027-01  home    12.00
      2027-01  TOTAL   66.50

    Matches
      ann-1  2027-01-04   8.50  health  Boots   visa 2027-01-05 8.50 BOOTS
      ann-2  2027-01-10  46.00  food    Dinner  visa 2027-01-11 46.00 LUIGIS (by hand)
      ann-3  2027-01-20  12.00  home    Shelf   visa 2027-01-21 24.99 AMZN (by hand)

    Unmatched
      none

    Doubtful pairs, counted as two purchases for now
      none

    """)
}

test "a correction follows its entry when an older coffee moves each match on by a line"
    with scenarios {
  text = """
    phones ann ben
    ann import visa s.csv
    sync
    ann offline
    ann write 2027-01-03 3.20 coffee Pret
    ann write 2027-01-05 3.20 coffee Pret
    ann write 2027-01-09 3.20 coffee Pret
    # This line matches ann-3 only because ann-1 and ann-2 have taken the earlier ones.
    ann correct visa 2027-01-10 3.20 PRET category work
    # Ben's older coffee moves each of Ann's on by one line.
    ben write 2027-01-01 3.20 coffee Pret
    """

  rows = """
    2027-01-06,PRET,3.20
    2027-01-08,PRET,3.20
    2027-01-10,PRET,3.20
    2027-01-14,PRET,3.20

    """

  expect_reports(text, [("s.csv", rows)], """
    == On every phone, after syncing ==

    Monthly totals
      2027-01  coffee   9.60
      2027-01  work     3.20
      2027-01  TOTAL   12.80

    Matches
      ben-1  2027-01-01  3.20  coffee  Pret  visa 2027-01-06 3.20 PRET
      ann-1  2027-01-03  3.20  coffee  Pret  visa 2027-01-08 3.20 PRET
      ann-2  2027-01-05  3.20  coffee  Pret  visa 2027-01-10 3.20 PRET
      ann-3  2027-01-09  3.20  work    Pret  visa 2027-01-14 3.20 PRET

    Unmatched
      none

    Doubtful pairs, counted as two purchases for now
      none

    """)
}

test "a correction follows its entry after a rule is forgotten, but not to another amount"
    with scenarios {
  text = """
    phones ann ben
    ann import visa s.csv
    # A correction is still for its entry once the rule that matched them is forgotten.
    ann write 2027-01-04 2.80 transport Tube
    ann rule tfl shop Tube
    ann correct visa 2027-01-05 2.80 TFL amount 1.40
    ann forget tfl shop
    # It doesn't go with its entry to a line with another amount.
    ann write 2027-01-20 46.00 food Luigis
    ann correct visa 2027-01-21 46.00 LUIGIS amount 23
    ann join ann-2 visa 2027-01-22 50.00 LUIGIS
    """

  rows = """
    2027-01-05,TFL,2.80
    2027-01-06,TUBE,2.80
    2027-01-21,LUIGIS,46.00
    2027-01-22,LUIGIS,50.00

    """

  expect_reports(text, [("s.csv", rows)], """
    == On every phone, after syncing ==

    Monthly totals
      2027-01  food           50.00
      2027-01  transport       1.40
      2027-01  uncategorized  25.80
      2027-01  TOTAL          77.20

    Matches
      ann-1  2027-01-04   1.40  transport  Tube    visa 2027-01-06 2.80 TUBE
      ann-2  2027-01-20  50.00  food       Luigis  visa 2027-01-22 50.00 LUIGIS (by hand)

    Unmatched
      -  2027-01-05   2.80  uncategorized  -  visa 2027-01-05 2.80 TFL
      -  2027-01-21  23.00  uncategorized  -  visa 2027-01-21 46.00 LUIGIS

    Doubtful pairs, counted as two purchases for now
      none

    """)
}

test "identical lines raise one question, a refund none, and a spare entry one" with scenarios {
  text = """
    phones ann ben
    ann import visa s.csv
    # Identical lines raise one question, about a free one, and the refund raises none.
    ann write 2027-01-04 40.00 food Luigis
    ben write 2027-01-04 46.00 food Luigis
    # One shopping trip is written down twice, under different names.
    ann write 2027-01-20 20.00 food Tesco
    ben write 2027-01-20 20.00 food Shopping
    """

  rows = """
    2027-01-05,LUIGIS,46.00
    2027-01-05,LUIGIS,46.00
    2027-01-05,LUIGIS,46.00
    2027-01-06,LUIGIS,-40.00
    2027-01-21,TESCO,20.00

    """

  expect_reports(text, [("s.csv", rows)], """
    == On every phone, after syncing ==

    Monthly totals
      2027-01  food           126.00
      2027-01  uncategorized   52.00
      2027-01  TOTAL          178.00

    Matches
      ben-1  2027-01-04  46.00  food  Luigis  visa 2027-01-05 46.00 LUIGIS
      ann-2  2027-01-20  20.00  food  Tesco   visa 2027-01-21 20.00 TESCO

    Unmatched
      ann-1  2027-01-04   40.00  food           Luigis
      -      2027-01-05   46.00  uncategorized  -         visa 2027-01-05 46.00 LUIGIS copy 2
      -      2027-01-05   46.00  uncategorized  -         visa 2027-01-05 46.00 LUIGIS copy 3
      -      2027-01-06  -40.00  uncategorized  -         visa 2027-01-06 -40.00 LUIGIS
      ben-2  2027-01-20   20.00  food           Shopping

    Doubtful pairs, counted as two purchases for now
      ann-1  2027-01-04  40.00  Luigis    visa 2027-01-05 46.00 LUIGIS copy 2  the amounts differ
      ben-2  2027-01-20  20.00  Shopping  visa 2027-01-21 20.00 TESCO          the line matches ann-2, so was this written down twice?

    """)
}

test "a statement with a bad row ends the run, and no earlier report is printed" with scenarios {
  text = """
    phones ann ben
    ann write 2027-01-04 9.00 food Aldi
    ann report
    ann import visa s.csv
    """

  with_story(text, () => {
    write_file("s.csv", "date,description,amount\n2027-01-05,ALDI,9.00\n2027-01-06,TESCO,twelve\n")
    expect run_command("story.txt s.csv")
      == failure(1, "story.txt:4: s.csv: line 3: expected an amount such as 12.50")
  })
}
