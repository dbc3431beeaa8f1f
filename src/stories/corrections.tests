// Stories about which corrections count: an entry's amount against its line's, and then a line's
// correction going with its entry.
import server/scenarios
import ./playing { dinner_row, expect_reports }

test "fixing an entry's typo offline leaves its line's corrected amount" with scenarios {
  text = """
    phones ann ben
    ben write 2027-01-16 64.00 eating-out Luigis
    ann import visa d.csv
    sync
    ben offline
    ann correct visa 2027-01-18 46.00 'LUIGIS TRATTORIA' amount 23.00
    ben correct ben-1 amount 46.00
    """

  expect_reports(text, [("d.csv", dinner_row)], """
    == On every phone, after syncing ==

    Monthly totals
      2027-01  eating-out  23.00
      2027-01  TOTAL       23.00

    Matches
      ben-1  2027-01-16  23.00  eating-out  Luigis  visa 2027-01-18 46.00 'LUIGIS TRATTORIA'

    Unmatched
      none

    Doubtful pairs, counted as two purchases for now
      none

    """)
}

test "a joined line's corrected amount outlasts a typo's fix, but not a new amount" with scenarios {
  text = """
    phones ann ben
    ben write 2027-01-16 64.00 eating-out Luigis
    ann import visa d.csv
    sync
    ben offline
    ann join ben-1 visa 2027-01-18 46.00 'LUIGIS TRATTORIA'
    ann correct visa 2027-01-18 46.00 'LUIGIS TRATTORIA' amount 23.00
    ben correct ben-1 amount 46.00
    ben online
    sync
    ann report
    ann correct ben-1 amount 30.00
    """

  expect_reports(text, [("d.csv", dinner_row)], """
    == On ann's phone, at line 11 ==

    Monthly totals
      2027-01  eating-out  23.00
      2027-01  TOTAL       23.00

    Matches
      ben-1  2027-01-16  23.00  eating-out  Luigis  visa 2027-01-18 46.00 'LUIGIS TRATTORIA' (by hand)

    Unmatched
      none

    Doubtful pairs, counted as two purchases for now
      none

    == On every phone, after syncing ==

    Monthly totals
      2027-01  eating-out  30.00
      2027-01  TOTAL       30.00

    Matches
      ben-1  2027-01-16  30.00  eating-out  Luigis  visa 2027-01-18 46.00 'LUIGIS TRATTORIA' (by hand)

    Unmatched
      none

    Doubtful pairs, counted as two purchases for now
      none

    """)
}

test "mending a typo in a tipped meal leaves its line's corrected amount" with scenarios {
  text = """
    phones ann ben
    ann import visa s.csv
    ann rule luigis tip
    ann write 2027-01-04 64.00 food Luigis
    ann correct visa 2027-01-05 46.00 'LUIGIS TRATTORIA' amount 23
    ann correct ann-1 amount 40
    # Nobody corrected this one's line, so the entry's correction stays.
    ann write 2027-01-20 3.00 food Luigis
    ann correct ann-2 amount 30
    """

  rows = "2027-01-05,LUIGIS TRATTORIA,46.00\n2027-01-21,LUIGIS TRATTORIA,35.00\n"
  expect_reports(text, [("s.csv", rows)], """
    == On every phone, after syncing ==

    Monthly totals
      2027-01  food   53.00
      2027-01  TOTAL  53.00

    Matches
      ann-1  2027-01-04  23.00  food  Luigis  visa 2027-01-05 46.00 'LUIGIS TRATTORIA' (with tip)
      ann-2  2027-01-20  30.00  food  Luigis  visa 2027-01-21 35.00 'LUIGIS TRATTORIA' (with tip)

    Unmatched
      none

    Doubtful pairs, counted as two purchases for now
      none

    Rules
      luigis tip (2 lines)

    """)
}

test "a corrected entry can match, and a join replaces only the amount that it had seen"
    with scenarios {
  text = """
    phones ann ben
    ann write 2027-02-04 8.50 health Bots
    ann write 2027-01-10 30.00 food Dinner
    ann write 2027-01-20 20.00 home Shelf
    ann import visa s.csv
    ann correct ann-1 date 2027-01-04
    ann correct ann-1 shop Boots
    ann correct ann-2 amount 40
    sync
    ann offline
    ann correct ann-3 amount 12
    # Ben has seen the correction to ann-2, but not the one to ann-3.
    ben join ann-2 visa 2027-01-11 46.00 LUIGIS
    ben join ann-3 visa 2027-01-21 24.99 AMZN
    """

  rows = """
    2027-01-05,BOOTS,8.50
    2027-01-11,LUIGIS,46.00
    2027-01-21,AMZN,24.99

    """

  expect_reports(text, [("s.csv", rows)], """
    == On every phone, after syncing ==

    Monthly totals
      2027-01  food    46.00
      2027-01  health   8.50
      2027-01  home    12.00
      2027-01  TOTAL   66.50

    Matches
      ann-1  2027-01-04   8.50  health  Boots   visa 2027-01-05 8.50 BOOTS
      ann-2  2027-01-10  46.00  food    Dinner  visa 2027-01-11 46.00 LUIGIS (by hand)
      ann-3  2027-01-20  12.00  home    Shelf   visa 2027-01-21 24.99 AMZN (by hand)

    Unmatched
      none

    Doubtful pairs, counted as two purchases for now
      none

    """)
}

test "a sync leaves each partner's correction with their own ticket" with scenarios {
  text = """
    phones ann ben
    ann import visa s.csv
    sync
    ann offline
    ann write 2027-01-04 80.00 work Trainline
    ben write 2027-01-04 80.00 holiday Trainline
    ann correct visa 2027-01-05 80.00 TRAINLINE amount 0
    ben correct visa 2027-01-05 80.00 TRAINLINE amount 60
    """

  rows = "2027-01-05,TRAINLINE,80.00\n2027-01-05,TRAINLINE,80.00\n"
  expect_reports(text, [("s.csv", rows)], """
    == On every phone, after syncing ==

    Monthly totals
      2027-01  holiday  60.00
      2027-01  work      0.00
      2027-01  TOTAL    60.00

    Matches
      ann-1  2027-01-04   0.00  work     Trainline  visa 2027-01-05 80.00 TRAINLINE
      ben-1  2027-01-04  60.00  holiday  Trainline  visa 2027-01-05 80.00 TRAINLINE copy 2

    Unmatched
      none

    Doubtful pairs, counted as two purchases for now
      none

    """)
}

test "a corrected date and category follow an entry whose join was displaced" with scenarios {
  text = """
    phones ann ben
    ann import visa s.csv
    sync
    ann offline
    ann write 2027-01-04 80.00 travel Trainline
    ben write 2027-01-04 80.00 holiday Trainline
    ann join ann-1 visa 2027-01-05 80.00 'TRAINLINE 111'
    ann correct visa 2027-01-05 80.00 'TRAINLINE 111' category work
    ann correct visa 2027-01-05 80.00 'TRAINLINE 111' date 2027-02-01
    ben join ben-1 visa 2027-01-05 80.00 'TRAINLINE 111'
    ben correct visa 2027-01-05 80.00 'TRAINLINE 111' amount 60
    """

  rows = "2027-01-05,TRAINLINE 111,80.00\n2027-01-06,TRAINLINE 222,80.00\n"
  expect_reports(text, [("s.csv", rows)], """
    == On every phone, after syncing ==

    Monthly totals
      2027-01  holiday  60.00
      2027-01  TOTAL    60.00
      2027-02  work     80.00
      2027-02  TOTAL    80.00

    Matches
      ann-1  2027-02-01  80.00  work     Trainline  visa 2027-01-06 80.00 'TRAINLINE 222'
      ben-1  2027-01-04  60.00  holiday  Trainline  visa 2027-01-05 80.00 'TRAINLINE 111' (by hand)

    Unmatched
      none

    Doubtful pairs, counted as two purchases for now
      none

    """)
}

test "a correction follows its entry off a removed line, and a newer one replaces it"
    with scenarios {
  text = """
    phones ann ben
    ann import visa s.csv
    sync
    ann offline
    ann write 2027-01-04 80.00 work Trainline
    ben write 2027-01-04 80.00 holiday Trainline
    ben correct visa 2027-01-05 80.00 TRAINLINE amount 60
    ann remove ann-1
    ann remove visa 2027-01-05 80.00 TRAINLINE
    ann online
    sync
    ben report
    ben correct visa 2027-01-05 80.00 TRAINLINE copy 2 amount 50
    """

  rows = "2027-01-05,TRAINLINE,80.00\n2027-01-05,TRAINLINE,80.00\n"
  expect_reports(text, [("s.csv", rows)], """
    == On ben's phone, at line 12 ==

    Monthly totals
      2027-01  holiday  60.00
      2027-01  TOTAL    60.00

    Matches
      ben-1  2027-01-04  60.00  holiday  Trainline  visa 2027-01-05 80.00 TRAINLINE copy 2

    Unmatched
      none

    Doubtful pairs, counted as two purchases for now
      none

    == On every phone, after syncing ==

    Monthly totals
      2027-01  holiday  50.00
      2027-01  TOTAL    50.00

    Matches
      ben-1  2027-01-04  50.00  holiday  Trainline  visa 2027-01-05 80.00 TRAINLINE copy 2

    Unmatched
      none

    Doubtful pairs, counted as two purchases for now
      none

    """)
}

test "a correction stays with its line if its entry is separated from it, or has no line"
    with scenarios {
  text = """
    phones ann ben
    ann import visa s.csv
    sync
    ann offline
    # A separation leaves the correction with its line.
    ann write 2027-01-04 3.20 coffee Pret
    ann correct visa 2027-01-04 3.20 PRET category work
    ann separate ann-1 visa 2027-01-04 3.20 PRET
    # So does an entry that's left with no line: we both wrote down one dinner.
    ann write 2027-01-20 46.00 food Luigis
    ben write 2027-01-20 46.00 food Luigis
    ben correct visa 2027-01-21 46.00 LUIGIS amount 23
    """

  rows = "2027-01-04,PRET,3.20\n2027-01-05,PRET,3.20\n2027-01-21,LUIGIS,46.00\n"
  expect_reports(text, [("s.csv", rows)], """
    == On every phone, after syncing ==

    Monthly totals
      2027-01  coffee   3.20
      2027-01  food    69.00
      2027-01  work     3.20
      2027-01  TOTAL   75.40

    Matches
      ann-1  2027-01-04   3.20  coffee  Pret    visa 2027-01-05 3.20 PRET
      ann-2  2027-01-20  23.00  food    Luigis  visa 2027-01-21 46.00 LUIGIS

    Unmatched
      -      2027-01-04   3.20  work  -       visa 2027-01-04 3.20 PRET
      ben-1  2027-01-20  46.00  food  Luigis

    Doubtful pairs, counted as two purchases for now
      ben-1  2027-01-20  46.00  Luigis  visa 2027-01-21 46.00 LUIGIS  the line matches ann-2, so was this written down twice?

    """)
}

test "a correction follows its entry when an older coffee moves each match on by a line"
    with scenarios {
  text = """
    phones ann ben
    ann import visa s.csv
    sync
    ann offline
    ann write 2027-01-03 3.20 coffee Pret
    ann write 2027-01-05 3.20 coffee Pret
    ann write 2027-01-09 3.20 coffee Pret
    # This line matches ann-3 only because ann-1 and ann-2 have taken the earlier ones.
    ann correct visa 2027-01-10 3.20 PRET category work
    # Ben's older coffee moves each of Ann's on by one line.
    ben write 2027-01-01 3.20 coffee Pret
    """

  rows = """
    2027-01-06,PRET,3.20
    2027-01-08,PRET,3.20
    2027-01-10,PRET,3.20
    2027-01-14,PRET,3.20

    """

  expect_reports(text, [("s.csv", rows)], """
    == On every phone, after syncing ==

    Monthly totals
      2027-01  coffee   9.60
      2027-01  work     3.20
      2027-01  TOTAL   12.80

    Matches
      ben-1  2027-01-01  3.20  coffee  Pret  visa 2027-01-06 3.20 PRET
      ann-1  2027-01-03  3.20  coffee  Pret  visa 2027-01-08 3.20 PRET
      ann-2  2027-01-05  3.20  coffee  Pret  visa 2027-01-10 3.20 PRET
      ann-3  2027-01-09  3.20  work    Pret  visa 2027-01-14 3.20 PRET

    Unmatched
      none

    Doubtful pairs, counted as two purchases for now
      none

    """)
}

test "a correction follows its entry after a rule is forgotten, but not to another amount"
    with scenarios {
  text = """
    phones ann ben
    ann import visa s.csv
    # A correction is still for its entry once the rule that matched them is forgotten.
    ann write 2027-01-04 2.80 transport Tube
    ann rule tfl shop Tube
    ann correct visa 2027-01-05 2.80 TFL amount 1.40
    ann forget tfl shop
    # It doesn't go with its entry to a line with another amount.
    ann write 2027-01-20 46.00 food Luigis
    ann correct visa 2027-01-21 46.00 LUIGIS amount 23
    ann join ann-2 visa 2027-01-22 50.00 LUIGIS
    """

  rows = """
    2027-01-05,TFL,2.80
    2027-01-06,TUBE,2.80
    2027-01-21,LUIGIS,46.00
    2027-01-22,LUIGIS,50.00

    """

  expect_reports(text, [("s.csv", rows)], """
    == On every phone, after syncing ==

    Monthly totals
      2027-01  food           50.00
      2027-01  transport       1.40
      2027-01  uncategorized  25.80
      2027-01  TOTAL          77.20

    Matches
      ann-1  2027-01-04   1.40  transport  Tube    visa 2027-01-06 2.80 TUBE
      ann-2  2027-01-20  50.00  food       Luigis  visa 2027-01-22 50.00 LUIGIS (by hand)

    Unmatched
      -  2027-01-05   2.80  uncategorized  -  visa 2027-01-05 2.80 TFL
      -  2027-01-21  23.00  uncategorized  -  visa 2027-01-21 46.00 LUIGIS

    Doubtful pairs, counted as two purchases for now
      none

    """)
}
