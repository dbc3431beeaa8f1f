// Stories about tip rules.
import server/scenarios
import ./playing { expect_reports }

test "a tip rule matches a meal with its line, once it has been synced" with scenarios {
  text = """
    phones ann ben
    ben offline
    ben rule "Luigi's" tip
    ben crash
    ann write 2027-01-30 40.00 eating-out "Luigi's"
    ann write 2027-02-10 20.00 groceries Tesco
    ann import visa visa.csv
    ann report
    """

  rows = """
    2027-02-01,LUIGIS TRATTORIA,46.00
    2027-02-11,TESCO STORES,23.00

    """

  expect_reports(text, [("visa.csv", rows)], """
    == On ann's phone, at line 8 ==

    Monthly totals
      2027-01  eating-out     40.00
      2027-01  TOTAL          40.00
      2027-02  groceries      20.00
      2027-02  uncategorized  69.00
      2027-02  TOTAL          89.00

    Matches
      none

    Unmatched
      ann-1  2027-01-30  40.00  eating-out     Luigi's
      -      2027-02-01  46.00  uncategorized  -        visa 2027-02-01 46.00 'LUIGIS TRATTORIA'
      ann-2  2027-02-10  20.00  groceries      Tesco
      -      2027-02-11  23.00  uncategorized  -        visa 2027-02-11 23.00 'TESCO STORES'

    Doubtful pairs, counted as two purchases for now
      ann-1  2027-01-30  40.00  Luigi's  visa 2027-02-01 46.00 'LUIGIS TRATTORIA'  the amounts differ
      ann-2  2027-02-10  20.00  Tesco    visa 2027-02-11 23.00 'TESCO STORES'      the amounts differ

    == On every phone, after syncing ==

    Monthly totals
      2027-01  eating-out     46.00
      2027-01  TOTAL          46.00
      2027-02  groceries      20.00
      2027-02  uncategorized  23.00
      2027-02  TOTAL          43.00

    Matches
      ann-1  2027-01-30  46.00  eating-out  Luigi's  visa 2027-02-01 46.00 'LUIGIS TRATTORIA' (with tip)

    Unmatched
      ann-2  2027-02-10  20.00  groceries      Tesco
      -      2027-02-11  23.00  uncategorized  -      visa 2027-02-11 23.00 'TESCO STORES'

    Doubtful pairs, counted as two purchases for now
      ann-2  2027-02-10  20.00  Tesco  visa 2027-02-11 23.00 'TESCO STORES'  the amounts differ

    Rules
      luigis tip (1 line)

    """)
}

test "a tip is at most a quarter of an amount above zero, with no rounding" with scenarios {
  text = """
    phones ann ben
    ann rule luigis tip
    ann write 2027-01-04 40.00 meals Luigis
    ann write 2027-01-20 40.00 meals Luigis
    ann write 2027-02-04 10.03 meals Luigis
    ann write 2027-02-20 10.03 meals Luigis
    ann write 2027-03-04 40.00 meals Luigis
    ann write 2027-03-20 -40.00 meals Luigis
    ann import visa visa.csv
    """

  rows = """
    2027-01-05,LUIGIS,50.00
    2027-01-21,LUIGIS,50.01
    2027-02-05,LUIGIS,12.53
    2027-02-21,LUIGIS,12.54
    2027-03-05,LUIGIS,39.99
    2027-03-21,LUIGIS,-36.00

    """

  expect_reports(text, [("visa.csv", rows)], """
    == On every phone, after syncing ==

    Monthly totals
      2027-01  meals           90.00
      2027-01  uncategorized   50.01
      2027-01  TOTAL          140.01
      2027-02  meals           22.56
      2027-02  uncategorized   12.54
      2027-02  TOTAL           35.10
      2027-03  meals            0.00
      2027-03  uncategorized    3.99
      2027-03  TOTAL            3.99

    Matches
      ann-1  2027-01-04  50.00  meals  Luigis  visa 2027-01-05 50.00 LUIGIS (with tip)
      ann-3  2027-02-04  12.53  meals  Luigis  visa 2027-02-05 12.53 LUIGIS (with tip)

    Unmatched
      ann-2  2027-01-20   40.00  meals          Luigis
      -      2027-01-21   50.01  uncategorized  -       visa 2027-01-21 50.01 LUIGIS
      ann-4  2027-02-20   10.03  meals          Luigis
      -      2027-02-21   12.54  uncategorized  -       visa 2027-02-21 12.54 LUIGIS
      ann-5  2027-03-04   40.00  meals          Luigis
      -      2027-03-05   39.99  uncategorized  -       visa 2027-03-05 39.99 LUIGIS
      ann-6  2027-03-20  -40.00  meals          Luigis
      -      2027-03-21  -36.00  uncategorized  -       visa 2027-03-21 -36.00 LUIGIS

    Doubtful pairs, counted as two purchases for now
      ann-2  2027-01-20   40.00  Luigis  visa 2027-01-21 50.01 LUIGIS   the amounts differ
      ann-4  2027-02-20   10.03  Luigis  visa 2027-02-21 12.54 LUIGIS   the amounts differ
      ann-5  2027-03-04   40.00  Luigis  visa 2027-03-05 39.99 LUIGIS   the amounts differ
      ann-6  2027-03-20  -40.00  Luigis  visa 2027-03-21 -36.00 LUIGIS  the amounts differ

    Rules
      luigis tip (6 lines)

    """)
}

test "a match with a tip needs the dates and the words to agree" with scenarios {
  text = """
    phones ann ben
    ann rule luigis tip
    ann write 2027-01-04 40.00 meals Luigis
    ann write 2027-02-04 40.00 meals Luigis
    ann write 2027-03-04 40.00 meals Luigis
    ann write 2027-04-04 40.00 meals 'Luigis Deli'
    ben import visa visa.csv
    """

  rows = """
    2027-01-09,LUIGIS,40.01
    2027-02-10,LUIGIS,44.00
    2027-03-03,LUIGIS,44.00
    2027-04-05,LUIGIS,44.00

    """

  expect_reports(text, [("visa.csv", rows)], """
    == On every phone, after syncing ==

    Monthly totals
      2027-01  meals          40.01
      2027-01  TOTAL          40.01
      2027-02  meals          40.00
      2027-02  uncategorized  44.00
      2027-02  TOTAL          84.00
      2027-03  meals          40.00
      2027-03  uncategorized  44.00
      2027-03  TOTAL          84.00
      2027-04  meals          40.00
      2027-04  uncategorized  44.00
      2027-04  TOTAL          84.00

    Matches
      ann-1  2027-01-04  40.01  meals  Luigis  visa 2027-01-09 40.01 LUIGIS (with tip)

    Unmatched
      ann-2  2027-02-04  40.00  meals          Luigis
      -      2027-02-10  44.00  uncategorized  -            visa 2027-02-10 44.00 LUIGIS
      -      2027-03-03  44.00  uncategorized  -            visa 2027-03-03 44.00 LUIGIS
      ann-3  2027-03-04  40.00  meals          Luigis
      ann-4  2027-04-04  40.00  meals          Luigis Deli
      -      2027-04-05  44.00  uncategorized  -            visa 2027-04-05 44.00 LUIGIS

    Doubtful pairs, counted as two purchases for now
      ann-2  2027-02-04  40.00  Luigis       visa 2027-02-10 44.00 LUIGIS  the amounts differ, and the line is dated long after the entry
      ann-3  2027-03-04  40.00  Luigis       visa 2027-03-03 44.00 LUIGIS  the amounts differ, and the line is dated before the entry
      ann-4  2027-04-04  40.00  Luigis Deli  visa 2027-04-05 44.00 LUIGIS  the amounts differ, and the wording differs

    Rules
      luigis tip (4 lines)

    """)
}

test "a tip rule works beside the other kinds, until it's forgotten" with scenarios {
  text = """
    phones ann ben
    ann rule 'sq ltg' tip
    ann rule 'sq ltg' shop Luigis
    ann rule 'sq ltg' category takeaway
    ann rule 'ltg deposit' ignore
    ann write 2027-01-04 40.00 meals "Luigi's"
    ann import visa visa.csv
    ann report
    sync
    ben forget 'SQ *LTG' tip
    """

  rows = """
    2027-01-04,SQ *LTG DEPOSIT,45.00
    2027-01-05,SQ *LTG,46.00
    2027-01-25,SQ *LTG,18.00

    """

  expect_reports(text, [("visa.csv", rows)], """
    == On ann's phone, at line 8 ==

    Monthly totals
      2027-01  meals     46.00
      2027-01  takeaway  18.00
      2027-01  TOTAL     64.00

    Matches
      ann-1  2027-01-04  46.00  meals  Luigi's  visa 2027-01-05 46.00 'SQ *LTG' (with tip)

    Unmatched
      -  2027-01-25  18.00  takeaway  -  visa 2027-01-25 18.00 'SQ *LTG'

    Doubtful pairs, counted as two purchases for now
      none

    Rules
      'ltg deposit' ignore (1 line)
      'sq ltg' category takeaway (3 lines)
      'sq ltg' shop Luigis (3 lines)
      'sq ltg' tip (3 lines)

    Left out by a rule
      visa 2027-01-04 45.00 'SQ *LTG DEPOSIT'

    == On every phone, after syncing ==

    Monthly totals
      2027-01  meals      40.00
      2027-01  takeaway   64.00
      2027-01  TOTAL     104.00

    Matches
      none

    Unmatched
      ann-1  2027-01-04  40.00  meals     Luigi's
      -      2027-01-05  46.00  takeaway  -        visa 2027-01-05 46.00 'SQ *LTG'
      -      2027-01-25  18.00  takeaway  -        visa 2027-01-25 18.00 'SQ *LTG'

    Doubtful pairs, counted as two purchases for now
      ann-1  2027-01-04  40.00  Luigi's  visa 2027-01-05 46.00 'SQ *LTG'  the amounts differ

    Rules
      'ltg deposit' ignore (1 line)
      'sq ltg' category takeaway (3 lines)
      'sq ltg' shop Luigis (3 lines)

    Left out by a rule
      visa 2027-01-04 45.00 'SQ *LTG DEPOSIT'

    """)
}

test "an exact match comes before a tip, and the spare entry is questioned" with scenarios {
  text = """
    phones ann ben
    ann rule luigis tip
    ann write 2027-01-04 40.00 meals Luigis
    ben write 2027-01-05 46.00 meals Luigis
    ann write 2027-02-04 30.00 meals Luigis
    ann import visa visa.csv
    """

  rows = """
    2027-01-06,LUIGIS,46.00
    2027-02-05,LUIGIS,33.00
    2027-02-07,LUIGIS,30.00

    """

  expect_reports(text, [("visa.csv", rows)], """
    == On every phone, after syncing ==

    Monthly totals
      2027-01  meals          86.00
      2027-01  TOTAL          86.00
      2027-02  meals          30.00
      2027-02  uncategorized  33.00
      2027-02  TOTAL          63.00

    Matches
      ben-1  2027-01-05  46.00  meals  Luigis  visa 2027-01-06 46.00 LUIGIS
      ann-2  2027-02-04  30.00  meals  Luigis  visa 2027-02-07 30.00 LUIGIS

    Unmatched
      ann-1  2027-01-04  40.00  meals          Luigis
      -      2027-02-05  33.00  uncategorized  -       visa 2027-02-05 33.00 LUIGIS

    Doubtful pairs, counted as two purchases for now
      ann-1  2027-01-04  40.00  Luigis  visa 2027-01-06 46.00 LUIGIS  the line matches ben-1, so was this written down twice?

    Rules
      luigis tip (3 lines)

    """)
}

test "the oldest entry takes the oldest tipped line, and identical lines raise one question"
    with scenarios {
  text = """
    phones ann ben
    ben rule luigis tip
    ben write 2027-01-04 40.00 meals Luigis
    ann write 2027-01-05 42.00 meals Luigis
    ann write 2027-02-04 20.00 meals Luigis
    ann write 2027-02-04 20.00 meals Luigis
    ben write 2027-02-05 21.00 meals Luigis
    ann import visa visa.csv
    ben import visa visa.csv
    """

  rows = """
    2027-01-06,LUIGIS,48.00
    2027-01-07,LUIGIS,44.00
    2027-02-06,LUIGIS,22.00
    2027-02-06,LUIGIS,22.00

    """

  expect_reports(text, [("visa.csv", rows)], """
    == On every phone, after syncing ==

    Monthly totals
      2027-01  meals  92.00
      2027-01  TOTAL  92.00
      2027-02  meals  65.00
      2027-02  TOTAL  65.00

    Matches
      ben-1  2027-01-04  48.00  meals  Luigis  visa 2027-01-06 48.00 LUIGIS (with tip)
      ann-1  2027-01-05  44.00  meals  Luigis  visa 2027-01-07 44.00 LUIGIS (with tip)
      ann-2  2027-02-04  22.00  meals  Luigis  visa 2027-02-06 22.00 LUIGIS (with tip)
      ann-3  2027-02-04  22.00  meals  Luigis  visa 2027-02-06 22.00 LUIGIS copy 2 (with tip)

    Unmatched
      ben-2  2027-02-05  21.00  meals  Luigis

    Doubtful pairs, counted as two purchases for now
      ben-2  2027-02-05  21.00  Luigis  visa 2027-02-06 22.00 LUIGIS  the line matches ann-2, so was this written down twice?

    Rules
      luigis tip (4 lines)

    """)
}
