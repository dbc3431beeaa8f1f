// Stories about warnings: two cards, an entry and a line, two entries, and two lines.
import server/scenarios
import ./playing { dinner_row, expect_reports, nothing_spent }

test "a statement that's imported under two cards' names raises a warning" with scenarios {
  text = "phones ann ben\nann import visa j.csv\nben import barclaycard j.csv\n"
  rows = """
    2027-01-05,TESCO STORES,54.30
    2027-01-07,NETFLIX.COM,10.99
    2027-01-12,PRET A MANGER,3.20

    """

  expect_reports(text, [("j.csv", rows)], """
    == On every phone, after syncing ==

    Monthly totals
      2027-01  uncategorized  136.98
      2027-01  TOTAL          136.98

    Matches
      none

    Unmatched
      -  2027-01-05  54.30  uncategorized  -  barclaycard 2027-01-05 54.30 'TESCO STORES'
      -  2027-01-05  54.30  uncategorized  -  visa 2027-01-05 54.30 'TESCO STORES'
      -  2027-01-07  10.99  uncategorized  -  barclaycard 2027-01-07 10.99 NETFLIX.COM
      -  2027-01-07  10.99  uncategorized  -  visa 2027-01-07 10.99 NETFLIX.COM
      -  2027-01-12   3.20  uncategorized  -  barclaycard 2027-01-12 3.20 'PRET A MANGER'
      -  2027-01-12   3.20  uncategorized  -  visa 2027-01-12 3.20 'PRET A MANGER'

    Doubtful pairs, counted as two purchases for now
      none

    Warnings
      the cards barclaycard and visa have 3 lines in common, so are they one card?

    """)
}

test "two cards share only the copies that both still count, and come before removals"
    with scenarios {
  text = """
    phones ann ben
    ann import visa four.csv
    ben import 'Joint Card' three.csv
    ben import amex three.csv
    ben remove amex 2027-01-05 2.80 TFL
    ann write 2027-01-05 2.80 transport Tube
    sync
    ann remove ann-1
    """

  (four, three) = ("2027-01-05,TFL,2.80\n".repeat(4), "2027-01-05,tfl,2.80\n".repeat(3))
  expect_reports(text, [("four.csv", four), ("three.csv", three)], """
    == On every phone, after syncing ==

    Monthly totals
      2027-01  uncategorized  25.20
      2027-01  TOTAL          25.20

    Matches
      none

    Unmatched
      -  2027-01-05  2.80  uncategorized  -  amex 2027-01-05 2.80 TFL copy 2
      -  2027-01-05  2.80  uncategorized  -  amex 2027-01-05 2.80 TFL copy 3
      -  2027-01-05  2.80  uncategorized  -  'joint card' 2027-01-05 2.80 TFL
      -  2027-01-05  2.80  uncategorized  -  'joint card' 2027-01-05 2.80 TFL copy 2
      -  2027-01-05  2.80  uncategorized  -  'joint card' 2027-01-05 2.80 TFL copy 3
      -  2027-01-05  2.80  uncategorized  -  visa 2027-01-05 2.80 TFL
      -  2027-01-05  2.80  uncategorized  -  visa 2027-01-05 2.80 TFL copy 2
      -  2027-01-05  2.80  uncategorized  -  visa 2027-01-05 2.80 TFL copy 3
      -  2027-01-05  2.80  uncategorized  -  visa 2027-01-05 2.80 TFL copy 4

    Doubtful pairs, counted as two purchases for now
      none

    Warnings
      the cards 'joint card' and visa have 3 lines in common, so are they one card?
      ann removed ann-1 and ben removed amex 2027-01-05 2.80 TFL, so is this purchase missing?

    """)
}

test "removing a different half of a doubtful pair on each phone raises a warning" with scenarios {
  text = """
    phones ann ben
    ann write 2027-01-16 40.00 eating-out Luigis
    ann import visa d.csv
    sync
    ben offline
    ann remove ann-1
    ben remove visa 2027-01-18 46.00 'LUIGIS TRATTORIA'
    """

  expect_reports(text, [("d.csv", dinner_row)], """
    == On every phone, after syncing ==

    {nothing_spent}

    Warnings
      ann removed ann-1 and ben removed visa 2027-01-18 46.00 'LUIGIS TRATTORIA', so is this purchase missing?

    """)
}

test "separating two removed halves, or removing both, ends their warning" with scenarios {
  text = """
    phones ann ben
    ann write 2027-01-16 40.00 eating-out Luigis
    ben write 2027-01-04 2.80 transport Tube
    ann import visa d.csv
    ann import visa t.csv
    sync
    ben offline
    ann remove ann-1
    ann remove visa 2027-01-05 2.80 'TFL TRAVEL CH' copy 2
    ann remove visa 2027-01-05 2.80 'TFL TRAVEL CH' copy 3
    ben remove visa 2027-01-18 46.00 'LUIGIS TRATTORIA'
    ben remove ben-1
    ben remove visa 2027-01-05 2.80 'TFL TRAVEL CH'
    ben online
    sync
    ben report
    ben separate ben-1 visa 2027-01-05 2.80 'TFL TRAVEL CH' copy 2
    ben remove ann-1
    """

  fares = "2027-01-05,TFL TRAVEL CH,2.80\n".repeat(3)
  expect_reports(text, [("d.csv", dinner_row), ("t.csv", fares)], """
    == On ben's phone, at line 16 ==

    {nothing_spent}

    Warnings
      ben removed ben-1 and ann removed visa 2027-01-05 2.80 'TFL TRAVEL CH' copy 2, so is this purchase missing?
      ann removed ann-1 and ben removed visa 2027-01-18 46.00 'LUIGIS TRATTORIA', so is this purchase missing?

    == On every phone, after syncing ==

    {nothing_spent}

    """)
}

test "removing the halves of a pair that one joined and one separated raises a warning"
    with scenarios {
  text = """
    phones ann ben
    ann write 2027-01-16 40.00 eating-out Dinner
    ann import visa january.csv
    sync
    ann offline
    ben offline
    ann separate ann-1 visa 2027-01-18 46.00 'LUIGIS TRATTORIA'
    ben join ann-1 visa 2027-01-18 46.00 'LUIGIS TRATTORIA'
    ann online
    ben online
    sync
    ann remove ann-1
    ben remove visa 2027-01-18 46.00 'LUIGIS TRATTORIA'
    """

  january_rows = "2027-01-18,LUIGIS TRATTORIA,46.00\n"
  expect_reports(text, [("january.csv", january_rows)], """
    == On every phone, after syncing ==

    {nothing_spent}

    Warnings
      ann removed ann-1 and ben removed visa 2027-01-18 46.00 'LUIGIS TRATTORIA', so is this purchase missing?

    """)
}

test "a shop rule raises a warning about removals, and an ignore rule ends one about cards"
    with scenarios {
  text = """
    phones ann ben
    ann write 2027-01-04 2.80 transport Tube
    ann import visa visa.csv
    ben import amex amex.csv
    sync
    ann remove ann-1
    ben remove visa 2027-01-05 5.60 'TFL TRAVEL CH'
    ben rule tfl shop 'Tube  or Bus'
    ben rule 'payment received' ignore
    """

  visa_rows = """
    2027-01-26,PAYMENT RECEIVED,-10.00
    2027-01-27,PAYMENT RECEIVED,-20.00
    2027-01-28,PAYMENT RECEIVED,-30.00
    2027-01-05,TFL TRAVEL CH,5.60

    """

  amex_rows = """
    2027-01-26,PAYMENT RECEIVED,-10.00
    2027-01-27,PAYMENT RECEIVED,-20.00
    2027-01-28,PAYMENT RECEIVED,-30.00

    """

  expect_reports(text, [("visa.csv", visa_rows), ("amex.csv", amex_rows)], """
    == On every phone, after syncing ==

    {nothing_spent}

    Rules
      'payment received' ignore (6 lines)
      tfl shop 'Tube or Bus' (0 lines)

    Left out by a rule
      amex 2027-01-26 -10.00 'PAYMENT RECEIVED'
      visa 2027-01-26 -10.00 'PAYMENT RECEIVED'
      amex 2027-01-27 -20.00 'PAYMENT RECEIVED'
      visa 2027-01-27 -20.00 'PAYMENT RECEIVED'
      amex 2027-01-28 -30.00 'PAYMENT RECEIVED'
      visa 2027-01-28 -30.00 'PAYMENT RECEIVED'

    Warnings
      ann removed ann-1 and ben removed visa 2027-01-05 5.60 'TFL TRAVEL CH', so is this purchase missing?

    """)
}

test "removing each other's entry for a cash purchase raises a warning" with scenarios {
  text = """
    phones ann ben
    ann write 2027-01-09 12.00 food Market
    ben write 2027-01-09 21.00 food Veg
    ben correct ben-1 amount 12
    ann write 2027-01-03 5.00 fun Fair
    ben write 2027-01-03 5.00 fun Fair
    # These two are a day apart, so they raise no warning.
    ann write 2027-01-15 8.00 car Parking
    ben write 2027-01-16 8.00 car Parking
    sync
    ann offline
    ann remove ben-1
    ann remove ben-2
    ann remove ben-3
    ben remove ann-1
    ben remove ann-2
    ben remove ann-3
    ann online
    sync
    ben report
    ben restore ann-2
    """

  expect_reports(text, [], """
    == On ben's phone, at line 20 ==

    {nothing_spent}

    Warnings
      ben removed ann-2 and ann removed ben-2, so is this purchase missing?
      ben removed ann-1 and ann removed ben-1, so is this purchase missing?

    == On every phone, after syncing ==

    Monthly totals
      2027-01  fun    5.00
      2027-01  TOTAL  5.00

    Matches
      none

    Unmatched
      ann-2  2027-01-03  5.00  fun  Fair

    Doubtful pairs, counted as two purchases for now
      none

    Warnings
      ben removed ann-1 and ann removed ben-1, so is this purchase missing?

    """)
}

test "removing each other's entry for a tipped dinner, and its line, raises a warning"
    with scenarios {
  text = """
    phones ann ben
    ann import visa s.csv
    ann write 2027-01-04 40.00 food Luigis
    ben write 2027-01-04 40.00 food Dinner
    ann rule luigis tip
    sync
    ann offline
    ann remove ben-1
    ben remove ann-1
    ben remove visa 2027-01-05 46.00 'LUIGIS TRATTORIA'
    """

  rows = "2027-01-05,LUIGIS TRATTORIA,46.00\n"
  expect_reports(text, [("s.csv", rows)], """
    == On every phone, after syncing ==

    {nothing_spent}

    Rules
      luigis tip (0 lines)

    Warnings
      ben removed ann-1 and ann removed ben-1, so is this purchase missing?

    """)
}

test "removing a different card's lines on each phone raises a warning for each" with scenarios {
  text = """
    phones ann ben
    ann import visa s.csv
    ben import barclaycard s.csv
    sync
    ann offline
    ann remove barclaycard 2027-01-05 54.30 TESCO
    ann remove barclaycard 2027-01-06 3.20 PRET
    ann remove barclaycard 2027-01-06 3.20 PRET copy 2
    ann remove barclaycard 2027-01-07 40.00 SHELL
    ben remove visa 2027-01-05 54.30 TESCO
    ben remove visa 2027-01-06 3.20 PRET
    ben remove visa 2027-01-06 3.20 PRET copy 2
    ben remove visa 2027-01-07 40.00 SHELL
    ann online
    sync
    ann report
    ann restore visa 2027-01-05 54.30 TESCO
    ann remove visa 2027-01-07 40.00 SHELL
    """

  rows = """
    2027-01-05,TESCO,54.30
    2027-01-06,PRET,3.20
    2027-01-06,PRET,3.20
    2027-01-07,SHELL,40.00

    """

  expect_reports(text, [("s.csv", rows)], """
    == On ann's phone, at line 16 ==

    {nothing_spent}

    Warnings
      ann removed barclaycard 2027-01-05 54.30 TESCO and ben removed visa 2027-01-05 54.30 TESCO, so is this purchase missing?
      ann removed barclaycard 2027-01-06 3.20 PRET and ben removed visa 2027-01-06 3.20 PRET, so is this purchase missing?
      ann removed barclaycard 2027-01-07 40.00 SHELL and ben removed visa 2027-01-07 40.00 SHELL, so is this purchase missing?

    == On every phone, after syncing ==

    Monthly totals
      2027-01  uncategorized  54.30
      2027-01  TOTAL          54.30

    Matches
      none

    Unmatched
      -  2027-01-05  54.30  uncategorized  -  visa 2027-01-05 54.30 TESCO

    Doubtful pairs, counted as two purchases for now
      none

    Warnings
      ann removed barclaycard 2027-01-06 3.20 PRET and ben removed visa 2027-01-06 3.20 PRET, so is this purchase missing?

    """)
}

test "the four kinds of warning come in order" with scenarios {
  text = """
    phones ann ben
    ann import visa s.csv
    ben import amex s.csv
    ann import visa d.csv
    ann write 2027-01-16 40.00 food Luigis
    ann write 2027-01-09 12.00 food Market
    ben write 2027-01-09 12.00 food Veg
    sync
    ann offline
    ann remove amex 2027-01-02 10.00 TESCO
    ann remove ben-1
    ann remove ann-1
    ben remove visa 2027-01-02 10.00 TESCO
    ben remove ann-2
    ben remove visa 2027-01-18 46.00 LUIGIS
    """

  rows = """
    2027-01-02,TESCO,10.00
    2027-01-25,SHELL,40.00
    2027-01-26,NETFLIX,10.99
    2027-01-27,BOOTS,8.50

    """

  meal = "2027-01-18,LUIGIS,46.00\n"
  expect_reports(text, [("s.csv", rows), ("d.csv", meal)], """
    == On every phone, after syncing ==

    Monthly totals
      2027-01  uncategorized  118.98
      2027-01  TOTAL          118.98

    Matches
      none

    Unmatched
      -  2027-01-25  40.00  uncategorized  -  amex 2027-01-25 40.00 SHELL
      -  2027-01-25  40.00  uncategorized  -  visa 2027-01-25 40.00 SHELL
      -  2027-01-26  10.99  uncategorized  -  amex 2027-01-26 10.99 NETFLIX
      -  2027-01-26  10.99  uncategorized  -  visa 2027-01-26 10.99 NETFLIX
      -  2027-01-27   8.50  uncategorized  -  amex 2027-01-27 8.50 BOOTS
      -  2027-01-27   8.50  uncategorized  -  visa 2027-01-27 8.50 BOOTS

    Doubtful pairs, counted as two purchases for now
      none

    Warnings
      the cards amex and visa have 3 lines in common, so are they one card?
      ann removed ann-1 and ben removed visa 2027-01-18 46.00 LUIGIS, so is this purchase missing?
      ben removed ann-2 and ann removed ben-1, so is this purchase missing?
      ann removed amex 2027-01-02 10.00 TESCO and ben removed visa 2027-01-02 10.00 TESCO, so is this purchase missing?

    """)
}
