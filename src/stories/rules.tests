// Stories about category, shop and ignore rules.
import server/scenarios
import ./playing { expect_reports }

test "category rules give lines their categories, on any card" with scenarios {
  text = """
    phones ann ben
    ann write 2027-01-04 12.00 gifts Tesco
    ann import visa january.csv
    ann correct visa 2027-01-09 8.00 'TESCO STORES 2041' category health
    ann rule 'Tesco Petrol' category Transport
    ann rule tesco category groceries
    ann rule shell category transport
    ann rule netflix category 'Nights In'
    ben import amex february.csv
    """

  january_rows = """
    2027-01-05,TESCO STORES 2041,12.00
    2027-01-09,TESCO STORES 2041,8.00
    2027-01-20,TESCO PETROL 77,40.00
    2027-01-21,PETROL TESCO,5.00
    2027-01-22,SHELLFISH BAR,30.00
    2027-01-23,NETFLIX.COM,10.99

    """

  february_rows = "2027-02-23,Netflix.com,10.99\n"
  expect_reports(text, [("january.csv", january_rows), ("february.csv", february_rows)], """
    == On every phone, after syncing ==

    Monthly totals
      2027-01  gifts           12.00
      2027-01  groceries        5.00
      2027-01  health           8.00
      2027-01  nights in       10.99
      2027-01  transport       40.00
      2027-01  uncategorized   30.00
      2027-01  TOTAL          105.99
      2027-02  nights in       10.99
      2027-02  TOTAL           10.99

    Matches
      ann-1  2027-01-04  12.00  gifts  Tesco  visa 2027-01-05 12.00 'TESCO STORES 2041'

    Unmatched
      -  2027-01-09   8.00  health         -  visa 2027-01-09 8.00 'TESCO STORES 2041'
      -  2027-01-20  40.00  transport      -  visa 2027-01-20 40.00 'TESCO PETROL 77'
      -  2027-01-21   5.00  groceries      -  visa 2027-01-21 5.00 'PETROL TESCO'
      -  2027-01-22  30.00  uncategorized  -  visa 2027-01-22 30.00 'SHELLFISH BAR'
      -  2027-01-23  10.99  nights in      -  visa 2027-01-23 10.99 NETFLIX.COM
      -  2027-02-23  10.99  nights in      -  amex 2027-02-23 10.99 NETFLIX.COM

    Doubtful pairs, counted as two purchases for now
      none

    Rules
      netflix category 'nights in' (2 lines)
      shell category transport (0 lines)
      tesco category groceries (4 lines)
      'tesco petrol' category transport (1 line)

    """)
}

test "shop rules make matches and doubtful pairs, but undo no separation" with scenarios {
  text = """
    phones ann ben
    ann write 2027-01-04 2.80 transport Tube
    ann write 2027-01-16 2.80 transport Tube
    ann write 2027-01-25 6.00 groceries Coop
    ann import visa january.csv
    ann separate ann-2 visa 2027-01-17 2.80 'TFL TRAVEL CH'
    ben rule TFL shop Tube
    ben rule Co-op shop Coop
    ben rule tube category fun
    """

  january_rows = """
    2027-01-05,TFL TRAVEL CH,2.80
    2027-01-17,TFL TRAVEL CH,2.80
    2027-01-26,CO-OP GROUP 070,6.50

    """

  expect_reports(text, [("january.csv", january_rows)], """
    == On every phone, after syncing ==

    Monthly totals
      2027-01  groceries       6.00
      2027-01  transport       5.60
      2027-01  uncategorized   9.30
      2027-01  TOTAL          20.90

    Matches
      ann-1  2027-01-04  2.80  transport  Tube  visa 2027-01-05 2.80 'TFL TRAVEL CH'

    Unmatched
      ann-2  2027-01-16  2.80  transport      Tube
      -      2027-01-17  2.80  uncategorized  -     visa 2027-01-17 2.80 'TFL TRAVEL CH'
      ann-3  2027-01-25  6.00  groceries      Coop
      -      2027-01-26  6.50  uncategorized  -     visa 2027-01-26 6.50 'CO-OP GROUP 070'

    Doubtful pairs, counted as two purchases for now
      ann-3  2027-01-25  6.00  Coop  visa 2027-01-26 6.50 'CO-OP GROUP 070'  the amounts differ

    Rules
      'co op' shop Coop (1 line)
      tfl shop Tube (2 lines)
      tube category fun (0 lines)

    """)
}

test "ignore rules leave out the copies that nobody has corrected, restored or joined"
    with scenarios {
  text = """
    phones ann ben
    ann write 2027-01-03 20.00 home Transfer
    ann write 2027-01-14 35.00 gifts Flowers
    ann import visa january.csv
    ann correct visa 2027-01-14 15.00 TRANSFER category fun
    ann rule transfer ignore
    ann rule transfer category savings
    ann rule 'payment received' ignore
    ann join ann-2 visa 2027-01-15 35.00 TRANSFER
    ann restore visa 2027-01-20 50.00 TRANSFER copy 2
    ann remove visa 2027-01-25 60.00 TRANSFER
    """

  january_rows = """
    2027-01-04,TRANSFER,20.00
    2027-01-14,TRANSFER,15.00
    2027-01-15,TRANSFER,35.00
    2027-01-20,TRANSFER,50.00
    2027-01-20,TRANSFER,50.00
    2027-01-25,TRANSFER,60.00
    2027-01-28,PAYMENT RECEIVED - THANK YOU,-250.00

    """

  expect_reports(text, [("january.csv", january_rows)], """
    == On every phone, after syncing ==

    Monthly totals
      2027-01  fun       15.00
      2027-01  gifts     35.00
      2027-01  home      20.00
      2027-01  savings   50.00
      2027-01  TOTAL    120.00

    Matches
      ann-2  2027-01-14  35.00  gifts  Flowers  visa 2027-01-15 35.00 TRANSFER (by hand)

    Unmatched
      ann-1  2027-01-03  20.00  home     Transfer
      -      2027-01-14  15.00  fun      -         visa 2027-01-14 15.00 TRANSFER
      -      2027-01-20  50.00  savings  -         visa 2027-01-20 50.00 TRANSFER copy 2

    Doubtful pairs, counted as two purchases for now
      none

    Rules
      'payment received' ignore (1 line)
      transfer category savings (5 lines)
      transfer ignore (5 lines)

    Left out by a rule
      visa 2027-01-04 20.00 TRANSFER
      visa 2027-01-20 50.00 TRANSFER
      visa 2027-01-28 -250.00 'PAYMENT RECEIVED - THANK YOU'

    """)
}

test "the newest rule or forget stands, after a crash and a sync" with scenarios {
  text = """
    phones ann ben
    ann import visa january.csv
    ann rule 'Pret a Manger' category food
    ann rule boots ignore
    ann rule uber category transport
    sync
    ann offline
    ben offline
    ann rule 'pret manger' category lunch
    ben rule 'PRET A MANGER' category coffee
    ben rule boots ignore
    ann forget BOOTS ignore
    ben rule eats category takeaway
    ann crash
    ann report
    """

  january_rows = """
    2027-01-05,PRET A MANGER,3.20
    2027-01-06,BOOTS 0871,8.50
    2027-01-07,UBER *EATS,21.00

    """

  expect_reports(text, [("january.csv", january_rows)], """
    == On ann's phone, at line 15 ==

    Monthly totals
      2027-01  lunch           3.20
      2027-01  transport      21.00
      2027-01  uncategorized   8.50
      2027-01  TOTAL          32.70

    Matches
      none

    Unmatched
      -  2027-01-05   3.20  lunch          -  visa 2027-01-05 3.20 'PRET A MANGER'
      -  2027-01-06   8.50  uncategorized  -  visa 2027-01-06 8.50 'BOOTS 0871'
      -  2027-01-07  21.00  transport      -  visa 2027-01-07 21.00 'UBER *EATS'

    Doubtful pairs, counted as two purchases for now
      none

    Rules
      'pret manger' category lunch (1 line)
      uber category transport (1 line)

    == On every phone, after syncing ==

    Monthly totals
      2027-01  coffee          3.20
      2027-01  takeaway       21.00
      2027-01  uncategorized   8.50
      2027-01  TOTAL          32.70

    Matches
      none

    Unmatched
      -  2027-01-05   3.20  coffee         -  visa 2027-01-05 3.20 'PRET A MANGER'
      -  2027-01-06   8.50  uncategorized  -  visa 2027-01-06 8.50 'BOOTS 0871'
      -  2027-01-07  21.00  takeaway       -  visa 2027-01-07 21.00 'UBER *EATS'

    Doubtful pairs, counted as two purchases for now
      none

    Rules
      eats category takeaway (1 line)
      'pret manger' category coffee (1 line)
      uber category transport (1 line)

    """)
}
