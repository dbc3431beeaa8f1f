// Stories about imports, matches and doubtful pairs.
import server/scenarios { run_command, write_file }
import ./playing { expect_reports, with_story }

test "three phones count overlapping statements once, whatever their case, spacing and columns"
    with scenarios {
  text = """
    phones ann ben tablet
    ann offline
    ann import visa jan.csv
    ben import VISA feb.csv
    tablet write 2027-01-30 3.20 coffee Pret
    ann crash
    """

  jan = """
    date,description,amount
    2027-01-29,TESCO STORES,54.30
    2027-01-31,PRET A MANGER,3.20

    """

  feb = """
    Amount,Ref,Description,Date
    3.20,a,pret  a manger,2027-01-31
    3.20,b,Pret A Manger,2027-01-31
    -10.00,c,Tesco Stores,2027-02-02

    """

  expected = """
    == On every phone, after syncing ==

    Monthly totals
      2027-01  coffee           3.20
      2027-01  uncategorized   57.50
      2027-01  TOTAL           60.70
      2027-02  uncategorized  -10.00
      2027-02  TOTAL          -10.00

    Matches
      tablet-1  2027-01-30  3.20  coffee  Pret  visa 2027-01-31 3.20 'PRET A MANGER'

    Unmatched
      -  2027-01-29   54.30  uncategorized  -  visa 2027-01-29 54.30 'TESCO STORES'
      -  2027-01-31    3.20  uncategorized  -  visa 2027-01-31 3.20 'PRET A MANGER' copy 2
      -  2027-02-02  -10.00  uncategorized  -  visa 2027-02-02 -10.00 'TESCO STORES'

    Doubtful pairs, counted as two purchases for now
      none

    """

  with_story(text, () => {
    write_file("jan.csv", jan)
    write_file("feb.csv", feb)
    result = run_command("story.txt jan.csv feb.csv --seed 7 --loss 60 --repeats 30 --crashes 20")
    expect result.exit_code == 0
    expect result.stdout == expected
  })
}

test "identical lines raise one question, a refund none, and a spare entry one" with scenarios {
  text = """
    phones ann ben
    ann import visa s.csv
    # Identical lines raise one question, about a free one, and the refund raises none.
    ann write 2027-01-04 40.00 food Luigis
    ben write 2027-01-04 46.00 food Luigis
    # One shopping trip is written down twice, under different names.
    ann write 2027-01-20 20.00 food Tesco
    ben write 2027-01-20 20.00 food Shopping
    """

  rows = """
    2027-01-05,LUIGIS,46.00
    2027-01-05,LUIGIS,46.00
    2027-01-05,LUIGIS,46.00
    2027-01-06,LUIGIS,-40.00
    2027-01-21,TESCO,20.00

    """

  expect_reports(text, [("s.csv", rows)], """
    == On every phone, after syncing ==

    Monthly totals
      2027-01  food           126.00
      2027-01  uncategorized   52.00
      2027-01  TOTAL          178.00

    Matches
      ben-1  2027-01-04  46.00  food  Luigis  visa 2027-01-05 46.00 LUIGIS
      ann-2  2027-01-20  20.00  food  Tesco   visa 2027-01-21 20.00 TESCO

    Unmatched
      ann-1  2027-01-04   40.00  food           Luigis
      -      2027-01-05   46.00  uncategorized  -         visa 2027-01-05 46.00 LUIGIS copy 2
      -      2027-01-05   46.00  uncategorized  -         visa 2027-01-05 46.00 LUIGIS copy 3
      -      2027-01-06  -40.00  uncategorized  -         visa 2027-01-06 -40.00 LUIGIS
      ben-2  2027-01-20   20.00  food           Shopping

    Doubtful pairs, counted as two purchases for now
      ann-1  2027-01-04  40.00  Luigis    visa 2027-01-05 46.00 LUIGIS copy 2  the amounts differ
      ben-2  2027-01-20  20.00  Shopping  visa 2027-01-21 20.00 TESCO          the line matches ann-2, so was this written down twice?

    """)
}

test "a join that hadn't heard of a separation is doubtful until it's made again" with scenarios {
  text = """
    phones ann ben
    ann write 2027-01-16 40.00 food Luigis
    ann import visa s.csv
    sync
    ann offline
    ann separate ann-1 visa 2027-01-18 46.00 LUIGIS
    ben join ann-1 visa 2027-01-18 46.00 LUIGIS
    ann online
    sync
    ann report
    ann join ann-1 visa 2027-01-18 46.00 LUIGIS
    """

  meal = "2027-01-18,LUIGIS,46.00\n"
  expect_reports(text, [("s.csv", meal)], """
    == On ann's phone, at line 10 ==

    Monthly totals
      2027-01  food           40.00
      2027-01  uncategorized  46.00
      2027-01  TOTAL          86.00

    Matches
      none

    Unmatched
      ann-1  2027-01-16  40.00  food           Luigis
      -      2027-01-18  46.00  uncategorized  -       visa 2027-01-18 46.00 LUIGIS

    Doubtful pairs, counted as two purchases for now
      ann-1  2027-01-16  40.00  Luigis  visa 2027-01-18 46.00 LUIGIS  one phone joined these while another separated them

    == On every phone, after syncing ==

    Monthly totals
      2027-01  food   46.00
      2027-01  TOTAL  46.00

    Matches
      ann-1  2027-01-16  46.00  food  Luigis  visa 2027-01-18 46.00 LUIGIS (by hand)

    Unmatched
      none

    Doubtful pairs, counted as two purchases for now
      none

    """)
}
