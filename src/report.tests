import ./helpers { ann, ben, first, join, record_of, remove, rule, visa, write }

test "an empty record has every section" {
  expect text(Record()) == """
    Monthly totals
      none

    Matches
      none

    Unmatched
      none

    Doubtful pairs, counted as two purchases for now
      none

    """
}

test "a report has the totals, the matches and the doubtful pairs" {
  coffee = visa(5, 3.20, "PRET A MANGER")
  books = visa(9, 12, "AMZN")
  merged = record_of([
    write(ann(1), 4, 3.20, "Pret"),
    write(ann(2), 30, 40, "Luigi's"),
    write(ben(1), 8, 12, "Books"),
    :statement([coffee, coffee, books, visa(32, 46, "LUIGIS"), visa(60, -0.05, "CASHBACK")]),
    join(ben(1), first(books)),
  ])

  expect text(merged) == """
    Monthly totals
      2027-01  food           55.20
      2027-01  uncategorized   3.20
      2027-01  TOTAL          58.40
      2027-02  uncategorized  46.00
      2027-02  TOTAL          46.00
      2027-03  uncategorized  -0.05
      2027-03  TOTAL          -0.05

    Matches
      ann-1  2027-01-04   3.20  food  Pret   visa 2027-01-05 3.20 'PRET A MANGER'
      ben-1  2027-01-08  12.00  food  Books  visa 2027-01-09 12.00 AMZN (by hand)

    Unmatched
      -      2027-01-05   3.20  uncategorized  -        visa 2027-01-05 3.20 'PRET A MANGER' copy 2
      ann-2  2027-01-30  40.00  food           Luigi's
      -      2027-02-01  46.00  uncategorized  -        visa 2027-02-01 46.00 LUIGIS
      -      2027-03-01  -0.05  uncategorized  -        visa 2027-03-01 -0.05 CASHBACK

    Doubtful pairs, counted as two purchases for now
      ann-2  2027-01-30  40.00  Luigi's  visa 2027-02-01 46.00 LUIGIS  the amounts differ

    """
}

test "the same month in two years has two names and two totals" {
  merged = record_of([write(ann(1), 4, 5, "Aldi"), write(ann(2), 4 + 365, 7, "Aldi")])
  expect text(merged).cut_text("\nMatches").0 == """
    Monthly totals
      2027-01  food   5.00
      2027-01  TOTAL  5.00
      2028-01  food   7.00
      2028-01  TOTAL  7.00

    """
}

test "a rule's row counts each copy that it fits and that isn't removed, even if it's outranked" {
  (fuel, shopping) = (visa(5, 40, "TESCO PETROL"), visa(6, 9, "TESCO STORES"))
  merged = record_of([
    :rule(rule("Tesco Petrol", :shop("Fuel stop"))),
    :rule(rule("tesco", :shop("Luigi's"))),
    :rule(rule("boots", :ignore)),
    :rule(rule("tesco", :tip)),
    :statement([fuel, shopping, shopping, shopping]),
    remove(:line(first(shopping))),
  ])

  expect text(merged).cut_text("\n\nRules\n").1
    == [
      "  boots ignore (0 lines)\n",
      "  tesco shop {shlex.quote("Luigi's")} (3 lines)\n",
      "  tesco tip (3 lines)\n",
      "  'tesco petrol' shop 'Fuel stop' (1 line)\n",
    ].join("")
}
