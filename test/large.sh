#!/bin/sh
# Plays ten years of spending through the built program, $PROGRAM, and checks the grand total.
# Each day has four purchases on the card, two of them identical. Three are written down. Every
# statement covers two months, so each line is imported twice, and by both partners.
set -e

awk 'BEGIN {
  print "phones ann ben" > "story.txt"
  for (n = 0; n < 120; n++) {
    month = sprintf("%d-%02d", 2017 + n / 12, n % 12 + 1)
    file = n ".csv"
    rows = ""
    print "ann offline" > "story.txt"
    for (day = 1; day <= 26; day++) {
      bought = sprintf("%s-%02d", month, day)
      posted = sprintf("%s-%02d", month, day + 2)
      print "ann write", bought, "3.00 coffee Pret" > "story.txt"
      print "ben write", bought, "3.00 coffee Pret" > "story.txt"
      print "ben write", bought, 20 + day, "groceries Tesco" > "story.txt"
      rows = rows posted ",PRET A MANGER,3.00\n" posted ",PRET A MANGER,3.00\n"
      rows = rows posted ",TESCO STORES," 20 + day "\n" posted ",TFL TRAVEL,2.00\n"
      total += 28 + day
      print "ann remove ben-" 2 * (26 * n + day) > "mistakes.txt"
      print "ben remove visa", posted, 20 + day, "\"TESCO STORES\"" > "mistakes.txt"
    }
    printf "date,description,amount\n%s%s", earlier_rows, rows > file
    close(file)
    earlier_rows = rows
    print "ann import visa " file "\nben import visa " file "\nann online\nsync" > "story.txt"
    print "ben import amex " file > "mistakes.txt"
  }
  print total > "expected"
}'

"$PROGRAM" story.txt ./*.csv > out
awk '$2 == "TOTAL" { total += $3 } END { print total }' out | diff expected -
test "$(grep -c '^  [a-z]*-[0-9].* visa ' out)" = 9360
test "$(tail -n 1 out)" = "  none"

# Then each removes a half of every Tesco purchase, and Ben imports it all again under another name.
cat story.txt mistakes.txt > both.txt
"$PROGRAM" both.txt ./*.csv --crashes 0 > out
grep -q '^  the cards amex and visa have 9360 lines in common' out
test "$(awk '/purchase missing/ { print $3 }' out | uniq | wc -l)" -eq 3120

# With 400 rules, of which 300 begin alike, Tesco's lines are left out and their entries still count.
awk 'BEGIN {
  for (n = 0; n < 300; n++) print "ann rule \"tesco " n "\"", n % 2 ? "ignore" : "category other"
  for (n = 0; n < 97; n++) print "ben rule shop" n, "shop Name" n
  print "ann rule tfl category transport\nben rule pret shop Coffee\nben rule tesco ignore"
}' | cat story.txt - > rules.txt
"$PROGRAM" rules.txt ./*.csv --crashes 0 > out
awk '$2 == "TOTAL" { total += $3 } END { print total }' out | diff expected -
test "$(grep -c '^  [a-z]*-[0-9].* visa ' out)" = 6240
test "$(grep -c '^  visa .*TESCO' out)" = 3120
test "$(grep -c ' lines)$' out)" = 400
test "$(grep -c 'uncategorized' out)" = 0
grep -q '^  pret shop Coffee (6240 lines)$' out

# Tesco's entries are written 4.00 short. A tip rule matches them all, and restores the total.
awk '$6 == "Tesco" { $4 -= 4 } { print } END { print "ann rule tesco tip" }' story.txt > tips.txt
"$PROGRAM" tips.txt ./*.csv --crashes 0 > out
awk '$2 == "TOTAL" { total += $3 } END { print total }' out | diff expected -
test "$(grep -c 'TESCO.* (with tip)$' out)" = 3120

# After each month's sync, Ben corrects its Tesco lines to 1.00, so each day comes to 9.00.
awk '{ print } $6 == "Tesco" {
  posted = sprintf("%s%02d", substr($3, 1, 8), substr($3, 9) + 2)
  fixes = fixes "ben correct visa " posted " " $4 " \"TESCO STORES\" amount 1\n"
} $1 == "sync" { printf "%s", fixes; fixes = "" }' story.txt > fixes.txt
"$PROGRAM" fixes.txt ./*.csv --crashes 0 > out
test "$(awk '$2 == "TOTAL" { total += $3 } END { print total }' out)" = $((9 * 3120))

# Each removes the other's entry for every coffee, and a different card's line for every fare.
awk '{ print } $1 == "ann" && $6 == "Pret" {
  fare = sprintf("%s%02d 2.00 \"TFL TRAVEL\"", substr($3, 1, 8), substr($3, 9) + 2)
  n++
  removals = removals "ann remove ben-" 2 * n - 1 "\nben remove ann-" n "\n"
  removals = removals "ann remove amex " fare "\nben remove visa " fare "\n"
} $1 == "ann" && $2 == "import" { print "ann import amex", $4 } END { printf "%s", removals }' \
  story.txt > doubles.txt
"$PROGRAM" doubles.txt ./*.csv --crashes 0 > out
test "$(grep -c '^  ben removed ann-.* and ann removed ben-.*missing?$' out)" = 3120
test "$(grep -c '^  ann removed amex .* and ben removed visa .*missing?$' out)" = 3120
