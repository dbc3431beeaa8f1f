#!/bin/sh
# With 400 rules, 300 of which begin alike, Tesco's lines are left out and their entries count.
set -e
. "$(dirname "$0")/ten_years.sh"

write_story
awk 'BEGIN {
  for (n = 0; n < 300; n++) print "ann rule \"tesco " n "\"", n % 2 ? "ignore" : "category other"
  for (n = 0; n < 97; n++) print "ben rule shop" n, "shop Name" n
  print "ann rule tfl category transport\nben rule pret shop Coffee\nben rule tesco ignore"
}' >> story.txt
play --crashes 0

test "$(grand_total)" = $spent
test "$(matches)" = $((2 * days))
test "$(rows_with '^  visa .*TESCO')" = $days
test "$(rows_with ' lines)$')" = 400
test "$(rows_with uncategorized)" = 0
grep -q "^  pret shop Coffee ($((2 * days)) lines)\$" out
