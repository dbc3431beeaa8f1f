#!/bin/sh
# Each removes a half of every Tesco purchase, and Ben imports it all again under another name.
set -e
. "$(dirname "$0")/ten_years.sh"

remove_halves() {
  echo "ann remove $bens_groceries"
  echo "ben remove visa $posted $groceries \"TESCO STORES\""
}

months_mistakes() {
  each_day remove_halves
  echo "ben import amex $statement"
}

write_story
each_month months_mistakes >> story.txt
play --crashes 0

grep -q "^  the cards amex and visa have $((3 * days)) lines in common" out
test "$(grep 'purchase missing' out | grep -o 'ann removed ben-[0-9]*' | uniq | wc -l)" -eq $days
