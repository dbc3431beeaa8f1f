#!/bin/sh
# Each removes the other's entry for every coffee, and a different card's line for every fare.
set -e
. "$(dirname "$0")/ten_years.sh"

remove_doubles() {
  echo "ann remove $bens_coffee"
  echo "ben remove $anns_coffee"
  echo "ann remove amex $posted 2.00 \"TFL TRAVEL\""
  echo "ben remove visa $posted 2.00 \"TFL TRAVEL\""
}

months_removals() { each_day remove_doubles; }

anns_cards="visa amex"
write_story
each_month months_removals >> story.txt
play --crashes 0

test "$(rows_with '^  ben removed ann-.* and ann removed ben-.*missing?$')" = $days
test "$(rows_with '^  ann removed amex .* and ben removed visa .*missing?$')" = $days
