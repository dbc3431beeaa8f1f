#!/bin/sh
# After each month's sync, Ben corrects its Tesco lines to 1.00, so each day comes to 9.00.
set -e
. "$(dirname "$0")/ten_years.sh"

correct_groceries() { echo "ben correct visa $posted $groceries \"TESCO STORES\" amount 1"; }
after_sync() { each_day correct_groceries; }

write_story
play --crashes 0

test "$(grand_total)" = $((9 * days))
