#!/bin/sh
# Tesco's entries are written 4.00 short. A tip rule matches them all, and restores the total.
set -e
. "$(dirname "$0")/ten_years.sh"

written_short_by=4
write_story
echo "ann rule tesco tip" >> story.txt
play --crashes 0

test "$(grand_total)" = $spent
test "$(rows_with 'TESCO.* (with tip)$')" = $days
