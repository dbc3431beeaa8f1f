#!/bin/sh
# Over ten years, with the default crashes, every entry is matched and the grand total is right.
set -e
. "$(dirname "$0")/ten_years.sh"

write_story
play

test "$(grand_total)" = $spent
test "$(matches)" = $((3 * days))
test "$(tail -n 1 out)" = "  none"
