# Writes ten years of spending for the large_*.sh scripts, which source this file.
#
# Each of a month's first 26 days has four purchases on the card: two identical coffees, groceries
# and a fare. All but the fare are written down. Every statement covers two months, so each line is
# imported twice, and by both partners.

days=3120

# A day costs 28 more than its number in the month, and those numbers add up to 351.
spent=$((28 * days + 120 * 351))

# A script may change these before it calls write_story.
written_short_by=0  # How much less than the bank's amount is written down for groceries.
anns_cards=visa     # The names that Ann imports each statement under.
after_sync() { :; } # Prints any more steps for the month.

# Calls a function for each month, with $month, $months_before and $statement set.
each_month() {
  months_before=0
  for year in 2017 2018 2019 2020 2021 2022 2023 2024 2025 2026; do
    for month_number in 01 02 03 04 05 06 07 08 09 10 11 12; do
      month=$year-$month_number
      statement=$months_before.csv
      "$1"
      months_before=$((months_before + 1))
    done
  done
}

# Calls a function for each day of the month, with the day's dates, amount and entries set.
each_day() {
  day=1
  while [ $day -le 26 ]; do
    bought=$month-$((day / 10))$((day % 10))
    posted=$month-$(((day + 2) / 10))$(((day + 2) % 10))
    groceries=$((20 + day))
    days_so_far=$((26 * months_before + day))
    anns_coffee=ann-$days_so_far
    bens_coffee=ben-$((2 * days_so_far - 1))
    bens_groceries=ben-$((2 * days_so_far))
    "$1"
    day=$((day + 1))
  done
}

days_rows() {
  echo "$posted,PRET A MANGER,3.00"
  echo "$posted,PRET A MANGER,3.00"
  echo "$posted,TESCO STORES,$groceries"
  echo "$posted,TFL TRAVEL,2.00"
}

days_entries() {
  echo "ann write $bought 3.00 coffee Pret"
  echo "ben write $bought 3.00 coffee Pret"
  echo "ben write $bought $((groceries - written_short_by)) groceries Tesco"
}

write_statement() {
  rows=$(each_day days_rows)
  printf '%s\n' date,description,amount ${earlier_rows:+"$earlier_rows"} "$rows" > "$statement"
  earlier_rows=$rows
}

months_steps() {
  echo "ann offline"
  each_day days_entries
  for card in $anns_cards; do echo "ann import $card $statement"; done
  echo "ben import visa $statement"
  echo "ann online"
  echo sync
  after_sync
}

# Writes story.txt and its statements.
write_story() {
  earlier_rows=
  each_month write_statement
  { echo "phones ann ben"; each_month months_steps; } > story.txt
}

# Plays story.txt through the built program with any options, and saves the report as out.
play() { "$PROGRAM" story.txt ./*.csv "$@" > out; }

# These read the report.
grand_total() { awk '$2 == "TOTAL" { total += $3 } END { print total }' out; }
rows_with() { grep -c "$1" out; }
matches() { rows_with '^  [a-z]*-[0-9].* visa '; }
