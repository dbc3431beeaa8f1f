phones ann ben

# Both log their spending offline.
ann offline
ben offline
ann write 2027-01-04 54.30 groceries Tesco
ben write 2027-01-12 3.20 eating-out Pret
ann write 2027-01-16 40.00 eating-out "Luigi's"  # before the tip
ben write 2027-01-20 8.50 health Boots           # paid in cash
ann write 2027-01-28 24.99 home Bookshelf
ann write 2027-01-31 61.75 groceries "Sainsbury's"
ben write 2027-01-31 61.75 groceries Sainsburys  # the same shopping trip
ben write 2027-02-08 84.00 transport Shell       # a typing mistake

# Each imports a statement for the same card, and the two overlap.
ann import visa january.csv
ann correct visa 2027-01-07 10.99 NETFLIX.COM category fun
ann remove visa 2027-01-26 -250.00 'CARD REPAYMENT'
ann crash
ben import visa february.csv
ben correct ben-4 amount 48.00

# The Boots line is Ann's, and only looks like what Ben bought.
ben separate ben-2 visa 2027-01-21 8.50 'BOOTS 0871'

ann online
ben online
sync

ben join ann-2 visa 2027-01-18 46.00 'LUIGIS TRATTORIA'
ann import visa february.csv
