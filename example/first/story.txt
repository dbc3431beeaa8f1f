phones ann ben
ann write 2027-01-04 54.30 groceries Tesco
ben write 2027-01-16 40.00 eating-out Luigis
ann import visa statement.csv
ben import visa statement.csv
