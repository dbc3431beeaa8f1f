Date,Description,Amount
2027-01-05,TESCO STORES 2041,54.30
2027-01-07,NETFLIX.COM,10.99
2027-01-12,PRET A MANGER,3.20
2027-01-12,PRET A MANGER,3.20
2027-01-18,LUIGIS TRATTORIA,46.00
2027-01-21,BOOTS 0871,8.50
2027-01-26,CARD REPAYMENT,-250.00
2027-01-29,AMZN MKTP UK,24.99
