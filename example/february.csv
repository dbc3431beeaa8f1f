Date,Description,Amount
2027-01-12,Pret A Manger,3.20
2027-01-12,Pret A Manger,3.20
2027-01-18,Luigis Trattoria,46.00
2027-01-21,Boots 0871,8.50
2027-01-26,Card Repayment,-250.00
2027-01-29,Amzn Mktp UK,24.99
2027-02-02,Sainsburys S/Mkts,61.75
2027-02-07,Netflix.com,10.99
2027-02-09,Shell Holloway,48.00
