date,description,amount
2027-01-05,TESCO STORES,54.30
2027-01-12,PRET A MANGER,3.20
2027-01-12,PRET A MANGER,3.20
2027-01-18,LUIGIS TRATTORIA,46.00
