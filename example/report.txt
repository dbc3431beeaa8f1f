== On every phone, after syncing ==

Monthly totals
  2027-01  eating-out      49.20
  2027-01  fun             10.99
  2027-01  groceries      177.80
  2027-01  health           8.50
  2027-01  home            24.99
  2027-01  uncategorized   36.69
  2027-01  TOTAL          308.17
  2027-02  transport       48.00
  2027-02  uncategorized   10.99
  2027-02  TOTAL           58.99

Matches
  ann-1  2027-01-04  54.30  groceries   Tesco        visa 2027-01-05 54.30 'TESCO STORES 2041'
  ben-1  2027-01-12   3.20  eating-out  Pret         visa 2027-01-12 3.20 'PRET A MANGER'
  ann-2  2027-01-16  46.00  eating-out  Luigi's      visa 2027-01-18 46.00 'LUIGIS TRATTORIA' (by hand)
  ann-4  2027-01-31  61.75  groceries   Sainsbury's  visa 2027-02-02 61.75 'SAINSBURYS S/MKTS'
  ben-4  2027-02-08  48.00  transport   Shell        visa 2027-02-09 48.00 'SHELL HOLLOWAY'

Unmatched
  -      2027-01-07  10.99  fun            -           visa 2027-01-07 10.99 NETFLIX.COM
  -      2027-01-12   3.20  uncategorized  -           visa 2027-01-12 3.20 'PRET A MANGER' copy 2
  ben-2  2027-01-20   8.50  health         Boots
  -      2027-01-21   8.50  uncategorized  -           visa 2027-01-21 8.50 'BOOTS 0871'
  ann-3  2027-01-28  24.99  home           Bookshelf
  -      2027-01-29  24.99  uncategorized  -           visa 2027-01-29 24.99 'AMZN MKTP UK'
  ben-3  2027-01-31  61.75  groceries      Sainsburys
  -      2027-02-07  10.99  uncategorized  -           visa 2027-02-07 10.99 NETFLIX.COM

Doubtful pairs, counted as two purchases for now
  ann-3  2027-01-28  24.99  Bookshelf   visa 2027-01-29 24.99 'AMZN MKTP UK'       the wording differs
  ben-3  2027-01-31  61.75  Sainsburys  visa 2027-02-02 61.75 'SAINSBURYS S/MKTS'  the line matches ann-4, so was this written down twice?
