# Two Phones, One Spending Record

A couple's phones merge handwritten purchases with overlapping card statements.
