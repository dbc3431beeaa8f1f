# Reviews

## 2027-01-07, after the ticket for tips
Two bugs were found, and the second is slight. All the stories below begin with these two steps:

    phones ann ben
    ann import visa s.csv

Unless another is given, s.csv is as follows, and LINE stands for
`visa 2027-01-05 46.00 'LUIGIS TRATTORIA'`.

    date,description,amount
    2027-01-05,LUIGIS TRATTORIA,46.00

### Bugs
**1. A purchase vanishes with no warning when we each remove a half of a doubtful pair.**

    ann write 2027-01-04 40.00 food Luigis
    ben write 2027-01-04 40.00 food Dinner
    ann rule luigis tip
    sync
    ann offline
    ann remove ben-1
    ben remove ann-1
    ben remove LINE

At the `sync`, ann-1 matches the line, and ben-1 and the line are a doubtful pair ("was this written
down twice?"). Each partner then keeps their own record of the dinner. Ann removes Ben's entry, and Ben
removes the matched purchase, which takes removing both of its halves.
- Right: a warning that ann removed ben-1 and ben removed the line, "so is this purchase missing?"
  Rule 8 in NOTES.md asks for one, and its exception is for a line whose own entry still counts. Here
  nothing does. When the owner agreed that such a spare entry raises no warning, the question had said
  "The joined entry still counts."
- Seen: the totals are `none`, there's no Warnings section, and the exit code is 0. It's the same with
  `ann join ann-1 LINE` in place of the tip rule. If Ben writes Luigis for Dinner, the warning appears.

**2. With some rare letters, an entry doesn't match a line that has exactly its wording.** Give s.csv
the row `2027-01-05,ᾠδεῖον,46.00`, and add the step `ann write 2027-01-05 46.00 fun ᾠδεῖον`.
- Right: one match, and a total of 46.00. The date, the amount and every word are the same.
- Seen: no match, a total of 92.00, and a doubtful pair that says "the wording differs". Of 36,696
  characters that were tried inside a word, 527 do this. They include Greek letters with an iota
  subscript, ɑ, ɪ, ɤ and small Coptic letters. Everyday Greek, Turkish, Polish, Vietnamese and Georgian
  names matched.

### For the owner to decide
README.md or NOTES.md allows each of these. But each can leave a total wrong, and all but the last do
so with no doubtful pair or warning.
1. **Mending a typo loses the tip.** After `ann write 2027-01-04 64.00 food Luigis`,
   `ann correct ann-1 amount 40` and `ann rule luigis tip`, the row says `(with tip)` and counts 40.00.
   The ticket says that it counts what the bank charged, 46.00. If the line had earlier been corrected
   to our share, 23.00, it still counts 40.00. This is the open question in NOTES.md.
2. **A tip rule can silence a question about a double entry.** Ann writes 40.00 Luigis on the 4th, and
   Ben 46.00 Dinner on the 5th. Both are doubtful with the line. After `ann rule luigis tip`, Ben's is
   no longer listed, and the total is 92.00.
3. **Correcting a matched entry's date can double it.** A 46.00 Luigis entry on the 4th matches the
   line. After `ann correct ann-1 date 2027-02-01`, January and February each count 46.00.
4. **Separating an entry from an identical line undoes its join.** With the row twice in s.csv and that
   46.00 entry, `ann join ann-1 LINE` and then `ann separate ann-1 LINE copy 2` total 138.00, not 92.00.
5. **Two ways of settling one double entry can leave it doubled.** Ann writes 40.00 Dinner and Ben 40.00
   Meal, both on the 4th. After a sync, Ann goes offline, joins hers to the line and removes Ben's. Then
   Ben joins his. Neither join counts, and the total is 86.00.
6. **A cash purchase can vanish.** If both write it down, and each removes the other's entry while
   offline, it's gone.
7. **A rule can be wider than it looks.** `ann rule 'AT&T' ignore` is read as `t`, and leaves out
   T K MAXX too. The report does list that line as left out.

### What else was tried, with nothing found
- The 22 given cases, and 1,445 random stories of joins, separations, removals, corrections and rules on
  two or three offline phones. Heavy faults changed no report, a tip rule changed no other match, and
  forgetting it brought back the same report.
- Statements with a byte-order mark, CRLF, lone CRs, stray quotes, control characters, Latin-1, a
  repeated header or no rows; odd and extreme amounts and dates; a link, a pipe, the program's own output
  as a story, and a full disk. A statement that's cut short inside its last amount can't be told from a
  whole one, and is accepted.
- 9,360 entries and 12,480 lines take 4 seconds or less, also with one phone left offline. With
  `--loss 60 --repeats 30 --crashes 20` they take 47 seconds, and give the same report.
