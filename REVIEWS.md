# Reviews
Since these were written, the first review's bug 1 and gap 6 have been mended, and so have the second's
bug and gap 1. Of the first's gap 1, the lost share is mended, and the owner has kept the rest.

## 2027-01-07, after the ticket for tips
Two bugs were found, and the second is slight. All the stories below begin with these two steps:

    phones ann ben
    ann import visa s.csv

Unless another is given, s.csv is as follows, and LINE stands for
`visa 2027-01-05 46.00 'LUIGIS TRATTORIA'`.

    date,description,amount
    2027-01-05,LUIGIS TRATTORIA,46.00

### Bugs
**1. A purchase vanishes with no warning when we each remove a half of a doubtful pair.**

    ann write 2027-01-04 40.00 food Luigis
    ben write 2027-01-04 40.00 food Dinner
    ann rule luigis tip
    sync
    ann offline
    ann remove ben-1
    ben remove ann-1
    ben remove LINE

At the `sync`, ann-1 matches the line, and ben-1 and the line are a doubtful pair ("was this written
down twice?"). Each partner then keeps their own record of the dinner. Ann removes Ben's entry, and Ben
removes the matched purchase, which takes removing both of its halves.
- Right: a warning that ann removed ben-1 and ben removed the line, "so is this purchase missing?"
  Rule 8 in NOTES.md asks for one, and its exception is for a line whose own entry still counts. Here
  nothing does. When the owner agreed that such a spare entry raises no warning, the question had said
  "The joined entry still counts."
- Seen: the totals are `none`, there's no Warnings section, and the exit code is 0. It's the same with
  `ann join ann-1 LINE` in place of the tip rule. If Ben writes Luigis for Dinner, the warning appears.

**2. With some rare letters, an entry doesn't match a line that has exactly its wording.** Give s.csv
the row `2027-01-05,ᾠδεῖον,46.00`, and add the step `ann write 2027-01-05 46.00 fun ᾠδεῖον`.
- Right: one match, and a total of 46.00. The date, the amount and every word are the same.
- Seen: no match, a total of 92.00, and a doubtful pair that says "the wording differs". Of 36,696
  characters that were tried inside a word, 527 do this. They include Greek letters with an iota
  subscript, ɑ, ɪ, ɤ and small Coptic letters. Everyday Greek, Turkish, Polish, Vietnamese and Georgian
  names matched.

### For the owner to decide
README.md or NOTES.md allows each of these. But each can leave a total wrong, and all but the last do
so with no doubtful pair or warning.
1. **Mending a typo loses the tip.** After `ann write 2027-01-04 64.00 food Luigis`,
   `ann correct ann-1 amount 40` and `ann rule luigis tip`, the row says `(with tip)` and counts 40.00.
   The ticket says that it counts what the bank charged, 46.00. If the line had earlier been corrected
   to our share, 23.00, it still counts 40.00. This is the open question in NOTES.md.
2. **A tip rule can silence a question about a double entry.** Ann writes 40.00 Luigis on the 4th, and
   Ben 46.00 Dinner on the 5th. Both are doubtful with the line. After `ann rule luigis tip`, Ben's is
   no longer listed, and the total is 92.00.
3. **Correcting a matched entry's date can double it.** A 46.00 Luigis entry on the 4th matches the
   line. After `ann correct ann-1 date 2027-02-01`, January and February each count 46.00.
4. **Separating an entry from an identical line undoes its join.** With the row twice in s.csv and that
   46.00 entry, `ann join ann-1 LINE` and then `ann separate ann-1 LINE copy 2` total 138.00, not 92.00.
5. **Two ways of settling one double entry can leave it doubled.** Ann writes 40.00 Dinner and Ben 40.00
   Meal, both on the 4th. After a sync, Ann goes offline, joins hers to the line and removes Ben's. Then
   Ben joins his. Neither join counts, and the total is 86.00.
6. **A cash purchase can vanish.** If both write it down, and each removes the other's entry while
   offline, it's gone.
7. **A rule can be wider than it looks.** `ann rule 'AT&T' ignore` is read as `t`, and leaves out
   T K MAXX too. The report does list that line as left out.

### What else was tried, with nothing found
- The 22 given cases, and 1,445 random stories of joins, separations, removals, corrections and rules on
  two or three offline phones. Heavy faults changed no report, a tip rule changed no other match, and
  forgetting it brought back the same report.
- Statements with a byte-order mark, CRLF, lone CRs, stray quotes, control characters, Latin-1, a
  repeated header or no rows; odd and extreme amounts and dates; a link, a pipe, the program's own output
  as a story, and a full disk. A statement that's cut short inside its last amount can't be told from a
  whole one, and is accepted.
- 9,360 entries and 12,480 lines take 4 seconds or less, also with one phone left offline. With
  `--loss 60 --repeats 30 --crashes 20` they take 47 seconds, and give the same report.

## 2027-01-07, a second look at the same program
This looked where the review above didn't, and found one more bug. The stories begin with the same two
steps, and each gives its own rows for s.csv.

### Bug
**A sync loses our correction, or moves it to the other's purchase, when two purchases look alike.**
s.csv has the row `2027-01-05,TRAINLINE,80.00` twice: we each bought a ticket.

    sync
    ann offline
    ann write 2027-01-04 80.00 work Trainline
    ben write 2027-01-04 80.00 holiday Trainline
    ann correct visa 2027-01-05 80.00 TRAINLINE amount 0
    ben correct visa 2027-01-05 80.00 TRAINLINE amount 60
    ann report
    ben report

Each phone shows its owner's entry matched with the first copy. So each corrects that line, as NOTES.md
says to: "To change what a matched purchase counts for, correct its line's amount." Ann's phone then
shows work at 0.00, and Ben's shows holiday at 60.00.
- Right: work 0.00, holiday 60.00 and a total of 60.00, or at the least a question in the report.
  SPEC.md says that two purchases that look alike are preserved, and that manual corrections are kept.
  Rule 4 says that no sync undoes one. "The newer wins" is no excuse that an owner would take, since
  these were corrections to two purchases, and nobody changed Ann's.
- Seen: work 60.00, holiday 80.00 and a total of 140.00, with no doubtful pair or warning, and exit code
  0. Ann's correction is gone, and Ben's is on her ticket. It's the same with no faults.
- One correction is enough. Without Ann's, work is still 60.00 and holiday 80.00, the wrong way round.
- The lines needn't be identical. With TRAINLINE 111 and TRAINLINE 222, both phones match and correct
  the first, and the totals are as above. If each joins their entry by hand before correcting the line,
  Ann's correction is still lost, and the total is still 140.00.

### For the owner to decide
README.md or NOTES.md allows each of these. All but the last end in a wrong total, with no doubtful pair
or warning.
1. **Settling "are they one card?" on both phones can lose every purchase.** Give s.csv three rows, and
   add `ben import barclaycard s.csv` and `sync`. Ann goes offline and removes the barclaycard lines,
   while Ben removes the visa ones. The totals are then `none`.
2. **Settling it on one phone can lose decisions.** They stay with the name that they were made under.
   Once the visa lines are removed, a line that was corrected from 54.30 to 20.00 counts 54.30, and an
   entry that was separated from its line matches the barclaycard one automatically.
3. **Removing a line frees its entry to swallow another purchase.** Ann writes 40.00 Luigis on the 4th.
   LUIGIS charges 46.00 for it on the 5th, and 48.00 on the 9th for a meal that nobody wrote down. She
   settles the doubtful pair by removing the 46.00 line, and the total is 88.00. After
   `ann rule luigis tip`, her entry matches the other meal, and the total is 48.00. With equal amounts,
   such as two coffees, it needs no rule.
4. **Writing down our share doubles it.** Ann's 46.00 Luigis entry matches its line, and she corrects
   the line to our share, 23.00. Ben writes 23.00 Luigis for the same day. The total is 46.00, and his
   entry isn't listed as a spare.
5. **Joining a pair again drops a correction.** After a join by hand, `ann correct ann-1 amount 23`
   makes the purchase count 23.00. The same `join` again brings back the bank's 46.00.
6. **Long statements are slow with the default crashes.** Take the ten years of test/large.sh, which
   played in 5 seconds here. If each month's statement covers the last year, they take 24 seconds. If it
   covers the whole history, they take 86 seconds and 870 MB, against 2 seconds with `--crashes 0`. The
   report is the same each time.

### What else was tried, with nothing found
- 40,179 characters, at three places in a line's wording. Each printed line could be pasted into a step,
  and importing it again in upper case, lower case or decomposed form added no line. Each rule that
  quoted such a wording fitted its line, and its printed words named the same rule.
- Odd names for cards, leap days, the turn of a year, and the years 0000 and 9999. Japanese, Korean,
  Hindi and Thai names that differ by a mark stayed apart. Two small misses: `Luigi´s`, with an accent
  or a backtick for its apostrophe, doesn't match LUIGIS, and a shop with only filler words, such as
  Thé, doesn't match its own name.
- 1,493 random stories on two to five phones, with overlapping statements for two cards, checked from
  the printed report. Each item was there once unless removed, each TOTAL was the sum of its rows, and
  no separated pair matched automatically. A fifth of them were played again with loss and repeats at
  90 and crashes at 50 or 90, and gave the same report.
