# Two Phones, One Spending Record

Two partners write down their spending offline, and each sometimes imports the same card statement.
Their phones merge it all into one record. A purchase that turns up twice counts once, and two
purchases that only look alike stay two.

This program tries out the rules that those phones follow. You give it a *story* of what each person
does, and it plays that on simulated phones that crash, over a network that loses, repeats and
reorders messages. Then it prints the monthly totals, the matches made and the doubtful pairs to
review. Nothing is kept between runs.

## A first run
In example/first/story.txt, Ann and Ben each write down a purchase, and both import one statement.

```
phones ann ben
ann write 2027-01-04 54.30 groceries Tesco
ben write 2027-01-16 40.00 eating-out Luigis
ann import visa statement.csv
ben import visa statement.csv
```

This is the statement, example/first/statement.csv.

```
date,description,amount
2027-01-05,TESCO STORES,54.30
2027-01-12,PRET A MANGER,3.20
2027-01-12,PRET A MANGER,3.20
2027-01-18,LUIGIS TRATTORIA,46.00
```

Build the program, and give it the story and then the statement.

```
stet build
tmp/main example/first/story.txt example/first/statement.csv
```

It prints this report.

```
== On every phone, after syncing ==

Monthly totals
  2027-01  eating-out      40.00
  2027-01  groceries       54.30
  2027-01  uncategorized   52.40
  2027-01  TOTAL          146.70

Matches
  ann-1  2027-01-04  54.30  groceries  Tesco  visa 2027-01-05 54.30 'TESCO STORES'

Unmatched
  -      2027-01-12   3.20  uncategorized  -       visa 2027-01-12 3.20 'PRET A MANGER'
  -      2027-01-12   3.20  uncategorized  -       visa 2027-01-12 3.20 'PRET A MANGER' copy 2
  ben-1  2027-01-16  40.00  eating-out     Luigis
  -      2027-01-18  46.00  uncategorized  -       visa 2027-01-18 46.00 'LUIGIS TRATTORIA'

Doubtful pairs, counted as two purchases for now
  ben-1  2027-01-16  40.00  Luigis  visa 2027-01-18 46.00 'LUIGIS TRATTORIA'  the amounts differ
```

What someone writes down is an *entry*, and a row of a statement is a *line*. Each line counts once,
though it was imported twice, and the two coffees stay two. Ann's entry matches the Tesco line, so
her shopping counts once. Ben left out the tip, so his dinner counts twice until someone decides. To
settle it, add these steps to the story, and the total falls to 106.70.

```
sync
ben join ben-1 visa 2027-01-18 46.00 'LUIGIS TRATTORIA'
```

[example/story.txt](example/story.txt) is a longer story. Both of these commands print
[the same report](example/report.txt) for it, though far more goes wrong in the second.

```
tmp/main example/story.txt example/*.csv
tmp/main example/story.txt example/*.csv --seed 7 --loss 60 --repeats 30 --crashes 20 --trace
```

A count of the faults goes to standard error, and so does the trace. `--help` explains the options.
The exit code is 1 for a mistake in a story or a statement. It's 2 for a bad option, a file that
can't be read or a report that can't be written.

## Stories and statements
A story has one step to a line. Quotes and `#` comments work as in a shell. At its end, every phone
goes online and syncs.

| Step | What it does |
|-|-|
| `phones ann ben` | Names two or more phones, which start online. This comes first. |
| `ann write 2027-01-04 54.30 groceries Tesco` | Writes an entry. Ann's are `ann-1`, `ann-2` and so on. |
| `ann import visa january.csv` | Imports a statement for the card called visa. Name the file on the command line too. |
| `ann correct ITEM category fun` | Corrects the `category`, `amount` or `date`, or an entry's `shop`. |
| `ann remove ITEM`, `ann restore ITEM` | Takes an item out of the totals, or puts it back. |
| `ann join ENTRY LINE`, `ann separate ENTRY LINE` | Says that the two are one purchase, or that they aren't. |
| `ann rule WORDS category fun`, `ann rule WORDS shop Tube`, `ann rule WORDS ignore`, `ann rule WORDS tip` | Gives a standing [rule](#rules). |
| `ann forget WORDS KIND` | Forgets the `category`, `shop`, `ignore` or `tip` rule for those words. |
| `ann offline`, `ann online`, `ann crash` | Does that to Ann's phone. |
| `ann report` | Prints what Ann's phone shows at this point. |
| `sync` | Waits until the phones that are online agree. Use it before acting on another phone's item. |

An ITEM is an entry or a line. Write a line as the report prints it, as in
`visa 2027-01-12 3.20 'PRET A MANGER'`, with `copy 2` after it for the second of two identical ones.

A statement is a CSV file with the columns `date` (2027-01-31), `description` and `amount`, in any
order and among any others. Spending is positive, and refunds are negative.

## How purchases are matched
**Lines are identical** if they have the same card, date, amount and wording, apart from case and
spacing. A line counts as many times as it appears in the statement that has it most.

**An entry matches a line** if the amounts are equal, the line is dated 0 to 5 days later, and every
word of the entry's shop is in the line. Matching ignores case, accents, apostrophes and the words
a, and, at, of and the. A word of four or more letters also matches one that begins with it. The
oldest entry takes the oldest line that fits. The purchase has the entry's date and category, and
the line's amount. A line with no entry is "uncategorized", unless a correction or a rule gives it a
category.

**A pair is doubtful** if both halves are unmatched, the line is dated from 2 days before the entry
to 10 days after, and they share the amount or a word. A spare entry whose line has been taken is
listed too. Both halves count until someone joins them or removes one. Separating them dismisses the
question.

## Putting things right
- **Join** an entry and a line that are one purchase. It then counts for what the bank charged,
  unless the line's amount was corrected.
- **Separate** an entry and a line that aren't. They're never matched automatically again.
- **Remove** what shouldn't count. If you both write down one purchase, both entries count until one
  is removed. A card repayment lowers the totals until it's removed, or left out by a rule. Removing
  one half of a match leaves the other counted, and importing a removed line again doesn't restore
  it.
- **Correct** what's wrong. An entry is matched as corrected, so correcting it can make a match or
  end one. Correcting a line changes no match, unless it brings back a line that was left out. So to
  change what a matched purchase counts for, as when only a share of it was yours, correct its
  line's amount.

## Rules
A rule mends a shop once, for every card, and for lines that are imported earlier or later.

```
ann rule netflix category fun
ann rule tfl shop Tube
ben rule 'payment received' ignore
ann rule luigis tip
ann forget tfl shop
```

- **`category`** gives a line its category, unless it matches an entry or its category was
  corrected.
- **`shop`** adds the name's words to the line's, for matches, doubtful pairs and warnings. So an
  entry for Tube matches TFL TRAVEL CH. The line is still printed and named as the bank gave it.
- **`ignore`** leaves a line out of the totals, Matches, Unmatched, the doubtful pairs and the
  warning about cards. An entry that it would have matched still counts. It never leaves out a copy
  that anyone has ever corrected, restored or joined, so `restore` brings one back. Any step may
  name a line that's left out.
- **`tip`** lets an entry for the bill match a line that's up to a quarter higher. The match is
  marked `(with tip)`, and counts for what the bank charged, unless someone corrected an amount.

A rule fits a line if the bank's own wording has its words, whole, together and in order. Words are
read as in matching, so `Co-op` is `co op` and `Pret a Manger` is `pret manger`, but `shell` doesn't
fit SHELLFISH. The four kinds work independently. If several of one kind fit, the one with most
words applies, and then the newest. Put quotes around words, a category or a shop's name that has
spaces.

Rules are saved and synced like corrections. For the same words and kind, the newest `rule` or
`forget` stands. It's a mistake to forget a rule that the phone doesn't have, to give words or a
shop's name with no word that matching reads, to give a blank category, or to give `ignore` or `tip`
a value.

The report lists any rules under `Rules`, by their words and then their kinds. Each has a count of
the lines that it fits and that aren't removed, even where something outranks it.
`Left out by a rule` then lists any ignored lines that aren't removed, oldest first.

## Warnings
A report ends with a `Warnings` section if there's a sign that the totals are wrong. A warning
changes no total, match or doubtful pair, and the exit code is still 0. It asks one of two
questions.
- **"Are they one card?"** Two cards have three or more lines in common. A statement doesn't say
  which card it's for, so both partners have to use one name, or its lines count twice.
- **"Is this purchase missing?"** Two items may be one purchase, and each partner removed a
  different one, so now it may not count at all. To end the warning, restore one of them, or remove
  both on one phone. If they are an entry and a line, separating them ends it too.

## Finer points
[NOTES.md](NOTES.md) has the rules that must always hold, and the small ones that aren't given here.

### Corrections
Of two corrections to one field of a purchase, the newer wins, even if one was made to the entry and
one to its line. But a correction to the entry's amount is set aside in three cases.
- Someone who had seen it then joined the pair by hand, which accepts the bank's amount in its
  place.
- The line's amount has been corrected, and the entry's correction only repeats the bank's amount.
- The line's amount has been corrected, and the match is with a tip.

So mending a typo in an entry doesn't undo your share. To take back a line's correction, correct the
line again.

Lookalike purchases can trade lines when phones sync. So a correction to a line's amount, date or
category is made *for* the entry that the line then matches on that phone, if any. Forgetting a rule
doesn't change that. While that entry matches another line with the same bank amount, the correction
counts as one to that other line instead. Among those that count for one line and field, the newest
wins.

A correction stays on the line where it was made if that line matched no entry, if its entry now has
no line or one with another amount, or if its entry has ever been separated from that line or an
identical one. It then counts for whichever purchase has that line, where it can replace an older
correction with no warning. So write a purchase down before you correct its line.

Removing, restoring and ignoring go by the copy that was named. A correction keeps that copy from
being left out by a rule, and not the one that it moves to.

### Tips
A tip is measured from the entry as corrected to the line as the bank printed it. The entry has to
be above zero, and the line higher by at most a quarter of it, with no rounding. So 40.00 matches up
to 50.00, and 10.03 up to 12.53. Dates and words have to agree as in any automatic match, with any
shop rule. Tips are matched last, in the usual order, among the entries and lines that are left. A
spare entry that would have matched a taken line in this way is listed as doubtful.

### When there's a warning
There are four kinds of warning, and they come in this order.
1. **Two cards** have three or more lines in common, by date, amount and wording. Removed and
   ignored lines are left out, and identical lines count as many times as the card with fewer of
   them has them. This is only a hint, since two real cards can raise it. These go by the cards'
   names.
2. **An entry and a line** were last removed on different phones, and may be one purchase. Either
   they were last joined by hand to each other and haven't been separated since, or nobody has ever
   separated them and their dates, amounts and words would make them a match or a doubtful pair.
   These go by the entry and then the line, oldest first. Identical lines raise one warning for an
   entry, which names the first copy that qualifies.
3. **Two entries** have the same date and amount, as corrected, and were last removed on different
   phones. That happens when you both write a purchase down, and each removes the other's.
4. **Two lines** on different cards have the same date, amount and wording, and were last removed on
   different phones. That happens when you each answer "are they one card?" by removing the other
   name's lines. Identical lines raise one warning for each two cards, which names the first copies
   that qualify.

The last two kinds go by their first item and then their second, with items in order of date and
then name. Neither asks whether another item still counts, or about rules, joins or separations.

Some doubles raise no warning. A purchase can vanish unmentioned if you each remove one of:
- two entries whose dates or amounts differ at all, even by a day or a tip
- two cards' lines that differ in date, amount or wording
- two lines on one card, as when the bank rewords a line between statements
- an entry and a line that were separated, or that are nothing alike and weren't joined.

It can also vanish if both halves are removed on one phone, or if one is removed and a rule leaves
the other out. While both still count, there's no warning about two entries for a cash purchase, or
about two cards that have fewer than three lines in common.

## Known problems
Reviews found these, and they haven't been mended. Each in this first list can leave a total wrong
with no doubtful pair or warning.
- **Correcting a matched entry's date can double it.** If the new date is far from the line's, an
  automatic match ends and both count. Correct the line's date instead.
- **Joining a pair again drops the entry's corrected amount,** and brings back the bank's.
- **Mending a typo can lose a tip.** An entry that was corrected from 64.00 to 40.00 counts for
  40.00, though it's matched with a tip to a line for 46.00. Join the pair by hand, or correct it to
  46.00.
- **A tip rule can silence a question.** Ann writes 40.00 Luigis, and Ben writes 46.00 Dinner a day
  later for the same meal. Once a tip rule gives her entry the line, his still counts but isn't
  listed.
- **Writing down your share doubles it.** If a matched line is corrected to 23.00, and your partner
  also writes down 23.00, both count.
- **Separating an entry from one line undoes its join to an identical line.**
- **Settling one double entry on both phones can leave it doubled.** If each joins their own entry
  to the line while offline, and the entry with the newer join was removed, neither join counts.
- **Removing a line frees its entry to match another purchase,** such as the next coffee at that
  price.
- **Removing one card name's lines loses what was decided about them.** Corrections and separations
  stay with the name that they were made under.
- **A statement that's cut short inside its last amount is accepted.**

These are easier to notice.
- **A rule can be wider than it looks.** `AT&T` as a rule's words is read as `t`, so it fits T K
  MAXX too.
- **A few shops don't match their own names,** and are listed as doubtful. That happens with some
  rare letters, as in ᾠδεῖον, with an accent or a backtick for an apostrophe, as in Luigi´s, and
  with a name that has only ignored words, such as Thé.
- **Long statements are slow with the default crashes.** Ten years in which each month's statement
  covers the whole history took 86 seconds and 870 MB, against 2 seconds with `--crashes 0`.

## What's proved and what's tested
A rule that's *proved* holds for every input, and one that's *only tested* has held on the examples
and random histories that were tried. `stet prove --thorough` checks the proofs, and
`stet test --thorough --scripts` runs the tests.

The proofs are about what a phone records and works out. Reading stories and statements, splitting
text into words, printing the report and the simulation itself are only tested.

### What's proved
**Saving and syncing**
- The change that a phone makes is the one that was asked for.
- A change is newer than all that its phone has, whatever the clock says. A new entry gets a number
  that the phone doesn't have.
- A phone takes in a change only once its storage has reported that change saved. A message that's
  late, repeated or out of order never makes it lose, double or skip one.
- Phones with the same changes have the same record and rules, in any order of arrival. (*)

**Counting**
- An import raises a line's count to the number of times that it's in that statement, if that's
  more. Nothing else changes the count.
- Each entry, and each copy of a line, is in exactly one purchase, or in none if it's removed or
  left out by a rule. There are no other purchases. An entry and a line that aren't matched are two
  purchases, even if you only paid once.
- A line that isn't removed is either counted once or among the left-out lines once.
- Each category's monthly total is the sum of its purchases.

**Matches and doubtful pairs**
- An entry matches at most one line, and a line at most one entry.
- A phone's record never forgets a separation, and the pair is never matched automatically again,
  even through an identical line. Joining the pair by hand overrides, for good, the separations that
  the phone has heard of. The pair stays apart until all have been overridden.
- In a match with a tip, a tip rule fits the line, and the bank charged more than the entry as
  corrected, by at most a quarter. Looking for tips ends or changes no match that's already made.
- No doubtful pair has a half that's removed or left out. A separated pair is listed only with the
  reason that another phone joined it.

**Corrections**
- The record keeps a correction until a newer one is made to the same field of the same item, and
  for the same entry if it has one.
- A line's correction counts for the line that [Corrections](#corrections) says, and gives way only
  to a newer one that counts there. An entry's correction counts unless it's set aside as that
  section says.
- A line's correction counts for one line at most. One that was made for an entry goes to that
  entry's line and no other, while that has the same amount and the entry was never separated from
  the corrected line. (*)
- A purchase shows the corrections that count for it, and the newer if both halves have one for a
  field.
- While a correction counts for a line's amount, no correction to the entry brings back the bank's,
  and a match with a tip counts for just the line's corrected amount.
- If no correction counts for either half's amount, a purchase with a line counts for what the bank
  charged. If none counts for its category, a line with no entry has its rule's, or is
  uncategorized.

**Rules**
- For the same words and kind, the newest `rule` or `forget` stands.
- A rule fits a line that has its words, whole, together and in order. If several of one kind fit,
  the one with most words applies, and then the newest.
- A line is left out just when an ignore rule fits it, it isn't removed, and nobody has corrected,
  restored or joined that copy.
- All that's proved of corrections and separations holds whatever the rules are.

**Warnings that a purchase is missing**
- An entry and a line that were last removed on different phones raise a warning if they're alike
  and were never separated, or if they were last joined to each other and haven't been separated
  since.
- So do two entries with the same date and amount, as corrected, and two cards' lines with the same
  date, amount and wording.
- Each such warning names items that really were removed, and the two phones that last removed them.
  It may name an identical line in place of the one that you removed.
- Two lines raise a warning in no other case.

The two proofs marked (*) assume that no phone gives two changes one time, or two entries one
number. That holds so long as a phone gets back all that it saved, which is only tested.

### What's only tested
- **Saving and syncing.** Tests check which requests a phone refuses, that every change arrives in
  the end, and that a phone gets back all that it saved after a crash or a torn write. They also
  check that the same record prints the same report, and so does the end of every run.
- **Counting.** Tests check that imports ignore case and spacing, and that the TOTAL rows are right.
  They check each uncorrected date, amount, category and shop that the proofs don't cover.
- **Matches and doubtful pairs.** Tests check that the right ones are found, including matches by
  hand or with a tip, and spare entries. They check that a tip rule leaves the other matches just as
  they would be without it.
- **Corrections.** Tests check which entry a line's correction is made for, and which correction a
  join has seen.
- **Rules.** Tests check what a shop rule adds, and the list of rules with their counts. They check
  that a forgotten rule leaves the report as if it had never been, apart from which entries
  corrections are for.
- **Warnings.** Tests check the whole of the warning about cards. For the others, they check what
  counts as alike, that no other pair with an entry gets one, that none is repeated, which copies
  are named, and the order. They also check that removing each half of a doubtful pair on a
  different phone raises a warning, apart from the one exception that NOTES.md gives.

Random histories try every kind of request on two or three phones, with two cards, crashes, torn
writes and a bad network. Each change has to reach each phone's storage exactly once. Every row of
the reports, before the last sync and after it, has to agree with a plain model. Their phones share
one clock and their shops are simple, so wrong clocks and odd wording are tested only by examples.

## Speed
These times are from one machine, and are only a rough guide. Ten years of spending (9,360 entries
and 12,480 lines) plays in half a second with `--crashes 0`, and in about 13 seconds by default,
since a phone rereads its journal after each of some 600 crashes. With `--crashes 0`, it plays in
under a second with 400 rules, and in about one with 3,120 corrections to lines. A correction takes
longer where purchases of one amount run on with no gap of a few days: ten years of daily coffees,
each of them corrected, take 14 seconds.

## Finding your way in the code
A phone (src/phone.stet) saves each change to a journal, adds it to its record (src/record.stet),
and then swaps changes with the others. All else is worked out afresh from the record, and never
synced. matching.stet pairs entries with lines, placing.stet says which corrections count, and
totals.stet adds up the purchases. review.stet finds the doubtful pairs, and warnings.stet the
warnings.

Each module's tests are beside it. src/main.tests checks options and errors, and src/stories/ checks
whole reports, with a file for each subject. src/playback.tests judges the random histories that
src/histories.tests draws, against the model in src/model.tests. The scripts in test/ run the built
program, most of them on ten years of spending.
