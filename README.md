# Two Phones, One Spending Record

Two partners log their spending offline, and each sometimes imports the same card statement. Their
phones merge it all into one record, counting a purchase once and keeping lookalikes apart. This
command plays a *story* of what each person does, on simulated phones that crash and a network that
loses, repeats and reorders messages. It prints monthly category totals, the matches made, the
doubtful pairs to review, and any rules and warnings.

    stet build
    tmp/main example/story.txt example/*.csv
    tmp/main example/story.txt example/*.csv --seed 7 --loss 60 --repeats 30 --crashes 20 --trace

Both runs print [example/report.txt](example/report.txt). The trace, and a count of the faults, go to
standard error. The exit code is 1 for a mistake in a story or a statement, and 2 for a bad option,
a file that can't be read or a report that can't be written. Nothing is kept between runs.

## Stories
A story has one step to a line, as in [example/story.txt](example/story.txt). Quotes and `#`
comments work as in a shell. At its end, every phone goes online and syncs.

| Step | What it does |
|-|-|
| `phones ann ben` | Names two or more phones, which start online. This comes first. |
| `ann write 2027-01-04 54.30 groceries Tesco` | Writes an entry. Ann's are `ann-1`, `ann-2` and so on. |
| `ann import visa january.csv` | Imports a statement for the card called visa. Name the file on the command line too. |
| `ann correct ITEM category fun` | Corrects the `category`, `amount` or `date`, or an entry's `shop`. |
| `ann remove ITEM`, `ann restore ITEM` | Takes an item out of the totals, or puts it back. |
| `ann join ENTRY LINE`, `ann separate ENTRY LINE` | Says that the two are one purchase, or that they aren't. |
| `ann rule WORDS category fun`, `ann rule WORDS shop Tube`, `ann rule WORDS ignore`, `ann rule WORDS tip` | Gives a standing [rule](#rules). |
| `ann forget WORDS KIND` | Forgets the `category`, `shop`, `ignore` or `tip` rule for those words. |
| `ann offline`, `ann online`, `ann crash` | Does that to Ann's phone. |
| `ann report` | Prints what Ann's phone shows at this point. |
| `sync` | Waits until the phones that are online agree. Use it before acting on another phone's item. |

An ITEM is an entry or a line. Write a line as the report prints it, as in
`visa 2027-01-12 3.20 'PRET A MANGER'`, with `copy 2` after it for the second of two identical ones.

A statement is a CSV file with the columns `date` (2027-01-31), `description` and `amount`, in any
order and among any others. Spending is positive, and refunds are negative.

## How purchases are matched
- **Lines** are identical if they have the same card, date, amount and wording, apart from case and
  spacing. A line counts as many times as it appears in the statement that has it most.
- **An entry matches a line** if the amounts are equal, the line is dated 0 to 5 days later, and
  every word of the entry's shop is in the line. The oldest entry takes the oldest line that fits.
  The purchase has the entry's date and category, and the line's amount. A [tip rule](#rules) also
  lets the line's amount be higher.
- **A pair is doubtful** if both are unmatched, the line is dated from 2 days before to 10 days after,
  and they share the amount or a word. So is a spare entry whose line has been taken. Both halves
  count until someone joins them or removes one. Separating them dismisses the question.

[NOTES.md](NOTES.md) has the finer points. A phone's rules are in src/phone.stet: it saves each change
to a journal, and then swaps changes with the others. Matches are worked out afresh, and never synced.

## Correcting a line
Lookalike purchases can trade lines when phones sync. So a correction to a line's amount, date or
category is made *for* the entry that the line then matches on that phone, if any. Forgetting a rule
doesn't change that. While that entry matches another line with the same bank amount, the correction
counts as one to that other line instead. Among those that count for one line and field, the newest
wins.

The rule has limits:
- A correction counts where it was made if the line matched no entry, if its entry now has no line or
  one with another amount, or if its entry has ever been separated from that line or an identical one.
  It then counts for whichever purchase has that line, where it can replace an older correction with
  no warning. So write a purchase down before you correct its line.
- Removing, restoring and ignoring go by the copy that was named. A correction keeps that copy from
  being left out by a rule, and not the one that it moves to.

## Rules
A rule mends a shop once, for every card, and for lines that are imported earlier or later.

    ann rule netflix category fun
    ann rule tfl shop Tube
    ben rule 'payment received' ignore
    ann rule luigis tip
    ann forget tfl shop

A rule fits a line if the bank's wording has its words, whole, together and in order. Words are read
as in matching, so `Co-op` is `co op` and `Pret a Manger` is `pret manger`, but `shell` doesn't fit
SHELLFISH. The four kinds work independently. If several of one kind fit, the one with most words
applies, and then the newest.
- **`category`** gives a line its category, unless it matches an entry or its category was corrected.
- **`shop`** adds the name's words to the line's, for matches, doubtful pairs and warnings. So an entry
  for Tube matches TFL TRAVEL CH. The line is printed and named as before.
- **`ignore`** leaves a line out of the totals, Matches, Unmatched, the doubtful pairs and the warning
  about cards. An entry that it would have matched still counts. It never leaves out a copy that
  anyone has ever corrected, restored or joined, so `restore` brings one back. Any step may name a
  line that's left out.
- **`tip`** lets a line match an entry for the bill before the tip. The entry has to be above zero, and
  the line higher by at most a quarter of it, with no rounding: 40.00 matches up to 50.00, and 10.03 up
  to 12.53. Dates and words have to agree as in any automatic match, with any shop rule. Tips are
  matched last, in the usual order, among the entries and lines that are left. A spare entry that would
  have matched a taken line in this way is listed as doubtful. The match is marked `(with tip)`, and
  counts for what the bank charged, unless someone corrected an amount. So an entry that was
  *corrected* to 40.00 still counts for 40.00, until you join the pair by hand or correct it again.
  But a correction to the entry's amount never replaces one to the line's, so mending a typo doesn't
  undo our share.

Rules are saved and synced like corrections. For the same words and kind, the newest `rule` or `forget`
stands. It's a mistake to forget a rule that the phone doesn't have, to give words or a shop's name
with no word that matching reads, to give a blank category, or to give `ignore` or `tip` a value.

The report lists the rules under `Rules`, by their words and then their kinds. Each has a count of the
lines that it fits and that aren't removed, even where something outranks it. `Left out by a rule` then
lists the ignored lines, oldest first, apart from removed ones. Each section is printed only if it has
rows.

## Warnings
A report ends with a `Warnings` section if there's a sign that the totals are wrong. A warning changes
no total, match or doubtful pair, and the exit code is still 0.
- **"Are they one card?"** Two cards have three or more lines in common, by date, amount and wording.
  A statement doesn't say which card it's for, so both partners have to use one name, or its lines
  count twice. Removed and ignored lines are left out, and identical lines count as many times as
  the card with fewer of them has them. This is only a hint: two real cards can raise it, and a
  smaller overlap raises none. These come first, in order of the cards' names.
- **"Is this purchase missing?"** An entry and a line were last removed on different phones, and they
  may be one purchase. Either they were last joined by hand to each other and haven't been separated
  since, or nobody has ever separated them and their dates, amounts and words would make them a match
  or a doubtful pair. To end the warning, restore a half, separate the two, or remove both on one
  phone. These are in order of the entry and then the line, oldest first. Identical lines raise one
  warning for an entry, which names the first copy that qualifies.
- **The same question about two entries.** They have the same date and amount, as corrected, and were
  last removed on different phones, as when we both write a purchase down and each removes the other's.
- **The same question about two lines.** They're on different cards, have the same date, amount and
  wording, and were last removed on different phones, as when we each answer "are they one card?" by
  removing the other name's lines. Identical lines raise one warning for each two cards, which names
  the first copies that qualify.

Warnings come in that order. The last two kinds go by their first item and then their second, with
items in order of date and then name. Neither asks whether another item still counts, or about rules,
joins or separations. To end one, restore one of its items, or remove both on one phone.

Some doubles still raise no warning. A purchase can vanish unmentioned if we each remove one of:
- two entries whose dates or amounts differ at all, even by a day or a tip
- two cards' lines that differ in date, amount or wording
- two lines on one card, as when the bank rewords a line between statements
- an entry and a line that were separated, or that are nothing alike and weren't joined.

So it can if both are removed on one phone, or if one is removed and a rule leaves the other out. And
while both still count, there's no warning about two entries for a cash purchase, or about two cards
that have fewer than three lines in common.

## What's proved and what's tested
The proofs are about what a phone records and works out. Reading stories and statements, splitting
text into words, printing the report and the simulation itself are only tested.

These rules are proved, except where they say otherwise:
- **Requests.** The change that a phone makes is the one that was asked for, with the same purchase,
  lines, correction, pair or rule. Which requests it refuses is only tested.
- **Imports.** An import raises a line's count to the number of times that it's in that statement,
  if that's more, and nothing else changes the count. Ignoring case and spacing is only tested.
- **Counting once.** Each entry, and each copy of a line, is in exactly one purchase, or in none if
  it's removed or left out by a rule. There are no other purchases. A line that isn't removed is either
  counted once or among the left-out lines once. An entry and a line that aren't matched are two
  purchases, even if you only paid once.
- **Matches.** An entry matches at most one line, and a line at most one entry. Finding the right
  matches is only tested, and that includes a match with a tip or by hand.
- **Tips.** In a match with a tip, a tip rule fits the line, and the bank charged more than the entry as
  corrected, by at most a quarter. Looking for tips ends or changes no match that's already made. That
  the other matches are just those that there would be with no tip rule is only tested.
- **Separations.** A phone's record never forgets a separation, and the pair is never matched
  automatically again, even through an identical line. Joining the pair by hand overrides, for good,
  the separations that the phone has heard of. The pair stays apart until all have been overridden.
- **Where a line's correction counts.** It counts for the line that the rule under
  [Correcting a line](#correcting-a-line) gives, and gives way only to a newer one that counts there.
  So it counts for one line at most. One that was made for an entry goes to that entry's line and no
  other, while that has the same amount and the entry was never separated from the corrected line.
  Those two consequences assume what Agreeing does, below. Finding the entry that a correction is made
  for is only tested.
- **Corrections.** The record keeps a correction until a newer one is made to the same field of the
  same item, and for the same entry if it has one. If one counts for each half of a match, the purchase
  shows the newer. But a correction to the entry's amount doesn't count if a join by hand overrides it.
  Nor does it if one counts for the line's amount, and the entry's only repeats the bank's amount or
  the match is with a tip. So while a correction counts for a line's amount, no correction to the entry
  brings back the bank's, and a match with a tip counts for just that amount. Which correction a join
  overrides is only tested.
- **What nobody corrected.** A purchase with a line counts for what the bank charged, if no correction
  counts for either half's amount. A line with no entry, and no correction that counts for its category,
  has its rule's category, or else is uncategorized. Every other uncorrected date, amount, category and
  shop is only tested.
- **Rules.** For the same words and kind, the newest `rule` or `forget` stands. A rule fits a line that
  has its words, whole, together and in order. If several of one kind fit, the one with most words
  applies, and then the newest. A line is left out just when an ignore rule fits it, it isn't removed,
  and nobody has corrected, restored or joined that copy. What's proved above of corrections and
  separations holds whatever the rules are. Only tested: what a shop rule adds, the list of rules with
  their counts, and that a forgotten rule leaves the report as if it had never been, apart from which
  entries the corrections are for.
- **Totals.** Each category's monthly total is the sum of its purchases. The TOTAL rows are only tested.
- **Doubtful pairs.** None has a removed or left-out half. A separated pair is listed only as one that
  another phone joined. Finding the right pairs is only tested, and that includes spare entries.
- **Warnings.** If an entry and a line were last removed on different phones, there's a warning about
  that line or an identical one in two cases: they're alike and were never separated, or they were last
  joined to each other and haven't been separated since. Each such warning names halves that really
  were removed, and the two phones that last removed them. It isn't proved that every doubtful pair is
  covered: a spare entry that's nothing like its line raises no warning while the line's own entry
  counts, and that there's one once that's removed too is only tested. Also only tested: what counts as
  alike, that no other pair gets a warning, which copy is named, the order, and all of the warning
  about cards.
- **Warnings about doubles.** Two entries with the same date and amount, as corrected, raise a warning
  if they were last removed on different phones. So do two cards' lines with the same date, amount and
  wording, though identical lines may stand for them. Each such warning names the two phones that last
  removed its items, and no other two lines raise one. Only tested: that no other two entries do, that
  none is repeated, which copies are named, and the order.
- **Newer changes.** A change is newer than all that its phone has, whatever the clock says, and a new
  entry gets a number that the phone doesn't have.
- **Syncing.** A phone takes in a change only once its storage has reported that change saved. A message
  that's late, repeated or out of order never makes it lose, double or skip one. Only tested: that every
  change arrives in the end, and that a phone gets back all that it saved after a crash or a torn write.
- **Agreeing.** Phones with the same changes have the same record and rules, in any order of arrival.
  This assumes that no phone gives two changes one time, or two entries one number, which holds so long
  as it gets back all that it saved. That the same record prints the same report, with the same
  warnings, is tested, and checked at the end of every run.

Random histories try every kind of request on two or three phones, with two cards, crashes, torn
writes and a bad network. Each change has to reach each phone's flash exactly once, and every row of
the reports, before the last sync and after it, has to agree with a plain model (src/model.tests).
Their phones share one clock and their shops are simple, so wrong clocks and odd wording are tested
only by examples.

Ten years of spending (9,360 entries and 12,480 lines) plays in half a second with `--crashes 0`, and
in about 13 seconds by default, since a phone rereads its journal after each of some 600 crashes.
With `--crashes 0`, it plays in under a second with 400 rules, and in about one with 3,120 corrections
to lines. A correction takes longer where purchases of one amount run on with no gap of a few days: ten
years of daily coffees, each of them corrected, take 14 seconds.
