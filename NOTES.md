# Notes

## Rules that must always hold
1. Every purchase is in the totals exactly once. A statement line counts once, however many
   overlapping statements we import on either phone, and two identical lines in one statement stay
   two. A line that isn't removed is either in the totals or listed as left out by a rule.
2. A handwritten entry matches at most one line, and a line at most one entry.
3. A pair that one of us separated is never joined again, unless one of us asks for it. That covers
   every identical line too.
4. A correction stays until one of us changes it, and no import or sync undoes it.
   - What we set a line's amount to isn't undone by someone bringing its entry into line with the bank.
   - A line's correction counts for one purchase at most.
   - No sync swaps or loses corrections made for two lookalike purchases, while both match lines of
     that amount and neither was separated.
5. What one of us corrects, restores, joins or separates by hand outranks every rule, whichever came
   first.
6. Once a rule is forgotten, the report is as if there had never been one for those words and that
   kind, except that a correction made meanwhile is still for the entry that its line then matched.
7. A tip rule never ends or changes a match that there would be without it. In a match marked
   `(with tip)`, the bank charged more than the entry, by at most a quarter.
8. If we each remove a different half of a doubtful pair, the report says so. The exception is a spare
   entry that's nothing like its line, where the entry that was joined to the line, by hand or with
   a tip, still counts.
9. A warning changes no total, match or doubtful pair.
10. Nothing that a phone has saved is lost or doubled by a crash or a bad network, and once the
    phones have synced they show the same report, with the same warnings.

## Other rules
These are the ones that neither SPEC.md nor README.md gives.

### Stories and statements
- Statements cover whole days. If two split a day, and each holds one of two identical purchases,
  those count once.
- A statement with a bad row is refused whole. All amounts are in one currency, with two places.
- A story names a statement as the command line does, or without its folder. So two statements can't
  have one name, even in different folders.
- Cards' names ignore case. A category is kept in lower case, so Food is food, but Fußball and
  FUSSBALL are two.
- A step that a phone refuses ends the run, with no report. Without a `sync`, whether a phone has
  heard of another's change depends on the seed.

### Matches and doubtful pairs
- A refund is never matched with a payment automatically, or listed as doubtful with one, unless
  someone has joined the two kinds by hand.
- A spare entry is listed for review if it would have matched a line that's taken, with or without a
  tip, or if it has the date of the entry that took a nearby one, and that entry's amount or the
  line's. Identical lines raise one question. No other spare entry is listed: not one for cash, or
  one that's only like the taken line, as 40.00 is like 46.00 where no tip rule fits.
- If one partner joins a pair without having heard that the other separated it, it stays separate.
  If the join came later, the pair is listed as doubtful until someone decides again.
- Joins of the same pair add up: what one of them has overridden, a later one doesn't bring back.
- Of two joins that share an entry or a line, the newer stands. The older never comes back, even if
  the newer loses to a separation, and it doesn't move to an identical line.

### Corrections and rules
- Which entry a line's correction is for goes by the matches just before it's saved. So correcting a
  line that's removed, or left out by a rule, is for no entry. So are the corrections in a journal
  that an earlier version wrote.
- An ignore rule may leave out a line that was only separated, or whose entry alone was corrected.
- Giving a rule again makes it the newest.

### Warnings
- A removed entry is compared as corrected, and a removed line as the bank printed it, with its shop
  rule. The warning about the two doesn't ask whether another item still counts for them, or whether
  an ignore rule fits the line.
- A join raises that warning even if an older separation still keeps the pair apart.
- Two cards' lines are compared as the bank printed them, whatever has been corrected since.

### The simulation
- If a phone crashes while saving a step, its owner does the step again only if it wasn't saved.
- Fault rates stop at 90 in 100, so that a sync ends. A power cut spoils only the write in progress.
  Damage to older data, and a phone that's wiped or restored from a backup, aren't simulated.
