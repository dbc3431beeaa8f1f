# Notes

## Open questions
None.

## Rules that must always hold
1. A statement line counts once, however many overlapping statements we import, on either phone.
   Two identical lines in one statement stay two.
2. A handwritten entry matches at most one line, and a line at most one entry.
3. A pair that one of us separated is never joined again, unless one of us asks for it.
4. A correction stays until one of us changes it. No import or sync undoes it.
5. Every purchase is in the totals exactly once. A line that isn't removed is either in the totals
   once, or listed as left out by a rule.
6. Nothing that a phone has saved is lost or doubled by a crash or a bad network, and once the
   phones have synced they show the same report, with the same warnings.
7. What we set a line's amount to isn't undone by someone bringing its entry into line with the bank.
8. If we each remove a different half of a doubtful pair, the report says so. The exception is a spare
   entry that's nothing like its line, where the entry that was joined to the line, by hand or with
   a tip, still counts.
9. What one of us corrects, restores, joins or separates by hand outranks every rule, whichever came
   first.
10. Once a rule is forgotten, the report is as if there had never been one for those words and that
    kind, except that a correction made meanwhile is still for the entry that its line then matched.
11. A tip rule never ends or changes a match that there would be without it.
12. In a match marked `(with tip)`, the bank charged more than the entry, by at most a quarter.
13. No sync swaps or loses corrections made for two lookalike purchases, while both match lines of
    that amount and neither was separated.
14. A line's correction counts for one purchase at most.
15. A warning changes no total, match or doubtful pair.

## Other rules
- Statements cover whole days. If two split a day, and each holds one of two identical purchases,
  those count once.
- Two entries are never merged. If we both write down one purchase, both count until one is removed.
- Separating an entry from a line separates it from every identical line too.
- If one partner joins a pair without having heard that the other separated it, it stays separate.
  If the join came later, the pair is listed as doubtful until someone decides again.
- Joins of the same pair add up: what one of them has overridden, a later one doesn't bring back.
- Of two joins that share an entry or a line, the newer stands. The older never comes back, even if
  the newer loses to a separation, and it doesn't move to an identical line.
- Of two corrections to one field, the newer wins, even if one is to the entry and one to its line.
  A change is always newer than those that its phone had seen, whatever the phone's clock says.
- But giving an entry the amount that the bank printed never replaces a correction to its line's
  amount, however the two were matched. In a match with a tip, no correction to the entry's amount
  does. To take back a line's correction, correct the line.
- Which entry a line's correction is for goes by the matches just before it's saved. So correcting a
  line that's removed, or left out by a rule, is for no entry. So are the corrections in a journal
  that an earlier version wrote.
- A line is matched by what the bank said and its shop rule, and an entry as corrected. So correcting
  an entry can end an automatic match. To change what a matched purchase counts for, correct its
  line's amount.
- Joining a pair by hand takes the bank's amount in place of the entry's. A correction to the line's
  amount still counts, and so does one to the entry's that no joining phone had seen.
- Removing one half of a match leaves the other half counted. Importing doesn't restore a line.
- A warning about a removed entry and line compares the entry as corrected, and the line as the bank
  printed it, with its shop rule. It doesn't ask whether another item still counts for them, or whether
  an ignore rule fits the line.
- That warning is also raised if the entry's last join by hand is the line's last too, and no
  separation of the two is newer. An older one doesn't stop it, even one that keeps them apart.
- Two cards' lines are compared as the bank printed them, whatever has been corrected since.
- A line with no entry is "uncategorized" unless it's corrected or a category rule fits it. A card
  repayment is a line like any other, and lowers the totals unless it's removed or left out by a rule.
- A rule's words, its category and its shop's name are one word of the story each, so they're quoted
  if they have spaces. Only the bank's wording can fit a rule, and not what a shop rule adds.
- Separating a line from an entry keeps a shop rule from matching them.
- Separating only says that two things are different purchases, so an ignore rule may still leave
  that line out.
- A tip is measured from the entry as corrected to the line as the bank printed it. A separated pair
  is never matched with a tip.
- Correcting an entry doesn't keep an ignore rule from leaving out the line that it matched.
- Giving a rule again makes it the newest. A rule that's already forgotten can't be forgotten again.
- A spare entry is listed for review if it would have matched a line that's taken, with or without a
  tip, or if it has the date of the entry that took a nearby one, and that entry's amount or the
  line's. Identical lines raise one question. No other spare entry is listed: not one for cash, or
  one that's only like the taken line, as 40.00 is like 46.00 where no tip rule fits.
- A refund is never matched with a payment automatically, or listed as doubtful with one, unless
  someone has joined the two kinds by hand.
- Matching ignores case, accents, apostrophes and the words a, and, at, of and the. A word of four or
  more letters also matches one that begins with it. Cards' names ignore case.
- A category is kept in lower case, so Food is food, but Fußball and FUSSBALL are two.
- A story names a statement as the command line does, or without its folder. So two statements can't
  have one name, even in different folders.
- A statement with a bad row is refused whole. All amounts are in one currency, with two places.
- A step that a phone refuses ends the run, with no report. Without a `sync`, whether a phone has
  heard of another's change depends on the seed.
- If a phone crashes while saving a step, its owner does the step again only if it wasn't saved.
- Fault rates stop at 90 in 100, so that a sync ends. A power cut spoils only the write in progress.
  Damage to older data, and a phone that's wiped or restored from a backup, aren't simulated.
