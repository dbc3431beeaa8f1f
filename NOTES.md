# Notes

## Open questions
- **Two statements that split one day.** If each holds one of two identical purchases, they look
  like an overlap, and count once. Statements are taken to cover whole days.
- **Which card is it?** A statement doesn't say, so whoever imports it names the card. Identical
  lines on different cards are different purchases, so both partners have to use the same name.
- **Both partners write down one purchase.** Entries are never merged with each other. Both count
  until someone removes one. If a line fits both, the spare entry is listed for review.

## Rules that must always hold
1. A statement line counts once, however many overlapping statements we import, on either phone.
   Two identical lines in one statement stay two.
2. A handwritten entry matches at most one line, and a line at most one entry.
3. A pair that one of us separated is never joined again, unless one of us asks for it.
4. A correction stays until one of us changes it. No import or sync undoes it.
5. Every purchase is in the totals exactly once.
6. Nothing that a phone has saved is lost or doubled by a crash or a bad network, and once the
   phones have synced they show the same report.
