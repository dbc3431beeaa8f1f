# Two Phones, One Spending Record

Two partners log their spending offline, and each sometimes imports the same card statement. Their
phones merge it all into one record, counting a purchase once and keeping lookalikes apart. This
command plays a *story* of what each person does, on simulated phones that crash and a network that
loses, repeats and reorders messages. It prints monthly category totals, the matches made and the
doubtful pairs to review.

    stet build
    tmp/main example/story.txt example/*.csv
    tmp/main example/story.txt example/*.csv --seed 7 --loss 60 --repeats 30 --crashes 20 --trace

Both runs print [example/report.txt](example/report.txt). The trace, and a count of the faults, go to
standard error. The exit code is 1 for a mistake in a story or a statement, and 2 for a bad option
or a file that can't be read. Nothing is kept between runs.

## Stories
A story has one step to a line, as in [example/story.txt](example/story.txt). Quotes and `#`
comments work as in a shell. At its end, every phone goes online and syncs.

| Step | What it does |
|-|-|
| `phones ann ben` | Names two or more phones, which start online. This comes first. |
| `ann write 2027-01-04 54.30 groceries Tesco` | Writes an entry. Ann's are `ann-1`, `ann-2` and so on. |
| `ann import visa january.csv` | Imports a statement for the card called visa. Name the file on the command line too. |
| `ann correct ITEM category fun` | Corrects the `category`, `amount` or `date`, or an entry's `shop`. |
| `ann remove ITEM`, `ann restore ITEM` | Takes an item out of the totals, or puts it back. |
| `ann join ENTRY LINE`, `ann separate ENTRY LINE` | Says that the two are one purchase, or that they aren't. |
| `ann offline`, `ann online`, `ann crash` | Does that to Ann's phone. |
| `ann report` | Prints what Ann's phone shows at this point. |
| `sync` | Waits until the phones that are online agree. Use it before acting on another phone's item. |

An ITEM is an entry or a line. Write a line as the report prints it, as in
`visa 2027-01-12 3.20 'PRET A MANGER'`, with `copy 2` after it for the second of two identical ones.

A statement is a CSV file with the columns `date` (2027-01-31), `description` and `amount`, in any
order and among any others. Spending is positive, and refunds are negative.

## How purchases are matched
- **Lines** are identical if they have the same card, date, amount and wording, apart from case and
  spacing. A line counts as many times as it appears in the statement that has it most.
- **An entry matches a line** if the amounts are equal, the line is dated 0 to 5 days later, and
  every word of the entry's shop is in the line. The oldest entry takes the oldest line that fits.
  The purchase has the entry's date and category, and the line's amount.
- **A pair is doubtful** if both are unmatched, the line is dated from 2 days before to 10 days after,
  and they share the amount or a word. So is a spare entry whose line has been taken. Both halves
  count until someone joins them or removes one. Separating them dismisses the question.

[NOTES.md](NOTES.md) has the finer points. A phone's rules are in src/phone.stet: it saves each change
to a journal, and then swaps changes with the others. Matches are worked out afresh, and never synced.

## What's proved and what's tested
Proved:
- An import raises a line's count to the number of times that it's in that statement, if that's
  more, and nothing else changes the count. Reading statements, and listing the lines that were
  counted, are only tested.
- An entry matches at most one line, and a line at most one entry.
- A phone's record never forgets a separation, and the pair is never matched automatically again,
  even through an identical line. Finding the right matches and doubtful pairs is only tested.
- The record keeps a correction until a newer one is made to the same field of the same item.
  Applying corrections to purchases is only tested.
- Each category's monthly total is the sum of its purchases. That each entry and line is in exactly
  one purchase is only tested, and so are the TOTAL rows and the printing.

Tested, on random histories with crashes, torn writes and a bad network: nothing that a phone has
saved is lost or doubled, and the phones end with the same report. Every run checks the last of those.

Ten years of spending (9,360 entries and 12,480 lines) plays in half a second with `--crashes 0`, and
in about 13 seconds by default, since a phone rereads its journal after each of some 600 crashes.
