// Turns a record and its matches into purchases, and adds those up.
import ./matching { Match, Matches }
import ./record { Entry, EntryId, LineId, Purchase, Record }

// A purchase as it's counted, with the entry and the line that it comes from.
pub data Counted { entry: EntryId?, line: LineId?, purchase: Purchase }

// Returns the entries' purchases, and then those of the lines that have no entry.
pub fn purchases(record: Record, matches: Matches) -> List<Counted> {
  written =
    record.entries().map(entry => count_entry(record, entry, matches.by_entry.get(entry.id)))
  unmatched = record.lines().filter(line => not matches.by_line.has(line))
  written + unmatched.map(line => count_line(record, line))
}

fn count_entry(record: Record, entry: Entry, found: Match?) -> Counted {
  some(matched) = found
    else return Counted { entry: entry.id, line: none, purchase: entry.purchase }

  // Whoever joins a pair accepts the bank's amount in place of the one that they can see.
  from_entry = record.corrections_of(:entry(entry.id)).filter(correction => {
    is_seen = matched.reason is :by_hand(join) and join.overrides.has(correction.stamp)
    not (is_seen and correction.fix is :amount(_))
  })

  purchase = Purchase { ..entry.purchase, amount: matched.line.line.amount }.corrected(
    from_entry + record.corrections_of(:line(matched.line))
  )
  Counted { entry: entry.id, line: matched.line, purchase }
}

fn count_line(record: Record, id: LineId) -> Counted {
  imported = Purchase {
    date: id.line.date,
    amount: id.line.amount,
    category: "uncategorized",
    shop: id.line.wording,
  }

  Counted { entry: none, line: id, purchase: imported.corrected(record.corrections_of(:line(id))) }
}

// The sums are wider than an Amount, so that no amounts are too large to add up.
pub type Cents = i128

pub data Heading { year: Int, month: Int, category: Text }

Heading is Ordered

fn heading_of(purchase: Purchase) -> Heading {
  Heading { year: purchase.date.year, month: purchase.date.month, category: purchase.category }
}

pub fn by_month_and_category(counted: [Counted]) -> Map<Heading, Cents> {
  // Each total is the sum of the purchases in its month and category.
  claim every heading: Heading {
    (result.get(heading) else 0) == spent_under(heading, counted)
  }

  var sums = Map<Heading, Cents>()
  for at, each in counted {
    invariant every heading: Heading {
      (sums.get(heading) else 0) == spent_under(heading, counted[..at])
    }

    sums.get_or_insert(heading_of(each.purchase), 0) += each.purchase.amount.units
  }

  sums
}

spec fn spent_under(heading: Heading, counted: [Counted]) -> Int {
  counted.sum(each => {
    bought = each.purchase
    if bought.date.year == heading.year
        and bought.date.month == heading.month
        and bought.category == heading.category {
      bought.amount.units
    } else {
      0
    }
  })
}
