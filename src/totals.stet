// Turns a record and its matches into purchases, and adds those up.
//
// placing.stet decides which corrections count, so this module looks them up in `Placed` alone.
import ./matching { Match, Matches }
import ./placing { Placed }
import ./record { Correction, Entry, EntryId, Field, LineId, Purchase, Record }
import ./rules { Rules }

// A purchase as it's counted, with the entry and the line that it comes from.
pub data Counted { entry: EntryId?, line: LineId?, purchase: Purchase }

// Each field of a purchase shows the newer of the corrections that count for its entry and its
// line.
spec fn shows_corrections(each: Counted, placed: Placed) -> Bool {
  every field: Field { shows_newest(each, field, placed) }
}

spec fn shows_newest(each: Counted, field: Field, placed: Placed) -> Bool {
  var on_entry: Correction? = none, on_line: Correction? = none
  if each.entry is some(id) { on_entry = placed.corrections.get((:entry(id), field)) }
  if each.line is some(id) { on_line = placed.corrections.get((:line(id), field)) }

  match (on_entry, on_line) {
    (some(a), some(b)) => (a.stamp >= b.stamp and each.purchase.shows(a.fix))
      or (b.stamp >= a.stamp and each.purchase.shows(b.fix))
    (some(only), none) | (none, some(only)) => each.purchase.shows(only.fix)
    (none, none) => true
  }
}

// Once a line's amount is corrected, only correcting the line brings back the bank's amount.
spec fn keeps_line_amount(each: Counted, placed: Placed) -> Bool {
  id = each.line else return true
  on_line = placed.corrections.get((:line(id), :amount)) else return true
  each.purchase.shows(on_line.fix) or each.purchase.amount != id.line.amount
}

// In a match with a tip, nothing that's done to the entry replaces the line's corrected amount.
spec fn keeps_share(each: Counted, placed: Placed, matches: Matches) -> Bool {
  entry = each.entry else return true
  some(Match { line, reason: :with_tip }) = matches.by_entry.get(entry) else return true
  on_line = placed.corrections.get((:line(line), :amount)) else return true
  each.purchase.shows(on_line.fix)
}

// A purchase with a line counts for what the bank charged, unless someone corrected an amount.
spec fn shows_bank_amount(each: Counted, placed: Placed) -> Bool {
  id = each.line else return true
  each.purchase.amount == id.line.amount
    or placed.corrections.has((:line(id), :amount))
    or (each.entry is some(entry) and placed.corrections.has((:entry(entry), :amount)))
}

// A line with no entry and no corrected category has its rule's, if there's one.
spec fn shows_ruled_category(each: Counted, placed: Placed, rules: Rules) -> Bool {
  id = each.line else return true
  if each.entry is not none or placed.corrections.has((:line(id), :category)) { return true }
  match rules.effect_on(id.line, :category) {
    some(effect) => effect == :category(each.purchase.category)
    none => each.purchase.category == "uncategorized"
  }
}

// Returns the entries' purchases, and then those of the lines that have no entry.
pub fn purchases(record: Record, matches: Matches) -> List<Counted> {
  proved require matches.all_count_in(record)

  // Each entry and each line that counts is in exactly one purchase, and any other is in none.
  claim every id: EntryId {
    result.count(each => each.entry == id) == Int(record.should_count(:entry(id)))
  }

  claim every id: LineId {
    result.count(each => each.line == id) == Int(record.should_count(:line(id)))
  }

  // There are no other purchases, and an entry shares one with just the line that it matches.
  claim every each in result {
    if each.entry is some(id) {
      each.line == matches.by_entry.get(id)?.line
    } else {
      each.line is not none
    }
  }

  spec counting = Placed(record, matches)
  claim every each in result { shows_corrections(each, counting) }
  claim every each in result { keeps_line_amount(each, counting) }
  claim every each in result { keeps_share(each, counting, matches) }
  claim every each in result { shows_bank_amount(each, counting) }
  claim every each in result { shows_ruled_category(each, counting, record.rules) }

  placed = Placed(record, matches)
  entries = record.entries()
  written = entries.map(entry => count_entry(entry, matches.by_entry.get(entry.id)?.line, placed))
  unmatched = record.lines().filter(line => not matches.by_line.has(line))
  imported = unmatched.map(line => count_line(line, placed, record.rules))

  prove every id: EntryId {
    written.count(each => each.entry == id) == entries.count(entry => entry.id == id)
  }

  prove every id: LineId {
    if matches.by_line.get(id) is some(holder) {
      written.count(each => each.line == id) == entries.count(entry => entry.id == holder)
    } else {
      written.count(each => each.line == id) == 0
    }
  }

  prove every id: LineId {
    imported.count(each => each.line == id) == unmatched.count(line => line == id)
  }

  prove every each in written {
    keeps_line_amount(each, placed) and keeps_share(each, placed, matches)
  } by {
    no_entry_undoes_a_share(each, record, matches)
  }

  written + imported
}

// These hold because `Placed` has set aside the entry's amount wherever it would break them.
proof fn no_entry_undoes_a_share(each: Counted, record: Record, matches: Matches) {
  spec placed = Placed(record, matches)

  require each.entry is some(id) and each.line == matches.by_entry.get(id)?.line
  require shows_newest(each, :amount, placed)

  claim keeps_line_amount(each, placed) and keeps_share(each, placed, matches)
}

// Whatever the rules are, a line that isn't removed is counted once, or else left out once.
pub proof fn no_line_vanishes(record: Record, matches: Matches, id: LineId) {
  require matches.all_count_in(record)
  claim purchases(record, matches).count(each => each.line == id)
      + record.lines(:left_out).count(line => line == id)
    == Int(record.is_present(:line(id)))
}

fn count_entry(entry: Entry, line: LineId?, placed: Placed) -> Counted {
  claim result.entry == entry.id and result.line == line
  claim shows_corrections(result, placed) and shows_bank_amount(result, placed)

  amount = if line is some(id) { id.line.amount } else { entry.purchase.amount }
  with_corrections(entry.id, line, Purchase { ..entry.purchase, amount }, placed)
}

fn count_line(id: LineId, placed: Placed, rules: Rules) -> Counted {
  claim result.entry is none and result.line == id
  claim shows_corrections(result, placed) and shows_bank_amount(result, placed)
  claim shows_ruled_category(result, placed, rules)

  category = match rules.effect_on(id.line, :category) {
    some(:category(ruled)) => ruled
    else => "uncategorized"
  }

  imported = Purchase {
    date: id.line.date,
    amount: id.line.amount,
    category,
    shop: id.line.wording,
  }

  with_corrections(none, id, imported, placed)
}

// Applies the corrections that count for either half of a purchase.
fn with_corrections(
  take entry: EntryId?,
  take line: LineId?,
  take start: Purchase,
  placed: Placed,
) -> Counted {
  claim result.entry == old entry and result.line == old line
  claim shows_corrections(result, placed)

  on_entry = if entry is some(id) { placed.on(:entry(id)) } else { [] }
  on_line = if line is some(id) { placed.on(:line(id)) } else { [] }
  both = on_entry + on_line
  purchase = start.corrected(both)

  prove every field: Field {
    if entry is some(id) and placed.corrections.get((:entry(id), field)) is some(kept) {
      both.has(kept) and purchase.respects(kept, both)
    }
  }

  prove every field: Field {
    if line is some(id) and placed.corrections.get((:line(id), field)) is some(kept) {
      both.has(kept) and purchase.respects(kept, both)
    }
  }

  Counted { entry, line, purchase }
}

// The sums are wider than an Amount, so that no amounts are too large to add up.
pub type Cents = i128

pub data Heading { year: Int, month: Int, category: Text }

Heading is Ordered

fn heading_of(purchase: Purchase) -> Heading {
  Heading { year: purchase.date.year, month: purchase.date.month, category: purchase.category }
}

pub fn by_month_and_category(counted: [Counted]) -> Map<Heading, Cents> {
  // Each total is the sum of the purchases in its month and category.
  claim every heading: Heading {
    (result.get(heading) else 0) == spent_under(heading, counted)
  }

  var sums = Map<Heading, Cents>()
  for at, each in counted {
    invariant every heading: Heading {
      (sums.get(heading) else 0) == spent_under(heading, counted[..at])
    }

    sums.get_or_insert(heading_of(each.purchase), 0) += each.purchase.amount.units
  }

  sums
}

spec fn spent_under(heading: Heading, counted: [Counted]) -> Int {
  counted.sum(each => {
    bought = each.purchase
    if bought.date.year == heading.year
        and bought.date.month == heading.month
        and bought.category == heading.category {
      bought.amount.units
    } else {
      0
    }
  })
}
