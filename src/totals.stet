// Turns a record and its matches into purchases, and adds those up.
import ./matching { Match, Matches }
import ./placing { Placed }
import ./record { Correction, Entry, EntryId, Field, LineId, Pair, Purchase, Record }

// A purchase as it's counted, with the entry and the line that it comes from.
pub data Counted { entry: EntryId?, line: LineId?, purchase: Purchase }

// Each field of a purchase shows the newer of the corrections that count for its entry and its
// line.
spec fn shows_corrections(each: Counted, record: Record, placed: Placed, found: Match?) -> Bool {
  every field: Field { shows_newest(each, field, record, placed, found) }
}

spec fn shows_newest(
  each: Counted,
  field: Field,
  record: Record,
  placed: Placed,
  found: Match?,
) -> Bool {
  var on_entry: Correction? = none, on_line: Correction? = none
  if each.entry is some(id) { on_entry = record.corrections.get((:entry(id), field)) }
  if each.line is some(id) { on_line = placed.corrections.get((:line(id), field)) }
  if on_entry is some(kept)
      and each.entry is some(id)
      and found is some(matched)
      and is_set_aside(kept, id, matched, record, placed) {
    on_entry = none
  }

  match (on_entry, on_line) {
    (some(a), some(b)) => (a.stamp >= b.stamp and each.purchase.shows(a.fix))
      or (b.stamp >= a.stamp and each.purchase.shows(b.fix))
    (some(only), none) | (none, some(only)) => each.purchase.shows(only.fix)
    (none, none) => true
  }
}

// Only a correction to the entry's amount is set aside: one that a join by hand had seen, or, when
// the line's has been corrected, one that gives the bank's amount or is in a match with a tip.
spec fn is_set_aside(
  on_entry: Correction,
  entry: EntryId,
  found: Match,
  record: Record,
  placed: Placed,
) -> Bool {
  :amount(amount) = on_entry.fix else return false
  (found.reason is :by_hand
      and record.overridden.has((Pair { entry, line: found.line }, on_entry.stamp)))
    or ((amount == found.line.line.amount or found.reason is :with_tip)
      and placed.corrections.has((:line(found.line), :amount)))
}

// Once a line's amount is corrected, only correcting the line brings back the bank's amount.
spec fn keeps_line_amount(each: Counted, placed: Placed) -> Bool {
  id = each.line else return true
  on_line = placed.corrections.get((:line(id), :amount)) else return true
  each.purchase.shows(on_line.fix) or each.purchase.amount != id.line.amount
}

// In a match with a tip, nothing that's done to the entry replaces the line's corrected amount.
spec fn keeps_share(each: Counted, placed: Placed, found: Match?) -> Bool {
  some(Match { line, reason: :with_tip }) = found else return true
  on_line = placed.corrections.get((:line(line), :amount)) else return true
  each.purchase.shows(on_line.fix)
}

// A purchase with a line counts for what the bank charged, unless someone corrected an amount.
spec fn shows_bank_amount(each: Counted, record: Record, placed: Placed) -> Bool {
  id = each.line else return true
  each.purchase.amount == id.line.amount
    or placed.corrections.has((:line(id), :amount))
    or (each.entry is some(entry) and record.corrections.has((:entry(entry), :amount)))
}

// A line with no entry and no corrected category has its rule's, if there's one.
spec fn shows_ruled_category(each: Counted, record: Record, placed: Placed) -> Bool {
  id = each.line else return true
  if each.entry is not none or placed.corrections.has((:line(id), :category)) { return true }
  match record.rules.effect_on(id.line, :category) {
    some(effect) => effect == :category(each.purchase.category)
    none => each.purchase.category == "uncategorized"
  }
}

// Returns the entries' purchases, and then those of the lines that have no entry.
pub fn purchases(record: Record, matches: Matches) -> List<Counted> {
  proved require matches.all_count_in(record)

  // Each entry and each line that counts is in exactly one purchase, and any other is in none.
  claim every id: EntryId {
    result.count(each => each.entry == id) == Int(record.should_count(:entry(id)))
  }

  claim every id: LineId {
    result.count(each => each.line == id) == Int(record.should_count(:line(id)))
  }

  // There are no other purchases, and an entry shares one with just the line that it matches.
  claim every each in result {
    if each.entry is some(id) {
      each.line == matches.by_entry.get(id)?.line
    } else {
      each.line is not none
    }
  }

  claim every each in result {
    shows_corrections(
      each,
      record,
      Placed(record, matches),
      if each.entry is some(id) { matches.by_entry.get(id) } else { none },
    )
  }

  claim every each in result { keeps_line_amount(each, Placed(record, matches)) }
  claim every each in result {
    if each.entry is some(id) {
      keeps_share(each, Placed(record, matches), matches.by_entry.get(id))
    }
  }

  claim every each in result { shows_bank_amount(each, record, Placed(record, matches)) }
  claim every each in result { shows_ruled_category(each, record, Placed(record, matches)) }

  placed = Placed(record, matches)
  entries = record.entries()
  written = entries.map(entry => count_entry(record, placed, entry, matches.by_entry.get(entry.id)))
  unmatched = record.lines().filter(line => not matches.by_line.has(line))
  imported = unmatched.map(line => count_line(record, placed, line))

  prove every id: EntryId {
    written.count(each => each.entry == id) == entries.count(entry => entry.id == id)
  }

  prove every id: LineId {
    if matches.by_line.get(id) is some(holder) {
      written.count(each => each.line == id) == entries.count(entry => entry.id == holder)
    } else {
      written.count(each => each.line == id) == 0
    }
  }

  prove every id: LineId {
    imported.count(each => each.line == id) == unmatched.count(line => line == id)
  }

  written + imported
}

// Whatever the rules are, a line that isn't removed is counted once, or else left out once.
pub proof fn no_line_vanishes(record: Record, matches: Matches, id: LineId) {
  require matches.all_count_in(record)
  claim purchases(record, matches).count(each => each.line == id)
      + record.lines(:left_out).count(line => line == id)
    == Int(record.is_present(:line(id)))
}

fn count_entry(record: Record, placed: Placed, entry: Entry, found: Match?) -> Counted {
  claim result.entry == entry.id and result.line == found?.line
  claim if entry.is_corrected_by(record) { shows_corrections(result, record, placed, found) }
  claim keeps_line_amount(result, placed) and shows_bank_amount(result, record, placed)
  claim keeps_share(result, placed, found)

  some(matched) = found
    else return Counted { entry: entry.id, line: none, purchase: entry.purchase }

  // Whoever joins a pair accepts the bank's amount in place of the one that they can see. Whoever
  // gives an entry the bank's amount, or the bill's before a tip, is only mending the entry, so the
  // line's correction stands.
  pair = Pair { entry: entry.id, line: matched.line }
  is_line_corrected = placed.corrections.has((:line(matched.line), :amount))
  from_entry = record.corrections_of(:entry(entry.id)).filter(correction => {
    :amount(amount) = correction.fix else return true
    is_seen = matched.reason is :by_hand and record.overridden.has((pair, correction.stamp))
    is_mending = amount == matched.line.line.amount or matched.reason is :with_tip
    not (is_seen or (is_line_corrected and is_mending))
  })

  both = from_entry + placed.on(matched.line)
  purchase = Purchase { ..entry.purchase, amount: matched.line.line.amount }.corrected(both)

  prove every field: Field {
    if placed.corrections.get((:line(matched.line), field)) is some(kept) {
      both.has(kept) and purchase.respects(kept, both)
    }
  }

  prove every field: Field {
    if record.corrections.get((:entry(entry.id), field)) is some(kept)
        and not is_set_aside(kept, entry.id, matched, record, placed) {
      both.has(kept) and purchase.respects(kept, both)
    }
  }

  prove every kept in both {
    placed.corrections.get((:line(matched.line), kept.fix.field())) == kept
      or (record.corrections.get((:entry(entry.id), kept.fix.field())) == kept
        and not is_set_aside(kept, entry.id, matched, record, placed))
  }

  Counted { entry: entry.id, line: matched.line, purchase }
}

fn count_line(record: Record, placed: Placed, id: LineId) -> Counted {
  claim result.entry is none and result.line == id
  claim shows_corrections(result, record, placed, none) and keeps_line_amount(result, placed)
  claim shows_ruled_category(result, record, placed) and shows_bank_amount(result, record, placed)

  category = match record.rules.effect_on(id.line, :category) {
    some(:category(ruled)) => ruled
    else => "uncategorized"
  }

  imported = Purchase {
    date: id.line.date,
    amount: id.line.amount,
    category,
    shop: id.line.wording,
  }

  corrections = placed.on(id)
  purchase = imported.corrected(corrections)
  prove every field: Field {
    if placed.corrections.get((:line(id), field)) is some(kept) {
      corrections.has(kept) and purchase.respects(kept, corrections) and purchase.shows(kept.fix)
    }
  }

  Counted { entry: none, line: id, purchase }
}

// The sums are wider than an Amount, so that no amounts are too large to add up.
pub type Cents = i128

pub data Heading { year: Int, month: Int, category: Text }

Heading is Ordered

fn heading_of(purchase: Purchase) -> Heading {
  Heading { year: purchase.date.year, month: purchase.date.month, category: purchase.category }
}

pub fn by_month_and_category(counted: [Counted]) -> Map<Heading, Cents> {
  // Each total is the sum of the purchases in its month and category.
  claim every heading: Heading {
    (result.get(heading) else 0) == spent_under(heading, counted)
  }

  var sums = Map<Heading, Cents>()
  for at, each in counted {
    invariant every heading: Heading {
      (sums.get(heading) else 0) == spent_under(heading, counted[..at])
    }

    sums.get_or_insert(heading_of(each.purchase), 0) += each.purchase.amount.units
  }

  sums
}

spec fn spent_under(heading: Heading, counted: [Counted]) -> Int {
  counted.sum(each => {
    bought = each.purchase
    if bought.date.year == heading.year
        and bought.date.month == heading.month
        and bought.category == heading.category {
      bought.amount.units
    } else {
      0
    }
  })
}
