// Works out which corrections count for each entry and each line.
//
// The record has corrections where they were made, and the matches can change that in two ways. A
// sync can give an entry another of two lookalike lines, so a line's correction that was made for
// the entry goes with it. And a match can set aside a correction to its entry's amount. Like the
// matches, this is worked out afresh, and never saved or sent.
import ./agreement
import ./history { History }
import ./matching { Match, Matches }
import ./record { Change, Correction, EntryId, Field, Item, LineId, Pair, Record, add_correction }

// The newest of the corrections that count for each field of each item. A total needs no others.
pub type Placed { pub readonly corrections: Map<(Item, Field), Correction> }
  claim every key, kept in @corrections { kept.fix.field() == key.1 }

// The entry matches a line with the corrected one's amount, and was never separated from that one.
spec fn goes_with_entry(made: Pair, record: Record, matches: Matches) -> Bool {
  matches.by_entry.get(made.entry) is some(now)
    and now.line.line.amount == made.line.line.amount
    and not record.separations.has((made.entry, made.line.line))
}

spec fn counts_for(made: Pair, id: LineId, record: Record, matches: Matches) -> Bool {
  if goes_with_entry(made, record, matches) {
    matches.by_line.get(id) == made.entry
  } else {
    id == made.line
  }
}

spec fn has_as_new(
  corrections: Map<(Item, Field), Correction>,
  item: Item,
  correction: Correction,
) -> Bool {
  corrections.get((item, correction.fix.field())) is some(kept) and kept.stamp >= correction.stamp
}

// The correction was made to the item for no entry, or for one by which it counts for the item.
spec fn belongs_to(correction: Correction, item: Item, record: Record, matches: Matches) -> Bool {
  record.corrections.get((item, correction.fix.field())) == correction
    or (item is :line(id) and any key, made in record.matched_corrections {
      made == correction and counts_for(key.0, id, record, matches)
    })
}

// Only a correction to a matched entry's amount is set aside: one that a join by hand had seen, or,
// when the line's has been corrected, one that gives the bank's amount or is in a match with a tip.
spec fn is_set_aside(
  made: Correction,
  entry: EntryId,
  record: Record,
  matches: Matches,
  corrections: Map<(Item, Field), Correction>,
) -> Bool {
  :amount(amount) = made.fix else return false
  found = matches.by_entry.get(entry) else return false
  (found.reason is :by_hand
      and record.overridden.has((Pair { entry, line: found.line }, made.stamp)))
    or ((amount == found.line.line.amount or found.reason is :with_tip)
      and corrections.has((:line(found.line), :amount)))
}

pub fn Placed.new(record: Record, matches: Matches) -> Placed {
  // No correction is in the wrong place.
  claim every key, kept in result.corrections { belongs_to(kept, key.0, record, matches) }

  // None of a line's is lost but to a newer one in the same place.
  claim every key, made in record.corrections {
    if key.0 is :line(_) { has_as_new(result.corrections, key.0, made) }
  }

  claim every key, made in record.matched_corrections {
    every id: LineId {
      if counts_for(key.0, id, record, matches) { has_as_new(result.corrections, :line(id), made) }
    }
  }

  // An entry's correction counts just when it isn't set aside.
  claim every key, made in record.corrections {
    if key.0 is :entry(id) {
      result.corrections.has(key) != is_set_aside(made, id, record, matches, result.corrections)
    }
  }

  var corrections = moved_with_entries(record, matches)
  set_aside_amounts(edit corrections, record, matches)
  Placed { corrections }
}

// Returns all of the record's corrections, with each of a line's on the line that it counts for.
fn moved_with_entries(record: Record, matches: Matches) -> Map<(Item, Field), Correction> {
  claim every key, kept in result {
    kept.fix.field() == key.1 and belongs_to(kept, key.0, record, matches)
  }

  claim every key, made in record.corrections { has_as_new(result, key.0, made) }
  claim every key, made in record.matched_corrections {
    every id: LineId {
      if counts_for(key.0, id, record, matches) { has_as_new(result, :line(id), made) }
    }
  }

  var corrections = record.corrections
  for (made, _), correction in record.matched_corrections {
    invariant every key, kept in corrections {
      kept.fix.field() == key.1 and belongs_to(kept, key.0, record, matches)
    }

    invariant every key, kept in record.corrections { has_as_new(corrections, key.0, kept) }
    invariant every key, kept in record.matched_corrections {
      every id: LineId {
        if not _rest.has(key) and counts_for(key.0, id, record, matches) {
          has_as_new(corrections, :line(id), kept)
        }
      }
    }

    add_correction(edit corrections, Item.line(line_for(made, record, matches)), correction)
  }

  corrections
}

// `made` has the line that was corrected, and the entry that it then matched.
fn line_for(made: Pair, record: Record, matches: Matches) -> LineId {
  claim every id: LineId { (result == id) == counts_for(made, id, record, matches) }

  now = matches.by_entry.get(made.entry) else return made.line
  is_same_amount = now.line.line.amount == made.line.line.amount
  if is_same_amount and not record.was_separated(made) { now.line } else { made.line }
}

fn set_aside_amounts(
  edit corrections: Map<(Item, Field), Correction>,
  record: Record,
  matches: Matches,
) {
  proved require every key, kept in corrections { kept.fix.field() == key.1 }
  claim every key, kept in corrections { (old corrections).get(key) == kept }
  claim every key, made in old corrections {
    corrections.has(key)
      != (key.0 is :entry(id) and is_set_aside(made, id, record, matches, old corrections))
  }

  for entry, found in matches.by_entry {
    invariant every key, kept in corrections { (old corrections).get(key) == kept }
    invariant every key, made in old corrections {
      corrections.has(key)
        != (key.0 is :entry(id)
          and not _rest.has(id)
          and is_set_aside(made, id, record, matches, old corrections))
    }

    made = corrections.get((:entry(entry), :amount)) else continue
    is_line_corrected = corrections.has((:line(found.line), :amount))
    if is_replaced_by_join(made, entry, found, record)
        or (is_line_corrected and only_mends_entry(made, found)) {
      _ = corrections.swap_remove((:entry(entry), :amount))
    }
  }
}

// Whoever joins a pair accepts the bank's amount in place of the one that they can see.
fn is_replaced_by_join(amount: Correction, entry: EntryId, found: Match, record: Record) -> Bool {
  found.reason is :by_hand
    and record.overridden.has((Pair { entry, line: found.line }, amount.stamp))
}

// Whoever gives an entry one of these amounts doesn't mean to undo a correction to its line.
fn only_mends_entry(amount: Correction, found: Match) -> Bool {
  repeats_bank_amount = amount.fix == :amount(found.line.line.amount)
  is_bill_before_tip = found.reason is :with_tip
  repeats_bank_amount or is_bill_before_tip
}

pub fn Placed.on(self, item: Item) -> List<Correction> {
  claim every each: Correction {
    result.has(each) == (@corrections.get((item, each.fix.field())) == each)
  }

  Field.all.filter_map(field => copy @corrections.get((item, field)))
}

// A line's correction counts for one line at most, and totals.stet puts a line in one purchase.
pub proof fn no_correction_counts_twice(
  record: Record,
  history: History,
  matches: Matches,
  correction: Correction,
  a: LineId,
  b: LineId,
) {
  require agreement.is_record_of(record, history), agreement.has_no_clash(history)
  claim if Placed(record, matches).on(:line(a)).has(correction)
      and Placed(record, matches).on(:line(b)).has(correction) {
    a == b
  }

  placed = Placed(record, matches)
  if placed.on(:line(a)).has(correction) and placed.on(:line(b)).has(correction) {
    prove belongs_to(correction, :line(a), record, matches)
    prove belongs_to(correction, :line(b), record, matches)
    belongs_to_one_line(record, history, matches, correction, a, b)
  }
}

proof fn belongs_to_one_line(
  record: Record,
  history: History,
  matches: Matches,
  correction: Correction,
  a: LineId,
  b: LineId,
) {
  require agreement.has_corrections_of(record, history)
  require agreement.has_matched_corrections_of(record, history), agreement.has_no_clash(history)
  require belongs_to(correction, :line(a), record, matches)
  require belongs_to(correction, :line(b), record, matches)
  claim a == b
}

// While an entry has a line of the same amount, a correction that was made for it reaches that line
// and no other. The history may have come about through any syncs.
pub proof fn no_correction_is_swapped(
  record: Record,
  history: History,
  matches: Matches,
  made: Pair,
  correction: Correction,
  id: LineId,
) {
  require agreement.is_record_of(record, history), agreement.has_no_clash(history)
  require history.has(Change {
    stamp: correction.stamp,
    action: :correct_matched(made, correction.fix),
  })

  require goes_with_entry(made, record, matches)
  claim if matches.by_line.get(id) == made.entry {
    has_as_new(Placed(record, matches).corrections, :line(id), correction)
  } else {
    not Placed(record, matches).on(:line(id)).has(correction)
  }
}
