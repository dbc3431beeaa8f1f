// Finds signs that the totals are wrong, where only a person can tell. A warning changes no total.
import time { Date }
import ./likeness { compare, of_entry, of_line }
import ./matching { Candidates }
import ./record { Entry, EntryId, Item, LineId, Pair, Record }
import ./statement { Amount, Line }

// Two real cards may well have a fare or a subscription in common.
const min_common_lines = 3

// Two cards that may be one card under two names. The names are in order.
pub data Overlap { first: Text, second: Text, common_lines: Int }

// They're in order of their cards' names.
pub fn overlaps(record: Record) -> List<Overlap> {
  var copies = Map<(Date, Amount, Text), Map<Text, Int>>()
  for id in record.lines() {
    copies.get_or_insert(without_card(id.line), Map()).increment(id.line.card)
  }

  var common = Map<(Text, Text), Int>()
  for _, by_card in copies {
    for first, on_first in by_card {
      for second, on_second in by_card {
        if first < second {
          common.get_or_insert((first, second), 0) += min(on_first, on_second)
        }
      }
    }
  }

  common
    .map(((first, second), common_lines) => Overlap { first, second, common_lines })
    .filter(each => each.common_lines >= min_common_lines)
    .sorted_by(each => (each.first, each.second))
}

// Each phone removed one half, so each may have been relying on the other half to count.
pub data MissingPurchase { pair: Pair, entry_remover: Text, line_remover: Text }

spec fn last_remover(item: Item, record: Record) -> Text? {
  last = try record.corrections.get((item, :removed))
  if record.has(item) and last.fix is :removed(true) { last.stamp.author } else { none }
}

spec fn are_removed_apart(first: Item, second: Item, record: Record) -> Bool {
  last_remover(first, record) is some(one)
    and last_remover(second, record) is some(other)
    and one != other
}

// Two phones removed the halves, and nobody has restored one or removed both.
spec fn is_open(entry: EntryId, line: LineId, record: Record) -> Bool {
  are_removed_apart(:entry(entry), :line(line), record)
}

// They were last joined by hand to each other, and haven't been separated since.
spec fn is_left_joined(entry: EntryId, line: LineId, record: Record) -> Bool {
  last = record.newest_entry_join.get(entry) else return false
  if last.pair.line != line or record.newest_line_join.get(line) != last.stamp { return false }
  stamps = record.separations.get((entry, line.line)) else return true
  every stamp in stamps { stamp < last.stamp }
}

spec fn was_separated(entry: EntryId, line: LineId, record: Record) -> Bool {
  record.separations.has((entry, line.line))
}

spec fn MissingPurchase.is_true_of(self, record: Record) -> Bool {
  Pair { entry, line } = @pair
  is_open(entry, line, record)
    and (is_left_joined(entry, line, record) or not was_separated(entry, line, record))
    and last_remover(:entry(entry), record) == @entry_remover
    and last_remover(:line(line), record) == @line_remover
}

spec fn mentions(found: [MissingPurchase], entry: EntryId, line: Line) -> Bool {
  any missing in found {
    missing.pair.entry == entry and missing.pair.line.line == line
  }
}

// They're in the order that doubtful pairs have: by entry, and then by line.
pub fn missing_purchases(record: Record) -> List<MissingPurchase> {
  claim every missing in result { missing.is_true_of(record) }

  // No pair that's joined or alike is left out, though an identical line may stand for its line.
  claim every entry in record.entries(:removed) {
    every id: LineId {
      if is_open(entry.id, id, record)
          and (is_left_joined(entry.id, id, record)
            or (not was_separated(entry.id, id, record)
              and compare(of_entry(entry.purchase), of_line(id.line, record.rules))
                != :unrelated)) {
        mentions(result, entry.id, id.line)
      }
    }
  }

  candidates = Candidates(record, :removed)
  entries = record.entries(:removed)

  var found = List<MissingPurchase>()
  for at, entry in entries {
    invariant every done in entries[..at] {
      every id: LineId {
        if is_open(done.id, id, record)
            and (is_left_joined(done.id, id, record)
              or (not was_separated(done.id, id, record)
                and compare(of_entry(done.purchase), of_line(id.line, record.rules))
                  != :unrelated)) {
          mentions(found, done.id, id.line)
        }
      }
    }

    found.append(missing_with(entry.id, other_halves(entry, candidates, record), record))
  }

  found
}

// Returns the removed lines that may be the same purchase as the entry, oldest first.
fn other_halves(entry: Entry, candidates: Candidates, record: Record) -> List<LineId> {
  proved require every line in candidates.all { record.has_status(:line(line.id), :removed) }
  claim every id in result {
    record.has_status(:line(id), :removed)
      and (is_left_joined(entry.id, id, record) or not was_separated(entry.id, id, record))
  }

  claim every id: LineId {
    if record.has_status(:line(id), :removed) and is_left_joined(entry.id, id, record) {
      result.has(id)
    }
  }

  claim every line in candidates.all {
    if not was_separated(entry.id, line.id, record)
        and compare(of_entry(entry.purchase), line.traits) != :unrelated {
      result.has(line.id)
    }
  }

  traits = of_entry(entry.purchase)
  var lines = candidates.near(traits).filter_map(line => {
    is_separated = record.was_separated(Pair { entry: entry.id, line: line.id })
    if is_separated or compare(traits, line.traits) == :unrelated { none } else { some(line.id) }
  })

  // A line that was joined by hand can have any date.
  if record.pair_left_joined(entry.id) is some(pair)
      and record.has(:line(pair.line))
      and record.is_removed(:line(pair.line)) {
    lines.push_unique(pair.line)
    lines.sort()
  }

  lines
}

fn missing_with(entry: EntryId, lines: [LineId], record: Record) -> List<MissingPurchase> {
  proved require record.has_status(:entry(entry), :removed)
  proved require every id in lines {
    record.has_status(:line(id), :removed)
      and (is_left_joined(entry, id, record) or not was_separated(entry, id, record))
  }

  claim every missing in result { missing.is_true_of(record) }
  claim every id in lines {
    if is_open(entry, id, record) { mentions(result, entry, id.line) }
  }

  entry_remover = record.remover_of(:entry(entry))

  var found = List<MissingPurchase>()
  for at, line in lines {
    invariant every missing in found { missing.is_true_of(record) and missing.pair.entry == entry }
    invariant every done in lines[..at] {
      if is_open(entry, done, record) { mentions(found, entry, done.line) }
    }

    // One warning covers identical lines.
    if found.last() is some(last) and last.pair.line.line == line.line { continue }

    line_remover = record.remover_of(:line(line))
    if line_remover != entry_remover {
      found.push(MissingPurchase { pair: Pair { entry, line }, entry_remover, line_remover })
    }
  }

  found
}

// An entry or a line, and the phone that last removed it.
pub data Removal<T> { id: T, remover: Text }

// Two removed items that may be one purchase, so that each phone was relying on the other item.
pub data MissingDouble<T> { first: Removal<T>, second: Removal<T> }

spec fn are_doubled_entries(a: Entry, b: Entry, record: Record) -> Bool {
  a.id < b.id
    and a.purchase.date == b.purchase.date
    and a.purchase.amount == b.purchase.amount
    and are_removed_apart(:entry(a.id), :entry(b.id), record)
}

spec fn names_entry_removers(missing: MissingDouble<EntryId>, record: Record) -> Bool {
  last_remover(:entry(missing.first.id), record) == missing.first.remover
    and last_remover(:entry(missing.second.id), record) == missing.second.remover
    and missing.first.remover != missing.second.remover
}

spec fn names_entries(found: [MissingDouble<EntryId>], a: EntryId, b: EntryId) -> Bool {
  any missing in found { missing.first.id == a and missing.second.id == b }
}

// They're in order of the first entry, and then the second.
pub fn missing_entries(record: Record) -> List<MissingDouble<EntryId>> {
  claim every missing in result { names_entry_removers(missing, record) }
  claim every a in record.entries(:removed) {
    every b in record.entries(:removed) {
      if are_doubled_entries(a, b, record) { names_entries(result, a.id, b.id) }
    }
  }

  entries = record.entries(:removed)
  prove every entry in entries { record.has_status(:entry(entry.id), :removed) }
  alike = entries.group_by(payment_of)

  var found = List<MissingDouble<EntryId>>()
  for at, entry in entries {
    invariant every missing in found { names_entry_removers(missing, record) }
    invariant every a in entries[..at] {
      every b in entries {
        if are_doubled_entries(a, b, record) { names_entries(found, a.id, b.id) }
      }
    }

    others = alike[payment_of(entry)]
    prove every other in others { entries.has(other) }
    prove every other in entries {
      if are_doubled_entries(entry, other, record) { others.has(other) }
    }

    found.append(doubles_of_entry(entry.id, others, record))
  }

  found
}

fn payment_of(entry: Entry) -> (Date, Amount) { (entry.purchase.date, entry.purchase.amount) }

fn doubles_of_entry(id: EntryId, alike: [Entry], record: Record) -> List<MissingDouble<EntryId>> {
  proved require record.has_status(:entry(id), :removed)
  proved require every other in alike { record.has_status(:entry(other.id), :removed) }
  claim every missing in result { names_entry_removers(missing, record) }
  claim every other in alike {
    if id < other.id and are_removed_apart(:entry(id), :entry(other.id), record) {
      names_entries(result, id, other.id)
    }
  }

  first = Removal { id, remover: record.remover_of(:entry(id)) }
  alike.filter_map(other => {
    if other.id <= id { return none }
    second = Removal { id: other.id, remover: record.remover_of(:entry(other.id)) }
    if first.remover == second.remover { none } else { some(MissingDouble { first, second }) }
  })
}

spec fn are_doubled_lines(a: LineId, b: LineId, record: Record) -> Bool {
  a.line.card < b.line.card
    and a.line.date == b.line.date
    and a.line.amount == b.line.amount
    and a.line.wording == b.line.wording
    and are_removed_apart(:line(a), :line(b), record)
}

spec fn is_true_of_lines(missing: MissingDouble<LineId>, record: Record) -> Bool {
  are_doubled_lines(missing.first.id, missing.second.id, record)
    and last_remover(:line(missing.first.id), record) == missing.first.remover
    and last_remover(:line(missing.second.id), record) == missing.second.remover
}

spec fn names_lines(found: [MissingDouble<LineId>], a: Line, b: Line) -> Bool {
  any missing in found { missing.first.id.line == a and missing.second.id.line == b }
}

// They're in order of the first line, and then the second.
pub fn missing_lines(record: Record) -> List<MissingDouble<LineId>> {
  claim every missing in result { is_true_of_lines(missing, record) }

  // No two lines are left out, though identical lines may stand for them.
  claim every a: LineId {
    every b: LineId {
      if are_doubled_lines(a, b, record) { names_lines(result, a.line, b.line) }
    }
  }

  lines = record.lines(:removed)
  prove every id: LineId { lines.has(id) == record.has_status(:line(id), :removed) }
  alike = lines.group_by(id => without_card(id.line))

  var found = List<MissingDouble<LineId>>(), warned = Set<(Line, Line)>()
  for at, id in lines {
    invariant every missing in found { is_true_of_lines(missing, record) }
    invariant every key in warned { names_lines(found, key.0, key.1) }
    invariant every a in lines[..at] {
      every b: LineId {
        if are_doubled_lines(a, b, record) { warned.has((a.line, b.line)) }
      }
    }

    first = Removal { id, remover: record.remover_of(:line(id)) }
    others = alike[without_card(id.line)]
    prove every b: LineId {
      others.has(b) == (lines.has(b) and without_card(b.line) == without_card(id.line))
    }

    spec before = warned
    for place, other in others {
      invariant every missing in found { is_true_of_lines(missing, record) }
      invariant every key in warned { names_lines(found, key.0, key.1) }
      invariant every key in before { warned.has(key) }
      invariant every b in others[..place] {
        if are_doubled_lines(id, b, record) { warned.has((id.line, b.line)) }
      }

      if other.line.card <= id.line.card { continue }
      second = Removal { id: other, remover: record.remover_of(:line(other)) }

      // One warning covers identical lines.
      if first.remover != second.remover and warned.add((id.line, other.line)) {
        found.push(MissingDouble { first, second })
      }
    }
  }

  found
}

fn without_card(line: Line) -> (Date, Amount, Text) { (line.date, line.amount, line.wording) }
