// Finds signs that the totals are wrong, where only a person can tell. A warning changes no total.
import time { Date }
import ./likeness { compare, of_entry, of_line }
import ./matching { Candidates }
import ./record { Entry, EntryId, Item, LineId, Pair, Record }
import ./statement { Amount, Line }

// Two real cards may well have a fare or a subscription in common.
const min_common_lines = 3

// Two cards that may be one card under two names. The names are in order.
pub data Overlap { first: Text, second: Text, common_lines: Int }

// They're in order of their cards' names.
pub fn overlaps(record: Record) -> List<Overlap> {
  var copies = Map<(Date, Amount, Text), Map<Text, Int>>()
  for id in record.lines() {
    copies.get_or_insert(without_card(id.line), Map()).increment(id.line.card)
  }

  var common = Map<(Text, Text), Int>()
  for _, by_card in copies {
    for first, on_first in by_card {
      for second, on_second in by_card {
        if first < second {
          common.get_or_insert((first, second), 0) += min(on_first, on_second)
        }
      }
    }
  }

  common
    .map(((first, second), common_lines) => Overlap { first, second, common_lines })
    .filter(each => each.common_lines >= min_common_lines)
    .sorted_by(each => (each.first, each.second))
}

// The id of an entry or a line.
trait Id { item(self) -> Item }

EntryId is Id {
  fn item(self) -> Item { :entry(self) }
}

LineId is Id {
  fn item(self) -> Item { :line(self) }
}

// An entry or a line, and the phone that last removed it.
pub data Removal<T> { id: T, remover: Text }

// Two items that may be one purchase, and that different phones removed. Each phone may have been
// relying on the other item to count.
pub data Missing<A, B> { first: Removal<A>, second: Removal<B> }

spec fn last_remover(item: Item, record: Record) -> Text? {
  last = try record.corrections.get((item, :removed))
  if record.has(item) and last.fix is :removed(true) { last.stamp.author } else { none }
}

spec fn are_removed_apart(first: Item, second: Item, record: Record) -> Bool {
  last_remover(first, record) is some(one)
    and last_remover(second, record) is some(other)
    and one != other
}

// The warning names two different phones, and they're those that last removed its items.
spec fn names_removers<A: Id, B: Id>(missing: Missing<A, B>, record: Record) -> Bool {
  last_remover(missing.first.id.item(), record) == missing.first.remover
    and last_remover(missing.second.id.item(), record) == missing.second.remover
    and missing.first.remover != missing.second.remover
}

// A warning about a line covers identical lines too.
spec fn stands_for(named: Item, item: Item) -> Bool {
  named == item or (named is :line(one) and item is :line(other) and one.line == other.line)
}

spec fn mentions<A: Id, B: Id>(found: [Missing<A, B>], first: A, second: B) -> Bool {
  any missing in found {
    stands_for(missing.first.id.item(), first.item())
      and stands_for(missing.second.id.item(), second.item())
  }
}

fn removal_of<T: Id + Copy>(id: T, record: Record) -> Removal<T> {
  Removal { id, remover: record.remover_of(id.item()) }
}

// They were last joined by hand to each other, and haven't been separated since.
spec fn is_left_joined(entry: EntryId, line: LineId, record: Record) -> Bool {
  last = record.newest_entry_join.get(entry) else return false
  if last.pair.line != line or record.newest_line_join.get(line) != last.stamp { return false }
  stamps = record.separations.get((entry, line.line)) else return true
  every stamp in stamps { stamp < last.stamp }
}

spec fn was_separated(entry: EntryId, line: LineId, record: Record) -> Bool {
  record.separations.has((entry, line.line))
}

// The entry and the line may be one purchase, since they're joined, or alike and never separated.
spec fn may_be_halves(entry: Entry, id: LineId, record: Record) -> Bool {
  is_left_joined(entry.id, id, record)
    or (not was_separated(entry.id, id, record)
      and compare(of_entry(entry.purchase), of_line(id.line, record.rules)) != :unrelated)
}

// Nobody has separated the two, or else they've been joined since.
spec fn may_be_paired(entry: EntryId, line: LineId, record: Record) -> Bool {
  is_left_joined(entry, line, record) or not was_separated(entry, line, record)
}

spec fn are_true_of_halves(found: [Missing<EntryId, LineId>], record: Record) -> Bool {
  every missing in found {
    names_removers(missing, record) and may_be_paired(missing.first.id, missing.second.id, record)
  }
}

// Each line that may be the entry's other half is mentioned, if different phones removed the two.
spec fn covers_halves(found: [Missing<EntryId, LineId>], entry: Entry, record: Record) -> Bool {
  every id: LineId {
    if are_removed_apart(:entry(entry.id), :line(id), record) and may_be_halves(entry, id, record) {
      mentions(found, entry.id, id)
    }
  }
}

// Finds an entry and a line. They're in the order that doubtful pairs have: by entry, then by line.
pub fn missing_halves(record: Record) -> List<Missing<EntryId, LineId>> {
  claim are_true_of_halves(result, record)
  claim every entry in record.entries(:removed) { covers_halves(result, entry, record) }

  candidates = Candidates(record, :removed)
  entries = record.entries(:removed)

  var found = List<Missing<EntryId, LineId>>()
  for at, entry in entries {
    invariant every done in entries[..at] { covers_halves(found, done, record) }

    found.append(missing_with(entry.id, other_halves(entry, candidates, record), record))
  }

  found
}

// Returns the removed lines that may be the same purchase as the entry, oldest first.
fn other_halves(entry: Entry, candidates: Candidates, record: Record) -> List<LineId> {
  proved require every line in candidates.all { record.has_status(:line(line.id), :removed) }
  claim every id in result {
    record.has_status(:line(id), :removed) and may_be_paired(entry.id, id, record)
  }

  claim every id: LineId {
    if record.has_status(:line(id), :removed) and is_left_joined(entry.id, id, record) {
      result.has(id)
    }
  }

  claim every line in candidates.all {
    if not was_separated(entry.id, line.id, record)
        and compare(of_entry(entry.purchase), line.traits) != :unrelated {
      result.has(line.id)
    }
  }

  traits = of_entry(entry.purchase)
  var lines = candidates.near(traits).filter_map(line => {
    is_separated = record.was_separated(Pair { entry: entry.id, line: line.id })
    if is_separated or compare(traits, line.traits) == :unrelated { none } else { some(line.id) }
  })

  // A line that was joined by hand can have any date.
  if record.pair_left_joined(entry.id) is some(pair)
      and record.has(:line(pair.line))
      and record.is_removed(:line(pair.line)) {
    lines.push_unique(pair.line)
    lines.sort()
  }

  lines
}

fn missing_with(entry: EntryId, lines: [LineId], record: Record) -> List<Missing<EntryId, LineId>> {
  proved require record.has_status(:entry(entry), :removed)
  proved require every id in lines {
    record.has_status(:line(id), :removed) and may_be_paired(entry, id, record)
  }

  claim are_true_of_halves(result, record)
  claim every id in lines {
    if are_removed_apart(:entry(entry), :line(id), record) { mentions(result, entry, id) }
  }

  first = removal_of(entry, record)

  var found = List<Missing<EntryId, LineId>>()
  for at, id in lines {
    invariant are_true_of_halves(found, record)
    invariant every missing in found { missing.first.id == entry }
    invariant every done in lines[..at] {
      if are_removed_apart(:entry(entry), :line(done), record) { mentions(found, entry, done) }
    }

    // One warning covers identical lines.
    if found.last() is some(last) and last.second.id.line == id.line { continue }

    second = removal_of(id, record)
    if first.remover != second.remover { found.push(Missing { first, second }) }
  }

  found
}

spec fn are_doubled_entries(a: Entry, b: Entry, record: Record) -> Bool {
  a.id < b.id
    and a.purchase.date == b.purchase.date
    and a.purchase.amount == b.purchase.amount
    and are_removed_apart(:entry(a.id), :entry(b.id), record)
}

// Finds two entries. They're in order of the first entry, and then the second.
pub fn missing_entries(record: Record) -> List<Missing<EntryId, EntryId>> {
  claim every missing in result { names_removers(missing, record) }
  claim every a in record.entries(:removed) {
    every b in record.entries(:removed) {
      if are_doubled_entries(a, b, record) { mentions(result, a.id, b.id) }
    }
  }

  entries = record.entries(:removed)
  prove every entry in entries { record.has_status(:entry(entry.id), :removed) }
  alike = entries.group_by(payment_of)

  var found = List<Missing<EntryId, EntryId>>()
  for at, entry in entries {
    invariant every missing in found { names_removers(missing, record) }
    invariant every a in entries[..at] {
      every b in entries {
        if are_doubled_entries(a, b, record) { mentions(found, a.id, b.id) }
      }
    }

    others = alike[payment_of(entry)]
    prove every other in others { entries.has(other) }
    prove every other in entries {
      if are_doubled_entries(entry, other, record) { others.has(other) }
    }

    found.append(doubles_of_entry(entry.id, others, record))
  }

  found
}

fn payment_of(entry: Entry) -> (Date, Amount) { (entry.purchase.date, entry.purchase.amount) }

fn doubles_of_entry(
  id: EntryId,
  alike: [Entry],
  record: Record,
) -> List<Missing<EntryId, EntryId>> {
  proved require record.has_status(:entry(id), :removed)
  proved require every other in alike { record.has_status(:entry(other.id), :removed) }
  claim every missing in result { names_removers(missing, record) }
  claim every other in alike {
    if id < other.id and are_removed_apart(:entry(id), :entry(other.id), record) {
      mentions(result, id, other.id)
    }
  }

  first = removal_of(id, record)
  alike.filter_map(other => {
    if other.id <= id { return none }
    second = removal_of(other.id, record)
    if first.remover == second.remover { none } else { some(Missing { first, second }) }
  })
}

spec fn are_doubled_lines(a: LineId, b: LineId, record: Record) -> Bool {
  a.line.card < b.line.card
    and a.line.date == b.line.date
    and a.line.amount == b.line.amount
    and a.line.wording == b.line.wording
    and are_removed_apart(:line(a), :line(b), record)
}

spec fn are_true_of_lines(found: [Missing<LineId, LineId>], record: Record) -> Bool {
  every missing in found {
    names_removers(missing, record)
      and are_doubled_lines(missing.first.id, missing.second.id, record)
  }
}

spec fn mentions_each(found: [Missing<LineId, LineId>], lines: Set<(Line, Line)>) -> Bool {
  every key in lines {
    mentions(found, LineId { line: key.0, nth: 1 }, LineId { line: key.1, nth: 1 })
  }
}

// Finds two cards' lines. They're in order of the first line, and then the second.
pub fn missing_lines(record: Record) -> List<Missing<LineId, LineId>> {
  claim are_true_of_lines(result, record)

  // No two lines are left out, though identical lines may stand for them.
  claim every a: LineId {
    every b: LineId {
      if are_doubled_lines(a, b, record) { mentions(result, a, b) }
    }
  }

  lines = record.lines(:removed)
  prove every id: LineId { lines.has(id) == record.has_status(:line(id), :removed) }
  alike = lines.group_by(id => without_card(id.line))

  var found = List<Missing<LineId, LineId>>(), warned = Set<(Line, Line)>()
  for at, id in lines {
    invariant are_true_of_lines(found, record)
    invariant mentions_each(found, warned)
    invariant every a in lines[..at] {
      every b: LineId {
        if are_doubled_lines(a, b, record) { warned.has((a.line, b.line)) }
      }
    }

    first = removal_of(id, record)
    others = alike[without_card(id.line)]
    prove every b: LineId {
      others.has(b) == (lines.has(b) and without_card(b.line) == without_card(id.line))
    }

    spec before = warned
    for place, other in others {
      invariant are_true_of_lines(found, record)
      invariant mentions_each(found, warned)
      invariant every key in before { warned.has(key) }
      invariant every b in others[..place] {
        if are_doubled_lines(id, b, record) { warned.has((id.line, b.line)) }
      }

      if other.line.card <= id.line.card { continue }
      second = removal_of(other, record)

      // One warning covers identical lines.
      if first.remover != second.remover and warned.add((id.line, other.line)) {
        found.push(Missing { first, second })
      }
    }
  }

  found
}

fn without_card(line: Line) -> (Date, Amount, Text) { (line.date, line.amount, line.wording) }
