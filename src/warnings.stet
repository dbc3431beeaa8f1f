// Finds signs that the totals are wrong, where only a person can tell. A warning changes no total.
import time { Date }
import ./likeness { compare, of_entry, of_line }
import ./matching { Candidates }
import ./record { Entry, EntryId, Item, LineId, Pair, Record }
import ./statement { Amount, Line }

// Two real cards may well have a fare or a subscription in common.
const min_common_lines = 3

// Two cards that may be one card under two names. The names are in order.
pub data Overlap { first: Text, second: Text, common_lines: Int }

// They're in order of their cards' names.
pub fn overlaps(record: Record) -> List<Overlap> {
  var copies = Map<(Date, Amount, Text), Map<Text, Int>>()
  for id in record.lines() {
    Line { date, card, amount, wording } = id.line
    copies.get_or_insert((date, amount, wording), Map()).increment(card)
  }

  var common = Map<(Text, Text), Int>()
  for _, by_card in copies {
    for first, on_first in by_card {
      for second, on_second in by_card {
        if first < second {
          common.get_or_insert((first, second), 0) += min(on_first, on_second)
        }
      }
    }
  }

  common
    .map(((first, second), common_lines) => Overlap { first, second, common_lines })
    .filter(each => each.common_lines >= min_common_lines)
    .sorted_by(each => (each.first, each.second))
}

// Each phone removed one half, so each may have been relying on the other half to count.
pub data MissingPurchase { pair: Pair, entry_remover: Text, line_remover: Text }

spec fn last_remover(item: Item, record: Record) -> Text? {
  last = try record.corrections.get((item, :removed))
  if record.has(item) and last.fix is :removed(true) { last.stamp.author } else { none }
}

// Two phones removed the halves, and nobody has restored one, removed both or separated them.
spec fn is_open(entry: EntryId, line: LineId, record: Record) -> Bool {
  last_remover(:entry(entry), record) is some(one)
    and last_remover(:line(line), record) is some(other)
    and one != other
    and not record.separations.has((entry, line.line))
}

spec fn MissingPurchase.is_true_of(self, record: Record) -> Bool {
  is_open(@pair.entry, @pair.line, record)
    and last_remover(:entry(@pair.entry), record) == @entry_remover
    and last_remover(:line(@pair.line), record) == @line_remover
}

spec fn mentions(found: [MissingPurchase], entry: EntryId, line: Line) -> Bool {
  any missing in found {
    missing.pair.entry == entry and missing.pair.line.line == line
  }
}

// They're in the order that doubtful pairs have: by entry, and then by line.
pub fn missing_purchases(record: Record) -> List<MissingPurchase> {
  claim every missing in result { missing.is_true_of(record) }

  // No pair that's alike is left out, though an identical line may stand for its line.
  claim every entry in record.entries(:removed) {
    every id: LineId {
      if is_open(entry.id, id, record)
          and compare(of_entry(entry.purchase), of_line(id.line)) != :unrelated {
        mentions(result, entry.id, id.line)
      }
    }
  }

  candidates = Candidates(record, :removed)
  entries = record.entries(:removed)

  var found = List<MissingPurchase>()
  for at, entry in entries {
    invariant every done in entries[..at] {
      every id: LineId {
        if is_open(done.id, id, record)
            and compare(of_entry(done.purchase), of_line(id.line)) != :unrelated {
          mentions(found, done.id, id.line)
        }
      }
    }

    found.append(missing_with(entry, candidates, record))
  }

  found
}

fn missing_with(entry: Entry, candidates: Candidates, record: Record) -> List<MissingPurchase> {
  proved require record.has_status(:entry(entry.id), :removed)
  proved require every line in candidates.all { record.has_status(:line(line.id), :removed) }
  claim every missing in result { missing.is_true_of(record) }
  claim every line in candidates.all {
    if is_open(entry.id, line.id, record)
        and compare(of_entry(entry.purchase), line.traits) != :unrelated {
      mentions(result, entry.id, line.id.line)
    }
  }

  entry_remover = record.remover_of(:entry(entry.id))
  traits = of_entry(entry.purchase)
  near = candidates.near(traits)
  prove every line in near { record.has_status(:line(line.id), :removed) }

  var found = List<MissingPurchase>()
  for at, line in near {
    invariant every missing in found {
      missing.is_true_of(record) and missing.pair.entry == entry.id
    }

    invariant every done in near[..at] {
      if is_open(entry.id, done.id, record) and compare(traits, done.traits) != :unrelated {
        mentions(found, entry.id, done.id.line)
      }
    }

    // One warning covers identical lines.
    if found.last() is some(last) and last.pair.line.line == line.id.line { continue }

    pair = Pair { entry: entry.id, line: line.id }
    line_remover = record.remover_of(:line(line.id))
    if line_remover != entry_remover
        and not record.was_separated(pair)
        and compare(traits, line.traits) != :unrelated {
      found.push(MissingPurchase { pair, entry_remover, line_remover })
    }
  }

  found
}
