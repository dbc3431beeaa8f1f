// Finds signs that the totals are wrong, where only a person can tell. A warning changes no total.
import time { Date }
import ./likeness
import ./matching { Candidates }
import ./record { Pair, Record }
import ./statement { Amount, Line }

// Two real cards may well have a fare or a subscription in common.
const min_common_lines = 3

// Two cards that may be one card under two names. The names are in order.
pub data Overlap { first: Text, second: Text, common_lines: Int }

// They're in order of their cards' names.
pub fn overlaps(record: Record) -> List<Overlap> {
  var copies = Map<(Date, Amount, Text), Map<Text, Int>>()
  for id in record.lines() {
    Line { date, card, amount, wording } = id.line
    copies.get_or_insert((date, amount, wording), Map()).increment(card)
  }

  var common = Map<(Text, Text), Int>()
  for _, by_card in copies {
    for first, on_first in by_card {
      for second, on_second in by_card {
        if first < second {
          common.get_or_insert((first, second), 0) += min(on_first, on_second)
        }
      }
    }
  }

  common
    .map(((first, second), common_lines) => Overlap { first, second, common_lines })
    .filter(each => each.common_lines >= min_common_lines)
    .sorted_by(each => (each.first, each.second))
}

// Each phone removed one half, so each may have been relying on the other half to count.
pub data MissingPurchase { pair: Pair, entry_remover: Text, line_remover: Text }

// They're in the order that doubtful pairs have: by entry, and then by line.
pub fn missing_purchases(record: Record) -> List<MissingPurchase> {
  candidates = Candidates(record, :removed)

  var found = List<MissingPurchase>()
  for entry in record.entries(:removed) {
    entry_remover = record.remover_of(:entry(entry.id))
    traits = likeness.of_entry(entry.purchase)
    for twins in candidates.near(traits).chunks_by(line => line.id.line) {
      // One warning covers identical lines.
      line =
        twins.first_where(twin => record.remover_of(:line(twin.id)) != entry_remover) else continue
      pair = Pair { entry: entry.id, line: line.id }
      if not record.was_separated(pair) and likeness.compare(traits, line.traits) != :unrelated {
        line_remover = record.remover_of(:line(line.id))
        found.push(MissingPurchase { pair, entry_remover, line_remover })
      }
    }
  }

  found
}
