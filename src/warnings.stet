// Finds signs that the totals are wrong, where only a person can tell. A warning changes no total.
import ./likeness
import ./matching { Candidates }
import ./record { Pair, Record }

// Each phone removed one half, so each may have been relying on the other half to count.
pub data MissingPurchase { pair: Pair, entry_remover: Text, line_remover: Text }

// They're in the order that doubtful pairs have: by entry, and then by line.
pub fn missing_purchases(record: Record) -> List<MissingPurchase> {
  candidates = Candidates(record, :removed)

  var found = List<MissingPurchase>()
  for entry in record.entries(:removed) {
    entry_remover = record.remover_of(:entry(entry.id))
    traits = likeness.of_entry(entry.purchase)
    for twins in candidates.near(traits).chunks_by(line => line.id.line) {
      // One warning covers identical lines.
      line =
        twins.first_where(twin => record.remover_of(:line(twin.id)) != entry_remover) else continue
      pair = Pair { entry: entry.id, line: line.id }
      if not record.was_separated(pair) and likeness.compare(traits, line.traits) != :unrelated {
        line_remover = record.remover_of(:line(line.id))
        found.push(MissingPurchase { pair, entry_remover, line_remover })
      }
    }
  }

  found
}
