// Finds the doubtful pairs. Their halves count as separate purchases until someone decides.
import ./likeness { Difference }
import ./matching { Candidate, Candidates, Matches }
import ./record { Entry, EntryId, Pair, Purchase, Record }

pub type Concern =
  | differs(List<Difference>)
  | taken_by(EntryId)  // The line has another entry, so the purchase may be written down twice.
  | disputed           // One phone joined the pair without knowing that another had separated it.

pub data Doubt { pair: Pair, concern: Concern }

pub fn doubts(record: Record, matches: Matches) -> List<Doubt> {
  entries = record.entries()
  purchases = Map.of(entries, entry => (entry.id, entry.purchase))
  candidates = Candidates(record)

  var found = List<Doubt>()
  for entry in entries {
    if disputed_pair(record, entry.id) is some(pair) {
      found.push(Doubt { pair, concern: :disputed })
    }

    if matches.by_entry.has(entry.id) { continue }

    traits = likeness.of_entry(entry.purchase)
    for twins in candidates.near(traits).chunks_by(line => line.id.line) {
      // One question covers identical lines, and it's about a free one if there is one.
      line = twins[twins.find_where(twin => not matches.by_line.has(twin.id)) else 0]
      pair = Pair { entry: entry.id, line: line.id }
      if record.was_separated(pair) { continue }

      alike = likeness.compare(traits, line.traits)
      if matches.by_line.get(line.id) is some(holder) {
        if alike == :same or is_same_payment(entry.purchase, purchases[holder]) {
          found.push(Doubt { pair, concern: :taken_by(holder) })
        }
      } else if alike is :similar(differences) {
        found.push(Doubt { pair, concern: :differs(differences) })
      }
    }
  }

  found
}

fn is_same_payment(a: Purchase, b: Purchase) -> Bool { a.date == b.date and a.amount == b.amount }

// Returns the entry's pair if the last thing done to it was a join that didn't take effect.
fn disputed_pair(record: Record, entry: EntryId) -> Pair? {
  last = try record.last_join(entry)
  pair = last.join.pair
  is_last_word = record.separations_of(pair).all(stamp => stamp < last.stamp)
  if is_last_word and record.is_overruled(last.join) and record.counts(:line(pair.line)) {
    pair
  } else {
    none
  }
}
