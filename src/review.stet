// Finds the doubtful pairs. Their halves count as separate purchases until someone decides.
import ./likeness { Difference }
import ./matching { Candidate, Candidates, Matches }
import ./record { Entry, EntryId, Pair, Purchase, Record }
import ./statement { Line }

pub type Concern =
  | differs(List<Difference>)
  | taken_by(EntryId)  // The line has another entry, so the purchase may be written down twice.
  | disputed           // One phone joined the pair without knowing that another had separated it.

pub data Doubt { pair: Pair, concern: Concern }

// Nobody is asked about an item that's removed, or again about a pair that they separated.
spec fn is_open(doubt: Doubt, record: Record) -> Bool {
  Pair { entry, line } = doubt.pair
  record.should_count(:entry(entry))
    and record.should_count(:line(line))
    and (doubt.concern is :disputed or not record.separations.has((entry, line.line)))
}

pub fn doubts(record: Record, matches: Matches) -> List<Doubt> {
  claim every doubt in result { is_open(doubt, record) }

  entries = record.entries()
  purchases = Map.of(entries, entry => (entry.id, entry.purchase))
  candidates = Candidates(record)

  var found = List<Doubt>()
  for entry in entries {
    invariant every doubt in found { is_open(doubt, record) }

    prove record.should_count(:entry(entry.id))
    if disputed_pair(record, entry.id) is some(pair) {
      found.push(Doubt { pair, concern: :disputed })
    }

    if matches.by_entry.has(entry.id) { continue }

    traits = likeness.of_entry(entry.purchase)
    near = candidates.near(traits)
    prove every line in near { record.should_count(:line(line.id)) }
    for twins in near.chunks_by(line => line.id.line) {
      prove every twin in twins { near.has(twin) }
      prove every twin in twins { record.should_count(:line(twin.id)) }
      prove every twin in twins { twin.id.line == twins[0].id.line }
      if record.was_separated(Pair { entry: entry.id, line: twins[0].id }) { continue }

      // One question covers identical lines, and it's about a free one if there is one.
      alike = likeness.compare(traits, twins[0].traits)
      if alike is :similar(differences)
          and twins.first_where(twin => not matches.by_line.has(twin.id)) is some(free) {
        pair = Pair { entry: entry.id, line: free.id }
        found.push(Doubt { pair, concern: :differs(differences) })
        continue
      }

      for twin in twins {
        holder = matches.by_line.get(twin.id) else continue
        if alike == :same
            or twin.fits(traits, :with_tip, record.rules)
            or is_same_payment(entry.purchase, purchases[holder], twin.id.line) {
          pair = Pair { entry: entry.id, line: twin.id }
          found.push(Doubt { pair, concern: :taken_by(holder) })
          break
        }
      }
    }
  }

  found
}

// The holder's amount differs from its line's if they were joined by hand, or matched with a tip.
fn is_same_payment(spare: Purchase, holder: Purchase, line: Line) -> Bool {
  spare.date == holder.date and (spare.amount == holder.amount or spare.amount == line.amount)
}

// Returns the entry's pair if the last thing done to it was a join that didn't take effect.
fn disputed_pair(record: Record, entry: EntryId) -> Pair? {
  pair = try record.pair_left_joined(entry)
  if record.is_kept_apart(pair) and record.counts(:line(pair.line)) { pair } else { none }
}
