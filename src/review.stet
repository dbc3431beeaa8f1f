// Finds the doubtful pairs. Their halves count as separate purchases until someone decides.
import ./likeness { Difference, Likeness }
import ./matching { Candidate, Candidates, Matches }
import ./record { Entry, EntryId, Pair, Purchase, Record }
import ./statement { Line }

pub type Concern =
  | differs(List<Difference>)
  | taken_by(EntryId)  // The line has another entry, so the purchase may be written down twice.
  | disputed           // One phone joined the pair without knowing that another had separated it.

pub data Doubt { pair: Pair, concern: Concern }

// Nobody is asked about an item that's removed, or again about a pair that they separated.
spec fn is_open(doubt: Doubt, record: Record) -> Bool {
  Pair { entry, line } = doubt.pair
  record.should_count(:entry(entry))
    and record.should_count(:line(line))
    and (doubt.concern is :disputed or not record.separations.has((entry, line.line)))
}

// They're in order of the entry, with its disputed pair first and then its others by line.
pub fn doubts(record: Record, matches: Matches) -> List<Doubt> {
  claim every doubt in result { is_open(doubt, record) }

  entries = record.entries()
  purchases = Map.of(entries, entry => (entry.id, entry.purchase))
  candidates = Candidates(record)

  var found = List<Doubt>()
  for entry in entries {
    invariant every doubt in found { is_open(doubt, record) }

    prove record.should_count(:entry(entry.id))
    if disputed_pair(entry.id, record) is some(doubt) { found.push(doubt) }
    if not matches.by_entry.has(entry.id) {
      found.append(nearby_doubts(entry, candidates, purchases, record, matches))
    }
  }

  found
}

// The last thing that was done to the entry's pair was a join that didn't take effect.
fn disputed_pair(entry: EntryId, record: Record) -> Doubt? {
  pair = try record.pair_left_joined(entry)
  if not record.is_kept_apart(pair) or not record.counts(:line(pair.line)) { return none }
  Doubt { pair, concern: :disputed }
}

// Returns the questions about an unmatched entry. One question covers a line and its twins, which
// are the lines identical to it, and it's about a free one if there is one.
fn nearby_doubts(
  entry: Entry,
  candidates: Candidates,
  purchases: Map<EntryId, Purchase>,
  record: Record,
  matches: Matches,
) -> List<Doubt> {
  proved require record.should_count(:entry(entry.id))
  proved require every line in candidates.all { record.should_count(:line(line.id)) }
  claim every doubt in result { is_open(doubt, record) }

  traits = likeness.of_entry(entry.purchase)
  near = candidates.near(traits)
  prove every line in near { record.should_count(:line(line.id)) }

  var found = List<Doubt>()
  for twins in near.chunks_by(line => line.id.line) {
    invariant every doubt in found { is_open(doubt, record) }

    prove every twin in twins { near.has(twin) }
    prove every twin in twins { record.should_count(:line(twin.id)) }
    prove every twin in twins { twin.id.line == twins[0].id.line }
    if record.was_separated(Pair { entry: entry.id, line: twins[0].id }) { continue }

    alike = likeness.compare(traits, twins[0].traits)
    doubt = similar_pair(entry.id, alike, twins, matches)
      else spare_entry(entry, twins, purchases, matches, twin => {
        alike == :same or twin.fits(traits, :with_tip, record.rules)
      })

    if doubt is some(asked) { found.push(asked) }
  }

  found
}

spec fn is_about(doubt: Doubt, entry: EntryId, twins: [Candidate]) -> Bool {
  doubt.pair.entry == entry and any twin in twins { twin.id == doubt.pair.line }
}

// The entry is like a line that's free, but not enough to match it.
fn similar_pair(entry: EntryId, alike: Likeness, twins: [Candidate], matches: Matches) -> Doubt? {
  claim if result is some(doubt) { is_about(doubt, entry, twins) }

  :similar(differences) = alike else return none
  free = try twins.first_where(twin => not matches.by_line.has(twin.id))
  Doubt { pair: Pair { entry, line: free.id }, concern: :differs(differences) }
}

// The entry would have matched a line that's taken, or it's the same payment as the line's holder.
fn spare_entry(
  entry: Entry,
  twins: [Candidate],
  purchases: Map<EntryId, Purchase>,
  matches: Matches,
  would_match: fn(Candidate) -> Bool,
) -> Doubt? {
  claim if result is some(doubt) { is_about(doubt, entry.id, twins) }

  for twin in twins {
    holder = matches.by_line.get(twin.id) else continue
    if would_match(twin) or is_same_payment(entry.purchase, purchases[holder], twin.id.line) {
      return Doubt { pair: Pair { entry: entry.id, line: twin.id }, concern: :taken_by(holder) }
    }
  }

  none
}

// The holder's amount differs from its line's if they were joined by hand, or matched with a tip.
fn is_same_payment(spare: Purchase, holder: Purchase, line: Line) -> Bool {
  spare.date == holder.date and (spare.amount == holder.amount or spare.amount == line.amount)
}
