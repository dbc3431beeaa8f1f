// Finds the entry that one line matches, without matching the whole record.
//
// A phone asks this each time that a line is corrected, and only a few purchases can bear on it.
// What may match is for matching.stet to say, where a claim keeps it within the days and amounts
// that are searched here.
import time { DayNumber }
import ./likeness { max_sure_delay, min_sure_delay }
import ./matching { could_pay }
import ./record { EntryId, LineId, Record }
import ./statement { Amount, Line }

// An entry as corrected, or a line as the bank printed it.
type Spot<T> { of: read T, day: DayNumber, amount: Amount }

// This is the entry that `pair_up` gives the line.
pub fn entry_matching(id: LineId, record: Record) -> EntryId? {
  var (entries, lines) = rivals_for(id.line, record)

  // A join by hand can take one of them from any distance.
  for entry, last in record.newest_entry_join {
    if entries.has(entry) or lines.has(last.pair.line.line) {
      entries.add(entry)
      lines.add(last.pair.line.line)
    }
  }

  matching.holder_among(id, entries, lines, record)
}

// Returns the entries that could take the line, the other lines that those could take, and so on.
fn rivals_for(start: Line, record: Record) -> (Set<EntryId>, Set<Line>) {
  var all_entries = List<Spot<EntryId>>(), all_lines = List<Spot<Line>>()
  for id, written in record.written {
    (date, amount) = record.payment_of(id, written)
    all_entries.push(Spot { of: id, day: date.day_number(), amount })
  }

  for line, _ in record.repeats {
    all_lines.push(Spot { of: line, day: line.date.day_number(), amount: line.amount })
  }

  all_entries.sort_by_int(spot => spot.day)
  all_lines.sort_by_int(spot => spot.day)

  var entries = Set<EntryId>(), lines = Set.of([start]), waiting: List<Line> = [start]
  while waiting.pop() is some(line) {
    posted = line.date.day_number()
    for entry in between(posted - max_sure_delay, posted - min_sure_delay, all_entries) {
      if not could_pay(entry.amount, line, record.rules) or not entries.add(entry.of) { continue }
      for other in between(entry.day + min_sure_delay, entry.day + max_sure_delay, all_lines) {
        if could_pay(entry.amount, other.of, record.rules) and lines.add(other.of) {
          waiting.push(other.of)
        }
      }
    }
  }

  (entries, lines)
}

// The spots are in order of their days.
fn between<T>(first_day: Int, last_day: Int, spots: [Spot<T>]) -> [Spot<T>] {
  later = spots[spots.partition_point(spot => spot.day < first_day)..]
  later[..later.partition_point(spot => spot.day <= last_day)]
}
