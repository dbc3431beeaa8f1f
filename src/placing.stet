// Works out which line each correction counts for.
//
// A sync can give an entry another of two lookalike lines, so a correction that was made for the
// entry goes with it. Like the matches, this is worked out afresh, and never saved or sent.
import ./matching { Matches }
import ./record { Correction, Field, Item, LineId, Pair, Record, add_correction }

// The newest of the corrections that count for each field of each item.
pub type Placed { pub readonly corrections: Map<(Item, Field), Correction> }
  claim every key, kept in @corrections { kept.fix.field() == key.1 }

pub fn Placed.new(record: Record, matches: Matches) -> Placed {
  var corrections = record.corrections
  for (made, _), correction in record.matched_corrections {
    add_correction(edit corrections, Item.line(line_for(made, record, matches)), correction)
  }

  Placed { corrections }
}

// `made` has the line that was corrected, and the entry that it then matched.
fn line_for(made: Pair, record: Record, matches: Matches) -> LineId {
  now = matches.by_entry.get(made.entry) else return made.line
  is_same_amount = now.line.line.amount == made.line.line.amount
  if is_same_amount and not record.was_separated(made) { now.line } else { made.line }
}

pub fn Placed.on(self, id: LineId) -> List<Correction> {
  claim every each: Correction {
    result.has(each) == (@corrections.get((:line(id), each.fix.field())) == each)
  }

  Field.all.filter_map(field => copy @corrections.get((:line(id), field)))
}
