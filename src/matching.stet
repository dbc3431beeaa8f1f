// Pairs handwritten entries with statement lines.
//
// Matches are never saved or sent. Each phone works them out from its record, so two phones can't
// make matches that conflict when they sync.
import ./likeness { Traits }
import ./record { Entry, EntryId, LineId, Pair, Record, Status }
import ./rules { Rules }
import ./statement { Amount, Line }

pub type Reason = automatic | by_hand | with_tip
pub data Match { line: LineId, reason: Reason }

pub type Matches {
  pub readonly by_entry: Map<EntryId, Match> = Map(),
  pub readonly by_line: Map<LineId, EntryId> = Map(),
}
  // The two maps hold the same pairs, so neither an entry nor a line has two partners.
  claim every entry, found in @by_entry { @by_line.get(found.line) == entry }
  claim every line, entry in @by_line { @by_entry.get(entry) is some(found) and found.line == line }

fn Matches.add(edit self, pair: Pair, reason: Reason) {
  require not @by_entry.has(pair.entry) and not @by_line.has(pair.line)

  @by_entry[pair.entry] = Match { line: pair.line, reason }
  @by_line[pair.line] = pair.entry
}

// An entry chooses its line from among candidates.
data Chooser { id: EntryId, traits: Traits }
pub data Candidate { id: LineId, traits: Traits }

// Says whether the entry would choose this line for this reason, if it were free and not separated.
pub fn Candidate.fits(self, entry: Traits, reason: Reason, rules: Rules) -> Bool {
  // rivals.stet only looks at these days and amounts, so a wider match has to widen them too.
  claim if result and @traits.amount == @id.line.amount {
    likeness.min_sure_delay <= @traits.day - entry.day <= likeness.max_sure_delay
      and could_pay(entry.amount, @id.line, rules)
  }

  match reason {
    :automatic => likeness.compare(entry, @traits) == :same
    // The rules are asked last, since that's the slow part.
    :with_tip =>
      likeness.differs_by_tip(entry, @traits) and rules.effect_on(@id.line, :tip) is not none
    :by_hand => false
  }
}

// Going by its amount alone, an entry for this bill might choose the line.
pub fn could_pay(bill: Amount, line: Line, rules: Rules) -> Bool {
  bill == line.amount
    or (likeness.is_tip(bill, line.amount) and rules.effect_on(line, :tip) is not none)
}

// Lines that an entry is compared with, oldest first.
pub type Candidates { pub readonly all: List<Candidate> }
  claim every at, line in @all {
    every earlier in 0..at { @all[earlier].traits.day <= line.traits.day }
  }

// Returns the record's lines that have this status.
pub fn Candidates.new(record: Record, status: Status = :counted) -> Candidates {
  claim every line in result.all { record.has_status(:line(line.id), status) }
  claim every line in result.all { line.traits == likeness.of_line(line.id.line, record.rules) }
  claim every id: LineId {
    if record.has_status(:line(id), status) {
      any line in result.all { line.id == id }
    }
  }

  Candidates.of(record.lines(status), record.rules)
}

fn Candidates.of(lines: [LineId], rules: Rules) -> Candidates {
  proved require every at, id in lines {
    every earlier in 0..at { lines[earlier].line.date <= id.line.date }
  }

  Candidates { all: lines.map(id => Candidate { id, traits: likeness.of_line(id.line, rules) }) }
}

// Returns the lines whose dates are close enough for them to resemble the entry.
pub fn Candidates.near(self, entry: Traits) -> [Candidate] {
  claim every line in @all {
    if likeness.min_delay <= line.traits.day - entry.day <= likeness.max_delay { result.has(line) }
  }

  later = @all[@all.partition_point(line => line.traits.day - entry.day < likeness.min_delay)..]
  later[..later.partition_point(line => line.traits.day - entry.day <= likeness.max_delay)]
}

// A pair that was separated is matched only by hand, and only if each separation was overridden.
spec fn respects_separations(record: Record, entry: EntryId, found: Match) -> Bool {
  stamps = record.separations.get((entry, found.line.line)) else return true
  pair = Pair { entry, line: found.line }
  found.reason is :by_hand
    and record.newest_entry_join.get(entry) is some(last)
    and last.pair == pair
    and every stamp in stamps { record.overridden.has((pair, stamp)) }
}

pub spec fn Matches.all_count_in(self, record: Record) -> Bool {
  every entry, found in @by_entry {
    record.should_count(:entry(entry)) and record.should_count(:line(found.line))
  }
}

// A tip rule fits the line, and the bank charged more than the entry, by at most a quarter.
spec fn is_fair_tip(bill: Amount, line: Line, rules: Rules) -> Bool {
  rules.effect_on(line, :tip) is not none
    and bill.units < line.amount.units
    and 4 * line.amount.units <= 5 * bill.units
}

pub fn pair_up(record: Record) -> Matches {
  claim result.all_count_in(record)
  claim every entry, found in result.by_entry { respects_separations(record, entry, found) }
  claim every entry in record.entries() {
    if result.by_entry.get(entry.id) is some(found) and found.reason is :with_tip {
      is_fair_tip(entry.purchase.amount, found.line.line, record.rules)
    }
  }

  pair_among(record.entries(), Candidates(record), record)
}

// Returns the entry that the line gets when only these entries and lines are matched. With an entry
// has to come any line that it was joined to.
pub fn holder_among(
  id: LineId,
  entries: Set<EntryId>,
  lines: Set<Line>,
  record: Record,
) -> EntryId? {
  counted = entries.filter_map(entry => {
    if record.counts(:entry(entry)) {
      some(record.entry(entry, record.written[entry]))
    } else {
      none
    }
  })

  candidates = Candidates.of(counted_copies(lines, record), record.rules)
  copy pair_among(counted, candidates, record).by_line.get(id)
}

// They're oldest first.
fn counted_copies(lines: Set<Line>, record: Record) -> List<LineId> {
  claim every id in result { record.should_count(:line(id)) }

  var copies = List<LineId>()
  for line in lines {
    invariant every id in copies { record.should_count(:line(id)) }

    for earlier in 0..record.count_of(line) {
      each = LineId { line, nth: earlier + 1 }
      if record.counts(:line(each)) { copies.push(each) }
    }
  }

  copies.sort()
  copies
}

// Matches in three passes: by hand, automatically, and with a tip.
fn pair_among(entries: [Entry], candidates: Candidates, record: Record) -> Matches {
  proved require every entry in entries { record.should_count(:entry(entry.id)) }
  proved require every line in candidates.all {
    record.should_count(:line(line.id)) and line.traits.amount == line.id.line.amount
  }

  claim result.all_count_in(record)
  claim every entry, found in result.by_entry { respects_separations(record, entry, found) }
  claim every id, found in result.by_entry {
    if found.reason is :with_tip {
      any entry in entries {
        entry.id == id and is_fair_tip(entry.purchase.amount, found.line.line, record.rules)
      }
    }
  }

  choosers = in_choosing_order(entries)

  var matches = joined_by_hand(entries, record)
  matches.choose_lines(:automatic, choosers, candidates, record)

  // Tips come last, so that they take nothing from another match.
  if record.rules.all().any(rule => rule.effect == :tip) {
    matches.choose_lines(:with_tip, choosers, candidates, record)
  }

  matches
}

// An entry's last join stands, if its line counts and no separation keeps the two apart.
fn joined_by_hand(entries: [Entry], record: Record) -> Matches {
  proved require every entry in entries { record.should_count(:entry(entry.id)) }
  claim result.all_count_in(record)
  claim every id, found in result.by_entry {
    found.reason is :by_hand and respects_separations(record, id, found)
  }

  var matches = Matches {}
  for entry in entries {
    invariant matches.all_count_in(record)
    invariant every id, found in matches.by_entry {
      found.reason is :by_hand and respects_separations(record, id, found)
    }

    last = record.last_join(entry.id) else continue
    if record.counts(:line(last.pair.line)) and not record.is_kept_apart(last.pair) {
      matches.add(last.pair, :by_hand)
    }
  }

  matches
}

// What's true of a match that an entry chose for itself.
spec fn is_chosen(id: EntryId, found: Match, choosers: [Chooser], record: Record) -> Bool {
  record.should_count(:line(found.line))
    and not record.separations.has((id, found.line.line))
    and any chooser in choosers {
      chooser.id == id
        and if found.reason is :with_tip {
          is_fair_tip(chooser.traits.amount, found.line.line, record.rules)
        }
    }
}

// Each entry that has no line yet takes the oldest free one that fits.
fn Matches.choose_lines(
  edit self,
  reason: Reason,
  choosers: [Chooser],
  candidates: Candidates,
  record: Record,
) {
  proved require every line in candidates.all {
    record.should_count(:line(line.id)) and line.traits.amount == line.id.line.amount
  }

  // No match is ended or changed.
  claim every entry, found in old @by_entry { @by_entry.get(entry) == found }
  claim every entry, found in @by_entry {
    (old @by_entry).get(entry) == found
      or (found.reason == reason and is_chosen(entry, found, choosers, record))
  }

  for chooser in choosers {
    invariant every entry, found in old @by_entry { @by_entry.get(entry) == found }
    invariant every entry, found in @by_entry {
      (old @by_entry).get(entry) == found
        or (found.reason == reason and is_chosen(entry, found, choosers, record))
    }

    if @by_entry.has(chooser.id) { continue }
    near = candidates.near(chooser.traits)
    at = near.find_where(line => {
      not @by_line.has(line.id)
        and line.fits(chooser.traits, reason, record.rules)
        and not record.was_separated(Pair { entry: chooser.id, line: line.id })
    }) else continue

    prove candidates.all.has(near[at])
    @add(Pair { entry: chooser.id, line: near[at].id }, reason)
  }
}

// The oldest entry takes the oldest line that fits. Taking the closest date would strand Monday's
// coffee when each day's reaches the statement two days late. Within a day, "Tesco Petrol" chooses
// before "Tesco", which has more lines to choose from.
fn in_choosing_order(entries: [Entry]) -> List<Chooser> {
  claim every chooser in result {
    any entry in entries {
      entry.id == chooser.id and entry.purchase.amount == chooser.traits.amount
    }
  }

  entries
    .map(entry => Chooser { id: entry.id, traits: likeness.of_entry(entry.purchase) })
    .sorted_by(each => (each.traits.day, -each.traits.words.size, each.id))
}
