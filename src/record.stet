// The spending record: all that a set of changes adds up to.
//
// Phones get the same changes in different orders, so no answer here may depend on that order.
import bytes { Bytes }
import shlex
import time { Date }
import ./rules { Decision, Rule, RuleId, Rules }
import ./statement { Amount, Line }

// One purchase on a statement. Identical lines are told apart by `nth`, which counts from 1.
pub data LineId { line: Line, nth: Int }

// The author's first entry has the number 1.
pub data EntryId { author: Text, number: Int }

pub data Purchase { date: Date, amount: Amount, category: Text, shop: Text }
pub data Entry { id: EntryId, purchase: Purchase }

pub type Item = entry(EntryId) | line(LineId)

// When a change was made. No two changes have the same stamp.
pub data Stamp { time: Int, author: Text }

LineId is Ordered
EntryId is Ordered
Stamp is Ordered

// An item is printed as a story names it, so that it can be pasted from a report.
pub EntryId is Shown {
  fn text(self) -> Text { "{@author}-{@number}" }
}

pub LineId is Shown {
  fn text(self) -> Text {
    name = "{shlex.quote(@line.card)} {@line.date} {@line.amount} {shlex.quote(@line.wording)}"
    if @nth == 1 { name } else { "{name} copy {@nth}" }
  }
}

pub type Fix = date(Date) | amount(Amount) | category(Text) | shop(Text) | removed(Bool)
pub type Field = date | amount | category | shop | removed
pub data Correction { stamp: Stamp, fix: Fix }

pub data Pair { entry: EntryId, line: LineId }

pub fn Pair.halves(self) -> [Item; 2] { [:entry(@entry), :line(@line)] }

// A pair that someone joined by hand. It overrides only what its phone had seen: the separations of
// the pair, and the correction to the entry's amount, which the bank's amount replaces.
pub data Join { pair: Pair, overrides: List<Stamp> }
pub data StampedJoin { stamp: Stamp, pair: Pair }

pub type Action =
  | write(Entry)
  | statement(List<Line>)
  | correct(Item, Fix)
  | correct_matched(Pair, Fix)  // It's to the line, for the entry that the line then matched.
  | join(Join)
  | separate(Pair)
  | rule(Rule)
  | forget(RuleId)

pub data Change { stamp: Stamp, action: Action }

pub spec fn Change.decision(self) -> (RuleId, Decision)? {
  match @action {
    :rule(rule) => (rule.id(), Decision { stamp: @stamp, effect: rule.effect })
    :forget(id) => (id, Decision { stamp: @stamp, effect: none })
    else => none
  }
}

EntryId is Bytes
LineId is Bytes
Change is Bytes

pub type Record {
  pub readonly written: Map<EntryId, Purchase> = Map(),
  // The most times that each line has appeared in any one statement.
  pub readonly repeats: Map<Line, Size> = Map(),
  // Corrections are kept where they were made. Those to a line that then matched an entry are in
  // `matched_corrections`, and all others in `corrections`. placing.stet says which of them count.
  pub readonly corrections: Map<(Item, Field), Correction> = Map(),
  pub readonly matched_corrections: Map<(Pair, Field), Correction> = Map(),
  // The lines that `matched_corrections` names.
  pub readonly corrected_while_matched: Set<LineId> = Set(),
  // These are by Line and not LineId, or a separated entry would just match the line's twin.
  pub readonly separations: Map<(EntryId, Line), Set<Stamp>> = Map(),
  pub readonly newest_entry_join: Map<EntryId, StampedJoin> = Map(),
  pub readonly newest_line_join: Map<LineId, Stamp> = Map(),
  // What any join of each pair has overridden. The newest join may be from a phone that knew less.
  pub readonly overridden: Set<(Pair, Stamp)> = Set(),
  pub readonly rules: Rules = Rules(),
}
  claim every entry, last in @newest_entry_join { last.pair.entry == entry }
  claim every key, kept in @corrections { kept.fix.field() == key.1 }
  claim every key, kept in @matched_corrections { kept.fix.field() == key.1 }
  claim every _, count in @repeats { count > 0 }
  claim every _, stamps in @separations { not stamps.is_empty() }

pub fn Record.new() -> Record { Record {} }

pub fn Record.apply(edit self, change: Change) {
  // A statement raises a line's count to its own, and nothing else changes that count.
  claim every line: Line {
    @count_of(line) == match change.action {
      :statement(lines) => max((old self).count_of(line), lines.count(each => each == line))
      else => (old self).count_of(line)
    }
  }

  // A separation is recorded, and is never forgotten.
  claim if change.action is :separate(pair) {
    @separations.get((pair.entry, pair.line.line)) is some(stamps) and stamps.has(change.stamp)
  }

  claim every key, stamps in old @separations {
    @separations.get(key) is some(kept) and every stamp in stamps { kept.has(stamp) }
  }

  claim every key, stamps in @separations {
    every stamp in stamps {
      ((old @separations).get(key) is some(had) and had.has(stamp))
        or (change.action is :separate(pair)
          and key == (pair.entry, pair.line.line)
          and stamp == change.stamp)
    }
  }

  // A correction is kept, unless there's a newer one for the same field of the same item.
  claim if change.action is :correct(item, fix) {
    @corrections.get((item, fix.field())) is some(kept)
      and (kept == Correction { stamp: change.stamp, fix } or kept.stamp >= change.stamp)
  }

  claim every key, kept in old @corrections {
    @corrections.get(key) == kept
      or (change.action is :correct(item, fix)
        and key == (item, fix.field())
        and change.stamp > kept.stamp)
  }

  // One that was made for an entry only gives way to a newer one for the same entry and line.
  claim if change.action is :correct_matched(pair, fix) {
    @matched_corrections.get((pair, fix.field())) is some(kept)
      and (kept == Correction { stamp: change.stamp, fix } or kept.stamp >= change.stamp)
  }

  claim every key, kept in old @matched_corrections {
    @matched_corrections.get(key) == kept
      or (change.action is :correct_matched(pair, fix)
        and key == (pair, fix.field())
        and change.stamp > kept.stamp)
  }

  // Each entry and each line keeps its newest join.
  claim every entry: EntryId {
    kept = (old @newest_entry_join).get(entry)
    if change.action is :join(join)
        and join.pair.entry == entry
        and not (kept is some(last) and last.stamp >= change.stamp) {
      @newest_entry_join.get(entry) == StampedJoin { stamp: change.stamp, pair: join.pair }
    } else {
      @newest_entry_join.get(entry) == kept
    }
  }

  claim every line: LineId {
    kept = (old @newest_line_join).get(line)
    if change.action is :join(join)
        and join.pair.line == line
        and not (kept is some(last) and last >= change.stamp) {
      @newest_line_join.get(line) == change.stamp
    } else {
      @newest_line_join.get(line) == kept
    }
  }

  // Only a join overrides anything, and what it overrides stays overridden.
  claim every key: (Pair, Stamp) {
    @overridden.has(key)
      == ((old @overridden).has(key)
        or (change.action is :join(join) and join.pair == key.0 and join.overrides.has(key.1)))
  }

  // For the same words and kind, the newest rule or forget stands.
  claim if change.decision() is some((id, decision)) {
    @rules.follows(old @rules, id, decision)
  } else {
    identical(@rules, old @rules)
  }

  match change.action {
    :write(entry) => @written[entry.id] = entry.purchase
    :statement(lines) => add_statement(edit @repeats, lines)
    :correct(item, fix) => {
      add_correction(edit @corrections, item, Correction { stamp: change.stamp, fix })
    }
    :correct_matched(pair, fix) => {
      add_correction(edit @matched_corrections, pair, Correction { stamp: change.stamp, fix })
      @corrected_while_matched.add(pair.line)
    }
    :join(join) => {
      @add_join(StampedJoin { stamp: change.stamp, pair: join.pair })
      add_overrides(edit @overridden, join)
    }
    :separate(pair) => {
      @separations.get_or_insert((pair.entry, pair.line.line), Set()).add(change.stamp)
    }
    :rule(rule) => @rules.add(rule, change.stamp)
    :forget(id) => @rules.forget(id, change.stamp)
  }
}

fn add_statement(edit repeats: Map<Line, Size>, lines: [Line]) {
  var seen = Map<Line, Size>()
  for at, line in lines {
    invariant every each: Line {
      (seen.get(each) else 0) == lines[..at].count(other => other == each)
    }

    invariant every each: Line {
      (repeats.get(each) else 0) == max((old repeats).get(each) else 0, seen.get(each) else 0)
    }

    count = (seen.get(line) else 0) + 1
    seen[line] = count
    if count > (repeats.get(line) else 0) { repeats[line] = count }
  }
}

pub fn add_correction<T: Key + Copy + Owned>(
  edit corrections: Map<(T, Field), Correction>,
  subject: T,
  new: Correction,
) {
  key = (subject, new.fix.field())
  if corrections.get(key) is some(kept) and kept.stamp >= new.stamp { return }
  corrections[key] = new
}

fn Record.add_join(edit self, new: StampedJoin) {
  pair = new.pair
  edit of_entry = @newest_entry_join.get_or_insert(pair.entry, new)
  if of_entry.stamp < new.stamp { of_entry = new }
  edit of_line = @newest_line_join.get_or_insert(pair.line, new.stamp)
  if of_line < new.stamp { of_line = new.stamp }
}

fn add_overrides(edit overridden: Set<(Pair, Stamp)>, join: Join) {
  for at, stamp in join.overrides {
    invariant every key: (Pair, Stamp) {
      overridden.has(key)
        == ((old overridden).has(key) or (key.0 == join.pair and join.overrides[..at].has(key.1)))
    }

    overridden.add((join.pair, stamp))
  }
}

pub fn Fix.field(self) -> Field {
  // The claims about corrections call this, and would miss one kind replacing another.
  claim (self, result) is (:date(_), :date)
    | (:amount(_), :amount)
    | (:category(_), :category)
    | (:shop(_), :shop)
    | (:removed(_), :removed)

  match self {
    :date(_) => :date
    :amount(_) => :amount
    :category(_) => :category
    :shop(_) => :shop
    :removed(_) => :removed
  }
}

pub spec fn Purchase.shows(self, fix: Fix) -> Bool {
  match fix {
    :date(date) => @date == date
    :amount(amount) => @amount == amount
    :category(category) => @category == category
    :shop(shop) => @shop == shop
    :removed(_) => true
  }
}

// The purchase shows this correction, or one of the others that's to the same field and no older.
pub spec fn Purchase.respects(self, correction: Correction, others: [Correction]) -> Bool {
  any other in others {
    other.fix.field() == correction.fix.field()
      and other.stamp >= correction.stamp
      and @shows(other.fix)
  }
}

// Where two corrections are to the same field, the newer one wins.
pub fn Purchase.corrected(take self, corrections: [Correction]) -> Purchase {
  claim every correction in corrections { result.respects(correction, corrections) }
  claim result.amount == (old self).amount
    or any correction in corrections { correction.fix is :amount(_) }
  claim result.category == (old self).category
    or any correction in corrections { correction.fix is :category(_) }

  oldest_first = corrections.sorted_by(each => each.stamp)
  for at, correction in oldest_first {
    invariant every done in oldest_first[..at] { @respects(done, oldest_first[..at]) }

    match correction.fix {
      :date(date) => @date = date
      :amount(amount) => @amount = amount
      :category(category) => @category = category
      :shop(shop) => @shop = shop
      :removed(_) => {}
    }
  }

  self
}

pub fn Record.count_of(self, line: Line) -> Int { @repeats.get(line) else 0 }

// This is true of a removed item too.
pub fn Record.has(self, item: Item) -> Bool {
  match item {
    :entry(id) => @written.has(id)
    :line(id) => 1 <= id.nth <= @count_of(id.line)
  }
}

// The item was written or imported, and isn't removed.
pub spec fn Record.is_present(self, item: Item) -> Bool {
  if @corrections.get((item, :removed)) is some(last) and last.fix is :removed(true) {
    return false
  }

  match item {
    :entry(id) => @written.has(id)
    :line(id) => @repeats.get(id.line) is some(count) and 1 <= id.nth <= count
  }
}

// Someone has corrected, removed, restored or joined this copy of the line.
pub spec fn Record.was_handled(self, id: LineId) -> Bool {
  @newest_line_join.has(id)
    or @corrected_while_matched.has(id)
    or any field: Field { @corrections.has((:line(id), field)) }
}

// An item that's present belongs in the totals, unless it's a line that a rule leaves out.
pub spec fn Record.should_count(self, item: Item) -> Bool {
  @is_present(item)
    and not (item is :line(id)
      and @rules.effect_on(id.line, :ignore) is not none
      and not @was_handled(id))
}

pub type Status = counted | left_out | removed

// A phone may hear of a removal before it hears of the item, which has no status until then.
pub spec fn Record.has_status(self, item: Item, status: Status) -> Bool {
  match status {
    :counted => @should_count(item)
    :left_out => @is_present(item) and not @should_count(item)
    :removed => @has(item) and not @is_present(item)
  }
}

pub fn Record.counts(self, item: Item) -> Bool {
  claim result == @should_count(item)

  @has(item) and @status_of(item) == :counted
}

pub fn Record.is_removed(self, item: Item) -> Bool {
  @corrections.get((item, :removed)) is some(correction) and correction.fix == :removed(true)
}

// The record never drops a correction or a line's join, and restoring a line is a correction.
fn Record.is_ignored(self, id: LineId) -> Bool {
  @rules.effect_on(id.line, :ignore) is not none
    and not @newest_line_join.has(id)
    and not @corrected_while_matched.has(id)
    and not Field.all.any(field => @corrections.has((:line(id), field)))
}

fn Record.status_of(self, item: Item) -> Status {
  claim if @has(item) {
    every status: Status { (result == status) == @has_status(item, status) }
  }

  if @is_removed(item) { return :removed }
  if item is :line(id) and @is_ignored(id) { :left_out } else { :counted }
}

// Returns the phone that last removed the item.
pub fn Record.remover_of(self, item: Item) -> Text {
  require @is_removed(item)

  @corrections[(item, :removed)].stamp.author
}

pub spec fn Entry.is_corrected_by(self, record: Record) -> Bool {
  every field: Field {
    if record.corrections.get((:entry(@id), field)) is some(kept) { @purchase.shows(kept.fix) }
  }
}

// Returns the entry as corrected, given what was first written down for it.
pub fn Record.entry(self, id: EntryId, written: Purchase) -> Entry {
  claim result.id == id and result.is_corrected_by(self)

  (date, amount) = @payment_of(id, written)
  category = if @fix_to(id, :category) is some(:category(new)) { new } else { written.category }
  shop = if @fix_to(id, :shop) is some(:shop(new)) { new } else { written.shop }
  Entry { id, purchase: Purchase { date, amount, category, shop } }
}

// Returns an entry's date and amount as corrected, without the cost of copying its text.
pub fn Record.payment_of(self, id: EntryId, written: Purchase) -> (Date, Amount) {
  date = if @fix_to(id, :date) is some(:date(new)) { new } else { written.date }
  amount = if @fix_to(id, :amount) is some(:amount(new)) { new } else { written.amount }
  (date, amount)
}

fn Record.fix_to(self, id: EntryId, field: Field) -> read Fix? {
  @corrections.get((:entry(id), field))?.fix
}

// Returns the entries that have this status, as corrected, oldest first.
pub fn Record.entries(self, status: Status = :counted) -> List<Entry> {
  claim every id: EntryId {
    result.count(entry => entry.id == id) == Int(@has_status(:entry(id), status))
  }

  claim every entry in result { entry.is_corrected_by(self) }

  var entries = List<Entry>()
  for id, written in @written {
    if @status_of(:entry(id)) == status { entries.push(@entry(id, written)) }
  }

  entries.sort_by(entry => (entry.purchase.date, entry.id))
  entries
}

// Returns the lines that have this status, oldest first.
pub fn Record.lines(self, status: Status = :counted) -> List<LineId> {
  claim every id: LineId {
    result.count(line => line == id) == Int(@has_status(:line(id), status))
  }

  claim every at, id in result {
    every earlier in 0..at { result[earlier].line.date <= id.line.date }
  }

  var lines = List<LineId>()
  for line, count in @repeats {
    invariant every id: LineId {
      lines.count(each => each == id)
        == Int(@has_status(:line(id), status) and not _rest.has(id.line))
    }

    spec before = lines
    for earlier in 0..count {
      invariant every id: LineId {
        lines.count(each => each == id)
          == before.count(each => each == id)
            + Int(@has_status(:line(id), status) and id.line == line and id.nth <= earlier)
      }

      id = LineId { line, nth: earlier + 1 }
      if @status_of(:line(id)) == status { lines.push(id) }
    }
  }

  lines.sort()
  lines
}

// This stays true if the pair is later joined by hand.
pub fn Record.was_separated(self, pair: Pair) -> Bool {
  @separations.has((pair.entry, pair.line.line))
}

pub fn Record.separations_of(self, pair: Pair) -> List<Stamp> {
  stamps = @separations.get((pair.entry, pair.line.line)) else return []
  stamps.keys()
}

pub spec fn Join.overrides_separations_in(self, record: Record) -> Bool {
  stamps = record.separations.get((@pair.entry, @pair.line.line)) else return true
  every stamp in stamps { @overrides.has(stamp) }
}

pub fn Record.new_join(self, pair: Pair) -> Join {
  // However often a pair was separated, a phone that knows of it can join the pair again.
  claim result.pair == pair and result.overrides_separations_in(self)

  var overrides = @separations_of(pair)
  if @corrections.get((:entry(pair.entry), :amount)) is some(seen) { overrides.push(seen.stamp) }
  Join { pair, overrides }
}

// Returns the entry's last join by hand, unless a later one gave its line to another entry.
pub fn Record.last_join(self, entry: EntryId) -> StampedJoin? {
  last = try @newest_entry_join.get(entry)
  if @newest_line_join.get(last.pair.line) == last.stamp { last } else { none }
}

// Returns the pair from the entry's last join, unless it has been separated since. An older
// separation may still keep it apart.
pub fn Record.pair_left_joined(self, entry: EntryId) -> Pair? {
  last = try @last_join(entry)
  if @separations_of(last.pair).all(stamp => stamp < last.stamp) { last.pair } else { none }
}

// A separation beats every join that was made without knowing of it, whichever came first.
pub fn Record.is_kept_apart(self, pair: Pair) -> Bool {
  claim if @separations.get((pair.entry, pair.line.line)) is some(stamps) {
    result == any stamp in stamps { not @overridden.has((pair, stamp)) }
  } else {
    not result
  }

  @separations_of(pair).any(stamp => not @overridden.has((pair, stamp)))
}
