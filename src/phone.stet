// The rules that each phone follows.
//
// A phone saves a change before it shows it, sends it or acknowledges it. So whatever another phone
// has heard from this one is still true after a crash.
import ./agreement
import ./history { History, Progress, Run }
import ./journal { Journal }
import ./record { Action, Change, Entry, EntryId, Fix, Item, LineId, Pair, Purchase, Record, Stamp }
import ./rivals
import ./rules { Rule, RuleId }
import ./statement { Line }

// A long backlog is sent in pieces, so that a lost message costs little.
const max_run_changes = 64

// What a person asks their phone to do.
pub type Request =
  | write(Purchase)
  | statement(List<Line>)
  | correct(Item, Fix)
  | join(Pair)
  | separate(Pair)
  | rule(Rule)
  | forget(RuleId)

pub type Refusal = unknown(Item) | removed(Item) | no_such_rule(RuleId)

pub data Message { from: Text, progress: Progress, runs: List<Run> }

pub type Phone {
  pub readonly name: Text,
  pub readonly history: History = History(),
  pub readonly record: Record = Record(),
  journal: Journal,
  newest_time: Int = 0,
  last_entry_number: Int = 0,
  // What each other phone last said that it has. A crash forgets this, and it's soon heard again.
  peers: Map<Text, Progress> = Map(),
}
  claim agreement.is_record_of(@record, @history)

  // Even after a crash, a phone knows the newest time that it has seen, and its last entry.
  claim every change: Change {
    if @history.has(change) { change.stamp.time <= @newest_time }
  }
  claim every id, _ in @record.written {
    if id.author == @name { id.number <= @last_entry_number }
  }

// Starts a phone with whatever its flash holds.
pub fn start(name: Str) -> Phone {
  (opened, saved) = journal.open()
  var phone = Phone { name, journal: opened }
  for change in saved { phone.learn(change) }
  phone
}

pub fn Phone.act(edit self, request: Request, now: Int) {
  // A change is newer than all that its phone has seen, even if the phone's clock is behind.
  claim if succeeds {
    @history.changes_by(@name).last() is some(new)
      and @history.changes_by(@name) == (old @history).changes_by(@name) + [new]
      and new.stamp.author == @name
      and every seen: Change {
        if (old @history).has(seen) { seen.stamp < new.stamp }
      }
  }

  claim if succeeds and @history.changes_by(@name).last() is some(new) {
    carries_out(new.action, request) and is_fresh(new.action, @name, old @record)
  }

  claim before Phone.learn(_, change) {
    any Journal.append(_, saved) returned _ { saved.has(change) }
  }

  stamp = Stamp { time: max(now, @newest_time + 1), author: @name }
  @commit([Change { stamp, action: @action_for(request) }])
}

// What's saved is just what the person asked for.
spec fn carries_out(action: Action, request: Request) -> Bool {
  match request {
    :write(purchase) => action is :write(entry) and entry.purchase == purchase
    :statement(lines) => action == :statement(lines)
    :correct(item, fix) => action == :correct(item, fix)
      or (action is :correct_matched(pair, made)
        and item == :line(pair.line)
        and made == fix
        and fix is :amount(_) | :date(_) | :category(_))
    :join(pair) => action is :join(join) and join.pair == pair
    :separate(pair) => action == :separate(pair)
    :rule(rule) => action == :rule(rule)
    :forget(id) => action == :forget(id)
  }
}

// A new entry never takes the place of another, and no separation that's known beats a new join.
spec fn is_fresh(action: Action, author: Str, record: Record) -> Bool {
  match action {
    :write(entry) => entry.id.author == author and not record.written.has(entry.id)
    :join(join) => join.overrides_separations_in(record)
    else => true
  }
}

fn Phone.action_for(self, request: Request) -> Action {
  claim if succeeds {
    carries_out(result, request) and is_fresh(result, @name, @record)
  }

  match request {
    :write(purchase) => {
      :write(Entry { id: EntryId { author: @name, number: @last_entry_number + 1 }, purchase })
    }
    :statement(lines) => :statement(lines)
    :correct(item, fix) => {
      if not @record.has(item) { fail Refusal.unknown(item) }
      if item is :line(line)
          and fix is :amount(_) | :date(_) | :category(_)
          and rivals.entry_matching(line, @record) is some(entry) {
        return :correct_matched(Pair { entry, line }, fix)
      }

      :correct(item, fix)
    }
    :join(pair) => {
      for item in pair.halves() {
        if not @record.has(item) { fail Refusal.unknown(item) }
        if @record.is_removed(item) { fail Refusal.removed(item) }
      }

      :join(@record.new_join(pair))
    }
    :separate(pair) => {
      for item in pair.halves() {
        if not @record.has(item) { fail Refusal.unknown(item) }
      }

      :separate(pair)
    }
    :rule(rule) => :rule(rule)
    :forget(id) => {
      if not @record.rules.has(id) { fail Refusal.no_such_rule(id) }
      :forget(id)
    }
  }
}

// A phone sends this again and again, which is all the retrying that there is. Until it has heard
// from the peer, it only says what it has.
pub fn Phone.message_for(self, peer: Str) -> Message {
  claim history.are_from(result.runs, @history)

  runs = if @peers.get(peer) is some(progress) {
    @history.runs_after(progress, max_run_changes)
  } else {
    []
  }

  Message { from: @name, progress: @history.progress(), runs }
}

// The message may be late, out of order or a repeat.
pub fn Phone.receive(edit self, message: Message) {
  // Nothing is lost. And if `made` is all that anyone has done, nothing is doubled or skipped.
  claim (old @history).is_start_of(@history)
  claim every made: History {
    if (old @history).is_start_of(made) and history.are_from(message.runs, made) {
      @history.is_start_of(made)
    }
  }

  claim before Phone.learn(_, change) {
    any Journal.append(_, saved) returned _ { saved.has(change) }
  }

  edit known = @peers.get_or_insert(message.from, Map())
  for author, count in message.progress { known[author] = max(count, known.get(author) else 0) }

  unseen = @history.unseen(message.runs)
  if not unseen.is_empty() { @commit(unseen) }
}

fn Phone.commit(edit self, changes: [Change]) {
  // A phone learns nothing that it hasn't saved.
  claim before Phone.learn(_, change) {
    any Journal.append(_, saved) returned _ { saved.has(change) }
  }

  claim @name == old @name
  claim if fails { identical(@history, old @history) }
  claim if succeeds {
    every author: Text {
      @history.changes_by(author)
        == (old @history).changes_by(author) + changes.filter(each => each.stamp.author == author)
    }
  }

  @journal.append(changes)
  for at, change in changes {
    // The prover can find this by itself, but only after a long search.
    invariant every author: Text {
      @history.changes_by(author)
        == (old @history).changes_by(author)
          + changes[..at].filter(each => each.stamp.author == author)
    }

    @learn(change)
  }
}

fn Phone.learn(edit self, change: Change) {
  claim every author: Text {
    @history.changes_by(author)
      == (old @history).changes_by(author)
        + if author == change.stamp.author { [change] } else { [] }
  }

  @record.apply(change)
  @history.add(change)
  prove every other: Change {
    @history.has(other) == ((old @history).has(other) or other == change)
  }

  prove @history.has(change)
  prove agreement.has_entries_of(@record, @history)
  prove agreement.has_lines_of(@record, @history)
  prove agreement.has_corrections_of(@record, @history)
  prove agreement.has_matched_corrections_of(@record, @history)
  prove agreement.has_corrected_lines_of(@record, @history)
  prove agreement.has_separations_of(@record, @history)
  prove agreement.has_entry_joins_of(@record, @history)
  prove agreement.has_line_joins_of(@record, @history)
  prove agreement.has_overrides_of(@record, @history)
  prove agreement.has_rules_of(@record, @history)
  @newest_time = max(@newest_time, change.stamp.time)
  if change.action is :write(entry) and entry.id.author == @name {
    @last_entry_number = max(@last_entry_number, entry.id.number)
  }
}

// Phones with the same changes have the same record, whatever order the changes came in. The claims
// on `act` are why a phone never makes a change that clashes.
pub proof fn same_changes_same_record(a: Phone, b: Phone) {
  require every change: Change { a.history.has(change) == b.history.has(change) }
  require agreement.has_no_clash(a.history)
  claim a.record == b.record

  agreement.only_one_record_fits(a.record, b.record, a.history, b.history)
}

// Whatever rules a phone has, none leaves out a line that anyone has corrected, restored or joined.
pub proof fn no_rule_hides_a_handled_line(phone: Phone, change: Change, id: LineId) {
  require phone.history.has(change)
  require (change.action is :correct(:line(corrected), _) and corrected == id)
    or (change.action is :correct_matched(pair, _) and pair.line == id)
    or (change.action is :join(join) and join.pair.line == id)
  claim phone.record.should_count(:line(id)) == phone.record.is_present(:line(id))
}
