// Why phones with the same changes have the same record, whatever order the changes came in.
//
// `is_record_of` says what a record holds by which changes its phone has, and never by their order.
// Every Phone keeps it true, and only one record fits a set of changes.
import ./history { History }
import ./record { Change, Entry, Record }
import ./rules { RuleId }
import ./statement { Line }

pub spec fn is_record_of(record: Record, history: History) -> Bool {
  has_entries_of(record, history)
    and has_lines_of(record, history)
    and has_corrections_of(record, history)
    and has_matched_corrections_of(record, history)
    and has_corrected_lines_of(record, history)
    and has_separations_of(record, history)
    and has_entry_joins_of(record, history)
    and has_line_joins_of(record, history)
    and has_overrides_of(record, history)
    and has_rules_of(record, history)
}

pub spec fn has_entries_of(record: Record, history: History) -> Bool {
  none_left_out = every change: Change {
    if history.has(change) and change.action is :write(entry) { record.written.has(entry.id) }
  }

  none_made_up = every id, purchase in record.written {
    any change: Change {
      history.has(change) and change.action == :write(Entry { id, purchase })
    }
  }

  none_left_out and none_made_up
}

pub spec fn has_lines_of(record: Record, history: History) -> Bool {
  none_left_out = every change: Change {
    if history.has(change) and change.action is :statement(lines) {
      every line: Line {
        lines.count(each => each == line) <= (record.repeats.get(line) else 0)
      }
    }
  }

  none_made_up = every line, count in record.repeats {
    any change: Change {
      history.has(change)
        and change.action is :statement(lines)
        and lines.count(each => each == line) == count
    }
  }

  none_left_out and none_made_up
}

pub spec fn has_corrections_of(record: Record, history: History) -> Bool {
  none_left_out = every change: Change {
    if history.has(change) and change.action is :correct(item, fix) {
      record.corrections.get((item, fix.field())) is some(kept) and kept.stamp >= change.stamp
    }
  }

  none_made_up = every key, kept in record.corrections {
    key.1 == kept.fix.field()
      and history.has(Change { stamp: kept.stamp, action: :correct(key.0, kept.fix) })
  }

  none_left_out and none_made_up
}

pub spec fn has_matched_corrections_of(record: Record, history: History) -> Bool {
  none_left_out = every change: Change {
    if history.has(change) and change.action is :correct_matched(pair, fix) {
      record.matched_corrections.get((pair, fix.field())) is some(kept)
        and kept.stamp >= change.stamp
    }
  }

  none_made_up = every key, kept in record.matched_corrections {
    key.1 == kept.fix.field()
      and history.has(Change { stamp: kept.stamp, action: :correct_matched(key.0, kept.fix) })
  }

  none_left_out and none_made_up
}

pub spec fn has_corrected_lines_of(record: Record, history: History) -> Bool {
  none_left_out = every change: Change {
    if history.has(change) and change.action is :correct_matched(pair, _) {
      record.corrected_while_matched.has(pair.line)
    }
  }

  none_made_up = every line in record.corrected_while_matched {
    any change: Change {
      history.has(change) and change.action is :correct_matched(pair, _) and pair.line == line
    }
  }

  none_left_out and none_made_up
}

pub spec fn has_separations_of(record: Record, history: History) -> Bool {
  none_left_out = every change: Change {
    if history.has(change) and change.action is :separate(pair) {
      record.separations.get((pair.entry, pair.line.line)) is some(stamps)
        and stamps.has(change.stamp)
    }
  }

  none_made_up = every key, stamps in record.separations {
    every stamp in stamps {
      any change: Change {
        history.has(change)
          and change.stamp == stamp
          and change.action is :separate(pair)
          and key == (pair.entry, pair.line.line)
      }
    }
  }

  none_left_out and none_made_up
}

pub spec fn has_entry_joins_of(record: Record, history: History) -> Bool {
  none_left_out = every change: Change {
    if history.has(change) and change.action is :join(join) {
      record.newest_entry_join.get(join.pair.entry) is some(last) and last.stamp >= change.stamp
    }
  }

  none_made_up = every _, last in record.newest_entry_join {
    any change: Change {
      history.has(change)
        and change.stamp == last.stamp
        and change.action is :join(join)
        and join.pair == last.pair
    }
  }

  none_left_out and none_made_up
}

pub spec fn has_line_joins_of(record: Record, history: History) -> Bool {
  none_left_out = every change: Change {
    if history.has(change) and change.action is :join(join) {
      record.newest_line_join.get(join.pair.line) is some(last) and last >= change.stamp
    }
  }

  none_made_up = every line, stamp in record.newest_line_join {
    any change: Change {
      history.has(change)
        and change.stamp == stamp
        and change.action is :join(join)
        and join.pair.line == line
    }
  }

  none_left_out and none_made_up
}

pub spec fn has_overrides_of(record: Record, history: History) -> Bool {
  none_left_out = every change: Change {
    if history.has(change) and change.action is :join(join) {
      every stamp in join.overrides { record.overridden.has((join.pair, stamp)) }
    }
  }

  none_made_up = every key in record.overridden {
    any change: Change {
      history.has(change)
        and change.action is :join(join)
        and join.pair == key.0
        and join.overrides.has(key.1)
    }
  }

  none_left_out and none_made_up
}

pub spec fn has_rules_of(record: Record, history: History) -> Bool {
  none_left_out = every change: Change {
    if history.has(change) and change.decision() is some((id, _)) {
      record.rules.decision_on(id) is some(kept) and kept.stamp >= change.stamp
    }
  }

  none_made_up = every id: RuleId {
    if record.rules.decision_on(id) is some(kept) {
      any change: Change { history.has(change) and change.decision() == (id, kept) }
    }
  }

  none_left_out and none_made_up
}

// No two changes have one stamp, or write one entry.
pub spec fn has_no_clash(history: History) -> Bool {
  every a: Change {
    every b: Change {
      if history.has(a) and history.has(b) and a != b {
        a.stamp != b.stamp
          and not (a.action is :write(one) and b.action is :write(other) and one.id == other.id)
      }
    }
  }
}

pub proof fn only_one_record_fits(a: Record, b: Record, of_a: History, of_b: History) {
  require is_record_of(a, of_a), is_record_of(b, of_b)
  require every change: Change { of_a.has(change) == of_b.has(change) }
  require has_no_clash(of_a)
  claim a == b

  prove a.written == b.written
  prove a.repeats == b.repeats
  prove a.corrections == b.corrections
  prove a.matched_corrections == b.matched_corrections
  prove a.corrected_while_matched == b.corrected_while_matched
  prove a.separations == b.separations
  prove a.newest_entry_join == b.newest_entry_join
  prove a.newest_line_join == b.newest_line_join
  prove a.overridden == b.overridden
  prove every id: RuleId { a.rules.decision_on(id) == b.rules.decision_on(id) }

  rules.same_decisions_same_rules(a.rules, b.rules)
}
