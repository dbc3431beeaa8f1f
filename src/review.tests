import ./helpers {
  ann, ben, dinner, first, join, record_of, remove, restore, rule, second, separate, visa, write,
}
import ./record { Action, Item, LineId }
import ./statement { Amount }

fn listed(actions: [Action]) -> List<(EntryId, LineId, Concern)> {
  merged = record_of(actions)
  doubts(merged, matching.pair_up(merged))
    .map(each => (each.pair.entry, each.pair.line, each.concern))
}

// The entry is for the bill, and the bank charged more. No rule allows for a tip.
fn meal() -> List<Action> { [write(ann(1), 4, 40, "Luigi's"), :statement([dinner.line])] }

test "a similar pair is listed until someone joins or separates it" {
  expect listed(meal()) == [(ann(1), dinner, :differs([:amount]))]
  expect listed(meal() + [join(ann(1), dinner)]) == []
  expect listed(meal() + [separate(ann(1), dinner)]) == []
}

test "a matched entry or line isn't offered to something merely similar" {
  expect listed(meal() + [:statement([visa(5, 40, "LUIGIS")])]) == []
  expect listed(meal() + [write(ben(1), 4, 46, "Luigi's")]) == []
}

test "identical lines raise one question, about a free one" {
  more: List<Action> = [write(ben(1), 4, 46, "Luigi's"), :statement([dinner.line; 3])]
  expect listed(meal() + more) == [(ann(1), second(dinner.line), :differs([:amount]))]
}

test "a purchase that both partners wrote down is listed, whatever they called it" {
  spare = each(write(ben(1), 5, 46, "Luigis"), write(ben(1), 4, 46, "dinner out"))
  twice: List<Action> = [write(ann(1), 4, 46, "Luigi's"), spare, :statement([dinner.line])]
  expect listed(twice) == [(ben(1), dinner, :taken_by(ann(1)))]
  expect listed(twice + [remove(:entry(ben(1)))]) == []
}

test "a purchase that both wrote down is listed, whichever of two identical lines it took" {
  both: List<Action> = [
    write(ann(1), 3, 46, "Luigi's"),
    write(ann(2), 4, 46, "Luigi's"),
    :statement([dinner.line; 2]),
  ]
  expect listed(both + [write(ben(1), 3, 46, "dinner out")])
    == [(ben(1), dinner, :taken_by(ann(1)))]
  expect listed(both + [write(ben(1), 4, 46, "dinner out")])
    == [(ben(1), second(dinner.line), :taken_by(ann(2)))]
}

test "a purchase that both wrote down is still listed once one of them is joined by hand" {
  twice = meal() + [write(ben(1), 4, each(40, 46), "dinner out"), join(ann(1), dinner)]
  expect listed(twice) == [(ben(1), dinner, :taken_by(ann(1)))]
}

test "whatever takes a line, a second entry for that day and the bank's amount stays in question" {
  (on, shops) = (5 - each(-2..11), ["Luigi's", "dinner out"])
  both: List<Action> = [
    write(ann(1), on, each(Amount(40), 46, 50), each(shops)),
    write(ben(1), on, 46, each(shops)),
    :statement([dinner.line]),
  ]
  joins: List<Action> = if each(true, false) { [join(ann(1), dinner)] } else { [] }
  merged = record_of(both + joins)
  matches = matching.pair_up(merged)
  expect matches.by_entry.has(ben(1))
    or doubts(merged, matches).any(doubt => doubt.pair == Pair { entry: ben(1), line: dinner })
}

test "a spare entry is listed if it would have matched a taken line with a tip" {
  taken: List<Action> = [write(ann(1), 3, each(40, 46), "Luigi's"), :statement([dinner.line])]
  ruled = taken + [:rule(rule("luigis", :tip))]
  spare = write(ben(1), 4, 42, "Luigi's")
  expect listed(ruled + [spare]) == [(ben(1), dinner, :taken_by(ann(1)))]
  expect listed(ruled + [spare, separate(ben(1), dinner)]) == []
  expect listed(taken + [join(ann(1), dinner), spare]) == []

  unlike = each(
    write(ben(1), 4, 36, "Luigi's"),
    write(ben(1), 6, 42, "Luigi's"),
    write(ben(1), 4, 42, "Luigi's deli"),
  )
  expect listed(ruled + [unlike]) == []
}

test "a purchase that both wrote down is still listed once one of them is matched with a tip" {
  twice = meal() + [write(ben(1), 4, each(40, 46), "dinner out"), :rule(rule("luigis", :tip))]
  expect listed(twice) == [(ben(1), dinner, :taken_by(ann(1)))]
}

test "a join that lost to an unseen separation is listed until someone decides again" {
  dispute = meal() + [separate(ann(1), dinner), join(ann(1), dinner)]
  expect listed(dispute) == [(ann(1), dinner, :disputed)]
  expect listed(dispute + [separate(ann(1), dinner)]) == []
  expect listed(dispute + [join(ann(1), dinner, [2])]) == []
}

test "a pair isn't listed while either half is removed" {
  dispute = meal() + [separate(ann(1), dinner), join(ann(1), dinner)]
  doubtful = each(meal(), dispute)
  half = each(Item.entry(ann(1)), Item.line(dinner))
  removed = doubtful + [remove(half)]
  expect listed(removed) == []
  expect listed(removed + [restore(half)]) == listed(doubtful)
}
