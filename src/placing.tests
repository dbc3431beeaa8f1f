import random
import ./helpers {
  ann, ben, first, join, record_after, record_of, remove, rule, second, separate, stamped, visa,
  write,
}
import ./matching
import ./record { Action, EntryId }
import ./statement { Amount }
import ./totals

const early = first(visa(5, 80, "TRAINLINE"))
const late = first(visa(6, 80, "TRAINLINE"))

fn amount_for(entry: EntryId, line: LineId, amount: Amount) -> Action {
  :correct_matched(Pair { entry, line }, :amount(amount))
}

// Ben's entry has been corrected through the early line, which Ann's entry now takes.
fn tickets() -> List<Action> {
  [
    :statement([early.line, late.line]),
    write(ben(1), 4, 80, "Trainline"),
    amount_for(ben(1), early, 60),
    write(ann(1), 4, 80, "Trainline"),
  ]
}

// What each line's purchase counts for, oldest line first.
fn amounts_in(record: Record) -> List<Amount> {
  counted = totals.purchases(record, matching.pair_up(record))
  record.lines().flat_map(id => {
    counted.filter(each => each.line == id).map(each => each.purchase.amount)
  })
}

fn amounts_after(later: [Action]) -> List<Amount> { amounts_in(record_of(tickets() + later)) }

test "a correction goes with its entry for as long as that matches another line" {
  expect amounts_after([]) == [80, 60]
  expect amounts_after([remove(:entry(each(ann(1), ben(1))))]) == [60, 80]
}

test "a correction doesn't go to a line with another amount" {
  dearer = first(visa(7, 81, "TRAINLINE"))
  expect amounts_after([:statement([dearer.line]), join(ben(1), dearer)]) == [60, 80, 81]
}

test "a correction stays if its entry was ever separated from that line, or an identical one" {
  parted = separate(ben(1), each(early, second(early.line)))
  expect amounts_after([parted]) == [60, 80]
  expect amounts_after([parted, join(ben(1), early, [4]), join(ben(1), late)]) == [60, 80]
}

test "the newest of the corrections that count for a line wins, in any order of arrival" {
  on_late: Action = :correct(:line(late), :amount(10))
  on_early: Action = :correct(:line(early), :amount(10))
  (actions, expected): (List<Action>, List<Amount>) = each(
    (tickets() + [on_late], [80, 10]),
    ([on_late] + tickets(), [80, 60]),
    ([on_early] + tickets(), [10, 60]),
    (tickets() + [amount_for(ben(1), late, 10)], [80, 10]),
    ([amount_for(ben(1), late, 10)] + tickets(), [80, 60]),
    (tickets() + [amount_for(ben(2), late, 10)], [80, 10]),
  )

  var changes = stamped(actions), rng = random.new(each(0..10))
  rng.shuffle(edit changes)
  expect amounts_in(record_after(changes)) == expected
}

test "giving an entry the bank's amount leaves the correction that went with it" {
  expect amounts_after([:correct(:entry(ben(1)), :amount(80))]) == [80, 60]
}

test "an ignore rule spares the line that was named, and not the one that the correction went to" {
  merged = record_of(tickets() + [:rule(rule("trainline", :ignore))])
  expect merged.lines() == [early] and merged.lines(:left_out) == [late]
}
