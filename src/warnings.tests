import ./helpers {
  ann, ben, day, dinner, first, join, record_after, remove, restore, rule, second, separate, visa,
  write,
}
import ./record { Action, Change, Item, Stamp }

// Each action is done on the named phone, after those before it.
fn record_by(deeds: [(Str, Action)]) -> Record {
  record_after(List.filled_by(deeds.size, at => {
    Change { stamp: Stamp { time: at, author: deeds[at].0 }, action: deeds[at].1 }
  }))
}

fn is_missing_after(later: [(Str, Action)]) -> Bool {
  both_removed: List<(Str, Action)> = [
    ("ann", write(ann(1), 4, 40, "Luigi's")),
    ("ann", :statement([dinner.line])),
    ("ann", remove(:entry(ann(1)))),
    ("ben", remove(:line(dinner))),
  ]

  not missing_halves(record_by(both_removed + later)).is_empty()
}

test "restoring a half, or one partner removing both, ends the warning" {
  expect is_missing_after([])
  (half, remover, other) =
    each((Item.entry(ann(1)), "ann", "ben"), (Item.line(dinner), "ben", "ann"))
  expect not is_missing_after([(each(remover, other), restore(half))])
  expect not is_missing_after([(other, remove(half))])
  expect is_missing_after([(other, remove(half)), (remover, remove(half))])
}

test "a pair that was separated raises no warning, unless it has been joined since" {
  parted = ("ann", separate(ann(1), dinner))
  joined = ("ben", each(join(ann(1), dinner), join(ann(1), dinner, [4])))
  expect not is_missing_after([parted])
  expect is_missing_after([parted, joined])
  expect not is_missing_after([joined, parted])
  expect not is_missing_after([joined, ("ann", separate(ann(1), second(dinner.line)))])
}

test "a joined pair that's nothing alike raises a warning, until a half is joined to another" {
  joined: List<(Str, Action)> = [
    ("ann", :correct(:entry(ann(1)), :date(day(90)))),
    ("ann", join(ann(1), dinner)),
  ]
  expect is_missing_after(joined)

  other = each(join(ann(2), dinner), join(ann(1), first(visa(9, 1, "BUS"))))
  expect not is_missing_after(joined + [("ben", other)])
}

test "a joined line takes its place by date, and an identical line before it stands for it" {
  (early, late) = (first(visa(-30, 1, "BUS")), first(visa(90, 1, "BUS")))
  (joined, expected): (LineId, List<LineId>) =
    each((early, [early, dinner]), (late, [dinner, late]), (second(dinner.line), [dinner]))
  found = missing_halves(record_by([
    ("ann", write(ann(1), 4, 40, "Luigi's")),
    ("ann", :statement([early.line, dinner.line, dinner.line, late.line])),
    ("ann", join(ann(1), joined)),
    ("ann", remove(:entry(ann(1)))),
    ("ben", remove(:line(dinner))),
    ("ben", remove(:line(joined))),
  ]))

  expect found.map(missing => missing.second.id) == expected
}

test "a removed entry is compared as corrected, and a removed line as the bank printed it" {
  expect not is_missing_after([("ann", :correct(:entry(ann(1)), :date(day(40))))])
  expect is_missing_after([("ann", :correct(:line(dinner), :date(day(40))))])
}

test "a removal that arrives before its item raises no warning yet" {
  only_half = each(write(ann(1), 4, 40, "Luigi's"), Action.statement([dinner.line]))
  early = record_by([
    ("tablet", only_half),
    ("ann", remove(:entry(ann(1)))),
    ("ben", remove(:line(dinner))),
  ])

  expect missing_halves(early) == []
}

test "a removed line is compared with its shop rule's words" {
  renamed = ("ann", Action.correct(:entry(ann(1)), :shop("Dinner")))
  expect not is_missing_after([renamed])
  expect is_missing_after([renamed, ("ben", :rule(rule("luigis", :shop("Dinner"))))])
}

test "an ignore rule doesn't end the warning about a removed line" {
  expect is_missing_after([("ann", :rule(rule("luigis", :ignore)))])
}

fn entries_missing_after(later: [(Str, Action)]) -> List<Text> {
  both_removed: List<(Str, Action)> = [
    ("ben", write(ben(1), 4, 40, "Dinner")),
    ("ann", write(ann(1), 4, 40, "Luigi's")),
    ("ann", remove(:entry(ben(1)))),
    ("ben", remove(:entry(ann(1)))),
  ]

  missing_entries(record_by(both_removed + later)).map(each => "{each.first.id} {each.second.id}")
}

test "a warning about two entries ends with a restore, one phone's removals or a correction" {
  expect entries_missing_after([]) == ["ann-1 ben-1"]
  (item, other) = each((Item.entry(ann(1)), "ann"), (Item.entry(ben(1)), "ben"))
  fix: record.Fix = each(:removed(false), :removed(true), :date(day(5)), :amount(40.01))
  expect entries_missing_after([(other, :correct(item, fix))]) == []
}

test "a warning about two entries doesn't ask what else counts, or about joins or separations" {
  idle = each(write(ann(2), 4, 40, "Luigi's"), join(ann(1), dinner), separate(ann(1), dinner))
  expect entries_missing_after([("ann", :statement([dinner.line])), ("ann", idle)])
    == ["ann-1 ben-1"]
}

test "each two entries raise their own warning, in order of the first and then the second" {
  expect entries_missing_after([
    ("ann", write(ann(2), 4, 5, "Market")),
    ("ann", write(ann(10), 4, 40, "Market")),
    ("ben", write(ben(2), 4, 5, "Market")),
    ("ann", remove(:entry(ann(2)))),
    ("tablet", remove(:entry(ann(10)))),
    ("ben", remove(:entry(ben(2)))),
  ]) == ["ann-1 ann-10", "ann-1 ben-1", "ann-2 ben-2", "ann-10 ben-1"]
}

const on_amex = first(Line { ..dinner.line, card: "amex" })

// Each of these lines is imported three times, and then removed on the named phone.
fn lines_missing_after(removals: [(Str, LineId)], later: [(Str, Action)] = []) -> List<Text> {
  imports = removals.map(((phone, id)) => (phone, Action.statement([id.line; 3])))
  after = record_by(imports + removals.map(((phone, id)) => (phone, remove(:line(id)))) + later)
  missing_lines(after).map(each => {
    [each.first.id, each.second.id].map(id => "{id.line.card} {id.nth}").join(", ")
  })
}

test "two removed lines raise a warning only if they differ in their card and nothing else" {
  expect lines_missing_after([("ann", dinner), ("ben", on_amex)]) == ["amex 1, visa 1"]
  other = each(
    second(dinner.line),
    first(Line { ..on_amex.line, date: day(6) }),
    first(Line { ..on_amex.line, amount: 46.01 }),
    first(Line { ..on_amex.line, wording: "LUIGIS 2" }),
  )

  expect lines_missing_after([("ann", dinner), ("ben", other)]) == []
}

test "only restoring a line, or removing both on one phone, ends a warning about two lines" {
  removals: List<(Str, LineId)> = [("ann", dinner), ("ben", on_amex)]
  (item, other) = each((Item.line(dinner), "ben"), (Item.line(on_amex), "ann"))
  expect lines_missing_after(removals, [(other, restore(item))]) == []
  expect lines_missing_after(removals, [(other, remove(item))]) == []

  idle: Action = each(
    :correct(item, :amount(1)),
    :rule(rule("luigis", :ignore)),
    separate(ann(1), dinner),
    join(ann(1), dinner),
  )

  expect lines_missing_after(removals, [(other, idle)]) == ["amex 1, visa 1"]
}

test "identical lines raise one warning for each two cards, with the first copies that qualify" {
  on_joint = first(Line { ..dinner.line, card: "joint" })
  expect lines_missing_after([
    ("ann", on_amex),
    ("ben", second(on_amex.line)),
    ("ann", on_joint),
    ("ann", dinner),
    ("ben", second(dinner.line)),
  ]) == ["amex 1, visa 2", "amex 2, joint 1", "joint 1, visa 2"]
}
