import random
import ./helpers {
  ann, day, first, food, join, record_after, record_of, remove, restore, rule, second, separate,
  stamped, visa, write,
}

test "overlapping statements count each line once, and identical lines stay two" {
  coffee = visa(4, 3.20, "PRET")
  early = visa(1, 9, "TESCO")
  late = visa(9, 9, "TESCO")
  merged = record_of([
    :statement([early, coffee]),
    :statement([coffee, late, coffee]),
    :statement([coffee, coffee, late]),
    :statement([coffee]),
  ])
  expect merged.lines() == [first(early), first(coffee), second(coffee), first(late)]
}

test "lines that differ in any way are different purchases" {
  line = visa(4, 3.20, "PRET")
  other = each(visa(5, 3.20, "PRET"), visa(4, 3.21, "PRET"), visa(4, 3.20, "PRET 2"), Line {
    ..line,
    card: "amex",
  })

  expect record_of([:statement([line]), :statement([other])]).lines().size == 2
}

test "a removed line isn't brought back by another import, and its twin stays" {
  coffee = visa(4, 3.20, "PRET")
  both: Action = :statement([coffee, coffee])
  removal = remove(:line(first(coffee)))
  expect record_of([both, removal, both]).lines() == [second(coffee)]
  expect record_of([both, removal, restore(:line(first(coffee)))]).lines().size == 2
}

test "each field keeps its newest correction, whatever order they arrive in" (seed: Int) {
  var changes = stamped([
    write(ann(1), 4, 32, "Tesco"),
    :correct(:entry(ann(1)), :amount(22)),
    :correct(:entry(ann(1)), :shop("Aldi")),
    :correct(:entry(ann(1)), :amount(23)),
  ])
  var rng = random.new(seed)
  rng.shuffle(edit changes)
  expect record_after(changes).entries() == [Entry { id: ann(1), purchase: food(4, 23, "Aldi") }]
}

const transfer = visa(4, 50, "TRANSFER")

// The rule comes before these actions or after them.
fn ignoring_transfers(by_hand: List<Action>) -> Record {
  ruled: List<Action> = [:rule(rule("transfer", :ignore))]
  record_of(each(ruled + by_hand, by_hand + ruled) + [:statement([transfer, transfer])])
}

test "a rule never leaves out a copy that was ever corrected, restored or joined" {
  kept = second(transfer)
  by_hand: List<Action> = each(
    [:correct(:line(kept), :category("savings"))],
    [:correct(:line(kept), :amount(50))],
    [:correct(:line(kept), :date(day(4)))],
    [restore(:line(kept))],
    [remove(:line(kept)), restore(:line(kept))],
    [join(ann(1), kept), separate(ann(1), kept)],
    [join(ann(1), kept), join(ann(1), first(visa(5, 9, "BUS")))],
  )

  merged = ignoring_transfers(by_hand)
  expect merged.lines() == [kept] and merged.lines(:left_out) == [first(transfer)]
}

test "a removed line isn't left out, and one that was only separated is" {
  merged = ignoring_transfers([remove(:line(first(transfer))), separate(ann(1), second(transfer))])

  expect merged.lines() == []
  expect merged.lines(:removed) == [first(transfer)]
  expect merged.lines(:left_out) == [second(transfer)]
}
