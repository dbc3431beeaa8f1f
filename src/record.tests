import random
import ./helpers { ann, first, food, record_after, record_of, second, stamped, visa, write }

test "overlapping statements count each line once, and identical lines stay two" {
  coffee = visa(4, 3.20, "PRET")
  early = visa(1, 9, "TESCO")
  late = visa(9, 9, "TESCO")
  merged = record_of([
    :statement([early, coffee]),
    :statement([coffee, late, coffee]),
    :statement([coffee, coffee, late]),
    :statement([coffee]),
  ])
  expect merged.lines() == [first(early), first(coffee), second(coffee), first(late)]
}

test "lines that differ in any way are different purchases" {
  line = visa(4, 3.20, "PRET")
  other = each(visa(5, 3.20, "PRET"), visa(4, 3.21, "PRET"), visa(4, 3.20, "PRET 2"), Line {
    ..line,
    card: "amex",
  })

  expect record_of([:statement([line]), :statement([other])]).lines().size == 2
}

test "a removed line isn't brought back by another import, and its twin stays" {
  coffee = visa(4, 3.20, "PRET")
  both: Action = :statement([coffee, coffee])
  remove: Action = :correct(:line(first(coffee)), :removed(true))
  expect record_of([both, remove, both]).lines() == [second(coffee)]
  expect record_of([both, remove, :correct(:line(first(coffee)), :removed(false))]).lines().size
    == 2
}

test "each field keeps its newest correction, whatever order they arrive in" (seed: Int) {
  var changes = stamped([
    write(ann(1), 4, 32, "Tesco"),
    :correct(:entry(ann(1)), :amount(22)),
    :correct(:entry(ann(1)), :shop("Aldi")),
    :correct(:entry(ann(1)), :amount(23)),
  ])
  var rng = random.new(seed)
  rng.shuffle(edit changes)
  expect record_after(changes).entries() == [Entry { id: ann(1), purchase: food(4, 23, "Aldi") }]
}
