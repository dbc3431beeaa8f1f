import random
import ./helpers { ann, day, first, join, pick, record_of, remove, rule, separate, visa, write }
import ./record { Action, Item }

// Each can be the next with a tip.
const amounts: [Amount; 4] = [4, 5, 6, 7.50]
const shops = ["PRET", "TESCO"]

test "a line's entry can depend on a purchase from a year before" {
  lines = List.filled_by(365, at => visa(at + 6, 4, "PRET"))
  daily = List.filled_by(365, at => write(ann(at + 1), at + 2, 4, "Pret")) + [:statement(lines)]
  expect entry_matching(first(lines[364]), record_of(daily)) == ann(365)
  expect entry_matching(first(lines[364]), record_of(daily + [write(ann(366), 1, 4, "Pret")]))
    == ann(364)
}

test "each line gets the entry that matching the whole record gives it" {
  var rng = random.new(each(0..200))
  days = rng.between(10, 90)
  lines = List.filled_by(40, _ => {
    visa(rng.below(days), pick(edit rng, amounts), pick(edit rng, shops))
  })

  var actions: List<Action> = [:statement(lines), :rule(rule(pick(edit rng, shops), :tip))]
  for number in 1..=40 {
    (on, amount) = (rng.below(days), pick(edit rng, amounts))
    actions.push(write(ann(number), on, amount, pick(edit rng, shops)))

    (entry, line) = (ann(rng.between(1, 40)), first(pick(edit rng, lines)))
    others: List<Action> = [
      join(entry, line),
      separate(entry, line),
      :correct(:entry(entry), :date(day(on))),
      :correct(:entry(entry), :amount(amount)),
      remove(pick(edit rng, [Item.entry(entry), Item.line(line)])),
    ]

    if rng.chance(0.5) { actions.push(pick(edit rng, others)) }
  }

  whole = record_of(actions)
  matches = matching.pair_up(whole)
  for id in whole.lines() + whole.lines(:removed) {
    expect entry_matching(id, whole) == matches.by_line.get(id)
  }
}
