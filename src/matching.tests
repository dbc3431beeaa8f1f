import ./helpers {
  ann, ben, dinner, first, join, record_of, remove, rule, second, separate, visa, write,
}
import ./record { Action, Item }
import ./statement { Line }

fn pairs(actions: [Action]) -> List<(EntryId, LineId)> {
  pair_up(record_of(actions)).by_entry.map((entry, found) => (entry, found.line)).sorted()
}

fn coffee(on: Int) -> Line { visa(on, 3.20, "PRET A MANGER") }

fn write_coffee(id: EntryId, on: Int) -> Action { write(id, on, 3.20, "Pret") }

test "an entry takes one of two identical lines, and a second entry takes the other" {
  both: Action = :statement([coffee(5), coffee(5)])
  expect pairs([both, write_coffee(ann(1), 4)]) == [(ann(1), first(coffee(5)))]
  expect pairs([both, write_coffee(ben(1), 4), write_coffee(ann(1), 4)])
    == [(ann(1), first(coffee(5))), (ben(1), second(coffee(5)))]
}

test "a line takes one of two identical entries" {
  expect pairs([:statement([coffee(5)]), write_coffee(ben(1), 4), write_coffee(ann(1), 4)])
    == [(ann(1), first(coffee(5)))]
}

test "every daily coffee finds its line, however late the bank is" {
  delay = each(0..6)
  var actions = List.filled_by(14, at => write_coffee(ann(at + 1), at + 1))
  actions.push(:statement(List.filled_by(14, at => coffee(at + 1 + delay))))
  expect pairs(actions) == List.filled_by(14, at => (ann(at + 1), first(coffee(at + 1 + delay))))
}

test "a vague entry leaves a line for an exact one" {
  petrol = visa(4, 50, "TESCO PETROL")
  store = visa(4, 50, "TESCO STORES")
  entries: List<Action> = [write(ann(1), 4, 50, "Tesco"), write(ann(2), 4, 50, "Tesco petrol")]
  expect pairs(entries + [:statement([petrol, store])])
    == [(ann(1), first(store)), (ann(2), first(petrol))]
}

test "correcting a typing mistake lets an entry match" {
  typo: List<Action> = [write(ann(1), 4, 2.30, "Pret"), :statement([coffee(5)])]
  expect pairs(typo) == []
  expect pairs(typo + [:correct(:entry(ann(1)), :amount(3.20))]) == [(ann(1), first(coffee(5)))]
}

test "a separated entry doesn't match the line again, or its twin, but may match another" {
  line = first(coffee(5))
  parted: List<Action> = [write_coffee(ann(1), 4), :statement([coffee(5)]), separate(ann(1), line)]
  expect pairs(parted) == []
  expect pairs(parted + [:statement([coffee(5), coffee(5)])]) == []
  expect pairs(parted + [:correct(:entry(ann(1)), :shop("Pret a Manger"))]) == []
  expect pairs(parted + [:statement([coffee(6)])]) == [(ann(1), first(coffee(6)))]
  expect pairs(parted + [write_coffee(ben(1), 5)]) == [(ben(1), line)]
}

test "a join by hand undoes a separation only if its phone had seen it" {
  line = first(coffee(5))
  parted: List<Action> = [write_coffee(ann(1), 4), :statement([coffee(5)]), separate(ann(1), line)]
  expect pairs(parted + [join(ann(1), line)]) == []
  expect pairs(parted + [join(ann(1), line, [2])]) == [(ann(1), line)]
  expect pairs(parted + [join(ann(1), line, [2]), separate(ann(1), line)]) == []
}

test "a join by hand takes a line from an automatic match" {
  line = first(coffee(5))
  entries: List<Action> = [write_coffee(ann(1), 4), write(ben(1), 20, 7, "Lunch")]
  expect pairs(entries + [:statement([coffee(5)]), join(ben(1), line)]) == [(ben(1), line)]
}

test "of two joins that conflict the newer stands, and the older doesn't come back" {
  (a, b) = (first(coffee(5)), first(coffee(6)))
  start: List<Action> = [
    write(ann(1), 20, 7, "Lunch"),
    write(ben(1), 20, 7, "Lunch"),
    :statement([a.line, b.line]),
    join(ann(1), a),
  ]
  expect pairs(start + [join(ann(1), b)]) == [(ann(1), b)]
  expect pairs(start + [join(ben(1), a)]) == [(ben(1), a)]
  expect pairs(start + [join(ann(1), b), separate(ann(1), b)]) == []
  expect pairs(start + [join(ben(1), a), separate(ben(1), a)]) == []
}

test "what's removed, or hasn't arrived yet, matches nothing" {
  line = first(coffee(5))
  joined: List<Action> = [write_coffee(ann(1), 4), join(ann(1), line)]
  expect pairs(joined) == []
  item = each(Item.entry(ann(1)), Item.line(line))
  expect pairs(joined + [:statement([coffee(5)]), remove(item)]) == []
}

test "a shop rule makes no match against a separation or a join, whichever came first" {
  (fare, other) = (first(visa(5, 2.80, "TFL")), first(visa(9, 3, "BUS")))
  start: List<Action> = [write(ann(1), 4, 2.80, "Tube"), :statement([fare.line, other.line])]
  ruled: List<Action> = [:rule(rule("tfl", :shop("Tube")))]
  (by_hand, expected): (List<Action>, List<(EntryId, LineId)>) = each(
    ([], [(ann(1), fare)]),
    ([separate(ann(1), fare)], []),
    ([join(ann(1), other)], [(ann(1), other)]),
    ([write(ben(1), 4, 3, "Bus"), join(ben(1), fare)], [(ben(1), fare)]),
  )

  expect pairs(start + each(ruled + by_hand, by_hand + ruled)) == expected
}

fn tip_rule() -> List<Action> { [:rule(rule("luigis", :tip))] }

test "a tip rule yields to whatever was done by hand, whichever came first" {
  other = first(visa(9, 3, "BUS"))
  start: List<Action> = [
    write(ann(1), 4, 40, "Luigi's"),
    :statement([dinner.line, dinner.line, other.line]),
  ]
  twin = second(dinner.line)
  (by_hand, expected): (List<Action>, List<(EntryId, LineId)>) = each(
    ([], [(ann(1), dinner)]),
    ([separate(ann(1), twin)], []),
    ([join(ann(1), other)], [(ann(1), other)]),
    ([write(ben(1), 4, 3, "Bus"), join(ben(1), dinner)], [(ann(1), twin), (ben(1), dinner)]),
    ([remove(:line(dinner))], [(ann(1), twin)]),
    ([:correct(:entry(ann(1)), :amount(30))], []),
  )

  expect pairs(start + each(tip_rule() + by_hand, by_hand + tip_rule())) == expected
}

test "a tip takes neither half from an exact match, even for an older entry or line" {
  meal = tip_rule() + [write(ann(1), 3, 40, "Luigi's"), :statement([dinner.line])]
  exact = visa(7, 40, "LUIGIS")
  expect pairs(meal + [write(ben(1), 4, 46, "Luigi's")]) == [(ben(1), dinner)]
  expect pairs(meal + [:statement([exact])]) == [(ann(1), first(exact))]
}

test "within a day, a vague entry leaves a tipped line for an exact one" {
  (deli, grill) = (visa(5, 46, "LUIGIS DELI"), visa(5, 46, "LUIGIS GRILL"))
  entries: List<Action> = [write(ann(1), 4, 40, "Luigi's"), write(ann(2), 4, 40, "Luigi's deli")]
  expect pairs(tip_rule() + entries + [:statement([deli, grill])])
    == [(ann(1), first(grill)), (ann(2), first(deli))]
}
