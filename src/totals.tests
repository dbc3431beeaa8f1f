import ./helpers {
  ann, ben, day, dinner, first, join, record_of, rule, second, separate, visa, write,
}
import ./record { Action }

fn sums(actions: [Action]) -> List<Text> {
  merged = record_of(actions)
  by_month_and_category(purchases(merged, matching.pair_up(merged)))
    .map((heading, cents) => "{heading.month} {heading.category} {cents}")
    .sorted()
}

const tesco = first(visa(33, 20, "TESCO"))

fn shopping() -> List<Action> { [write(ann(1), 31, 20, "Tesco"), :statement([tesco.line])] }

test "a matched purchase counts once, in the month and category of its entry" {
  expect sums(shopping()) == ["1 food 2000"]
  expect sums(shopping() + [separate(ann(1), tesco)]) == ["1 food 2000", "2 uncategorized 2000"]
}

test "a refund is taken off" {
  expect sums([:statement([visa(1, 20, "A"), visa(2, -25, "A")])]) == ["1 uncategorized -500"]
}

test "the newest correction to either half of a match counts" {
  on_line: Action = :correct(:line(tesco), :category("gifts"))
  on_entry: Action = :correct(:entry(ann(1)), :category("home"))
  expect sums([on_line] + shopping()) == ["1 gifts 2000"]
  expect sums(shopping() + [on_line, on_entry]) == ["1 home 2000"]
  expect sums(shopping() + [on_entry, on_line]) == ["1 gifts 2000"]
}

test "giving an entry the bank's amount leaves its line's correction, however they're matched" {
  matched = each(shopping(), shopping() + [join(ann(1), tesco)])
  on_line: Action = :correct(:line(tesco), :amount(5))
  on_entry: Action = :correct(:entry(ann(1)), :amount(20))
  expect sums(matched + [on_entry, on_line]) == ["1 food 500"]
  expect sums(matched + [on_line, on_entry]) == ["1 food 500"]
  expect sums(matched + [on_line, on_entry, :correct(:line(tesco), :amount(20))]) == ["1 food 2000"]
}

test "an entry's other amounts replace its line's correction if they're newer" {
  joined = shopping() + [join(ann(1), tesco)]
  on_line: Action = :correct(:line(tesco), :amount(5))
  on_entry: Action = :correct(:entry(ann(1)), :amount(7))
  expect sums(joined + [on_entry, on_line]) == ["1 food 500"]
  expect sums(joined + [on_line, on_entry]) == ["1 food 700"]
  expect sums(joined + [on_line, on_entry, :correct(:entry(ann(1)), :amount(20))]) == ["1 food 500"]
}

test "a corrected line stays matched, and stays corrected when it's imported again" {
  fixes: List<Action> = [:correct(:line(tesco), :amount(5)), :correct(:line(tesco), :date(day(60)))]
  expect sums(shopping() + fixes + [:statement([tesco.line])]) == ["3 food 500"]
}

test "a correction to one of two identical lines leaves the other alone" {
  expect sums([:statement([tesco.line; 2]), :correct(:line(second(tesco.line)), :category("work"))])
    == ["2 uncategorized 2000", "2 work 2000"]
}

test "a join by hand takes the bank's amount, until that's corrected" {
  start: List<Action> = [write(ben(1), 4, 4, "Luigi's"), :statement([dinner.line])]
  fix: Action = :correct(:entry(ben(1)), :amount(40))
  expect sums(start + [fix, join(ben(1), dinner, [2])]) == ["1 food 4600"]
  expect sums(start + [fix, join(ben(1), dinner)]) == ["1 food 4000"]  // The join hadn't seen it.
  expect sums(start + [join(ben(1), dinner), fix]) == ["1 food 4000"]
  expect sums(start + [:correct(:line(dinner), :amount(23)), join(ben(1), dinner)])
    == ["1 food 2300"]
}

test "a match with a tip takes the bank's amount, unless someone corrected an amount" {
  ruled: List<Action> = [:rule(rule("luigis", :tip))]
  (meal, typo) = (write(ann(1), 4, 40, "Luigi's"), write(ann(1), 4, 64, "Luigi's"))
  (to_bill, to_bank): (Action, Action) =
    (:correct(:entry(ann(1)), :amount(40)), :correct(:entry(ann(1)), :amount(46)))

  to_share: Action = :correct(:line(dinner), :amount(23))
  (by_hand, expected): (List<Action>, Text) = each(
    ([meal], "1 food 4600"),
    ([meal, :correct(:entry(ann(1)), :category("fun"))], "1 fun 4600"),
    ([meal, to_share], "1 food 2300"),
    ([meal, to_share, to_bank], "1 food 2300"),
    ([typo, to_bill], "1 food 4000"),
    ([typo, to_bill, to_share], "1 food 2300"),
    ([typo, to_share, to_bill], "1 food 2300"),
    ([typo, to_bill, to_bank], "1 food 4600"),
  )

  expect sums([:statement([dinner.line])] + each(ruled + by_hand, by_hand + ruled)) == [expected]
}

test "joining a match with a tip by hand brings in the tip that a correction kept out" {
  expect sums([
    write(ann(1), 4, 64, "Luigi's"),
    :correct(:entry(ann(1)), :amount(40)),
    :statement([dinner.line]),
    :rule(rule("luigis", :tip)),
    join(ann(1), dinner, [1]),
  ]) == ["1 food 4600"]
}

test "a category rule yields to an entry and to a corrected category, whichever came first" {
  ruled: List<Action> = [:rule(rule("tesco", :category("groceries")))]
  line: Action = :statement([tesco.line])
  (others, expected): (List<Action>, Text) = each(
    ([line], "2 groceries 2000"),
    ([line, :correct(:line(tesco), :amount(5))], "2 groceries 500"),
    ([line, :correct(:line(tesco), :category("uncategorized"))], "2 uncategorized 2000"),
    (shopping(), "1 food 2000"),
  )

  expect sums(each(ruled + others, others + ruled)) == [expected]
}

test "the largest amounts add up" {
  largest = visa(1, 92_233_720_368_547_758.07, "HOUSE")
  expect sums([:statement([largest; 2])]) == ["1 uncategorized 18446744073709551614"]
}
