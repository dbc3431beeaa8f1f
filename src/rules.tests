import random
import ./helpers { rule, stamp, visa }

// Each rule is newer than those before it.
fn rules_of(given: [Rule]) -> Rules {
  var rules = Rules()
  for at, each in given { rules.add(each, stamp(at)) }
  rules
}

fn is_fit(words: Str, wording: Str) -> Bool {
  rules_of([rule(words, :ignore)]).effect_on(visa(1, 9, wording), :ignore) is not none
}

test "a rule fits a line that has its words, as matching reads them" {
  expect is_fit("netflix", "NETFLIX.COM")
  expect is_fit("Co-op", "THE CO OP GROUP")
  expect is_fit("Pret a Manger", "SQ *PRET MANGER")
  expect is_fit("pret manger", "PRET A MANGER")
  expect is_fit("Luigi's Café", "LUIGIS CAFE")
  expect is_fit("tesco petrol", "TESCO TESCO PETROL")
}

test "a rule's words have to be whole, together and in order" {
  expect not is_fit("shell", "SHELLFISH BAR")
  expect not is_fit("shellfish", "SHELL")
  expect not is_fit("tesco petrol", each("TESCO EXTRA PETROL", "PETROL TESCO", "TESCO", "", "*"))
}

test "a rule fits once, however often a line has its words" {
  expect rules_of([rule("uber", :ignore)]).fitting(visa(1, 9, "UBER TRIP UBER.COM")).size == 1
}

test "the rule with most words applies, and then the newest, for each kind by itself" {
  line = visa(1, 9, "UBER EATS LONDON")
  (uber, eats) = (rule("uber", :category("transport")), rule("eats", :category("food")))
  both = rule("uber eats", :category("takeaway"))
  other = rule("uber eats london", :shop("Dinner"))
  expect rules_of([uber, eats, other]).effect_on(line, :category) == eats.effect
  expect rules_of([eats, uber, other]).effect_on(line, :category) == uber.effect
  expect rules_of([uber, eats, uber]).effect_on(line, :category) == uber.effect
  expect rules_of([both, uber, eats]).effect_on(line, :category) == both.effect
  expect rules_of([other, both]).effect_on(line, :shop) == other.effect
  expect rules_of([other, both]).effect_on(line, :ignore) is none
}

test "a forgotten rule gives way to the one that it outranked" {
  (short, long) = (rule("uber", :category("transport")), rule("uber eats", :category("food")))
  var rules = rules_of([short, long])
  rules.forget(long.id(), stamp(2))
  expect rules.effect_on(visa(1, 9, "UBER EATS"), :category) == short.effect
  expect rules.has(short.id()) and not rules.has(long.id())
}

test "the newest rule or forget stands, whatever order they arrive in" (seed: Int) {
  id = rule("tfl", :shop("Bus")).id()
  last: Effect? = each(some(Effect.shop("Tube")), none)
  effects: List<Effect?> = [:shop("Bus"), none, :shop("Train"), last]

  var rules = Rules(), rng = random.new(seed), order = [0, 1, 2, 3]
  rng.shuffle(edit order)
  for at in order {
    match effects[at] {
      some(effect) => rules.add(Rule { words: id.words, effect }, stamp(at))
      none => rules.forget(id, stamp(at))
    }
  }

  expect rules.effect_on(visa(1, 9, "TFL"), :shop) == last
  expect rules.all().size == Int(last is not none)
}

test "rules are listed by their words, and then as category, ignore, shop and tip" {
  in_order = [
    rule("co", :shop("A")),
    rule("co op", :category("z")),
    rule("co op", :ignore),
    rule("co op", :shop("A")),
    rule("co op", :tip),
    rule("coffee", :category("a")),
  ]

  expect rules_of(in_order.reversed()).all() == in_order
}
