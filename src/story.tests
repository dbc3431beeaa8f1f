import ./helpers { ann, ben, day, first, food, rule, second, visa }

fn read(text: Str) -> Story {
  parse(text, Map.of_pairs([
    ("a.csv", "date,description,amount\n2027-01-05,Pret,3.20"),
    ("bad.csv", "date"),
  ]))
}

fn request(line: Str) -> Request? {
  if read("phones ann ben\nann {line}").steps[0].step is :on(0, :request(found)) {
    found
  } else {
    none
  }
}

fn mistake(text: Str) -> Text {
  _ = read(text) catch e { return "{e.line_number}: {e.message}" }
  "none"
}

const coffee = visa(5, 3.20, "PRET")

test "comments and blank lines are skipped, and steps keep their line numbers" {
  story = read("\u{feff}# January\r\nphones ann ben\r\n\r\nben offline  # on the train\r\nsync")
  expect story.names == ["ann", "ben"]
  expect story.steps.map(each => (each.line_number, each.step))
    == [(4, :on(1, :offline)), (5, :sync)]
}

test "each request is read" {
  expect request(`write 2027-01-04 9 Food "Luigi's" bar`) == :write(food(4, 9, "Luigi's bar"))
  expect request("import Visa a.csv") == :statement([coffee])
  expect request("correct ben-2 date 2027-01-09") == :correct(:entry(ben(2)), :date(day(9)))
  expect request("correct ann-1 shop 'Aldi Local'") == :correct(:entry(ann(1)), :shop("Aldi Local"))
  expect request("correct visa 2027-01-05 3.2 pret copy 2 category Work")
    == :correct(:line(second(coffee)), :category("work"))
  expect request("remove ann-1") == :correct(:entry(ann(1)), :removed(true))
  expect request("restore visa 2027-01-05 3.20 PRET")
    == :correct(:line(first(coffee)), :removed(false))

  pair = Pair { entry: ann(1), line: first(coffee) }
  expect request("join ann-1 visa 2027-01-05 3.20 PRET") == :join(pair)
  expect request("separate ann-1 visa 2027-01-05 3.20 PRET") == :separate(pair)
}

test "rules are read" {
  expect request("rule 'Pret a Manger' category 'Eating  Out'")
    == :rule(Rule { words: ["pret", "manger"], effect: :category("eating out") })
  expect request("rule TFL shop ' Tube  or Bus'") == :rule(rule("tfl", :shop("Tube or Bus")))
  expect request("rule ignore ignore") == :rule(rule("ignore", :ignore))
  expect request("rule luigis tip") == :rule(rule("luigis", :tip))
  expect request("forget luigis tip") == :forget(RuleId { words: ["luigis"], kind: :tip })
  expect request("forget Co-op shop") == :forget(RuleId { words: ["co", "op"], kind: :shop })
}

// A rule that quotes a line fits it, and can be given again or forgotten as the report prints it.
fn check_rule_for(wording: Str) {
  line = visa(5, 1, wording)
  if words_of(line.wording).is_empty() { return }

  some(:rule(given)) =
    request("rule {shlex.quote(tidy(wording))} shop \"Luigi's bar\"") else panic("this is a rule")
  expect given.words == words_of(line.wording)

  // The library folds this unassigned code point to a letter that's read differently a second time.
  if wording.contains("\u{1cbc}") { return }
  expect request("rule {given}") == :rule(given)
  expect request("forget {given.id()}") == :forget(given.id())
}

test "any rule can be pasted from a statement or a report" (wording: Text) {
  check_rule_for(wording)
}

test "a rule can be pasted whatever its letters are" {
  for code in 0..0x3400 {
    check_rule_for("x{Char.of(u32(code)) else panic("it's a character")}y")
  }
}

test "any line can be pasted from a report" (
  card: Text,
  date: Date,
  amount: Amount,
  wording: Text,
  nth: u8,
) {
  id = LineId { line: Line(card, date, amount, wording), nth }
  expect request("remove {id}") == :correct(:line(id), :removed(true))
}

test "a story has to name its phones" {
  expect mistake(each("", "phones ann", "ann offline")) == "1: {needs_phones}"
  expect mistake("phones ann ann") == "1: two phones are called ann"
  expect mistake("phones ann b-n") == "1: a phone's name has only letters and digits"
}

test "a phone's name may have vowel signs" {
  expect read("phones राम सीता").names == ["राम", "सीता"]
}

test "a mistake is reported with its line" {
  (line, start) = each(
    ("cat offline", "there's no phone called cat"),
    ("ann", "expected what ann does"),
    ("ann offline now", "expected write, import"),
    ("ann write 2027-01-04 9 food", "expected: write"),
    ("ann write 2027-13-04 9 food Aldi", "expected a date"),
    ("ann write 2027-01-04 9.001 food Aldi", "expected an amount"),
    ("ann write 2027-01-04 9 '' Aldi", "a category can't be blank"),
    ("ann write 2027-01-04 9 food Luigi's", "a quote isn't closed"),
    ("ann import visa b.csv", "b.csv isn't among"),
    ("ann import visa bad.csv", "bad.csv: there's no amount column"),
    ("ann correct ann-1 amount", "expected: correct"),
    ("ann correct visa 2027-01-05 3.20 PRET shop Aldi", "expected date, amount"),
    ("ann remove ann", "expected an entry such as"),
    ("ann join", "expected an entry and then a line"),
    ("ann join ann-1 visa 2027-01-05 3.20 PRET A MANGER", "expected a line"),
    ("ann rule", "expected: rule"),
    ("ann rule tfl shop", "expected: rule"),
    ("ann rule payment received ignore", "expected: rule"),
    ("ann rule tfl ignore it", "expected: rule"),
    ("ann rule luigis tip 20", "expected: rule"),
    ("ann rule 'the *' ignore", "a rule needs a word"),
    ("ann rule tfl shop 'The &'", "a shop's name needs a word"),
    ("ann rule tfl category ' '", "a category can't be blank"),
    ("ann forget tfl", "expected: forget"),
    ("ann forget tfl shop Tube", "expected: forget"),
    ("ann forget tfl date", "a rule's kind is"),
    ("ann forget '' shop", "a rule needs a word"),
  )

  expect mistake("phones ann ben\n{line}").starts_with("2: {start}")
}

test "no choice of words makes the reader panic" (picks: List<u8>) {
  words =
    "ann sync write import correct remove join ann-1 visa 2027-01-05 3.20 copy date a.csv".words()
      .list()
  _ = mistake("phones ann ben\nann " + picks.map(pick => words[pick % words.size]).join(" "))
}

test "no rule's words make the reader panic" (picks: List<u8>) {
  words = "tfl the '' * category shop ignore tip".words().list()
  rest = picks.first_items(4).map(pick => words[pick % words.size]).join(" ")
  _ = mistake("phones ann ben\nann {each("rule", "forget")} {rest}")
}
