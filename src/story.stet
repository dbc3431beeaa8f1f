// Reads a story: what each person does on their phone, one step to a line. README.md has the steps.
import shlex
import time { Date }
import unicode
import ./phone { Request }
import ./record { EntryId, Fix, Item, LineId, Pair, Purchase }
import ./rules { Effect, Kind, Rule, RuleId, Words }
import ./statement { Amount, Line, Unreadable, capitals, is_in_word, tidy, words_of }

// A phone is identified by its position in `names`.
pub type Step = sync | on(phone: Size, Deed)
pub type Deed = request(Request) | offline | online | crash | report

pub data NumberedStep { line_number: Int, step: Step }
pub data Story { names: List<Text>, steps: List<NumberedStep> }

pub data Mistake { line_number: Int, message: Text }

const needs_phones = "a story begins with two or more phones, as in: phones ann ben"
const readable_word = "a word that matching reads, and not just punctuation or words such as 'the'"

// `statements` has the text of each statement, by its file's name.
pub fn parse(text: Str, statements: Map<Text, Text>) -> Story {
  var story = Story { names: [], steps: [] }
  for at, line in text.trim_prefix("\u{feff}").lines() {
    line_number = at + 1
    story.add_line(line, line_number, statements) catch e {
      fail Mistake { line_number, message: e.message }
    }
  }

  if story.names.is_empty() { fail Mistake { line_number: 1, message: needs_phones } }
  story
}

fn Story.add_line(edit self, line: Str, line_number: Int, statements: Map<Text, Text>) {
  words = shlex.split(line, skip_comments: true)
    else fail problem("a quote isn't closed. Put a word with an apostrophe in double quotes")
  if words.is_empty() { return }
  if @names.is_empty() {
    @names = parse_names(words)
  } else {
    @steps.push(NumberedStep { line_number, step: parse_step(words, @names, statements) })
  }
}

fn problem(take message: Text) -> Unreadable { Unreadable { message } }

fn parse_names(words: [Text]) -> List<Text> {
  ["phones", _, _, ..] = words else fail problem(needs_phones)
  names = words[1..]
  for at, name in names {
    if name.is_empty() or not name.char_list().all(is_in_word) {
      fail problem("a phone's name has only letters and digits")
    }

    if names[..at].has(name) { fail problem("two phones are called {name}") }
  }

  names
}

fn parse_step(words: [Text], names: [Text], statements: Map<Text, Text>) -> Step {
  if words is ["sync"] { return :sync }
  at = names.find(words[0]) else fail problem("there's no phone called {words[0]}")
  deed: Deed = match words[1..] {
    ["offline"] => :offline
    ["online"] => :online
    ["crash"] => :crash
    ["report"] => :report
    [verb, ..] => :request(parse_request(verb, words[2..], statements))
    [] => fail problem("expected what {words[0]} does")
  }

  :on(at, deed)
}

fn parse_request(verb: Str, words: [Text], statements: Map<Text, Text>) -> Request {
  match verb {
    "write" => :write(parse_purchase(words))
    "import" => :statement(parse_import(words, statements))
    "correct" => parse_correction(words)
    "remove" => :correct(parse_item(words), :removed(true))
    "restore" => :correct(parse_item(words), :removed(false))
    "join" => :join(parse_pair(words))
    "separate" => :separate(parse_pair(words))
    "rule" => :rule(parse_rule(words))
    "forget" => :forget(parse_rule_id(words))
    else => fail problem(
      "expected write, import, correct, remove, restore, join, separate, rule or forget, or one of "
        + "offline, online, crash and report by itself"
    )
  }
}

fn parse_purchase(words: [Text]) -> Purchase {
  [date, amount, category, _, ..] =
    words else fail problem("expected: write DATE AMOUNT CATEGORY SHOP")
  Purchase {
    date: parse_date(date),
    amount: parse_amount(amount),
    category: parse_category(category),
    shop: tidy(words[3..].join(" ")),
  }
}

fn parse_import(words: [Text], statements: Map<Text, Text>) -> List<Line> {
  [card, file] = words else fail problem("expected: import CARD FILE")
  text =
    statements.get(file) else fail problem("{file} isn't among the statements on the command line")
  statement.parse(card, text) catch e { fail problem("{file}: {e.message}") }
}

fn parse_correction(words: [Text]) -> Request {
  if words.size < 3 { fail problem("expected: correct ITEM FIELD VALUE") }
  item = parse_item(words[..words.size - 2])
  fix: Fix = match words[words.size - 2..] {
    ["date", value] => :date(parse_date(value))
    ["amount", value] => :amount(parse_amount(value))
    ["category", value] => :category(parse_category(value))
    ["shop", value] if item is :entry(_) => :shop(tidy(value))
    else => fail problem("expected date, amount, category or an entry's shop, and then its value")
  }

  :correct(item, fix)
}

fn parse_rule(words: [Text]) -> Rule {
  effect: Effect = match words {
    [_, "category", value] => :category(parse_category(value))
    [_, "ignore"] => :ignore
    [_, "shop", name] => :shop(parse_shop_name(name))
    [_, "tip"] => :tip
    else => fail problem(
      "expected: rule WORDS category CATEGORY, rule WORDS shop NAME, rule WORDS ignore or "
        + "rule WORDS tip. Quote any part that has spaces"
    )
  }

  Rule { words: parse_rule_words(words[0]), effect }
}

fn parse_rule_id(words: [Text]) -> RuleId {
  [text, name] = words else fail problem("expected: forget WORDS KIND")
  kind = Kind.from_name(name) else fail problem("a rule's kind is category, shop, ignore or tip")
  RuleId { words: parse_rule_words(text), kind }
}

// They're read just as a line's wording is, so a rule that quotes the bank always fits.
fn parse_rule_words(text: Str) -> Words {
  Words.of(words_of(capitals(text))) else fail problem("a rule needs {readable_word}")
}

fn parse_shop_name(text: Str) -> Text {
  name = tidy(text)
  if words_of(name).is_empty() { fail problem("a shop's name needs {readable_word}") }
  name
}

fn parse_pair(words: [Text]) -> Pair {
  [entry, ..] = words else fail problem("expected an entry and then a line")
  Pair { entry: parse_entry_id(entry), line: parse_line_id(words[1..]) }
}

fn parse_item(words: [Text]) -> Item {
  if words is [word] { :entry(parse_entry_id(word)) } else { :line(parse_line_id(words)) }
}

fn parse_entry_id(word: Str) -> EntryId {
  (author, digits) = word.cut('-')
  number = digits?.parse_digits(10) else fail problem("expected an entry such as ann-1")
  EntryId { author, number }
}

fn parse_line_id(words: [Text]) -> LineId {
  number = match words {
    [_, _, _, _] => some(1)
    [_, _, _, _, "copy", digits] => digits.parse_digits(10)
    else => none
  }

  nth = number
    else fail problem("expected a line such as: visa 2027-01-31 3.20 'PRET A MANGER' copy 2")

  LineId { line: Line(words[0], parse_date(words[1]), parse_amount(words[2]), words[3]), nth }
}

fn parse_date(word: Str) -> Date {
  Date.parse(word) else fail problem("expected a date such as 2027-01-31")
}

fn parse_amount(word: Str) -> Amount {
  Amount.read(word) else fail problem("expected an amount such as 12.50")
}

// "Food" and "food" are one category.
fn parse_category(word: Str) -> Text {
  category = unicode.lower(tidy(word))
  if category.is_empty() { fail problem("a category can't be blank") }
  category
}
