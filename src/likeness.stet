// How much a handwritten entry resembles a statement line.
import time { DayNumber }
import ./record { Purchase }
import ./rules { Rules }
import ./statement { Amount, Line, words_of }

// A card payment takes up to five days to reach the statement. rivals.stet searches just these
// days.
pub const min_sure_delay = 0
pub const max_sure_delay = 5

// Beyond that, the bank may have been slow, or the entry may have been dated wrongly.
pub const min_delay = -2
pub const max_delay = 10

// "Sainsbury" is "SAINSBURYS", but "Bar" isn't "BARNES".
const min_prefix_chars = 4

// The parts of an entry or a line that are compared, worked out once.
pub data Traits { day: DayNumber, amount: Amount, words: List<Text> }

pub fn of_entry(purchase: Purchase) -> Traits {
  Traits {
    day: purchase.date.day_number(),
    amount: purchase.amount,
    words: words_of(purchase.shop),
  }
}

pub fn of_line(line: Line, rules: Rules) -> Traits {
  var words = words_of(line.wording)
  if rules.effect_on(line, :shop) is some(:shop(name)) { words.append(words_of(name)) }
  Traits { day: line.date.day_number(), amount: line.amount, words }
}

pub type Likeness = same | similar(List<Difference>) | unrelated

pub table Difference | text: Str {
  amount             | "the amounts differ"
  wording            | "the wording differs"
  line_is_early      | "the line is dated before the entry"
  line_is_late       | "the line is dated long after the entry"
}

pub fn compare(entry: Traits, line: Traits) -> Likeness {
  claim result == :unrelated or min_delay <= line.day - entry.day <= max_delay

  delay = line.day - entry.day
  if not min_delay <= delay <= max_delay { return :unrelated }

  // A refund is never the purchase that it pays back.
  if (entry.amount < 0) != (line.amount < 0) { return :unrelated }

  shared = entry.words.count(word => line.words.any(other => is_same_word(word, other)))
  if shared == 0 and entry.amount != line.amount { return :unrelated }

  var differences = List<Difference>()
  if entry.amount != line.amount { differences.push(:amount) }

  // One word in common isn't enough, or "Pret coffee" would be "COSTA COFFEE".
  if shared == 0 or shared < entry.words.size { differences.push(:wording) }
  if delay < min_sure_delay { differences.push(:line_is_early) }
  if delay > max_sure_delay { differences.push(:line_is_late) }
  if differences.is_empty() { :same } else { :similar(differences) }
}

// The two would be the same, but that the bank charged more, by at most a quarter.
pub fn differs_by_tip(entry: Traits, line: Traits) -> Bool {
  claim if result { 0 <= line.day - entry.day <= 5 }
  claim result
    == (entry.amount.units < line.amount.units
      and 4 * line.amount.units <= 5 * entry.amount.units
      and compare(entry, line) == :similar([:amount]))

  is_tip(entry.amount, line.amount) and compare(entry, line) == :similar([:amount])
}

pub fn is_tip(bill: Amount, charged: Amount) -> Bool {
  0 < bill.units < charged.units and charged.units - bill.units <= bill.units / 4
}

// Banks cut long names short, and run words together.
fn is_same_word(a: Str, b: Str) -> Bool { a == b or is_start_of(a, b) or is_start_of(b, a) }

fn is_start_of(start: Str, word: Str) -> Bool {
  word.starts_with(start) and start.char_count() >= min_prefix_chars
}
