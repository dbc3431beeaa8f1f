// Card statements, and what makes two of their lines the same.
import csv
import text_search
import time { Date }
import unicode

// Spending is positive, and a refund is negative.
pub type Amount = Decimal(2)

// All that a statement says about a purchase. Two purchases may well give equal lines.
pub data Line { date: Date, card: Text, amount: Amount, wording: Text }

Line is Ordered

// Banks change the case and the spacing of a line from one export to the next, so neither counts.
pub fn Line.new(card: Str, date: Date, amount: Amount, wording: Str) -> Line {
  Line { date, card: tidy(unicode.lower(capitals(card))), amount, wording: capitals(wording) }
}

// Changing the case alone isn't enough, since ß and ẞ have different capitals.
pub fn capitals(text: Str) -> Text { tidy(unicode.upper(unicode.fold_full(tidy(text)))) }

// Returns the text in one normal form, on one line, with a single space between its words.
pub fn tidy(text: Str) -> Text {
  normal = unicode.nfkc(text)
  words = unicode.split_where(normal, c => c.is_space() or c.is_unsafe_to_print())
  words.filter(word => not word.is_empty()).join(" ")
}

// Many scripts write their vowels as marks, and those are part of a word.
pub fn is_in_word(c: Char) -> Bool {
  is_mark = unicode.category(c) is :nonspacing_mark | :spacing_mark
  unicode.is_letter(c) or unicode.is_digit(c) or (is_mark and not unicode.is_default_ignorable(c))
}

const filler_words: List<Text> = ["a", "and", "at", "of", "the"]

// Returns the words that could name a shop, without their case, accents or apostrophes.
pub fn words_of(text: Str) -> List<Text> {
  plain = text_search.fold(text).replace("'", "").replace("’", "")
  unicode
    .split_where(plain, c => not is_in_word(c))
    .map(word => Text(word))
    .filter(word => not word.is_empty() and not filler_words.has(word))
}

pub data Unreadable { message: Text }

// Reads a CSV statement, whose columns include date, description and amount.
pub fn parse(card: Str, text: Str) -> List<Line> {
  parse_rows(card, text) catch csv.ParseError(e) { fail Unreadable { message: "{e}" } }
}

fn parse_rows(card: Str, text: Str) -> List<Line> {
  // A named_reader would refuse a repeated name, even among the columns that aren't used.
  var reader = csv.reader(text, ',')
  names = if reader.next() { reader.row.map(name => name.trim().lower_ascii()) } else { [] }
  date_column = find_column(names, reader.line, "date")
  amount_column = find_column(names, reader.line, "amount")
  wording_column = find_column(names, reader.line, "description")

  var lines = List<Line>()
  while reader.next() {
    if reader.row.size != names.size {
      fail csv.ParseError { line: reader.line, kind: :wrong_cell_count }
    }

    date = Date.parse(reader.row[date_column].trim())
      else fail Unreadable { message: "line {reader.line}: expected a date such as 2027-01-31" }
    amount = Amount.read(reader.row[amount_column].trim())
      else fail Unreadable { message: "line {reader.line}: expected an amount such as 12.50" }
    lines.push(Line(card, date, amount, reader.row[wording_column]))
  }

  lines
}

fn find_column(names: [Text], line: Size, wanted: Str) -> Int {
  if names.count(name => name == wanted) > 1 {
    fail csv.ParseError { line, kind: :duplicate_column }
  }

  names.find_where(name => name == wanted)
    else fail Unreadable { message: "there's no {wanted} column" }
}
