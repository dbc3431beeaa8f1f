import random

const header = "date,description,amount\n"

fn problem(text: Str) -> Text {
  _ = parse("visa", text) catch e { return e.message }
  "none"
}

test "columns are found by name, and others are ignored" {
  lines =
    parse("Visa", "\u{feff}Amount,Balance, Date ,Description\r\n-3.2,9,2027-01-04,\"a, b\"\r\n")
  expect lines.map(line => "{line.card}|{line.date}|{line.amount}|{line.wording}")
    == ["visa|2027-01-04|-3.20|A, B"]
}

test "a statement may have two columns called Currency" {
  text = "Date,Description,Amount,Currency,Balance,Currency\n2027-01-04,PRET,3.20,GBP,96.80,GBP\n"
  expect parse("visa", text) == parse("visa", header + "2027-01-04,PRET,3.20\n")
}

test "other columns change nothing, whatever they're called and wherever they are" (seed: Int) {
  var rng = random.new(seed)
  var columns = List<(Str, Str)>()
  columns.extend([("date", "2027-01-04"), ("description", "PRET"), ("amount", "3.20")])
  for _ in 0..rng.below(6) {
    columns.push((["", " ", "note", "Note", "amount due"][rng.below(5)], "9"))
  }

  rng.shuffle(edit columns)
  (names, cells) = (columns.map(each => each.0).join(","), columns.map(each => each.1).join(","))
  expect parse("visa", "{names}\n{cells}\n") == parse("visa", header + "2027-01-04,PRET,3.20\n")
}

test "a statement is refused if it's unclear which column to read" {
  name = each("date", "Description", " AMOUNT")
  expect problem("date,description,amount,{name}\n") == "two columns have the same name, on line 1"
}

test "identical rows are all kept" {
  lines = parse("visa", header + "2027-01-04,PRET,3.20\n2027-01-04,PRET,3.20\n")
  expect lines.size == 2 and lines[0] == lines[1]
}

test "case, spacing and the encoding of accents don't make a different line" {
  expect parse("visa", header + "2027-01-04,\" Cafe\u{301}\u{a0} \nNero\",3.2\n")
    == parse("VISA", header + "2027-01-04,CAFÉ NERO,3.20\n")
}

test "a sharp s in capitals doesn't make a different line, or a different card" {
  expect parse("visa", header + "2027-01-04,Hauptstraße,3.20\n")
    == parse("visa", header + "2027-01-04,HAUPTSTRA{each("SS", "ẞ")}E,3.20\n")
  row = header + "2027-01-04,PRET,3.20\n"
  expect parse("Groß", row) == parse("GROSS", row)
}

test "no letter's case makes a different line, or a different card" {
  date = Date { year: 2027, month: 1, day: 4 }
  for code in 0..0x2_0000 {
    letter = Char.of(u32(code)) else continue
    word = "a{letter}"
    for other in [unicode.upper(word), unicode.lower(word)] {
      expect Line(other, date, 1, other) == Line(word, date, 1, word)
    }
  }
}

test "a line that's spelled as it's kept is the same line" (card: Text, wording: Text, date: Date) {
  line = Line(card, date, 1, wording)
  expect Line(line.card, date, 1, line.wording) == line
}

test "a statement with a mistake is refused whole" {
  expect problem(header) == "none"
  expect problem("") == "there's no date column"
  expect problem("date,amount\n") == "there's no description column"
  expect problem(header + "2027-01-04,A,1\n2027-02-30,A,1\n")
    == "line 3: expected a date such as 2027-01-31"
  expect problem(header + "2027-01-04,A,{each("", "1.005", "£1", "99999999999999999999")}\n")
    == "line 2: expected an amount such as 12.50"
  expect problem(header + "2027-01-04,A{each("", ",1,000.00")}\n")
    == "a row has a different number of cells than the header, on line 2"
}
