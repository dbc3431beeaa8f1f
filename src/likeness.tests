import text_search
import unicode
import ./helpers { food, rule, stamp, visa }

fn by_wording(shop: Str, wording: Str) -> Likeness {
  compare(of_entry(food(4, 9, shop)), of_line(visa(4, 9, wording), Rules()))
}

fn by_delay(days: Int) -> Likeness {
  compare(of_entry(food(30, 9, "Tesco")), of_line(visa(30 + days, 9, "TESCO"), Rules()))
}

fn by_amount(amount: Amount, wording: Str) -> Likeness {
  compare(of_entry(food(4, 40, "Luigi's dinner")), of_line(visa(4, amount, wording), Rules()))
}

test "a shop is recognized in the bank's wording" {
  expect by_wording("Tesco", "TESCO STORES 2041") == :same
  expect by_wording("Sainsbury's", "SAINSBURYS S/MKTS") == :same
  expect by_wording("Luigi’s", "SQ *LUIGIS TRATTORIA") == :same
  expect by_wording("the Café Nero", "CAFE NERO") == :same
  expect by_wording("Waterstones", "WATERSTON 114") == :same
  expect by_wording("M&S", "M&S SIMPLY FOOD") == :same
  expect by_wording("Магнит", "МАГНИТ 12") == :same
  expect by_wording("\u{2615}\u{fe0f}Pret", "PRET A MANGER") == :same
}

test "a word of four letters matches one that begins with it, on either side" {
  expect by_wording("Pret", "PRETAMANGER") == :same
  expect by_wording("Waitrose", "WAIT 114") == :same
  expect by_wording("Waitrose", "WAI 114") == :similar([:wording])
}

test "small words are ignored" {
  expect by_wording("lunch {each("a", "and", "at", "of", "the")} Leon", "LEON LUNCH") == :same
}

test "wording that merely looks alike is only similar" {
  expect by_wording("Pret coffee", "COSTA COFFEE") == :similar([:wording])
  expect by_wording("Bar", "BARNES BOOKS") == :similar([:wording])
  expect by_wording("the", "THE CROWN") == :similar([:wording])
  expect by_wording("?", "") == :similar([:wording])
}

test "shops whose names differ in their vowel signs aren't the same" {
  expect by_wording("किराना", "कोरोना") == :similar([:wording])
  expect by_wording("ปู", "ปี") == :similar([:wording])
  expect by_wording("किराना", "शर्मा किराना स्टोर") == :same
}

test "every mark on a letter tells two names apart, unless it's an accent or invisible" {
  ranges = unicode.category_ranges(each("Mn", "Mc")) else panic("these are the kinds of mark")
  for range in ranges.chunks(2) {
    for code in range[0]..=range[1] {
      mark = Char.of(u32(code)) else panic("a mark is a character")
      is_ignored = text_search.fold("क{mark}") == "क" or unicode.is_default_ignorable(mark)
      expect (by_wording("क{mark}", "क") == :same) == is_ignored
    }
  }
}

test "a line comes up to five days after its entry, even in the next month" {
  expect by_delay(each(-300, -3, 11, 365)) == :unrelated
  expect by_delay(each(-2, -1)) == :similar([:line_is_early])
  expect by_delay(each(0, 5)) == :same
  expect by_delay(each(6, 10)) == :similar([:line_is_late])
}

test "a different amount needs a word in common, and the same sign" {
  expect by_amount(46, "LUIGIS DINNER") == :similar([:amount])
  expect by_amount(46, "LUIGIS TRATTORIA") == :similar([:amount, :wording])
  expect by_amount(46, "TESCO") == :unrelated
  expect by_amount(-40, "LUIGIS DINNER") == :unrelated
}

fn is_tipped(bill: Amount, charged: Amount) -> Bool {
  differs_by_tip(of_entry(food(4, bill, "Luigi's")), of_line(visa(4, charged, "LUIGIS"), Rules()))
}

test "a tip is from a cent to a quarter of the bill, for the smallest and largest amounts too" {
  expect is_tipped(40, each(40.01, 50)) and not is_tipped(40, each(39.99, 40, 50.01))
  expect is_tipped(0.04, 0.05) and not is_tipped(0.03, 0.04)
  expect not is_tipped(0, 0.01) and not is_tipped(-40, each(-50, -36, 46))

  largest: Amount = 92_233_720_368_547_758.07
  expect is_tipped(largest - 1, largest) and not is_tipped(each(1, -largest), largest)
}

test "a shop rule adds its name's words to the line's, and only the rule that applies does" {
  var rules = Rules()
  rules.add(rule("tfl travel", :shop("The Underground")), stamp(1))
  rules.add(rule("tfl", :shop("Bus")), stamp(2))
  rules.add(rule("underground", :shop("Club")), stamp(3))
  line = of_line(visa(4, 9, "TFL TRAVEL CH"), rules)
  same = each("Underground", "TFL", "TFL underground", "Under")
  expect compare(of_entry(food(4, 9, same)), line) == :same
  expect compare(of_entry(food(4, 9, each("Bus", "Club"))), line) == :similar([:wording])
}
