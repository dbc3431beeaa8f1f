// A slow, plain model of the rules in README.md and NOTES.md. It works from the list of what people
// asked for, and must share no rule with the program. Its shops are whole words in capitals.
import time
import ./phone { Request }
import ./record { EntryId, Item, LineId, Pair, Purchase }
import ./rules { Rule }
import ./statement { Amount, Line }

// Deeds are numbered in the order that they were done. `seen` is those that the phone had by then.
pub data Deed {
  number: Int,
  author: Text,
  request: Request,
  seen: List<Int>,
  made_for: EntryId? = none,
}

pub data Model { deeds: List<Deed> }

// Each section of a report, with one space between a row's words.
pub data Rows {
  totals: List<Text>,
  matches: List<Text>,
  unmatched: List<Text>,
  doubts: List<Text>,
  rules: List<Text>,
  left_out: List<Text>,
  warnings: List<Text>,
}

type How = by_hand | exactly | with_tip
data Match { pair: Pair, how: How }

pub fn Model.rows(self) -> Rows {
  matches = @matches()
  var spent = List<Purchase>(), matched = List<Text>(), unmatched = List<Text>()
  for each in matches {
    purchase = @joined_purchase(each, matches)
    suffix = match each.how {
      :by_hand => " (by hand)"
      :exactly => ""
      :with_tip => " (with tip)"
    }

    matched.push("{each.pair.entry} {summary(purchase)} {purchase.shop} {each.pair.line}{suffix}")
    spent.push(purchase)
  }

  for id, purchase in @entries() {
    if matches.any(each => each.pair.entry == id) { continue }
    unmatched.push("{id} {summary(purchase)} {purchase.shop}")
    spent.push(purchase)
  }

  for id in @lines() {
    if matches.any(each => each.pair.line == id) { continue }
    Line { date, amount, wording, .. } = id.line
    category = @ruled(id.line, "category") else "uncategorized"
    imported = Purchase { date, amount, category, shop: wording }
    purchase = fixed(imported, @counting_for([:line(id)], matches))
    unmatched.push("- {summary(purchase)} - {id}")
    spent.push(purchase)
  }

  Rows {
    totals: total_rows(spent),
    matches: matched.sorted(),
    unmatched: unmatched.sorted(),
    doubts: @doubt_rows(matches).sorted(),
    rules: @rule_rows(),
    left_out: @imported().filter(id => @is_left_out(id)).map(id => "{id}"),
    warnings: @card_rows() + @removal_rows() + @two_entry_rows() + @two_line_rows(),
  }
}

fn summary(purchase: Purchase) -> Text { "{purchase.date} {purchase.amount} {purchase.category}" }

fn month_of(purchase: Purchase) -> Text { "{purchase.date}".first_bytes(7) }

fn total(spent: [Purchase]) -> Amount {
  var sum: Amount = 0
  for purchase in spent { sum += purchase.amount }
  sum
}

fn total_rows(spent: [Purchase]) -> List<Text> {
  var rows = List<Text>()
  for month in Set.of(spent.map(month_of)).keys().sorted() {
    in_month = spent.filter(each => month_of(each) == month)
    for category in Set.of(in_month.map(each => each.category)).keys().sorted() {
      rows.push("{month} {category} {total(in_month.filter(each => each.category == category))}")
    }

    rows.push("{month} TOTAL {total(in_month)}")
  }

  rows
}

fn Model.corrections(self, items: [Item]) -> List<Deed> {
  @deeds.filter(deed => deed.request is :correct(item, _) and items.has(item))
}

// The entry that a corrected line matched, going by what the deed's phone had seen.
pub fn Model.made_for(self, deed: Deed) -> EntryId? {
  :correct(:line(line), :amount(_) | :date(_) | :category(_)) = deed.request else return none
  then = Model { deeds: @deeds.filter(each => deed.seen.has(each.number)) }
  found = try then.matches().first_where(each => each.pair.line == line)
  found.pair.entry
}

// The corrections that count as ones to these items, wherever they were made.
fn Model.counting_for(self, items: [Item], matches: [Match]) -> List<Deed> {
  @deeds.filter(deed => {
    :correct(named, _) = deed.request else return false
    if named is :line(line)
        and deed.made_for is some(entry)
        and matches.first_where(each => each.pair.entry == entry) is some(now)
        and now.pair.line.line.amount == line.line.amount
        and @separations(Pair { entry, line }).is_empty() {
      return items.has(:line(now.pair.line))
    }

    items.has(named)
  })
}

fn fixed(take purchase: Purchase, corrections: [Deed]) -> Purchase {
  for deed in corrections {
    match deed.request {
      :correct(_, :date(date)) => purchase.date = date
      :correct(_, :amount(amount)) => purchase.amount = amount
      :correct(_, :category(category)) => purchase.category = category
      :correct(_, :shop(shop)) => purchase.shop = shop
      else => {}
    }
  }

  purchase
}

fn Model.remover(self, item: Item) -> Text? {
  deeds = @corrections([item]).filter(deed => deed.request is :correct(_, :removed(_)))
  last = try deeds.last()
  if last.request is :correct(_, :removed(true)) { last.author } else { none }
}

fn Model.is_removed(self, item: Item) -> Bool { @remover(item) is not none }

// The entries that count, or else those that are removed, as corrected.
fn Model.entries(self, removed: Bool = false) -> Map<EntryId, Purchase> {
  var entries = Map<EntryId, Purchase>(), written = Map<Text, Int>()
  for deed in @deeds {
    :write(purchase) = deed.request else continue
    written.increment(deed.author)
    id = EntryId { author: deed.author, number: written[deed.author] }
    if @is_removed(:entry(id)) == removed {
      entries[id] = fixed(purchase, @corrections([:entry(id)]))
    }
  }

  entries
}

// The lines that aren't removed, or else those that are, oldest first.
fn Model.imported(self, removed: Bool = false) -> List<LineId> {
  var ids = List<LineId>()
  for deed in @deeds {
    :statement(lines) = deed.request else continue
    for at, line in lines {
      ids.push_unique(LineId { line, nth: lines[..=at].count(other => other == line) })
    }
  }

  ids.filter(id => @is_removed(:line(id)) == removed).sorted_by(id => (id.line.date, id))
}

// The lines that count, oldest first.
fn Model.lines(self) -> List<LineId> { @imported().filter(id => not @is_left_out(id)) }

fn Model.is_left_out(self, id: LineId) -> Bool {
  @ruled(id.line, "ignore") is not none and not @deeds.any(deed => {
    match deed.request {
      :correct(item, fix) => item == :line(id) and fix != :removed(true)
      :join(pair) => pair.line == id
      else => false
    }
  })
}

// A rule as a story gives it. An ignore or tip rule's value is empty.
data PlainRule { words: Text, kind: Text, value: Text }

fn plain(rule: Rule) -> PlainRule {
  words = rule.words.join(" ")
  match rule.effect {
    :category(value) => PlainRule { words, kind: "category", value }
    :ignore => PlainRule { words, kind: "ignore", value: "" }
    :shop(value) => PlainRule { words, kind: "shop", value }
    :tip => PlainRule { words, kind: "tip", value: "" }
  }
}

// The rules that stand, oldest first.
fn Model.rules(self) -> List<PlainRule> {
  var standing = List<PlainRule>()
  for deed in @deeds {
    if deed.request is :rule(given) {
      new = plain(given)
      standing.retain(each => each.words != new.words or each.kind != new.kind)
      standing.push(new)
    } else if deed.request is :forget(id) {
      standing.retain(each => each.words != id.words.join(" ") or each.kind != id.kind.name)
    }
  }

  standing
}

fn PlainRule.fits(self, line: Line) -> Bool {
  " {line.wording.lower_ascii()} ".contains(" {@words} ")
}

// The value of the rule of this kind that applies to the line.
fn Model.ruled(self, line: Line, kind: Str) -> Text? {
  fitting = @rules().filter(rule => rule.kind == kind and rule.fits(line))
  fitting.sorted_by(rule => rule.words.count(" ")).last().map(rule => copy rule.value)
}

// The line as it's compared with an entry.
fn Model.with_shop(self, line: Line) -> Line {
  Line { ..line, wording: "{line.wording} {@ruled(line, "shop") else ""}" }
}

fn Model.rule_rows(self) -> List<Text> {
  lines = @imported()
  @rules().sorted_by(rule => (rule.words, rule.kind)).map(rule => {
    count = lines.count(id => rule.fits(id.line))
    value = if rule.kind is "ignore" | "tip" { "" } else { " {printed(rule.value)}" }
    "{printed(rule.words)} {rule.kind}{value} ({count.with_noun("line", "lines")})"
  })
}

fn Model.separations(self, pair: Pair) -> List<Int> {
  @deeds
    .filter(deed => {
      deed.request is :separate(parted)
        and parted.entry == pair.entry
        and parted.line.line == pair.line.line
    })
    .map(deed => deed.number)
}

// The joins, leaving out any that shares an item with a newer join.
fn Model.all_latest_joins(self) -> List<(Pair, Deed)> {
  var joins = List<(Pair, Deed)>()
  for deed in @deeds {
    :join(pair) = deed.request else continue
    joins.retain(((older, _)) => older.entry != pair.entry and older.line != pair.line)
    joins.push((pair, deed))
  }

  joins
}

// Those of them whose items count.
fn Model.latest_joins(self) -> List<(Pair, Deed)> {
  @all_latest_joins().filter(((pair, _)) => @entries().has(pair.entry) and @lines().has(pair.line))
}

// Someone who knew of the deed went on to join the pair.
fn Model.was_joined_despite(self, pair: Pair, number: Int) -> Bool {
  @deeds.any(deed => deed.request == :join(pair) and deed.seen.has(number))
}

fn shared_words(entry: Purchase, line: Line) -> Int {
  entry.shop.words().list().count(word => line.wording.words().has(word))
}

fn differences(entry: Purchase, line: Line) -> List<Text> {
  delay = time.days_between(entry.date, line.date)
  var found = List<Text>()
  if entry.amount != line.amount { found.push("the amounts differ") }
  if shared_words(entry, line) < entry.shop.words().count() { found.push("the wording differs") }
  if delay < 0 { found.push("the line is dated before the entry") }
  if delay > 5 { found.push("the line is dated long after the entry") }
  found
}

fn is_sure(entry: Purchase, line: Line) -> Bool { differences(entry, line).is_empty() }

fn is_alike(entry: Purchase, line: Line) -> Bool {
  -2 <= time.days_between(entry.date, line.date) <= 10
    and (entry.amount < 0) == (line.amount < 0)
    and (entry.amount == line.amount or shared_words(entry, line) > 0)
}

fn Model.would_match(self, entry: Purchase, line: Line) -> How? {
  if is_sure(entry, @with_shop(line)) { return :exactly }
  is_tip = entry.amount > 0
    and line.amount > entry.amount
    and line.amount * 4 <= entry.amount * 5
    and is_sure(Purchase { ..entry, amount: line.amount }, @with_shop(line))
  if is_tip and @ruled(line, "tip") is not none { :with_tip } else { none }
}

fn Model.matches(self) -> List<Match> {
  var matches = List<Match>()
  for (pair, _) in @latest_joins() {
    if @separations(pair).all(number => @was_joined_despite(pair, number)) {
      matches.push(Match { pair, how: :by_hand })
    }
  }

  lines = @lines()
  oldest_first = @entries()
    .entry_list()
    .sorted_by(each => (each.value.date, -each.value.shop.words().count(), each.key))
  for how in [How.exactly, How.with_tip] {
    for entry in oldest_first {
      for line in lines {
        pair = Pair { entry: entry.key, line }
        if matches.all(each => each.pair.entry != pair.entry and each.pair.line != line)
            and @would_match(entry.value, line.line) == how
            and @separations(pair).is_empty() {
          matches.push(Match { pair, how })
        }
      }
    }
  }

  matches
}

fn is_entry_amount(deed: Deed) -> Bool { deed.request is :correct(:entry(_), :amount(_)) }

fn Model.joined_purchase(self, found: Match, matches: [Match]) -> Purchase {
  var corrections = @counting_for([:entry(found.pair.entry), :line(found.pair.line)], matches)
  if corrections.filter(is_entry_amount).last() is some(last) {
    as_printed: Request = :correct(:entry(found.pair.entry), :amount(found.pair.line.line.amount))
    is_line_corrected = corrections.any(deed => deed.request is :correct(:line(_), :amount(_)))
    if last.request == as_printed
        or (found.how == :with_tip and is_line_corrected)
        or (found.how == :by_hand and @was_joined_despite(found.pair, last.number)) {
      corrections.retain(deed => not is_entry_amount(deed))
    }
  }

  fixed(
    Purchase { ..@entries()[found.pair.entry], amount: found.pair.line.line.amount },
    corrections,
  )
}

fn Model.doubt_rows(self, matches: [Match]) -> List<Text> {
  entries = @entries()
  var doubts = List<(Pair, Text)>()
  for (pair, deed) in @latest_joins() {
    separations = @separations(pair)
    if separations.any(number => not @was_joined_despite(pair, number))
        and separations.all(number => number < deed.number) {
      doubts.push((pair, "one phone joined these while another separated them"))
    }
  }

  // Free lines are asked about first, since identical lines raise only one question.
  lines = @lines().sorted_by(line => matches.any(each => each.pair.line == line))
  for entry, purchase in entries {
    if matches.any(each => each.pair.entry == entry) { continue }
    for line in lines {
      pair = Pair { entry, line }
      if not -2 <= time.days_between(purchase.date, line.line.date) <= 10
          or not @separations(pair).is_empty()
          or doubts.any(((asked, _)) => asked.entry == entry and asked.line.line == line.line) {
        continue
      }

      if matches.first_where(each => each.pair.line == line) is some(taken) {
        holder = entries[taken.pair.entry]
        if @would_match(purchase, line.line) is not none
            or (holder.date == purchase.date
              and [holder.amount, line.line.amount].has(purchase.amount)) {
          question = "the line matches {taken.pair.entry}, so was this written down twice?"
          doubts.push((pair, question))
        }
      } else if is_alike(purchase, @with_shop(line.line)) {
        doubts.push((pair, differences(purchase, @with_shop(line.line)).join(", and ")))
      }
    }
  }

  doubts.map(((pair, why)) => {
    Purchase { date, amount, shop, .. } = entries[pair.entry]
    "{pair.entry} {date} {amount} {shop} {pair.line} {why}"
  })
}

// Each line on one card crosses off a line on the other that's the same but for its card.
fn Model.card_rows(self) -> List<Text> {
  lines = @lines().map(id => copy id.line)
  cards = Set.of(lines.map(line => copy line.card)).keys().sorted()
  var rows = List<Text>()
  for at, one in cards {
    for other in cards[at + 1..] {
      var left = copy lines, common = 0
      for line in lines.filter(line => line.card == one) {
        place = left.find_where(each => each == Line { ..line, card: other }) else continue
        _ = left.remove(place)
        common += 1
      }

      if common >= 3 {
        names = "{printed(one)} and {printed(other)}"
        rows.push("the cards {names} have {common} lines in common, so are they one card?")
      }
    }
  }

  rows
}

fn printed(name: Str) -> Text {
  if name.contains(" ") { "'{name}'" } else { name }
}

fn Model.removal_rows(self) -> List<Text> {
  var rows = List<Text>(), warned = List<(EntryId, Line)>()
  lines = @imported(removed: true)
  joined = @all_latest_joins()
    .filter(((pair, deed)) => not @separations(pair).any(number => number > deed.number))
    .map(((pair, _)) => pair)
  for entry in @entries(removed: true).entry_list().sorted_by(each => (each.value.date, each.key)) {
    for line in lines {
      pair = Pair { entry: entry.key, line }
      if @remover(:entry(entry.key)) is some(one)
          and @remover(:line(line)) is some(other)
          and one != other
          and (joined.has(pair)
            or (@separations(pair).is_empty() and is_alike(entry.value, @with_shop(line.line))))
          and not warned.has((entry.key, line.line)) {
        warned.push((entry.key, line.line))
        rows.push(
          "{one} removed {entry.key} and {other} removed {line}, so is this purchase missing?"
        )
      }
    }
  }

  rows
}

fn Model.two_entry_rows(self) -> List<Text> {
  var rows = List<Text>()
  entries = @entries(removed: true).entry_list().sorted_by(each => (each.value.date, each.key))
  for at, first in entries {
    for second in entries[at + 1..] {
      if first.value.date == second.value.date
          and first.value.amount == second.value.amount
          and @remover(:entry(first.key)) is some(one)
          and @remover(:entry(second.key)) is some(other)
          and one != other {
        rows.push(
          "{one} removed {first.key} and {other} removed {second.key}, so is this purchase missing?"
        )
      }
    }
  }

  rows
}

fn Model.two_line_rows(self) -> List<Text> {
  var rows = List<Text>(), warned = List<(Line, Line)>()
  lines = @imported(removed: true)
  for at, first in lines {
    for second in lines[at + 1..] {
      if first.line.card != second.line.card
          and second.line == Line { ..first.line, card: second.line.card }
          and @remover(:line(first)) is some(one)
          and @remover(:line(second)) is some(other)
          and one != other
          and not warned.has((first.line, second.line)) {
        warned.push((first.line, second.line))
        rows.push(
          "{one} removed {first} and {other} removed {second}, so is this purchase missing?"
        )
      }
    }
  }

  rows
}

// Reads a printed report. The matches, the unmatched and the doubtful pairs lose their order.
pub fn rows_of(report: Str) -> Rows {
  Rows {
    totals: rows_under("Monthly totals", report),
    matches: rows_under("Matches", report).sorted(),
    unmatched: rows_under("Unmatched", report).sorted(),
    doubts: rows_under("Doubtful pairs", report).sorted(),
    rules: rows_under("Rules", report),
    left_out: rows_under("Left out by a rule", report),
    warnings: rows_under("Warnings", report),
  }
}

fn rows_under(title: Str, report: Str) -> List<Text> {
  section = report.split_text("\n\n").first_where(each => each.starts_with(title)) else return []
  section.lines()[1..].map(row => row.words().list().join(" ")).filter(row => row != "none")
}
