// Writes a record's totals, matches, doubtful pairs, rules and warnings as text.
import shlex
import unicode { Align }
import ./matching { Matches }
import ./record { LineId, Purchase, Record }
import ./review { Concern }
import ./rules { RuleId }
import ./totals { Cents, Counted }
import ./warnings { Missing }

type Row = List<Text>

const purchase_columns: List<Align> = [:left, :left, :right]

pub fn text(record: Record) -> Text {
  matches = matching.pair_up(record)
  counted = totals.purchases(record, matches)
  matched = counted.filter(is_matched).map(each => purchase_row(each, matches))
  unmatched = counted
    .filter(each => not is_matched(each))
    .sorted_by(each => each.purchase.date)
    .map(each => purchase_row(each, matches))

  var sections: List<Text> = [
    section("Monthly totals", total_rows(counted), [:left, :left, :right]),
    section("Matches", matched, purchase_columns),
    section("Unmatched", unmatched, purchase_columns),
    section(
      "Doubtful pairs, counted as two purchases for now",
      doubt_rows(record, matches),
      purchase_columns,
    ),
  ]

  left_out = record.lines(:left_out)
  optional = [
    ("Rules", rule_rows(record, left_out)),
    ("Left out by a rule", left_out.map(line_row)),
    ("Warnings", warning_rows(record)),
  ]

  for (title, rows) in optional {
    if not rows.is_empty() { sections.push(section(title, rows, [])) }
  }

  sections.join("\n")
}

fn is_matched(counted: Counted) -> Bool { counted.entry is not none and counted.line is not none }

fn section(title: Str, rows: [Row], alignments: [Align]) -> Text {
  if rows.is_empty() { return "{title}\n  none\n" }
  lines = unicode.format_table(rows, alignments).lines().map(line => "  {line.trim_end()}\n")
  "{title}\n" + lines.join("")
}

fn total_rows(counted: [Counted]) -> List<Row> {
  sums = totals.by_month_and_category(counted)
  headings = sums.keys().sorted()

  var rows = List<Row>()
  for month in headings.chunks_by(heading => (heading.year, heading.month)) {
    name = "{month[0].year.zero_pad(4)}-{month[0].month.zero_pad(2)}"
    for heading in month { rows.push([name, heading.category, money(sums[heading])]) }
    rows.push([name, "TOTAL", money(month.sum(heading => sums[heading]))])
  }

  rows
}

fn money(cents: Cents) -> Text {
  (sign, size) = if cents < 0 { ("-", -cents) } else { ("", cents) }
  "{sign}{size / 100}.{Int(size % 100).zero_pad(2)}"
}

fn purchase_row(counted: Counted, matches: Matches) -> Row {
  Purchase { date, amount, category, shop } = counted.purchase
  line = counted.line.map(id => "{id}") else ""
  some(entry) = counted.entry else return ["-", "{date}", "{amount}", category, "-", line]

  mark = match matches.by_entry.get(entry)?.reason {
    some(:by_hand) => " (by hand)"
    some(:with_tip) => " (with tip)"
    some(:automatic) | none => ""
  }

  ["{entry}", "{date}", "{amount}", category, shop, "{line}{mark}"]
}

fn doubt_rows(record: Record, matches: Matches) -> List<Row> {
  purchases = Map.of(record.entries(), entry => (entry.id, entry.purchase))
  review.doubts(record, matches).map(doubt => {
    Purchase { date, amount, shop, .. } = purchases[doubt.pair.entry]
    row: Row = [
      "{doubt.pair.entry}",
      "{date}",
      "{amount}",
      shop,
      "{doubt.pair.line}",
      explain(doubt.concern),
    ]
    row
  })
}

fn explain(concern: Concern) -> Text {
  match concern {
    :differs(differences) => differences.map(each => each.text).join(", and ")
    :taken_by(holder) => "the line matches {holder}, so was this written down twice?"
    :disputed => "one phone joined these while another separated them"
  }
}

fn rule_rows(record: Record, left_out: [LineId]) -> List<Row> {
  standing = record.rules.all()
  if standing.is_empty() { return [] }

  var counts = Map<RuleId, Int>()
  for id in record.lines() + left_out {
    for each in record.rules.fitting(id.line) { counts.increment(each.rule.id()) }
  }

  standing.map(rule => {
    count = counts.get(rule.id()) else 0
    row: Row = ["{rule} ({count} {if count == 1 { "line" } else { "lines" }})"]
    row
  })
}

fn line_row(id: LineId) -> Row { ["{id}"] }

fn warning_rows(record: Record) -> List<Row> {
  var rows = List<Row>()
  for overlap in warnings.overlaps(record) {
    cards = "the cards {shlex.quote(overlap.first)} and {shlex.quote(overlap.second)}"
    rows.push(["{cards} have {overlap.common_lines} lines in common, so are they one card?"])
  }

  for missing in warnings.missing_halves(record) { rows.push(missing_row(missing)) }
  for missing in warnings.missing_entries(record) { rows.push(missing_row(missing)) }
  for missing in warnings.missing_lines(record) { rows.push(missing_row(missing)) }

  rows
}

fn missing_row<A: Shown, B: Shown>(missing: Missing<A, B>) -> Row {
  (first, second) = (missing.first, missing.second)
  removals = "{first.remover} removed {first.id} and {second.remover} removed {second.id}"
  ["{removals}, so is this purchase missing?"]
}
