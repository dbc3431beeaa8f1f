// Random histories on a bad network, judged by the rules in NOTES.md. What's expected is worked out
// from the list of what people asked for, and not by the program's own functions.
import random { Rng }
import ./chip { Chip }
import ./helpers { ask_to_remove, ask_to_restore, food, pick, record_after, record_of, remove }
import ./histories {
  Habits, Mix, Run, all_cards, bad_world, categories, random_habits, random_names, random_run,
  removed_by,
}
import ./journal { Flash }
import ./matching
import ./model { Deed, Model, Rows }
import ./phone { Request }
import ./record { Action, Change, Entry, EntryId, Fix, LineId, Pair, Purchase, Record, Stamp }
import ./review
import ./statement { Amount, Line }
import ./totals { Counted }

// What the record's report prints, in the form that the model gives.
fn printed_rows(record: Record) -> Rows { model.rows_of(report.text(record)) }

fn line_handled_by(request: Request) -> LineId? {
  match request {
    :correct(:line(id), _) => id
    :join(pair) => pair.line
    else => none
  }
}

fn was_removed(run: Run, item: Item) -> Bool {
  last = run.asked.find_last_where(request => removed_by(request) == item) else return false
  not run.asked[last..].has(ask_to_restore(item))
}

fn expected_lines(run: Run) -> List<LineId> {
  var ids = List<LineId>()
  for request in run.asked {
    :statement(lines) = request else continue
    for at, line in lines {
      id = LineId { line, nth: lines[..=at].count(other => other == line) }
      if not was_removed(run, :line(id)) { ids.push_unique(id) }
    }
  }

  ids.sorted()
}

fn last_separation(run: Run, entry: EntryId, line: Line) -> Int? {
  run.asked.find_last_where(request => {
    request is :separate(pair) and pair.entry == entry and pair.line.line == line
  })
}

// The last amount that was given to the line, or that came to it with its entry.
fn last_amount(run: Run, line: LineId, counted: [Counted]) -> Amount? {
  amounts = run.deeds.filter_map(deed => {
    :correct(:line(named), :amount(amount)) = deed.request else return none
    var id = named
    if deed.made_for is some(entry)
        and counted.first_where(each => each.entry == entry)?.line is some(now)
        and now.line.amount == named.line.amount
        and last_separation(run, entry, named.line) is none {
      id = now
    }

    if id == line { some(amount) } else { none }
  })

  copy amounts.last()
}

test "the rules hold after any history" (seed: Int) { check_rules(random_run(seed)) }

// The test above gets only a few seeds in a quick run, and some rules matter in few histories.
test "the rules hold after each of 300 histories" { check_rules(random_run(each(0..300))) }

test "the rules hold after any history with standing rules" (seed: Int) {
  check_rules(random_run(seed, :rules))
}

test "the rules hold after each of 200 histories with standing rules" {
  check_rules(random_run(each(0..200), :rules))
}

test "the rules hold after any history with tips" (seed: Int) {
  check_rules(random_run(seed, :tips))
}

test "the rules hold after each of 200 histories with tips" {
  check_rules(random_run(each(0..200), :tips))
}

test "the rules hold when a join is refused on its second try" {
  run = random_run(941)
  expect run.refusals > 0
  check_rules(run)
}

fn check_rules(run: Run) {
  agreed = report.text(run.records[0])
  for other in run.records[1..] {
    expect other == run.records[0]
    expect report.text(other) == agreed
  }

  expect model.rows_of(agreed) == Model { deeds: run.deeds }.rows()
  for view in run.before_sync {
    deeds = run.deeds.filter(deed => view.seen.has(deed.number))
    expect printed_rows(view.record) == Model { deeds }.rows()
  }

  check_no_harm(run)
}

// These hold whatever the model says: nothing is lost or doubled, no separation is ignored, no
// rule hides a line that someone handled, and a line's corrected amount doesn't slip back to the
// bank's, or give way to its entry's unless someone joined the two by hand.
fn check_no_harm(run: Run) {
  counted = totals.purchases(run.records[0], matching.pair_up(run.records[0]))
  entries = run.written.keys().filter(id => not was_removed(run, :entry(id)))
  expect counted.filter_map(each => copy each.entry).sorted() == entries.sorted()

  lines = counted.filter_map(each => copy each.line)
  left_out = printed_rows(run.records[0]).left_out
  expect (lines.map(id => "{id}") + left_out).sorted()
    == expected_lines(run).map(id => "{id}").sorted()
  expect left_out.is_empty() or run.asked.any(request => request is :rule(_))
  for id in run.asked.filter_map(line_handled_by) {
    expect lines.has(id) or was_removed(run, :line(id))
  }

  for each in counted {
    if each.entry is some(entry)
        and each.line is some(line)
        and last_separation(run, entry, line.line) is some(separated) {
      expect run.asked[separated..].has(:join(Pair { entry, line }))
    }

    if each.line is some(line) and last_amount(run, line, counted) is some(amount) {
      expect each.purchase.amount == amount or each.purchase.amount != line.line.amount
      expect each.purchase.amount == amount
        or (each.entry is some(entry) and run.asked.has(:join(Pair { entry, line })))
    }
  }
}

// Every entry here fits every line, so a phone's matches shift as it writes and as it syncs.
test "no sync swaps, loses or doubles the corrections that were made for lookalike purchases" {
  seed = each(0..200)
  var rng = random.new(seed), expected = Map<EntryId, Purchase>()
  names = random_names(edit rng)
  var world = bad_world(names, seed)
  lines = List.filled_by(rng.between(2, 6), _ => {
    wording = pick(edit rng, ["TRAINLINE", "TRAINLINE 111"])
    Line(pick(edit rng, all_cards), helpers.day(rng.between(6, 7)), 80, wording)
  })

  world.act(0, :statement(lines))
  world.sync()
  for at in 0..names.size { world.set_online(at, false) }

  for _ in 0..20 {
    at = rng.below(names.size)
    own = expected.keys().filter(id => id.author == names[at])
    if expected.size < lines.size and rng.chance(0.3) {
      purchase = food(rng.between(3, 5), 80, "Trainline")
      expected[EntryId { author: names[at], number: own.size + 1 }] = purchase
      world.act(at, :write(purchase))
    } else if not own.is_empty() {
      (entry, seen) = (pick(edit rng, own), world.record_on(at))
      line = Item.line(matching.pair_up(seen).by_entry[entry].line)
      other = food(rng.between(1, 60), pick(edit rng, [Amount(0), 20, 60, 80]), "")
      edit wanted = expected[entry]
      match rng.below(4) {
        0 => world.act(at, :join(Pair { entry, line: pick(edit rng, seen.lines()) }))
        1 => {
          wanted.amount = other.amount
          world.act(at, :correct(line, :amount(other.amount)))
        }
        2 => {
          wanted.date = other.date
          world.act(at, :correct(line, :date(other.date)))
        }
        else => {
          wanted.category = pick(edit rng, categories)
          world.act(at, :correct(line, :category(wanted.category)))
        }
      }
    }
  }

  for at in 0..names.size { world.set_online(at, true) }
  world.sync()
  synced = world.record_on(0)
  counted = totals.purchases(synced, matching.pair_up(synced))
  expect counted.size == lines.size
  for each in counted {
    some(LineId { line, .. }) = each.line else panic("there's a line for each entry")
    expect each.purchase == match each.entry {
      some(entry) => expected[entry]
      none => Purchase {
        date: line.date,
        amount: 80,
        category: "uncategorized",
        shop: line.wording,
      }
    }
  }
}

// A removal that's newer than all of a random history's changes.
fn late_removal(author: Str, item: Item) -> Change {
  Change { stamp: Stamp { time: 1_000_000, author }, action: remove(item) }
}

test "no doubtful purchase vanishes unmentioned when each partner removes a different half" {
  synced = random_run(each(0..100), each(Mix.all)).records[0]
  matches = matching.pair_up(synced)
  for doubt in review.doubts(synced, matches) {
    Pair { entry, line } = doubt.pair
    var after = copy synced
    after.apply(late_removal("ann", :entry(entry)))
    after.apply(late_removal("ben", :line(line)))

    // The warning may name an earlier copy of the line.
    start = "ann removed {entry} and "
    name = "{LineId { ..line, nth: 1 }}"
    warnings = printed_rows(after).warnings
    if warnings.any(row => row.starts_with(start) and row.contains(name)) { continue }

    // Only a join by hand or a tip can put an entry in question with a line that's nothing like it.
    // The line's own entry then still counts for the purchase.
    :taken_by(holder) = doubt.concern else panic("only a spare entry goes unmentioned")
    expect matches.by_entry[holder].reason is :by_hand | :with_tip and after.counts(:entry(holder))

    // Once that's gone too, there's a warning about it and the spare entry or the line.
    for remover in ["ann", "ben", "tablet"] {
      var gone = copy after
      gone.apply(late_removal(remover, :entry(holder)))
      expect printed_rows(gone).warnings.any(row => {
        names_entry(row, holder) and (names_entry(row, entry) or row.contains(name))
      })
    }
  }
}

fn names_entry(warning: Str, id: EntryId) -> Bool {
  warning.contains("removed {id} and ") or warning.contains("removed {id}, ")
}

test "no purchase vanishes unmentioned when both write it down, and each removes the other's entry" {
  synced = random_run(each(0..100), each(Mix.all)).records[0]
  double = EntryId { author: "ben", number: 1000 }
  for entry in synced.entries() {
    purchase = Purchase { ..entry.purchase, category: "other", shop: "Something else" }
    written: Action = :write(Entry { id: double, purchase })
    var after = copy synced
    after.apply(Change { stamp: Stamp { time: 999_999, author: "ben" }, action: written })
    after.apply(late_removal("ann", :entry(double)))
    after.apply(late_removal("ben", :entry(entry.id)))
    warnings = printed_rows(after).warnings
    expect warnings.any(row => names_entry(row, entry.id) and names_entry(row, double))
  }
}

// Removes most of the items, each on the phone of one of these authors.
fn remove_many(edit rng: Rng, authors: [Text], edit after: Record, edit deeds: List<Deed>) {
  entries = after.entries().map(entry => Item.entry(entry.id))
  for item in entries + (after.lines() + after.lines(:left_out)).map(id => Item.line(id)) {
    if rng.chance(0.3) { continue }
    author = pick(edit rng, authors)
    after.apply(late_removal(author, item))
    deeds.push(Deed { number: deeds.size, author, request: ask_to_remove(item), seen: [] })
  }
}

// A random history removes too little to raise many warnings.
test "the report agrees with the model after each phone removes many items" {
  seed = each(0..100)
  run = random_run(seed, each(Mix.all))
  var rng = random.new(seed), after = copy run.records[0], deeds = run.deeds
  remove_many(edit rng, run.deeds.map(deed => deed.author), edit after, edit deeds)
  expect printed_rows(after) == Model { deeds }.rows()
}

test "no three lines are doubled unmentioned when a statement is imported under two names" {
  var rng = random.new(each(0..100))
  habits = random_habits(edit rng)
  lines = habits.statement(edit rng)
  imports = all_cards.map(card => Action.statement(lines.map(line => Line { ..line, card })))
  warnings = printed_rows(record_of(imports)).warnings
  question = "the cards amex and visa have {lines.size} lines in common, so are they one card?"
  expect warnings == if lines.size < 3 { [] } else { [question] }
}

test "no purchase vanishes unmentioned when the partners keep its line under different names" {
  var rng = random.new(each(0..100))
  habits = random_habits(edit rng)
  lines = habits.statement(edit rng)
  imports = all_cards.map(card => Action.statement(lines.map(line => Line { ..line, card })))
  var after = record_of(imports)
  for id in after.lines() {
    if rng.chance(0.8) {
      after.apply(late_removal(pick(edit rng, ["ann", "ben"]), :line(id)))
    }
  }

  warnings = printed_rows(after).warnings
  for id in record_of(imports[..1]).lines() {
    twin = LineId { ..id, line: Line { ..id.line, card: all_cards[1] } }
    if after.counts(:line(id)) or after.counts(:line(twin)) { continue }

    // Whoever removes both means the purchase to go. The warning may name earlier copies.
    names = [id, twin].map(each => "{LineId { ..each, nth: 1 }}")
    expect after.remover_of(:line(id)) == after.remover_of(:line(twin))
      or warnings.any(row => names.all(name => row.contains(name)))
  }
}

// A random history imports too little, on too few cards, to try the warnings' order.
test "the report agrees with the model when many cards overlap, in any order of arrival" {
  var rng = random.new(each(0..100))
  habits = Habits { ..random_habits(edit rng), cards: all_cards + ["joint card", "Barclaycard"] }
  var deeds = List<Deed>(), changes = List<Change>()
  for number in 0..30 {
    lines = record_after(changes).lines()
    fix = pick(edit rng, [Fix.removed(true), Fix.amount(1), Fix.date(helpers.day(1))])
    (request, action): (Request, Action) = if lines.is_empty() or rng.chance(0.5) {
      statement = habits.statement(edit rng)
      (:statement(statement), :statement(statement))
    } else {
      item = Item.line(pick(edit rng, lines))
      (:correct(item, fix), :correct(item, fix))
    }

    deeds.push(Deed { number, author: "ann", request, seen: [] })
    changes.push(Change { stamp: helpers.stamp(number), action })
  }

  rng.shuffle(edit changes)
  var after = record_after(changes)
  expect printed_rows(after) == Model { deeds }.rows()

  remove_many(edit rng, ["ann", "ben", "tablet"], edit after, edit deeds)
  expect printed_rows(after) == Model { deeds }.rows()
}

test "a report doesn't depend on the order that changes arrive in" (seed: Int) {
  var rng = random.new(seed), flash = Chip()
  habits = random_habits(edit rng)
  running = with Flash = edit flash {
    var alone = phone.start("ann"), asked = List<Request>()
    for now in 0..40 {
      request = habits.request(edit rng, alone.record, asked)
      alone.act(request, now)
      asked.push(request)
    }

    alone
  }

  var changes = copy running.history.by_author["ann"]
  rng.shuffle(edit changes)
  expect report.text(record_after(changes)) == report.text(running.record)
}

test "a forgotten rule leaves no trace in the report, whatever order the changes arrive in" {
  seed = each(0..50)
  run = random_run(seed, each(Mix.rules, Mix.tips))
  var rng = random.new(seed)
  for standing in run.records[0].rules.all() {
    id = standing.id()
    never_given = run.changes.filter(change => {
      not (change.action is :rule(given) and given.id() == id) and change.action != :forget(id)
    })

    forget = Change { stamp: Stamp { time: 1_000_000, author: "ben" }, action: :forget(id) }
    var forgotten = run.changes + [forget]
    rng.shuffle(edit forgotten)
    expect report.text(record_after(forgotten)) == report.text(record_after(never_given))
  }
}

test "tip rules only add matches, in which the bank charged up to a quarter more" {
  var tipped = 0
  for seed in 0..200 {
    run = random_run(seed, :tips)
    others = run.changes.filter(each => not (each.action is :rule(given) and given.effect == :tip))
    (with_tips, without) = (run.records[0], record_after(others))
    rows = printed_rows(with_tips).matches
    expect rows.filter(row => not row.ends_with("(with tip)")) == printed_rows(without).matches

    matches = matching.pair_up(with_tips)
    for entry in with_tips.entries() {
      some(found) = matches.by_entry.get(entry.id) else continue
      if found.reason != :with_tip { continue }
      tip = found.line.line.amount - entry.purchase.amount
      expect tip > 0 and tip * 4 <= entry.purchase.amount
      tipped += 1
    }
  }

  expect tipped >= 50  // Or else these histories try too little.
}
