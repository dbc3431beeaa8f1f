// Random histories on a bad network, judged by the rules in NOTES.md. What's expected is worked out
// from the list of what people asked for, and not by the program's own functions.
import random { Rng }
import time
import ./chip { Chip }
import ./helpers { food, record_after, visa }
import ./journal { Flash }
import ./matching
import ./model { Deed, Model }
import ./phone { Request }
import ./record { EntryId, LineId, Pair, Purchase, Record }
import ./statement { Amount, Line }
import ./totals { Counted }

// There are few days, amounts and shops, so that purchases often look alike.
const days = [30, 31, 32, 36]
const amounts: [Amount; 2] = [3.20, 5]
const shops = ["PRET", "TESCO"]
const categories = ["home", "work"]

fn pick<T: Copy>(edit rng: Rng, choices: [T]) -> T { choices[rng.below(choices.size)] }

fn random_line(edit rng: Rng) -> Line {
  visa(pick(edit rng, days), pick(edit rng, amounts), pick(edit rng, shops))
}

fn random_request(edit rng: Rng, seen: Record) -> Request {
  kind = rng.below(12)
  if seen.lines().is_empty() or kind == 0 {
    size = rng.between(1, 8)
    return :statement(List.filled_by(size, _ => random_line(edit rng)))
  }

  if seen.entries().is_empty() or kind <= 4 {
    return :write(food(pick(edit rng, days), pick(edit rng, amounts), pick(edit rng, shops)))
  }

  // People mostly act on the matches that they can see.
  matched = matching.pair_up(seen).by_entry.map((entry, found) => Pair { entry, line: found.line })
  any_pair = Pair { entry: pick(edit rng, seen.entries()).id, line: pick(edit rng, seen.lines()) }
  pair = pick(edit rng, matched + [any_pair])
  item = pick(edit rng, pair.halves())
  match kind {
    5 | 6 => :separate(pair)
    7 | 8 => :join(pick(edit rng, [pair, any_pair]))
    9 | 10 => :correct(item, :category(pick(edit rng, categories)))
    else => :correct(item, :removed(true))
  }
}

// A phone's record, and the numbers of the deeds that have reached it.
data View { record: Record, seen: List<Int> }

data Run {
  asked: List<Request>,
  written: Map<EntryId, Purchase>,
  deeds: List<Deed>,
  before_sync: List<View>,
  records: List<Record>,
}

// Returns the numbers of the deeds on a phone, in the order that it saved them.
fn saved_on(world: Simulation, at: Size, deeds: [Deed]) -> List<Int> {
  authors = simulation.saved_authors(world, at)
  List.filled_by(authors.size, place => {
    earlier = authors[..place].count(author => author == authors[place])
    deeds.filter(deed => deed.author == authors[place])[earlier].number
  })
}

fn random_run(seed: Int) -> Run {
  names: List<Text> = ["ann", "ben"]
  var rng = random.new(seed), asked = List<Request>(), written = Map<EntryId, Purchase>()
  var world = Simulation(names, Faults { loss: 30, repeats: 20, crashes: 10 }, seed)
  var deeds = List<Deed>()
  for _ in 0..40 {
    at = rng.below(2)
    match rng.below(10) {
      0 => world.set_online(at, false)
      1 => world.set_online(at, true)
      2 => world.sync()
      else => {}
    }

    request = random_request(edit rng, world.record_on(at))
    started = world.now
    world.act(at, request) catch Refusal.removed(item) {
      // The phone crashed before it saved a join, and heard of a removal before the second try.
      expect request is :join(pair) and pair.halves().has(item)
      expect asked.has(:correct(item, :removed(true)))
      expect world.events.any(event => {
        event.tick >= started and event.phone == names[at] and event.what == :crashed_saving
      })

      continue
    }

    asked.push(request)
    deeds.push(Deed { number: deeds.size, author: names[at], request, seen: [] })
    if request is :write(purchase) {
      number = written.count((id, _) => id.author == names[at]) + 1
      written[EntryId { author: names[at], number }] = purchase
    }
  }

  before_sync = List.filled_by(2, at => {
    View { record: world.record_on(at), seen: saved_on(world, at, deeds) }
  })

  for at in 0..2 { world.set_online(at, true) }
  world.sync()
  for at, name in names {
    saved = saved_on(world, at, deeds)
    expect saved.sorted() == deeds.map(deed => deed.number)
    for place, number in saved {
      if deeds[number].author == name { deeds[number].seen = saved[..place] }
    }
  }

  Run { asked, written, deeds, before_sync, records: [world.record_on(0), world.record_on(1)] }
}

fn Run.was_removed(self, item: Item) -> Bool { @asked.has(:correct(item, :removed(true))) }

fn Run.expected_lines(self) -> List<LineId> {
  var ids = List<LineId>()
  for request in @asked {
    :statement(lines) = request else continue
    for at, line in lines {
      id = LineId { line, nth: lines[..=at].count(other => other == line) }
      if not @was_removed(:line(id)) { ids.push_unique(id) }
    }
  }

  ids.sorted()
}

fn Run.last_separation(self, entry: EntryId, line: Line) -> Int? {
  @asked.find_last_where(request => {
    request is :separate(pair) and pair.entry == entry and pair.line.line == line
  })
}

// Each of these tests' shops is one word, so a sure match is simple.
fn is_sure(entry: Purchase, line: Line) -> Bool {
  entry.amount == line.amount
    and entry.shop == line.wording
    and 0 <= time.days_between(entry.date, line.date) <= 5
}

fn Run.expected_category(self, each: Counted) -> Text {
  var category = if each.entry is none { "uncategorized" } else { "food" }
  for request in @asked {
    :correct(item, :category(new)) = request else continue
    is_its_own = match item {
      :entry(id) => each.entry == id
      :line(id) => each.line == id
    }

    if is_its_own { category = new }
  }

  category
}

test "the rules hold after any history" (seed: Int) { check_rules(seed) }

test "the rules hold when a join is refused on its second try" { check_rules(77557931817) }

fn check_rules(seed: Int) {
  run = random_run(seed)
  expect report.text(run.records[0]) == report.text(run.records[1])
  expect model.rows_of(report.text(run.records[0])) == Model { deeds: run.deeds }.rows()
  for view in run.before_sync {
    deeds = run.deeds.filter(deed => view.seen.has(deed.number))
    expect model.rows_of(report.text(view.record)) == Model { deeds }.rows()
  }

  counted = totals.purchases(run.records[0], matching.pair_up(run.records[0]))
  entries = run.written.keys().filter(id => not run.was_removed(:entry(id)))
  expect counted.filter_map(each => copy each.entry).sorted() == entries.sorted()
  expect counted.filter_map(each => copy each.line).sorted() == run.expected_lines()

  for each in counted {
    expect each.purchase.category == run.expected_category(each)
    some(entry) = each.entry else continue
    expect each.purchase.date == run.written[entry].date

    if each.line is some(line) {
      expect each.purchase.amount == line.line.amount
      joined = run.asked.find_last_where(request => request == :join(Pair { entry, line }))
      expect joined is not none or is_sure(run.written[entry], line.line)
      if run.last_separation(entry, line.line) is some(separated) {
        expect joined is some(at) and at > separated
      }
    } else {
      // No sure match was missed.
      for other in counted {
        if other.entry is none
            and other.line is some(free)
            and is_sure(run.written[entry], free.line) {
          expect run.last_separation(entry, free.line) is not none
        }
      }
    }
  }
}

test "a report doesn't depend on the order that changes arrive in" (seed: Int) {
  var rng = random.new(seed), flash = Chip()
  running = with Flash = edit flash {
    var alone = phone.start("ann")
    for now in 0..40 { alone.act(random_request(edit rng, alone.record), now) }
    alone
  }

  var changes = copy running.history.by_author["ann"]
  rng.shuffle(edit changes)
  expect report.text(record_after(changes)) == report.text(running.record)
}
