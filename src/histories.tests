// Draws random histories, and plays them on phones that crash and a bad network. playback.tests
// judges how they end.
import random { Rng }
import ./helpers { ask_to_remove, ask_to_restore, food, pick, rule }
import ./matching
import ./model { Deed, Model }
import ./phone { Refusal, Request }
import ./record { Change, EntryId, Item, Pair, Purchase, Record }
import ./rules { Effect }
import ./simulation { Faults, Simulation }
import ./statement { Amount, Line }

// The gaps between these days straddle each edge of the matching windows. The last is in 2028.
const all_days = [30, 31, 32, 33, 35, 36, 40, 41, 397]
const all_amounts: [Amount; 3] = [3.20, 5, -5]

// 4.00 is the most that 3.20 can be with a tip, and 5.00 is the most for 4.00.
const tipped_amounts: [Amount; 5] = [3.20, 4, 4.01, 5, -5]
const all_shops: List<Text> = ["PRET", "TESCO", "TESCO PETROL"]
pub const all_cards: List<Text> = ["visa", "amex"]
pub const categories = ["home", "work"]

// Some of these overlap, and the last two fit no line.
const all_rule_words = ["pret", "tesco", "petrol", "tesco petrol", "petrol tesco", "tesc"]

// A history uses few days, amounts and shops, so that its purchases often look alike.
pub data Habits { days: List<Int>, amounts: List<Amount>, shops: List<Text>, cards: List<Text> }

fn some_of<T: Copy>(edit rng: Rng, choices: [T], at_most: Int) -> List<T> {
  count = rng.between(1, at_most)
  rng.sample(choices, count)
}

pub fn random_habits(edit rng: Rng) -> Habits {
  Habits {
    days: some_of(edit rng, all_days, 5),
    amounts: some_of(edit rng, all_amounts, 3),
    shops: some_of(edit rng, all_shops, 3),
    cards: some_of(edit rng, all_cards, 2),
  }
}

fn Habits.purchase(self, edit rng: Rng) -> Purchase {
  food(pick(edit rng, @days), pick(edit rng, @amounts), pick(edit rng, @shops))
}

pub fn Habits.statement(self, edit rng: Rng) -> List<Line> {
  card = pick(edit rng, @cards)
  size = rng.between(1, 8)
  List.filled_by(size, _ => {
    bought = @purchase(edit rng)
    Line(card, bought.date, bought.amount, bought.shop)
  })
}

pub fn Habits.request(self, edit rng: Rng, seen: Record, asked: [Request]) -> Request {
  kind = rng.below(20)
  lines = seen.lines() + seen.lines(:left_out)
  if lines.is_empty() or kind == 0 { return :statement(@statement(edit rng)) }
  if seen.entries().is_empty() or kind <= 4 { return :write(@purchase(edit rng)) }

  // People mostly act on the matches that they can see, and on pairs that were acted on before.
  matched = matching.pair_up(seen).by_entry.map((entry, found) => Pair { entry, line: found.line })
  decided = asked.filter_map(pair_in)
    .filter(pair => pair.halves().all(item => seen.has(item) and not seen.is_removed(item)))
  any_pair = Pair { entry: pick(edit rng, seen.entries()).id, line: pick(edit rng, lines) }
  pair = pick(edit rng, matched + decided + [any_pair])
  item = pick(edit rng, pair.halves())
  other = @purchase(edit rng)
  match kind {
    5..=7 => :separate(pair)
    8..=10 => :join(pick(edit rng, [pair, pair, any_pair]))
    11 | 12 => :correct(item, :category(pick(edit rng, categories)))
    13..=15 => :correct(item, :amount(other.amount))
    16 => :correct(item, :date(other.date))
    17 => :correct(:entry(pair.entry), :shop(other.shop))
    18 => ask_to_remove(item)
    else => {
      removed = asked.filter_map(removed_by).filter(each => seen.has(each))
      ask_to_restore(pick(edit rng, removed + [item]))
    }
  }
}

fn rule_request(edit rng: Rng, seen: Record) -> Request {
  standing = seen.rules.all()
  if not standing.is_empty() and rng.chance(0.3) { return :forget(pick(edit rng, standing).id()) }

  effects: List<Effect> = [
    :category(pick(edit rng, ["fun", "nights in"])),
    :shop(pick(edit rng, all_shops)),
    :ignore,
  ]
  :rule(rule(pick(edit rng, all_rule_words), pick(edit rng, effects)))
}

fn pair_in(request: Request) -> Pair? {
  if request is :join(pair) | :separate(pair) { pair } else { none }
}

pub fn removed_by(request: Request) -> Item? {
  if request is :correct(item, :removed(true)) { item } else { none }
}

// A phone's record, and the numbers of the deeds that have reached it.
pub data View { record: Record, seen: List<Int> }

pub data Run {
  asked: List<Request>,
  written: Map<EntryId, Purchase>,
  deeds: List<Deed>,
  before_sync: List<View>,
  records: List<Record>,
  changes: List<Change>,
  refusals: Int,
}

// Returns the numbers of the deeds on a phone, in the order that it saved them.
fn saved_on(world: Simulation, at: Size, deeds: [Deed]) -> List<Int> {
  authors = simulation.saved_changes(world, at).map(change => change.stamp.author)
  List.filled_by(authors.size, place => {
    earlier = authors[..place].count(author => author == authors[place])
    deeds.filter(deed => deed.author == authors[place])[earlier].number
  })
}

// Each mix has all that those before it have.
pub type Mix = no_rules | rules | tips

// Plays 60 random requests, and then syncs every phone.
pub fn random_run(seed: Int, mix: Mix = :no_rules) -> Run {
  var rng = random.new(seed)
  names = random_names(edit rng)
  var habits = random_habits(edit rng)
  if mix == :tips { habits.amounts = rng.sample(tipped_amounts, 4) }

  var world = bad_world(names, seed), asked = List<Request>(), deeds = List<Deed>(), refusals = 0
  for _ in 0..60 {
    at = rng.below(names.size)
    vary_network(edit rng, edit world, at)
    request = habits.request_in(edit rng, mix, world.record_on(at), asked)
    started = world.now
    world.act(at, request) catch refusal {
      check_refusal(refusal, request, asked)
      expect has_crashed_saving(world, names[at], since: started)
      refusals += 1
      continue
    }

    asked.push(request)
    deeds.push(Deed { number: deeds.size, author: names[at], request, seen: [] })
  }

  before_sync = List.filled_by(names.size, at => {
    View { record: world.record_on(at), seen: saved_on(world, at, deeds) }
  })

  for at in 0..names.size { world.set_online(at, true) }
  world.sync()
  note_what_was_seen(edit deeds, world, names)

  records = List.filled_by(names.size, at => world.record_on(at))
  changes = simulation.saved_changes(world, 0)
  Run { asked, written: written_in(deeds), deeds, before_sync, records, changes, refusals }
}

pub fn random_names(edit rng: Rng) -> List<Text> {
  if rng.chance(0.5) { ["ann", "ben"] } else { ["ann", "ben", "tablet"] }
}

pub fn bad_world(names: [Text], seed: Int) -> Simulation {
  Simulation(names, Faults { loss: 30, repeats: 20, crashes: 10 }, seed)
}

fn vary_network(edit rng: Rng, edit world: Simulation, at: Size) {
  match rng.below(10) {
    0 => world.set_online(at, false)
    1 => world.set_online(at, true)
    2 => world.sync()
    else => {}
  }
}

fn Habits.request_in(self, edit rng: Rng, mix: Mix, seen: Record, asked: [Request]) -> Request {
  if mix == :tips and rng.chance(0.08) { return :rule(rule(pick(edit rng, @shops), :tip)) }
  if mix != :no_rules and rng.chance(0.25) { return rule_request(edit rng, seen) }
  @request(edit rng, seen, asked)
}

// A request is only refused on a second try, after its phone crashed while saving it. By then the
// phone has heard that half of the pair was removed, or that the rule was forgotten.
fn check_refusal(refusal: Refusal, request: Request, asked: [Request]) {
  expect match refusal {
    :removed(item) =>
      request is :join(pair) and pair.halves().has(item) and asked.has(ask_to_remove(item))
    :no_such_rule(id) => request == :forget(id) and asked.has(request)
    :unknown(_) => false
  }
}

fn has_crashed_saving(world: Simulation, name: Str, since: Int) -> Bool {
  world.events.any(
    event => event.tick >= since and event.phone == name and event.what == :crashed_saving
  )
}

// Reads from the synced phones' flash what each had seen before each of its deeds. Every deed has
// to be on every phone exactly once.
fn note_what_was_seen(edit deeds: List<Deed>, world: Simulation, names: [Text]) {
  for at, name in names {
    saved = saved_on(world, at, deeds)
    expect saved.sorted() == deeds.map(deed => deed.number)
    for place, number in saved {
      if deeds[number].author == name { deeds[number].seen = saved[..place] }
    }
  }

  whole = Model { deeds }
  for edit deed in deeds { deed.made_for = whole.made_for(deed) }
}

fn written_in(deeds: [Deed]) -> Map<EntryId, Purchase> {
  var written = Map<EntryId, Purchase>()
  for deed in deeds {
    :write(purchase) = deed.request else continue
    number = written.count((id, _) => id.author == deed.author) + 1
    written[EntryId { author: deed.author, number }] = purchase
  }

  written
}
