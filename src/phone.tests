import ./chip { Chip }
import ./helpers { ann, ask_to_remove, ask_to_restore, ben, first, food, rule, visa }
import ./journal { Flash, PowerCut }
import ./matching
import ./record { LineId }
import ./statement { Amount }
import ./totals

type Handset { phone: Phone, flash: Chip }

fn Handset.new(name: Str, take flash: Chip = Chip()) -> Handset {
  phone = with Flash = edit flash { start(name) }
  Handset { phone, flash }
}

fn Handset.act(edit self, request: Request, now: Int = 0) {
  with Flash = edit @flash { @phone.act(request, now) }
}

fn Handset.receive(edit self, message: Message) {
  with Flash = edit @flash { @phone.receive(message) }
}

fn Handset.ids(self) -> List<EntryId> { @phone.record.entries().map(entry => entry.id) }

fn exchange(edit a: Handset, edit b: Handset) {
  for _ in 0..2 {
    b.receive(a.phone.message_for(b.phone.name))
    a.receive(b.phone.message_for(a.phone.name))
  }
}

fn tesco() -> Request { :write(food(4, 20, "Tesco")) }

const line = first(visa(5, 20, "TESCO"))

test "a restarted phone has its entries, and goes on numbering them" {
  var hers = Handset("ann"), his = Handset("ben")
  hers.act(tesco())
  his.act(tesco())
  exchange(edit hers, edit his)
  hers = Handset("ann", hers.flash)
  hers.act(tesco())
  expect hers.ids() == [ann(1), ann(2), ben(1)]
}

test "messages that are repeated or out of order add each change once" {
  var hers = Handset("ann"), his = Handset("ben"), sent = List<Message>()
  hers.receive(his.phone.message_for("ann"))
  for _ in 0..3 {
    hers.act(tesco())
    sent.push(hers.phone.message_for("ben"))
  }

  for at in [each(0..3), each(0..3), 2, each(0..3)] { his.receive(sent[at]) }
  expect his.phone.history.by_author == hers.phone.history.by_author
}

test "a run that would leave a gap is ignored" {
  var hers = Handset("ann"), his = Handset("ben")
  for _ in 0..2 { hers.act(tesco()) }
  runs = hers.phone.history.runs_after(Map.of_pairs([("ann", 1)]), 9)
  his.receive(Message { from: "ann", progress: Map(), runs })
  expect his.ids() == []
}

test "a long backlog arrives in pieces, and a phone passes on what it got from another" {
  var hers = Handset("ann"), his = Handset("ben"), tablet = Handset("tablet")
  for _ in 0..150 { hers.act(tesco()) }
  exchange(edit hers, edit tablet)
  expect tablet.ids().size == max_run_changes
  exchange(edit hers, edit tablet)
  for _ in 0..2 { exchange(edit tablet, edit his) }
  expect his.ids() == hers.ids()
}

test "a change that wasn't saved isn't sent or acknowledged" {
  var hers = Handset("ann"), his = Handset("ben")
  exchange(edit hers, edit his)
  his.act(tesco())
  hers.flash.cut_next_write(1)
  expect hers.act(tesco()) fails PowerCut {}
  hers.flash.cut_next_write(1)
  expect hers.receive(his.phone.message_for("ann")) fails PowerCut {}
  expect hers.phone.message_for("ben") == Message { from: "ann", progress: Map(), runs: [] }
}

test "a correction beats those that its phone had seen, even if its clock is far behind" {
  var hers = Handset("ann"), his = Handset("ben")
  hers.act(tesco())
  hers.act(:correct(:entry(ann(1)), :amount(21)), now: 1_000_000)
  exchange(edit hers, edit his)
  his.act(:correct(:entry(ann(1)), :amount(22)), now: 5)
  exchange(edit hers, edit his)
  expect hers.phone.record.entries()[0].purchase.amount == 22
}

test "a correction beats those that its phone had seen, even after a crash, whoever made them" {
  // A tie would go to the later name, so each partner takes a turn at correcting the other.
  (early, late) = each(("ann", "ben"), ("ben", "ann"))
  var ahead = Handset(early), behind = Handset(late)
  item: Item = :entry(EntryId { author: early, number: 1 })
  ahead.act(tesco())
  ahead.act(:correct(item, :amount(21)), now: 1_000_000)
  exchange(edit ahead, edit behind)

  for amount in [Amount(22), 23] {
    if each(true, false) { behind = Handset(late, behind.flash) }
    behind.act(:correct(item, :amount(amount)), now: 5)
    exchange(edit ahead, edit behind)
    expect ahead.phone.record.entries()[0].purchase.amount == amount
  }
}

test "a pair that both partners separated, more than once, can be joined by hand" {
  var hers = Handset("ann"), his = Handset("ben")
  pair = Pair { entry: ann(1), line }
  hers.act(tesco())
  hers.act(:statement([line.line]))
  for _ in 0..2 {
    exchange(edit hers, edit his)
    hers.act(:separate(pair))
    his.act(:separate(pair))
    exchange(edit hers, edit his)
    expect matching.pair_up(his.phone.record).by_entry.is_empty()

    his.act(:join(pair))
    expect matching.pair_up(his.phone.record).by_entry.has(ann(1))
  }
}

test "a separation beats a later join from a phone that hadn't heard of it" {
  var hers = Handset("ann"), his = Handset("ben")
  pair = Pair { entry: ann(1), line }
  hers.act(tesco())
  hers.act(:statement([line.line]))
  exchange(edit hers, edit his)
  hers.act(:separate(pair), now: 10)
  his.act(:join(pair), now: 20)
  exchange(edit hers, edit his)
  expect matching.pair_up(his.phone.record).by_entry.is_empty()

  his.act(:join(pair), now: 30)
  exchange(edit hers, edit his)
  expect matching.pair_up(hers.phone.record).by_entry.has(ann(1))
}

test "a join replaces a corrected amount only if its phone had seen the correction" {
  var hers = Handset("ann"), his = Handset("ben")
  hers.act(tesco())
  hers.act(:statement([line.line]))
  exchange(edit hers, edit his)
  hers.act(:correct(:entry(ann(1)), :amount(12)), now: 10)

  has_seen = each(true, false)
  if has_seen { exchange(edit hers, edit his) }
  his.act(:join(Pair { entry: ann(1), line }), now: 20)
  exchange(edit hers, edit his)

  counted = totals.purchases(hers.phone.record, matching.pair_up(hers.phone.record))
  expect counted.map(one => "{one.purchase.amount}") == [if has_seen { "20.00" } else { "12.00" }]
}

test "a join that undid a separation stands when the other partner joins the pair too" {
  var hers = Handset("ann"), his = Handset("ben")
  pair = Pair { entry: ann(1), line }
  hers.act(tesco())
  hers.act(:statement([line.line]))
  exchange(edit hers, edit his)
  hers.act(:separate(pair), now: 10)
  hers.act(:join(pair), now: 20)
  his.act(:join(pair), now: each(5, 15, 30))
  exchange(edit hers, edit his)
  expect matching.pair_up(his.phone.record).by_entry.has(ann(1))
}

test "a join that replaced a corrected amount stands when the other partner joins the pair too" {
  var hers = Handset("ann"), his = Handset("ben")
  pair = Pair { entry: ann(1), line }
  hers.act(tesco())
  hers.act(:statement([line.line]))
  exchange(edit hers, edit his)
  hers.act(:correct(:entry(ann(1)), :amount(12)), now: 10)
  hers.act(:join(pair), now: 20)
  his.act(:join(pair), now: each(5, 15, 30))
  exchange(edit hers, edit his)

  counted = totals.purchases(his.phone.record, matching.pair_up(his.phone.record))
  expect counted.map(one => "{one.purchase.amount}") == ["20.00"]
}

test "partners who both end by joining a pair get it joined at the bank's amount, however they sync" {
  var hers = Handset("ann"), his = Handset("ben")
  pair = Pair { entry: ann(1), line }
  hers.act(tesco())
  hers.act(:statement([line.line]))
  exchange(edit hers, edit his)

  requests: List<Request> = [:join(pair), :separate(pair), :correct(:entry(ann(1)), :amount(12))]
  for now in 10..13 {
    edit either = if each(true, false) { hers } else { his }
    either.act(each(requests), now)
    if each(true, false) { exchange(edit hers, edit his) }
  }

  hers.act(:join(pair), now: each(20, 40))
  his.act(:join(pair), now: 30)
  exchange(edit hers, edit his)
  counted = totals.purchases(his.phone.record, matching.pair_up(his.phone.record))
  expect counted.map(one => "{one.purchase.amount}") == ["20.00"]
}

test "a phone refuses to act on what it doesn't have" {
  var hers = Handset("ann")
  pair = Pair { entry: ann(1), line }
  expect hers.act(:correct(:entry(ann(1)), :amount(1))) fails Refusal.unknown(:entry(ann(1)))
  hers.act(tesco())
  expect hers.act(each(Request.join(pair), Request.separate(pair))) fails Refusal.unknown(
    :line(line)
  )
  hers.act(ask_to_remove(:entry(ann(1))))
  expect hers.act(:join(pair)) fails Refusal.removed(:entry(ann(1)))
}

test "a phone has only the copies of a line that were imported" {
  var hers = Handset("ann")
  hers.act(:statement([line.line]))
  item: Item = :line(LineId { ..line, nth: each(0, 2) })
  expect hers.act(ask_to_remove(item)) fails Refusal.unknown(item)
}

test "a pair with a removed half can't be joined, but can be separated for when it's restored" {
  var hers = Handset("ann")
  pair = Pair { entry: ann(1), line }
  half = each(pair.halves())
  hers.act(tesco())
  hers.act(:statement([line.line]))
  hers.act(ask_to_remove(half))
  expect hers.act(:join(pair)) fails Refusal.removed(half)

  hers.act(:separate(pair))
  hers.act(ask_to_restore(half))
  expect matching.pair_up(hers.phone.record).by_entry.is_empty()
}

test "a rule is saved and synced, and can be forgotten once by any phone that has it" {
  var hers = Handset("ann"), his = Handset("ben")
  given = rule("tfl", :shop("Tube"))
  hers.act(:rule(given), now: 1_000_000)
  expect his.act(:forget(given.id())) fails Refusal.no_such_rule(given.id())

  hers = Handset("ann", hers.flash)
  exchange(edit hers, edit his)
  expect his.phone.record.rules.all() == [given]

  his.act(:forget(given.id()), now: 5)
  his = Handset("ben", his.flash)
  exchange(edit hers, edit his)
  expect hers.phone.record.rules.all() == []
  expect hers.act(:forget(given.id())) fails Refusal.no_such_rule(given.id())
}

test "any step may name a line that's left out" {
  var hers = Handset("ann")
  pair = Pair { entry: ann(1), line }
  hers.act(tesco())
  hers.act(:statement([line.line]))
  hers.act(:rule(rule("tesco", :ignore)))
  expect hers.phone.record.lines(:left_out) == [line]

  (request, status): (Request, record.Status) = each(
    (:join(pair), :counted),
    (:separate(pair), :left_out),
    (:correct(:line(line), :amount(1)), :counted),
    (ask_to_restore(:line(line)), :counted),
    (ask_to_remove(:line(line)), :removed),
  )

  hers.act(request)
  expect hers.phone.record.lines(status) == [line]
}

test "a line's correction is for the entry that it matched then, even if the rule is forgotten" {
  var hers = Handset("ann")
  given = rule("tesco", :shop("Groceries"))
  pair = Pair { entry: ann(1), line }
  hers.act(:write(food(4, 20, "Groceries")))
  hers.act(:statement([line.line]))
  hers.act(:correct(:line(line), :amount(1)))
  hers.act(:rule(given))
  hers.act(:correct(:line(line), :amount(2)))
  hers.act(ask_to_restore(:line(line)))
  hers.act(:forget(given.id()))

  record = Handset("ann", hers.flash).phone.record
  expect record.corrections.map((key, kept) => (key.0, kept.fix))
    == [(:line(line), :amount(1)), (:line(line), :removed(false))]
  expect record.matched_corrections.map((key, kept) => (key.0, kept.fix)) == [(pair, :amount(2))]
}
