// Short ways to write a record's history in a test.
import random { Rng }
import time { Date }
import ./phone { Request }
import ./record {
  Action, Change, Entry, EntryId, Item, Join, LineId, Pair, Purchase, Record, Stamp,
}
import ./rules { Effect, Rule }
import ./statement { Amount, Line, words_of }

// Day 1 is 2027-01-01, and day 32 is in February.
pub fn day(number: Int) -> Date {
  Date { year: 2027, month: 1, day: 1 }.plus_days(number - 1) else panic("tests use nearby days")
}

pub fn visa(on: Int, amount: Amount, wording: Str) -> Line {
  Line("visa", day(on), amount, wording)
}

pub fn first(line: Line) -> LineId { LineId { line, nth: 1 } }

pub fn second(line: Line) -> LineId { LineId { line, nth: 2 } }

pub const dinner = first(visa(5, 46, "LUIGIS"))

pub fn ann(number: Int) -> EntryId { EntryId { author: "ann", number } }

pub fn ben(number: Int) -> EntryId { EntryId { author: "ben", number } }

pub fn food(on: Int, amount: Amount, shop: Str) -> Purchase {
  Purchase { date: day(on), amount, category: "food", shop }
}

pub fn write(id: EntryId, on: Int, amount: Amount, shop: Str) -> Action {
  :write(Entry { id, purchase: food(on, amount, shop) })
}

// `overrides` has the positions of the separations and corrections that the phone had seen.
pub fn join(entry: EntryId, line: LineId, overrides: [Int] = []) -> Action {
  :join(Join { pair: Pair { entry, line }, overrides: overrides.map(stamp) })
}

pub fn separate(entry: EntryId, line: LineId) -> Action { :separate(Pair { entry, line }) }

pub fn remove(item: Item) -> Action { :correct(item, :removed(true)) }

pub fn restore(item: Item) -> Action { :correct(item, :removed(false)) }

// A phone is asked with a Request, and saves an Action.
pub fn ask_to_remove(item: Item) -> Request { :correct(item, :removed(true)) }

pub fn ask_to_restore(item: Item) -> Request { :correct(item, :removed(false)) }

pub fn rule(words: Str, effect: Effect) -> Rule { Rule { words: words_of(words), effect } }

pub fn stamp(time: Int) -> Stamp { Stamp { time, author: "ann" } }

// Stamps the actions with their positions.
pub fn stamped(actions: [Action]) -> List<Change> {
  List.filled_by(actions.size, at => Change { stamp: stamp(at), action: actions[at] })
}

pub fn record_after(changes: [Change]) -> Record {
  var result = Record()
  for change in changes { result.apply(change) }
  result
}

pub fn record_of(actions: [Action]) -> Record { record_after(stamped(actions)) }

pub fn pick<T: Copy>(edit rng: Rng, choices: [T]) -> T { choices[rng.below(choices.size)] }
