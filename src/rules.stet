// Standing rules for what the bank calls things, and which lines they fit.
import bytes { Bytes }
import shlex
import ./record { Stamp }
import ./statement { Line, words_of }

// Words as matching reads them.
pub type Words = List<Text> where it.size > 0

// A report lists the kinds in this order.
pub type Kind = category | ignore | shop
pub type Effect = category(Text) | ignore | shop(Text)

pub data Rule { words: Words, effect: Effect }

// A rule replaces any older one with the same words and kind.
pub data RuleId { words: Words, kind: Kind }

Rule is Bytes
RuleId is Bytes

// A rule is printed as a story gives it, so that it can be pasted from a report.
pub RuleId is Shown {
  fn text(self) -> Text { "{shlex.quote(@words.join(" "))} {@kind.name}" }
}

pub Rule is Shown {
  fn text(self) -> Text {
    match @effect {
      :category(value) | :shop(value) => "{@id()} {shlex.quote(value)}"
      :ignore => "{@id()}"
    }
  }
}

pub fn Effect.kind(self) -> Kind {
  match self {
    :category(_) => :category
    :ignore => :ignore
    :shop(_) => :shop
  }
}

pub fn Rule.id(self) -> RuleId { RuleId { words: @words, kind: @effect.kind() } }

// A forgotten rule has no effect. Its stamp is kept, or an older rule could arrive and stand.
pub data Decision { stamp: Stamp, effect: Effect? }

pub data StampedRule { stamp: Stamp, rule: Rule }

// They're kept by their first words, so that a line is only tried against a few of them.
pub type Rules { by_first_word: Map<Text, Map<RuleId, Decision>> = Map() }

pub fn Rules.new() -> Rules { Rules {} }

pub fn Rules.add(edit self, rule: Rule, stamp: Stamp) {
  @decide(rule.id(), Decision { stamp, effect: rule.effect })
}

pub fn Rules.forget(edit self, id: RuleId, stamp: Stamp) {
  @decide(id, Decision { stamp, effect: none })
}

fn Rules.decide(edit self, id: RuleId, new: Decision) {
  if @decision_on(id) is some(kept) and kept.stamp >= new.stamp { return }
  @by_first_word.get_or_insert(id.words[0], Map()).put(id, new)
}

pub fn Rules.decision_on(self, id: RuleId) -> read Decision? {
  decisions = try @by_first_word.get(id.words[0])
  decisions.get(id)
}

pub fn Rules.has(self, id: RuleId) -> Bool {
  @decision_on(id) is some(decision) and decision.effect is not none
}

// Returns the rules that stand, in order of their words and then their kinds.
pub fn Rules.all(self) -> List<Rule> {
  var rules = List<Rule>()
  for _, decisions in @by_first_word {
    for id, decision in decisions {
      if decision.effect is some(effect) { rules.push(Rule { words: id.words, effect }) }
    }
  }

  rules.sorted_by(rule => (rule.words, Int(rule.effect.kind())))
}

// Returns each rule that fits the line, once, whether or not another outranks it.
pub fn Rules.fitting(self, line: Line) -> List<StampedRule> {
  var found = List<StampedRule>()
  if @by_first_word.is_empty() { return found }

  wording = words_of(line.wording)
  for word in Set.of(wording) {
    decisions = @by_first_word.get(word) else continue
    for id, decision in decisions {
      if decision.effect is some(effect) and fits(id.words, wording) {
        found.push(StampedRule { stamp: decision.stamp, rule: Rule { words: id.words, effect } })
      }
    }
  }

  found
}

fn fits(words: [Text], wording: [Text]) -> Bool {
  for at in 0..wording.size {
    if wording[at..].starts_with(words) { return true }
  }

  false
}

// Of the rules of one kind that fit, the one with most words applies, and then the newest.
pub fn Rules.effect_on(self, line: Line, kind: Kind) -> Effect? {
  of_kind = @fitting(line).filter(each => each.rule.effect.kind() == kind)
  best = try of_kind.max_by(each => (each.rule.words.size, each.stamp))
  best.rule.effect
}
