// Standing rules for what the bank calls things, and which lines they fit.
import bytes { Bytes }
import shlex
import ./record { Stamp }
import ./statement { Line, words_of }

// Words as matching reads them.
pub type Words = List<Text> where it.size > 0

// A report lists the kinds in this order.
pub type Kind = category | ignore | shop | tip
pub type Effect = category(Text) | ignore | shop(Text) | tip

pub data Rule { words: Words, effect: Effect }

// A rule replaces any older one with the same words and kind.
pub data RuleId { words: Words, kind: Kind }

Rule is Bytes
RuleId is Bytes

// A rule is printed as a story gives it, so that it can be pasted from a report.
pub RuleId is Shown {
  fn text(self) -> Text { "{shlex.quote(@words.join(" "))} {@kind.name}" }
}

pub Rule is Shown {
  fn text(self) -> Text {
    match @effect {
      :category(value) | :shop(value) => "{@id()} {shlex.quote(value)}"
      :ignore | :tip => "{@id()}"
    }
  }
}

pub fn Effect.kind(self) -> Kind {
  // The claims about rules call this, and would miss one kind replacing another.
  claim (self, result) is (:category(_), :category)
    | (:ignore, :ignore)
    | (:shop(_), :shop)
    | (:tip, :tip)

  match self {
    :category(_) => :category
    :ignore => :ignore
    :shop(_) => :shop
    :tip => :tip
  }
}

pub fn Rule.id(self) -> RuleId { RuleId { words: @words, kind: @effect.kind() } }

// A forgotten rule has no effect. Its stamp is kept, or an older rule could arrive and stand.
pub data Decision { stamp: Stamp, effect: Effect? }

pub data StampedRule { stamp: Stamp, rule: Rule }

// They're kept by their first words, so that a line is only tried against a few of them.
pub type Rules { by_first_word: Map<Text, Map<RuleId, Decision>> = Map() }
  claim every word, decisions in @by_first_word {
    not decisions.is_empty() and every id, decision in decisions {
      id.words[0] == word and if decision.effect is some(effect) { effect.kind() == id.kind }
    }
  }

pub fn Rules.new() -> Rules {
  claim every id: RuleId { result.decision_on(id) is none }

  Rules {}
}

// The decision replaces an older one about the same words and kind, and nothing else changes.
pub spec fn Rules.follows(self, before: Rules, id: RuleId, new: Decision) -> Bool {
  every other: RuleId {
    kept = before.decision_on(other)
    if other == id and not (kept is some(last) and last.stamp >= new.stamp) {
      @decision_on(other) == new
    } else {
      @decision_on(other) == kept
    }
  }
}

pub fn Rules.add(edit self, rule: Rule, stamp: Stamp) {
  claim @follows(old self, rule.id(), Decision { stamp, effect: rule.effect })

  @decide(rule.id(), Decision { stamp, effect: rule.effect })
}

pub fn Rules.forget(edit self, id: RuleId, stamp: Stamp) {
  claim @follows(old self, id, Decision { stamp, effect: none })

  @decide(id, Decision { stamp, effect: none })
}

fn Rules.decide(edit self, id: RuleId, new: Decision) {
  proved require if new.effect is some(effect) { effect.kind() == id.kind }
  claim @follows(old self, id, new)

  if @decision_on(id) is some(kept) and kept.stamp >= new.stamp { return }
  @by_first_word.get_or_insert(id.words[0], Map()).put(id, new)
}

pub fn Rules.decision_on(self, id: RuleId) -> read Decision? {
  decisions = try @by_first_word.get(id.words[0])
  decisions.get(id)
}

pub fn Rules.has(self, id: RuleId) -> Bool {
  @decision_on(id) is some(decision) and decision.effect is not none
}

// Returns the rules that stand, in order of their words and then their kinds.
pub fn Rules.all(self) -> List<Rule> {
  var rules = List<Rule>()
  for _, decisions in @by_first_word {
    for id, decision in decisions {
      if decision.effect is some(effect) { rules.push(Rule { words: id.words, effect }) }
    }
  }

  rules.sorted_by(rule => (rule.words, Int(rule.effect.kind())))
}

// The wording has the words, whole, together and in order.
spec fn has_phrase(wording: [Text], words: [Text]) -> Bool {
  any at in 0..wording.size { words.is_prefix_of(wording[at..]) }
}

// The rule is the newest decision about its words and kind, and it fits the wording.
spec fn Rules.offers(self, each: StampedRule, wording: [Text]) -> Bool {
  @decision_on(each.rule.id()) == Decision { stamp: each.stamp, effect: each.rule.effect }
    and has_phrase(wording, each.rule.words)
}

// Returns each rule that fits the line, once, whether or not another outranks it.
pub fn Rules.fitting(self, line: Line) -> List<StampedRule> {
  claim every each: StampedRule { result.has(each) == @offers(each, words_of(line.wording)) }

  var found = List<StampedRule>()
  if @by_first_word.is_empty() { return found }

  wording = words_of(line.wording)
  firsts = Set.of(wording).keys()
  for at, word in firsts {
    invariant every each: StampedRule {
      found.has(each) == (@offers(each, wording) and firsts[..at].has(each.rule.words[0]))
    }

    decisions = @by_first_word.get(word) else continue
    spec before = found
    for id, decision in decisions {
      invariant every each: StampedRule {
        found.has(each)
          == (before.has(each)
            or (@offers(each, wording)
              and each.rule.words[0] == word
              and not _rest.has(each.rule.id())))
      }

      if decision.effect is some(effect) and fits(id.words, wording) {
        found.push(StampedRule { stamp: decision.stamp, rule: Rule { words: id.words, effect } })
      }
    }
  }

  found
}

fn fits(words: [Text], wording: [Text]) -> Bool {
  claim result == has_phrase(wording, words)

  for at in 0..wording.size {
    if wording[at..].starts_with(words) { return true }
  }

  false
}

// Of the rules of one kind that fit, the one with most words applies, and then the newest.
spec fn Rules.prefers(self, best: StampedRule, wording: [Text]) -> Bool {
  @offers(best, wording) and every other: StampedRule {
    if @offers(other, wording) and other.rule.effect.kind() == best.rule.effect.kind() {
      other.rule.words.size < best.rule.words.size
        or (other.rule.words.size == best.rule.words.size and other.stamp <= best.stamp)
    }
  }
}

pub fn Rules.effect_on(self, line: Line, kind: Kind) -> Effect? {
  claim if result is some(effect) {
    effect.kind() == kind and any best: StampedRule {
      best.rule.effect == effect and @prefers(best, words_of(line.wording))
    }
  } else {
    every each: StampedRule {
      not (each.rule.effect.kind() == kind and @offers(each, words_of(line.wording)))
    }
  }

  of_kind = @fitting(line).filter(each => each.rule.effect.kind() == kind)
  best = try of_kind.max_by(each => (each.rule.words.size, each.stamp))
  best.rule.effect
}

pub proof fn same_decisions_same_rules(a: Rules, b: Rules) {
  require every id: RuleId { a.decision_on(id) == b.decision_on(id) }
  claim a == b

  has_all_decisions(a, b)
  has_all_decisions(b, a)
}

proof fn has_all_decisions(a: Rules, b: Rules) {
  require every id: RuleId { a.decision_on(id) == b.decision_on(id) }
  claim every word, decisions in a.by_first_word {
    b.by_first_word.get(word) is some(others)
      and every id, decision in decisions { others.get(id) == decision }
  }
}
