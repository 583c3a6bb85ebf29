// A team's retention rules, and what they say about one file.
import json { Json }

pub type Prefix = Text where it.size <= 255
pub type KeepLast = Int where 1 <= it <= 100_000
pub type KeepSeconds = Int where 0 <= it <= 3_000_000_000

pub data Rule { prefix: Prefix, keep_last: KeepLast, keep_seconds: KeepSeconds = 0 }

pub type Rules = List<Rule>
  where it.size <= 100 and Set.of(it.map(rule => copy rule.prefix)).size == it.size,
    "must be at most 100 rules, each with its own prefix"

pub data Policy is Json { rules: Rules }

pub fn Policy.sorted(self) -> Policy { Policy { rules: @rules.sorted_by(rule => rule.prefix[..]) } }

// Returns the position of the rule that a file of this name falls under.
pub fn Policy.position_for(self, name: Str) -> Size? {
  claim (result is none) == every rule in @rules { not name.starts_with(rule.prefix) }
  claim if result is some(at) {
    at < @rules.size and name.starts_with(@rules[at].prefix) and every rule in @rules {
      if name.starts_with(rule.prefix) { rule.prefix.size <= @rules[at].prefix.size }
    }
  }

  var best: Size? = none
  for at, rule in @rules {
    if not name.starts_with(rule.prefix) { continue }
    if best is some(other) and @rules[other].prefix.size >= rule.prefix.size { continue }
    best = at
  }

  best
}

// With no `keep_seconds`, a file is old enough even if the clock has since been set back.
pub fn Rule.is_old_enough(self, uploaded_at: Moment, now: Moment) -> Bool {
  @keep_seconds == 0 or now - uploaded_at >= 1s * @keep_seconds
}

pub fn Rule.old_enough_at(self, uploaded_at: Moment) -> Moment { uploaded_at + 1s * @keep_seconds }
