// Checks that a join of your own is one for which the order of writes doesn't matter.

pub module

import ./joins { Join, joined }

pub table Law     | wording: Str {
  idempotent      | "joining a value with itself has to give that value"
  commutative     | "two values have to give the same join, or conflict, in either order"
  associative     | "three values have to give the same join, or conflict, in either grouping"
  covers_agrees   | "a value has to cover another exactly when joining them adds nothing"
  never_conflicts | "values can't conflict if their type says never_conflicts"
  missing_agrees  | "a value can't find a part missing from one that it covers"
}

// `samples` has the positions of the values that broke the law.
pub data BrokenLaw { law: Law, samples: List<Int> }

BrokenLaw is Shown {
  fn text(self) -> Text {
    "{@law.wording}, which isn't so for the samples at {@samples}"
  }
}

// Tries each law on every one, two and three of the samples. Call it from a test, with a few dozen
// at most. A join that passes may still break a law on other values.
pub fn check<V: Join>(samples: [V]) fails BrokenLaw {
  for i, a in samples {
    if joined(a, a) != a { fail BrokenLaw { law: :idempotent, samples: [i] } }
    for j, b in samples {
      if broken_by_pair(a, b) is some(law) { fail BrokenLaw { law, samples: [i, j] } }
      for k, c in samples {
        if not is_associative(a, b, c) { fail BrokenLaw { law: :associative, samples: [i, j, k] } }
        if holds_back_ticket(b, [a, c, b]) {
          fail BrokenLaw { law: :missing_agrees, samples: [i, j, k] }
        }
      }
    }
  }
}

fn broken_by_pair<V: Join>(a: V, b: V) -> Law? {
  if joined(a, b) != joined(b, a) { return :commutative }
  if a.covers(b) != (joined(a, b) == a) { return :covers_agrees }
  if V.never_conflicts and a.conflicts_with(b) { return :never_conflicts }
  if holds_back_ticket(b, [a, b]) { return :missing_agrees }
  none
}

// Follows a threshold through these writes to its key, and returns whether `find_missing` would
// keep it waiting on the write that reaches its level.
fn holds_back_ticket<V: Join>(level: V, writes: [V]) -> Bool {
  var held: V? = none, start: Size = 0
  for write in writes {
    grown = (if held is some(known) { joined(known, write) } else { write }) else continue
    if grown == held { continue }

    missing = grown.find_missing(level, start)
    if grown.covers(level) { return missing is not none }
    held = grown
    start = missing else 0
  }

  false
}

fn is_associative<V: Join>(a: V, b: V, c: V) -> Bool {
  left_first = if joined(a, b) is some(both) { joined(both, c) } else { none }
  right_first = if joined(b, c) is some(both) { joined(a, both) } else { none }
  left_first == right_first
}
