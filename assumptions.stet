// What the claims about conflicts and merges suppose of a join. None of this is compiled.
//
// Those claims promise nothing of a join that fails these, so that they're true of any user's join.
// proved.stet shows that these hold for the joins there that can conflict. They aren't the laws
// that `laws.check` tests, and nothing tests them as a program runs.

import ./joins { Join, joined }

// What naming a conflict's writes needs of a join.
pub spec fn supports_blame<V: Join>() -> Bool {
  every first: V {
    first.covers(first) and every second: V {
      every third: V { joins_exactly(first, second, third) }
    }
  }
}

// A join says all that its two values do, and no more. Values conflict only if whatever covers both
// conflicts with itself.
spec fn joins_exactly<V: Join>(first: V, second: V, third: V) -> Bool {
  covers_each = third.covers(first) and third.covers(second)
  if first.conflicts_with(second) { return not covers_each or third.conflicts_with(third) }
  joined(first, second) is some(both)
    and third.covers(both) == covers_each
    and if first.covers(third) or second.covers(third) { both.covers(third) }
}

// What a merge needs of a join as well, since it decides by a key's whole value and then takes its
// writes singly: values conflict in either order but never with themselves, and covering is
// transitive.
pub spec fn is_mergeable<V: Join>() -> Bool {
  opaque
  supports_blame<V>() and every first: V {
    not first.conflicts_with(first) and every second: V {
      first.conflicts_with(second) == second.conflicts_with(first) and every third: V {
        if first.covers(second) and second.covers(third) { first.covers(third) }
      }
    }
  }
}
