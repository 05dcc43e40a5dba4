// Naming a conflict's writes takes work in proportion to their total size, in any mix of large and
// small ones. In a test, a limit on CPU time counts calls and loops, so any machine gets the same
// result.

import learnmap { LearningMap, Refusal }
import tasks
import learnmap/joins { Join }

const run_size = 3000

// Sets that may not have both a number and its complement, and options of which one has to be left.
// Its conflict test goes through the value that it's passed, as README.md advises.
data Signs { seen: Set<Int>, options: u8 = 0b111 }

Signs is Join {
  fn join(edit self, other: Signs) {
    @seen.add_all(other.seen)
    @options &= other.options
  }

  fn conflicts_with(self, other: Signs) -> Bool {
    other.seen.any(n => @seen.has(~n)) or (@options & other.options) == 0
  }

  fn covers(self, other: Signs) -> Bool {
    @seen.has_all(other.seen) and (@options & ~other.options) == 0
  }
}

// How many writes a run of numbers is split into.
table Split | writes: Size {
  whole     | 1
  thirds    | 3
  singly    | run_size
}

fn write_split(edit map: LearningMap<Int, Signs>, numbers: [Int], split: Split) {
  for part in numbers.chunks(numbers.size.ceil_div(split.writes)) {
    expect map.try_write(0, Signs { seen: Set.of(part) }, "{part[0]}") is :added
  }
}

fn run(at: Int) -> List<Int> { List.filled_by(run_size, n => at * run_size + n) }

// `size` is the total size of the writes on both sides.
fn in_linear_time(size: Size, is_refused: concurrent fn() -> Bool) {
  expect tasks.isolated(limits: tasks.Limits { cpu: :total(1us * size) }, is_refused)
}

// What a refused write contradicts.
type Wrong = oldest | newest | everything | two_together

test "a large write is refused in linear time" (splits: [Split; 3], is_wrong_at_start: Bool) {
  var map = LearningMap<Int, Signs>.new(), written = List<Int>()
  for at, split in splits {
    write_split(edit map, run(at), split)
    written.append(run(at))
  }

  for options in [u8(0b101), 0b110] { map.write(0, Signs { seen: Set(), options }, "options") }

  wrong = each(Wrong.all)
  opposed = match wrong {
    :oldest => written[..1]
    :newest => written.last_items(1)
    :everything => written[..]
    :two_together => written[..0]
  }

  complements = opposed.map(n => ~n)
  unseen = run(splits.size)
  refused = Signs {
    seen: Set.of(if is_wrong_at_start { complements + unseen } else { unseen + complements }),
    options: if wrong is :two_together { 0b011 } else { 0b111 },
  }

  in_linear_time(written.size + refused.seen.size, () => {
    var copied = copy map
    copied.try_write(0, refused, "large") is :conflict(_)
  })
}

fn check_merges<V: Join>(ours: LearningMap<Int, V>, theirs: LearningMap<Int, V>, size: Size) {
  (receiver, giver) = each((ours, theirs), (theirs, ours))
  in_linear_time(size, () => {
    var copied = copy receiver
    copied.merge(giver).refusals is [Refusal { reason: :conflict(_), .. }]
  })
}

// How each map writes one run of numbers, with opposite signs. Single writes on both sides would
// each contradict a different one, which may be quadratic.
data Dispute { ours: Split, theirs: Split } where ours is not :singly or theirs is not :singly

test "a merge of large and small writes is refused in linear time" (
  disputes: [Dispute; 3],
  is_reversed: Bool,
) {
  var ours = LearningMap<Int, Signs>.new(), theirs = LearningMap<Int, Signs>.new()
  for at, dispute in disputes {
    complements = run(at).map(n => ~n)
    write_split(edit ours, run(at), dispute.ours)
    write_split(
      edit theirs,
      if is_reversed { complements.reversed() } else { complements },
      dispute.theirs,
    )
  }

  check_merges(ours, theirs, 2 * disputes.size * run_size)
}

const axes = 3

data Bounds { lows: [Int; axes] = [-1; axes], highs: [Int; axes] = [2 * run_size; axes] }

Bounds is Join {
  fn join(edit self, other: Bounds) {
    for axis in 0..axes {
      @lows[axis] = max(@lows[axis], other.lows[axis])
      @highs[axis] = min(@highs[axis], other.highs[axis])
    }
  }

  fn conflicts_with(self, other: Bounds) -> Bool {
    for axis in 0..axes {
      if @highs[axis] < other.lows[axis] or other.highs[axis] < @lows[axis] { return true }
    }

    false
  }
}

type Edge = low | high

// The order in which a map narrows the axes.
type Order = forward | backward | taking_turns

fn narrowed(edges: [Edge], order: Order) -> LearningMap<Int, Bounds> {
  var map = LearningMap<Int, Bounds>.new()
  for at in 0..axes * run_size {
    (axis, step) = match order {
      :forward => (at / run_size, at % run_size)
      :backward => (axes - 1 - at / run_size, at % run_size)
      :taking_turns => (at % axes, at / axes)
    }

    var bounds = Bounds {}
    match edges[axis] {
      :low => bounds.lows[axis] = step
      :high => bounds.highs[axis] = run_size + run_size / 2 - step
    }

    expect map.try_write(0, bounds, "{at}") is :added
  }

  map
}

test "a merge of bounds that cross on any axes is refused in linear time" (
  our_edges: [Edge; axes],
  their_edges: [Edge; axes],
  orders: [Order; 2],
) {
  if our_edges == their_edges { return }
  check_merges(
    narrowed(our_edges, orders[0]),
    narrowed(their_edges, orders[1]),
    2 * axes * run_size,
  )
}
