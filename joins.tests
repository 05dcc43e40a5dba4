import sim
import tasks

expect joined(Max(3), Max(5)) == Max(5) and joined(Max(5), Max(3)) == Max(5)
expect joined(Min(3), Min(5)) == Min(3) and joined(Min(5), Min(3)) == Min(3)
expect joined(Max<Text>("pear"), Max<Text>("apple")) == Max<Text>("pear")
expect joined(Agree(4), Agree(4)) == Agree(4) and joined(Agree(4), Agree(5)) is none

test "a union lists its members the same way in either order" {
  first = Union([3, 1])
  second = Union([2, 3])
  expect joined(first, second)?.sorted() == [1, 2, 3].list()
  expect joined(second, first)?.sorted() == [1, 2, 3].list()
  expect first.has(3) and not first.has(2) and first.size() == 2
  expect first.unordered() == Set.of([1, 3])
}

test "a NaN, which would make the order matter, can't be made into a value" {
  sim.allow_panics(3)
  nan = F64.from_bits(0x7ff8_0000_0000_0000)
  expect tasks.isolated(() => Max(nan)) fails tasks.StopReport { .. }
  expect tasks.isolated(() => Min(nan)) fails tasks.StopReport { .. }
  expect tasks.isolated(() => Agree(nan)) fails tasks.StopReport { .. }
  expect joined(Max(1.5), Max(F64.infinity())) == Max(F64.infinity())
}
