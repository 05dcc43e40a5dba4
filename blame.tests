import ./helpers { Options, check_named_between, common_bits }

fn numbered(masks: [u8]) -> List<Write<Options>> {
  var writes = List<Write<Options>>()
  for at, bits in masks {
    writes.push(Write<Options> { source: "{at}", value: Options { bits } })
  }

  writes
}

fn sources_against(masks: [u8], bits: u8) -> Text {
  writes_against(numbered(masks), Options { bits }).map(write => write.source).join(" ")
}

// Each write that contradicts it alone is named.
expect sources_against([0b0111, 0b1011, 0b0001], 0b1000) == "0 2"

// No one write contradicts it, and the second has no part in the conflict.
expect sources_against([0b1011, 0b0111, 0b1110], 0b0101) == "0 2"

test "the named writes contradict the refused one, and none is a bystander" {
  // This is every list of three writes that rule out some of four options.
  for a in 1..16 {
    for b in 1..16 {
      for c in 1..16 {
        for refused in 1..16 { check_blame([u8(a), u8(b), u8(c)], u8(refused)) }
      }
    }
  }
}

test "the same holds for many kept writes" (ruled_out: List<u8>, wanted: u8) {
  // Each write rules out at most two options, and never the first.
  masks = ruled_out.map(n => ruling_out_two(n) | 1)
  if wanted > 1 { check_blame(masks, wanted & 0xfe) }
}

fn check_blame(masks: [u8], bits: u8) {
  kept = numbered(masks)
  held = common_bits(kept)
  if held == 0 or (held & bits) != 0 { return }

  named = writes_against(kept, Options { bits })
  expect named == kept.filter(write => named.has(write))
  expect (common_bits(named) & bits) == 0

  direct = kept.filter(write => (write.value.bits & bits) == 0)
  if not direct.is_empty() {
    expect named == direct
    return
  }

  for spared in named {
    rest = named.filter(write => write != spared)
    expect (common_bits(rest) & bits) != 0
  }
}

test "between two sides, every contradicting pair is named, or else a group with no bystander" {
  // This is every two sides of two writes that rule out some of four options.
  for a in 1..16 {
    for b in 1..16 {
      for c in 1..16 {
        for d in 1..16 { check_blame_between([u8(a), u8(b)], [u8(c), u8(d)]) }
      }
    }
  }
}

test "the same holds between sides that keep many writes" (ours: List<u8>, theirs: List<u8>) {
  // Each write rules out at most two options. Ours keep the first, theirs keep the second, and the
  // last few make sure that none is left by both.
  check_blame_between(
    ours.map(n => ruling_out_two(n) | 0b01) + [0b1111_1001, 0b1110_0111],
    theirs.map(n => ruling_out_two(n) | 0b10) + [0b1101_1110, 0b0011_1111],
  )
}

fn ruling_out_two(n: u8) -> u8 { ~((u8(1) << (n % 8)) | (u8(1) << (n / 32))) }

fn check_blame_between(our_masks: [u8], their_masks: [u8]) {
  ours = numbered(our_masks)
  theirs = numbered(their_masks)
  (our_bits, their_bits) = (common_bits(ours), common_bits(theirs))
  if our_bits == 0 or their_bits == 0 or (our_bits & their_bits) != 0 { return }

  (our_value, their_value) = (Options { bits: our_bits }, Options { bits: their_bits })
  (our_named, their_named) = writes_between(
    Side { writes: ours, value: our_value },
    Side { writes: theirs, value: their_value },
  )

  expect our_named == ours.filter(write => our_named.has(write))
  expect their_named == theirs.filter(write => their_named.has(write))
  check_named_between(our_named, their_named, ours, theirs)
}
