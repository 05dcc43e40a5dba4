import ./helpers { Options, conflict_together }

fn numbered(masks: [u8]) -> List<Write<Options>> {
  var writes = List<Write<Options>>()
  for at, bits in masks {
    writes.push(Write<Options> { source: "{at}", value: Options { bits } })
  }

  writes
}

fn sources_against(masks: [u8], bits: u8) -> Text {
  writes_against(numbered(masks), Options { bits }).map(write => write.source).join(" ")
}

// Each write that contradicts it alone is named.
expect sources_against([0b0111, 0b1011, 0b0001], 0b1000) == "0 2"

// No one write contradicts it, and the second has no part in the conflict.
expect sources_against([0b1011, 0b0111, 0b1110], 0b0101) == "0 2"

test "the named writes contradict the refused one, and none is a bystander" {
  // This is every history of three writes that rule out some of four options.
  for a in 1..16 {
    for b in 1..16 {
      for c in 1..16 {
        for refused in 1..16 { check_blame([u8(a), u8(b), u8(c)], u8(refused)) }
      }
    }
  }
}

test "the same holds for long histories" (ruled_out: List<u8>, wanted: u8) {
  // Each write rules out at most two options, and never the first.
  masks = ruled_out.map(n => ~((u8(1) << (n % 8)) | (u8(1) << (n / 32))) | 1)
  if wanted > 1 { check_blame(masks, wanted & 0xfe) }
}

fn check_blame(masks: [u8], bits: u8) {
  history = numbered(masks)
  refused = Options { bits }
  if conflict_together(history.map(write => write.value), Options { bits: 0xff }) { return }
  if not conflict_together(history.map(write => write.value), refused) { return }

  named = writes_against(history, refused)
  expect named == history.filter(write => named.has(write))
  expect conflict_together(named.map(write => write.value), refused)

  direct = history.filter(write => (write.value.bits & bits) == 0)
  if not direct.is_empty() {
    expect named == direct
    return
  }

  for spared in named {
    rest = named.filter(write => write != spared)
    expect not conflict_together(rest.map(write => write.value), refused)
  }
}
