import ./joins { Join }

// The options that are still possible, one to a bit. Three of these can conflict when no two do.
pub data Options { bits: u8 } where bits != 0

pub Options is Join {
  fn join(edit self, other: Options) { @bits &= other.bits }
  fn conflicts_with(self, other: Options) -> Bool { (@bits & other.bits) == 0 }
}

// Whether no option is left by all of these values.
pub fn conflict_together(values: [Options], last: Options) -> Bool {
  var bits = last.bits
  for value in values { bits &= value.bits }
  bits == 0
}
