#!/bin/sh
# A program is released when its join is a table, and its one claim has nothing to do with the map.
set -eu

. test/scratch_project.sh

double='pub fn double(n: u8) -> Int {
  claim result >= 0

  Int(n) * 2
}'

covers='fn covers(self, other: Facts) -> Bool {
    other.known.all((name, fact) => @known.get(name) is some(mine) and mine == fact)
  }'

# Takes the code that declares or imports `double`, and any more members of the join.
release() {
  cat > src/main.stet <<END
import local/learnmap { LearningMap }
import local/learnmap/joins { Join }
$1

data Facts { known: Map<Text, Text> }

Facts is Join {
  fn join(edit self, other: Facts) {
    for name, fact in other.known { @known[name] = fact }
  }

  fn conflicts_with(self, other: Facts) -> Bool {
    other.known.any((name, fact) => @known.get(name) is some(mine) and mine != fact)
  }

  $2
}

fn main() {
  var map = LearningMap<Text, Facts>.new()
  map.write("k", Facts { known: Map.of_pairs([("a", "b")]) }, "ann")
  Console.print("{double(2)}")
}
END

  stet prove
  stet release
  test "$(out/main)" = 4
}

release "$double" ""
release "$double" "$covers"

echo "$double" > src/arithmetic.stet
release "import ./arithmetic { double }" ""
