#!/bin/sh
# A program with joins of its own can prove a claim that relies on the map's.
set -eu

package=$PWD
scratch=$(mktemp -d)
trap 'rm -rf "$scratch"' EXIT
cd "$scratch"
stet new app tool empty
cd app

cat > src/main.stet <<'END'
import local/learnmap { LearningMap }
import local/learnmap/joins { Join }

data Score { points: Int }

Score is Join {
  fn join(edit self, other: Score) { @points = max(@points, other.points) }
}

fn note<V: Join>(edit map: LearningMap<Int, V>, value: V) {
  claim map.keeps_frozen_keys(old map)

  _ = map.try_write(1, value, "ann")
}

fn use_with<V: Join>(value: V) {
  var map = LearningMap<Int, V>.new()
  note(edit map, value)
}

fn main() {
  use_with(Score { points: 1 })
}
END

stet add "$package" local/learnmap
stet prove --thorough
