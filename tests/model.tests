// Compares the map with a model that's written from the spec's words. The model keeps a log of the
// writes that it accepted, and works everything out again from that at each step.

import learnmap { LearningMap, Level, Refusal, Sources, Threshold, Write }
import /helpers { Options, check_named_between, common_bits }

type Place = left | middle | right
type Bits = u8 where 1 <= it <= 15

// `exactly` is a test that can stop passing, which a reader isn't meant to use, but could.
type Wish = anything | within(Bits) | exactly(Bits)

type Step =
  | write(Place, Bits)
  | writes(List<(Place, Bits)>)
  | register(List<(Place, Wish)>)
  | take_one(u8)
  | take_all
  | freeze(Place)
  | freeze_with_fallback(Place, Bits)
  | freeze_all

data Entry { place: Place, bits: u8, source: Text }
data Reader { threshold: Threshold, wishes: List<(Place, Wish)>, has_fired: Bool, is_taken: Bool }

data Model {
  name: Text,
  log: List<Entry> = [],
  frozen: List<Place> = [],
  readers: List<Reader> = [],
}

type Subject = LearningMap<Place, Options>

fn Model.value(self, place: Place) -> u8? {
  var value: u8? = none
  for entry in @log {
    if entry.place == place { value = (value else 0xff) & entry.bits }
  }

  value
}

// The writes that added something to the place.
fn Model.kept(self, place: Place) -> List<Entry> {
  var found = List<Entry>(), so_far: u8 = 0xff
  for entry in @log {
    if entry.place != place or (so_far & entry.bits) == so_far { continue }
    so_far &= entry.bits
    found.push(entry)
  }

  found
}

fn Model.direct_conflicts(self, place: Place, bits: u8) -> List<Entry> {
  @kept(place).filter(entry => (entry.bits & bits) == 0)
}

fn Model.grants(self, place: Place, wish: Wish) -> Bool {
  value = @value(place) else return false
  match wish {
    :anything => true
    :within(bits) => (value & ~bits) == 0
    :exactly(bits) => value == bits
  }
}

fn Model.fire(edit self) {
  for at in 0..@readers.size {
    if @readers[at].wishes.all(((place, wish)) => @grants(place, wish)) {
      @readers[at].has_fired = true
    }
  }
}

fn Model.is_hopeless(self, place: Place, wish: Wish) -> Bool {
  if @frozen.has(place) and not @grants(place, wish) { return true }
  wish is :within(bits) and @value(place) is some(value) and (value & bits) == 0
}

fn is_exactly(value: Options, bits: u8) -> Bool { value.bits == bits }

fn level(wish: Wish) -> Level<Options> {
  match wish {
    :anything => :written
    :within(bits) => :at_least(Options { bits })
    :exactly(bits) => :passes(is_exactly(_, bits))
  }
}

fn write(edit map: Subject, edit model: Model, place: Place, bits: u8) {
  source = "{model.name}'s write {model.log.size}"
  before = model.value(place)
  after = (before else 0xff) & bits
  match map.try_write(place, Options { bits }, source) {
    :added => expect after != 0 and before != after and not model.frozen.has(place)
    :already_known => expect before == after
    :conflict(earlier) => {
      for named in earlier {
        expect model.log.has(Entry { place, bits: named.value.bits, source: named.source })
      }

      expect after == 0 and (common_bits(earlier) & bits) == 0
      expect model.direct_conflicts(place, bits)
        .all(entry => { earlier.any(named => named.source == entry.source) })
      return
    }
    :too_late => {
      expect after != 0 and before != after and model.frozen.has(place)
      return
    }
  }

  model.log.push(Entry { place, bits, source })
  model.fire()
}

fn freeze_with_fallback(edit map: Subject, edit model: Model, place: Place, bits: u8) {
  source = "{model.name}'s fallback {model.log.size}"
  is_used = model.value(place) is none and not model.frozen.has(place)
  if is_used {
    model.log.push(Entry { place, bits, source })
    model.fire()
  }

  model.frozen.push(place)
  settled = map.freeze_with_fallback(place, Options { bits }, source)
  expect settled.value?.bits == model.value(place) and settled.used_fallback == is_used
}

fn take_step(edit map: Subject, edit model: Model, step: Step) {
  match step {
    :write(place, bits) => write(edit map, edit model, place, bits)
    :writes(batch) => for (place, bits) in batch {
      write(edit map, edit model, place, bits)
      compare(map, model)
    }
    :register(wishes) => {
      threshold = map.when_all(wishes.map(((place, wish)) => (place, level(wish))))
      expect model.readers.all(reader => reader.threshold != threshold)
      model.readers.push(Reader { threshold, wishes, has_fired: false, is_taken: false })
      model.fire()
    }
    :take_one(pick) => if not model.readers.is_empty() {
      edit reader = model.readers[Int(pick) % model.readers.size]
      ticket = map.take_ticket(reader.threshold)
      expect (ticket is not none) == (reader.has_fired and not reader.is_taken)
      if ticket is some(handed) {
        expect handed.threshold == reader.threshold
        expect handed.goals == reader.wishes.map(((place, wish)) => (place, level(wish)))
      }

      reader.is_taken = reader.has_fired
    }
    :take_all => {
      due = model.readers.filter(reader => reader.has_fired and not reader.is_taken)
      expect map.take_tickets().map(ticket => ticket.threshold) == due.map(each => each.threshold)
      for edit reader in model.readers { reader.is_taken = reader.has_fired }
    }
    :freeze(place) => {
      expect map.freeze(place)?.bits == model.value(place)
      model.frozen.push(place)
    }
    :freeze_with_fallback(place, bits) => freeze_with_fallback(edit map, edit model, place, bits)
    :freeze_all => {
      map.freeze_all()
      model.frozen.extend(Place.all)
    }
  }
}

fn compare(map: Subject, model: Model) {
  var frozen = copy map
  frozen.freeze_all()
  for place in Place.all {
    expect frozen.get(place)?.bits == model.value(place)
    if model.frozen.has(place) {
      expect map.get(place)?.bits == model.value(place)
    } else {
      expect map.get(place) fails learnmap.NotFrozen {}
    }
  }

  for reader in model.readers {
    is_hopeless = reader.wishes.any(((place, wish)) => model.is_hopeless(place, wish))
    expect map.status(reader.threshold) == expected_status(reader, is_hopeless)
  }
}

fn expected_status(reader: Reader, is_hopeless: Bool) -> learnmap.Status {
  if reader.is_taken { return :taken }
  if reader.has_fired { return :ready }
  if is_hopeless { :unreachable } else { :waiting }
}

fn run(steps: [Step]) {
  var map = Subject.new(), model = Model { name: "ann" }
  for step in steps {
    take_step(edit map, edit model, step)
    compare(map, model)
  }
}

test "the map agrees with the model" (steps: List<Step>) { run(steps) }

// In the test above, an early freeze often stops the thresholds from getting anywhere.
test "they agree when readers come first and nothing is frozen" (
  readers: List<[(Place, Wish); 3]>,
  writes: List<(Place, u8)>,
) {
  // Each write rules out at most one option, so that values grow slowly.
  run(
    readers.map(wishes => Step.register(wishes.list()))
      + writes.map(((place, n)) => Step.write(place, Bits(15 & ~(u8(1) << (n % 5)))))
  )
}

test "a test that has stopped passing holds its threshold back" {
  run([
    :register([(:left, :exactly(3)), (:right, :anything)]),
    :write(:left, 3),
    :write(:left, 1),
    :write(:right, 1),
  ])
}

// The rest is about several maps, which merge into each other.

type Worker = ann | bob | cy
type Form = ordinary | all_or_nothing

type TeamStep = alone(Worker, Step) | rule_out(Worker, Place, u8) | merge(Worker, Worker, Form)

fn as_writes(entries: [Entry]) -> List<Write<Options>> {
  entries.map(entry => Write<Options> { source: entry.source, value: Options { bits: entry.bits } })
}

fn check_sources(sources: Sources, ours: [Entry], theirs: [Entry]) {
  our_named = ours.filter(entry => sources.receiver.has(entry.source))
  their_named = theirs.filter(entry => sources.giver.has(entry.source))
  expect sources.receiver == our_named.map(entry => entry.source)
  expect sources.giver == their_named.map(entry => entry.source)
  check_named_between(
    as_writes(our_named),
    as_writes(their_named),
    as_writes(ours),
    as_writes(theirs),
  )
}

fn merge(edit map: Subject, edit model: Model, giver: Subject, given: Model, form: Form) {
  var gaining = List<Place>(), conflicting = List<Place>(), late = List<Place>()
  for place in Place.all {
    before = model.value(place)
    after = (before else 0xff) & (given.value(place) else continue)
    if after == 0 {
      conflicting.push(place)
    } else if before != after {
      if model.frozen.has(place) { late.push(place) } else { gaining.push(place) }
    }
  }

  refused = conflicting + late
  if form is :all_or_nothing and not refused.is_empty() { gaining.clear() }

  (gained, refusals) = merge_by(edit map, giver, form)
  expect gained == gaining.size
  expect refusals.size == refused.size
  for place in refused {
    refusal = refusals.first_where(each => each.key == place) else panic("{place} wasn't refused")
    match refusal.reason {
      :conflict(sources) => check_sources(sources, model.kept(place), given.kept(place))
      :too_late => expect late.has(place)
    }
  }

  for place in gaining { model.log.extend(given.kept(place)) }
  model.fire()
}

fn merge_by(edit map: Subject, giver: Subject, form: Form) -> (Size, List<Refusal<Place>>) {
  if form is :ordinary {
    report = map.merge(giver)
    return (report.gained, report.refusals)
  }

  match map.merge_all_or_nothing(giver) {
    :merged(gained) => (gained, [])
    :refused(refusals) => {
      expect not refusals.is_empty()
      (0, refusals)
    }
  }
}

// No write allows a fifth option, so a write of just that one is told of all that are kept.
fn compare_kept(map: Subject, model: Model) {
  var probed = copy map
  for place in Place.all {
    :conflict(named) = probed.try_write(place, Options { bits: 16 }, "probe") else {
      expect model.kept(place).is_empty()
      continue
    }

    expect named == as_writes(model.kept(place))
  }
}

fn run_team(steps: [TeamStep]) {
  var maps = Worker.all.map(worker => Subject.new(Int(worker)))
  var models = Worker.all.map(worker => Model { name: worker.name })
  for step in steps {
    match step {
      :alone(worker, own) => take_step(edit maps[Int(worker)], edit models[Int(worker)], own)
      :rule_out(worker, place, n) => {
        write(edit maps[Int(worker)], edit models[Int(worker)], place, 15 & ~(u8(1) << (n % 5)))
      }
      :merge(receiver, giver, form) => {
        (to, from) = (Int(receiver), Int(giver))
        merge(edit maps[to], edit models[to], maps[from], models[from], form)
      }
    }

    for at, map in maps {
      compare(map, models[at])
      compare_kept(map, models[at])
    }
  }
}

test "maps that merge into each other agree with their models" (steps: List<TeamStep>) {
  run_team(steps)
}

// In the test above, few keys keep many writes, and few thresholds are fired by a merge.
test "they agree when readers come first, and several writes come before each merge" (
  readers: List<(Worker, [(Place, Wish); 2])>,
  rounds: [([(Place, u8); 3], Worker, Worker, Form); 8],
) {
  var steps = readers.map(((worker, wishes)) => TeamStep.alone(worker, :register(wishes.list())))
  for (writes, receiver, giver, form) in rounds {
    for (place, n) in writes { steps.push(:rule_out(giver, place, n)) }
    steps.push(:merge(receiver, giver, form))
  }

  run_team(steps)
}
