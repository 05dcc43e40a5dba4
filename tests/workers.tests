// Workers and readers that share one map, and run at the same time.

import learnmap { Conflict, LearningMap, Refusal, Sources, TooLate }
import sim
import tasks
import learnmap/joins { Agree, Union }

shared port Votes = LearningMap<Int, Union<Int>> {
  write,
  merge,
  when_all,
  take_ticket,
  freeze,
  freeze_with_fallback,
}

shared port Facts = LearningMap<Text, Agree<Int>> { write, merge_all_or_nothing, freeze }

test "each reader gets one ticket, however the workers interleave" {
  with Votes = LearningMap<Int, Union<Int>>.new() {
    changed = tasks.Notify.new()
    everyone = Union([0, 1, 2])
    (_, counts) = simulate(
      () => tasks.all(
        () => tasks.map([0, 1, 2, 1], worker => {
          for key in [1, 2] {
            _ = tasks.yield_now()
            _ = Votes.write(key, Union([worker]), "worker {worker}")
            changed.wake_all()
          }
        }),
        () => tasks.map([1, 2, 1], key => {
          threshold = Votes.when_all([(key, :at_least(everyone)), (2, :written)])
          expect changed.wait_until(forever, () => Votes.take_ticket(threshold) is not none)
          expect Votes.take_ticket(threshold) is none

          // The key is complete, so freezing it can't get in the way of the repeating worker.
          Votes.freeze(key)?.size() else 0
        }),
      )
    )

    expect counts == [3, 3, 3].list()
  }
}

test "of workers who disagree, one wins and the others are told which" {
  with Facts = LearningMap<Text, Agree<Int>>.new() {
    blamed = simulate(() => tasks.map([0, 1, 2], worker => {
      _ = tasks.yield_now()
      _ = Facts.write("port", Agree(worker), "{worker}") catch Conflict(conflict) {
        return conflict.earlier.join(" ")
      }

      "won"
    }))

    winner = (try Facts.freeze("port")).value
    for worker, outcome in blamed {
      expect outcome == if worker == winner { "won" } else { "{winner}" }
    }
  }
}

test "a freeze that races with workers reads just the writes that were accepted" {
  with Votes = LearningMap<Int, Union<Int>>.new() {
    (accepted, seen) = simulate(
      () => tasks.all(
        () => tasks.map([0, 1, 2], worker => {
          _ = tasks.yield_now()
          Votes.write(1, Union([worker]), "worker {worker}") catch TooLate(_) { false }
        }),
        () => {
          _ = tasks.yield_now()
          Votes.freeze(1)
        },
      )
    )

    for worker, was_accepted in accepted { expect was_accepted == (seen?.has(worker) else false) }
    expect Votes.freeze(1) == seen
  }
}

test "of fallbacks that race with workers, one is used only if no write got in first" {
  with Votes = LearningMap<Int, Union<Int>>.new() {
    workers = [0, 1]
    fallbacks = [8, 9]
    (accepted, answers) = simulate(
      () => tasks.all(
        () => tasks.map(workers, worker => {
          _ = tasks.yield_now()
          Votes.write(1, Union([worker]), "worker {worker}") catch TooLate(_) { false }
        }),
        () => tasks.map(fallbacks, fallback => {
          _ = tasks.yield_now()
          Votes.freeze_with_fallback(1, Union([fallback]), "defaults")
        }),
      )
    )

    written = workers.filter(worker => accepted[worker])
    expect answers.count(answer => answer.used_fallback) == if written.is_empty() { 1 } else { 0 }
    winner = answers.find_where(answer => answer.used_fallback)
    expected = if winner is some(at) { Union([fallbacks[at]]) } else { Union(written) }
    expect answers.all(answer => answer.value == expected)
    expect Votes.freeze(1) == expected
  }
}

test "workers merge their own maps into a shared one as they go, and its reader gets one ticket" {
  with Votes = LearningMap<Int, Union<Int>>.new() {
    everyone = Union([0, 1, 2])
    complete = Votes.when_all([(1, :at_least(everyone)), (2, :at_least(everyone))])
    tickets = simulate(() => tasks.map([0, 1, 2, 1], worker => {
      var own = LearningMap<Int, Union<Int>>.new(), count = 0
      for key in [1, 2] {
        own.write(key, Union([worker]), "worker {worker}")
        _ = tasks.yield_now()
        expect Votes.merge(own).refusals.is_empty()
        if Votes.take_ticket(complete) is not none { count += 1 }
      }

      count
    }))

    expect tickets.sum() == 1
    expect Votes.freeze(1) == everyone and Votes.freeze(2) == everyone
  }
}

test "of all-or-nothing merges that disagree, one gets in and the others leave no trace" {
  with Facts = LearningMap<Text, Agree<Int>>.new() {
    outcomes = simulate(() => tasks.map([0, 1, 2], worker => {
      var own = LearningMap<Text, Agree<Int>>.new()
      own.write("note {worker}", Agree(1), "{worker}")
      own.write("port", Agree(worker), "{worker}")
      _ = tasks.yield_now()
      Facts.merge_all_or_nothing(own)
    }))

    winner = (try Facts.freeze("port")).value
    for worker, outcome in outcomes {
      sources = Sources { receiver: ["{winner}"], giver: ["{worker}"] }
      refusal = Refusal<Text> { key: "port", reason: :conflict(sources) }
      expect outcome == if worker == winner { :merged(2) } else { :refused([refusal]) }
      expect (Facts.freeze("note {worker}") is not none) == (worker == winner)
    }
  }
}
