// Workers and readers that share one map, and run at the same time.

import learnmap { Conflict, LearningMap, TooLate }
import sim
import tasks
import learnmap/joins { Agree, Union }

shared port Votes = LearningMap<Int, Union<Int>> { write, when_all, take_ticket, freeze }
shared port Facts = LearningMap<Text, Agree<Int>> { write, freeze }

test "each reader gets one ticket, however the workers interleave" {
  with Votes = LearningMap<Int, Union<Int>>.new() {
    changed = tasks.Notify.new()
    everyone = Union([0, 1, 2])
    (_, counts) = simulate(
      () => tasks.all(
        () => tasks.map([0, 1, 2, 1], worker => {
          for key in [1, 2] {
            _ = tasks.yield_now()
            _ = Votes.write(key, Union([worker]), "worker {worker}")
            changed.wake_all()
          }
        }),
        () => tasks.map([1, 2, 1], key => {
          threshold = Votes.when_all([(key, :at_least(everyone)), (2, :written)])
          expect changed.wait_until(forever, () => Votes.take_ticket(threshold) is not none)
          expect Votes.take_ticket(threshold) is none

          // The key is complete, so freezing it can't get in the way of the repeating worker.
          Votes.freeze(key)?.size() else 0
        }),
      )
    )

    expect counts == [3, 3, 3].list()
  }
}

test "of workers who disagree, one wins and the others are told which" {
  with Facts = LearningMap<Text, Agree<Int>>.new() {
    blamed = simulate(() => tasks.map([0, 1, 2], worker => {
      _ = tasks.yield_now()
      _ = Facts.write("port", Agree(worker), "{worker}") catch Conflict(conflict) {
        return conflict.earlier.join(" ")
      }

      "won"
    }))

    winner = (try Facts.freeze("port")).value
    for worker, outcome in blamed {
      expect outcome == if worker == winner { "won" } else { "{winner}" }
    }
  }
}

test "a freeze that races with workers reads just the writes that were accepted" {
  with Votes = LearningMap<Int, Union<Int>>.new() {
    (accepted, seen) = simulate(
      () => tasks.all(
        () => tasks.map([0, 1, 2], worker => {
          _ = tasks.yield_now()
          Votes.write(1, Union([worker]), "worker {worker}") catch TooLate(_) { false }
        }),
        () => {
          _ = tasks.yield_now()
          Votes.freeze(1)
        },
      )
    )

    for worker, was_accepted in accepted { expect was_accepted == (seen?.has(worker) else false) }
    expect Votes.freeze(1) == seen
  }
}
