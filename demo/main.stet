// Friends reply about when they're free to meet, in no fixed order and sometimes twice. Each day's
// window of time narrows as the replies come in, and the plan is the same in any order.

import learnmap { LearningMap }
import learnmap/joins { Join }

// The hours that suit everyone who has replied so far.
data Window { from: Int, until: Int } where from < until

Window is Join {
  fn join(edit self, other: Window) {
    self = Window { from: max(@from, other.from), until: min(@until, other.until) }
  }

  fn conflicts_with(self, other: Window) -> Bool { @until <= other.from or other.until <= @from }
}

Window is Shown {
  fn text(self) -> Text { "{@from}:00 to {@until}:00" }
}

type Calendar = LearningMap<Text, Window>

data Reply { name: Text, day: Text, from: Int, until: Int }

const replies: List<Reply> = [
  Reply { name: "Ann", day: "Saturday", from: 9, until: 17 },
  Reply { name: "Bob", day: "Sunday", from: 10, until: 16 },
  Reply { name: "Ann", day: "Saturday", from: 9, until: 17 },
  Reply { name: "Cy", day: "Saturday", from: 14, until: 20 },
  Reply { name: "Dee", day: "Sunday", from: 12, until: 18 },
]

fn record(edit calendar: Calendar, reply: Reply) {
  window = Window { from: reply.from, until: reply.until }
  Console.print("  {reply.name} is free on {reply.day}, {window}")
  match calendar.try_write(reply.day, window, reply.name) {
    :added | :already_known => {}
    :conflict(earlier) => for write in earlier {
      Console.print("    refused: {write.source} can only do {write.value}")
    }
    :too_late => Console.print("    refused: {reply.day} is already settled")
  }
}

// Records the replies, and then freezes the calendar so that it can be read.
fn plan(arrivals: [Reply]) -> Calendar {
  var calendar = Calendar.new()
  afternoon = Window { from: 12, until: 18 }
  no_mornings =
    calendar.when_all([("Saturday", :at_least(afternoon)), ("Sunday", :at_least(afternoon))])

  for reply in arrivals {
    record(edit calendar, reply)
    if calendar.take_ticket(no_mornings) is not none {
      Console.print("    ticket: both days are down to the afternoon")
    }
  }

  calendar.freeze_all()
  for (day, window) in calendar.entries() { Console.print("  => {day}, {window}") }
  calendar
}

fn main() {
  Console.print("In one order:")
  _ = plan(replies)
  Console.print("In the opposite order:")
  var calendar = plan(replies.reversed())

  Console.print("After the freeze:")
  record(edit calendar, Reply { name: "Eve", day: "Saturday", from: 8, until: 22 })
  record(edit calendar, Reply { name: "Flo", day: "Saturday", from: 15, until: 22 })
  record(edit calendar, Reply { name: "Gus", day: "Sunday", from: 17, until: 19 })
}
