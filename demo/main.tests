import system { FakeLog, FakeStdout }
import learnmap/laws

test "a Window obeys the laws of a join" {
  var windows = List<Window>()
  for from in 0..5 {
    for until in from + 1..=5 { windows.push(Window { from, until }) }
  }

  expect laws.check(windows) == ()
}

test "the demo reaches the same plan in both orders" {
  var stdout = FakeStdout.new()
  code = with Console = edit stdout, Log = FakeLog.new() { main() }
  expect code == 0
  expect stdout.out.utf8_lossy() == """
    In one order:
      Ann is free on Saturday, 9:00 to 17:00
      Bob is free on Sunday, 10:00 to 16:00
      Ann is free on Saturday, 9:00 to 17:00
      Cy is free on Saturday, 14:00 to 20:00
      Dee is free on Sunday, 12:00 to 18:00
        ticket: both days are down to the afternoon
      => Saturday, 14:00 to 17:00
      => Sunday, 12:00 to 16:00
    In the opposite order:
      Dee is free on Sunday, 12:00 to 18:00
      Cy is free on Saturday, 14:00 to 20:00
      Ann is free on Saturday, 9:00 to 17:00
        ticket: both days are down to the afternoon
      Bob is free on Sunday, 10:00 to 16:00
      Ann is free on Saturday, 9:00 to 17:00
      => Saturday, 14:00 to 17:00
      => Sunday, 12:00 to 16:00
    After the freeze:
      Eve is free on Saturday, 8:00 to 22:00
      Flo is free on Saturday, 15:00 to 22:00
        refused: Saturday is already settled
      Gus is free on Sunday, 17:00 to 19:00
        refused: Bob can only do 10:00 to 16:00

    """
}
