test "if both deadlines have passed the earlier decides, and in a tie the time limit does" {
  (limit, expected): (Duration?, Cutoff) =
    each((2s, :time_limit), (4s, :time_limit), (4.001s, :stop), (none, :stop))
  began = Clock.monotonic()
  var deadline = Deadline.new(began, limit)
  deadline.shorten_for_stop(began + 1s)
  expect deadline.cutoff_by(began + 1m) == expected
}
