import ./listening { peak, rate, silence }

test "a click echoes, and then dies away" {
  var hall = Hall(rate), samples = silence(4.0)
  samples[0] = 1.0
  hall.add_to(edit samples)
  expect peak(samples[2..8000]) > 0.01
  expect peak(samples[56_000..]) < 0.0001
}
