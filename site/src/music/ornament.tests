import ./examples { ornament_for, ranged }

fn figure(ornament: Ornament, interval: Int) -> List<Int?> {
  List.filled_by(ornament.beats(), beat => ornament.steps_at(beat, interval))
}

test "the most specific match wins, wherever it is in the list" {
  ornaments = [
    ornament_for(:anything),
    ornament_for(:leap, going: :up),
    ornament_for(:leap),
    ornament_for(:wide_leap, going: :up),
  ]
  expect [0, 3, -3, 9, -9].map(it => choose(ornaments, it, 1)) == [0, 1, 2, 3, 2]
}

test "size counts before direction" {
  catch_alls = [
    ornament_for(:anything, going: :up),
    ornament_for(:anything, going: :down),
    ornament_for(:leap),
  ]
  expect [-9, -3, -2, 2, 3, 9].map(it => choose(catch_alls, it, 1)) == [2, 2, 1, 0, 2, 2]
  leaps = [
    ornament_for(:leap, going: :up),
    ornament_for(:leap, going: :down),
    ornament_for(:wide_leap),
  ]
  expect [-5, -4, 4, 5].map(it => choose(leaps, it, 1)) == [2, 1, 0, 2]
}

test "a direction that's left over doesn't help a repeated note to win" {
  expect choose([ornament_for(:repeat), ornament_for(:repeat, going: :up)], 0, 1) == 0
}

test "a tie goes to the first ornament that's switched on" {
  step = ornament_for(:step)
  expect choose([step, step], 1, 1) == 0
  expect choose([Ornament { ..step, is_on: false }, step], 1, 1) == 1
  expect choose([step], 2, 1) is none
  expect choose([], 0, 1) is none
}

test "after size and direction, the range with fewer generations wins" {
  (step, anything) = (ornament_for(:step), ornament_for(:anything))
  (a, b, winner) = each(
    (step, ranged(step, 2), 1),
    (ranged(step, 2), ranged(step, 1, last: 8), 1),
    (ranged(step, 1, last: 2), ranged(step, 2, last: 3), 0),
    (ranged(step, 1, last: 3), ranged(step, 2, last: 3), 1),
    (ranged(anything, 2, last: 2), step, 1),
    (ranged(step, 2, last: 2), ornament_for(:step, going: :up), 1),
  )
  expect choose([a, b], 1, 2) == winner
}

test "the latest start still has more generations than the longest range that stops" {
  step = ornament_for(:step)
  expect [7, 8, 9].map(it => choose([ranged(step, 8), ranged(step, 1, last: 8)], 1, it))
    == [1, 1, 0]
}

test "a run is played as drawn, stretched over a wider leap, and turned over for a fall" {
  run = ornament_for(:leap)
  expect figure(run, 4) == [0, 1, 2, 3]
  expect figure(run, 8) == [0, 2, 4, 6]
  expect figure(run, 3) == [0, 0, 1, 2]
  expect figure(run, -8) == [0, -2, -4, -6]
}
