test "a pendulum swings right up to its tick, and left for the four beats after it" {
  sides = List.filled_by(8, beat => swing(5, beat))
  expect sides == [:left, :left, :right, :right, :right, :right, :left, :left]
}

test "a shove to the right on the third beat gathers the bar toward the gap before that beat" {
  expect List.filled_by(8, point => nudged(point, 2, :right)) == [1, 2, 1, 2, 3, 4, 7, 0]
}

test "a shove to the left on the third beat drives the bar away from that gap" {
  expect List.filled_by(8, point => nudged(point, 2, :left)) == [7, 0, 3, 4, 5, 6, 5, 6]
}
