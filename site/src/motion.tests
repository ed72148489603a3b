import ./swing { Beat, swing }

test "a pendulum is drawn moving the way that the rules say it swings" {
  (point, beat) = (each(0..8), each(0..8))
  moved = lean(F64(point), F64(beat) + 0.01) - lean(F64(point), F64(beat))
  expect moved.abs() > 0.002
  expect swing(point, beat) == if moved > 0.0 { :right } else { :left }
}

test "a tick lights its own beat and no other" (point: Beat, beat: Beat) {
  expect flash(F64(point), F64(beat)) == if point == beat { 1.0 } else { 0.0 }
}

test "positions wrap at both ends of the bar" {
  expect [in_bar(8.0), in_bar(17.5), in_bar(-1.0), in_bar(3.25)] == [0.0, 1.5, 7.0, 3.25]
}

test "a metronome that's moved over the bar line takes the short way" {
  expect 7.0 < between(7, 0, 0.5) < 8.0
  expect -1.0 < between(0, 7, 0.5) < 0.0
  expect between(3, 3, 0.5) == 3.0
}
