// The bar, and what a shove does to one metronome.
//
// A pendulum goes there and back once in a bar. It ticks as it nears the right end of its swing, so
// on every beat it's plainly moving one way or the other.

pub const beats_in_bar = 8

// One of the eight points in the bar. They're counted from 0 here, and from 1 on the page.
pub type Beat = Int where 0 <= it < beats_in_bar

pub type Side = left | right

pub fn Side.opposite(self) -> Side {
  if self == :left { :right } else { :left }
}

// How many beats there are to wait from one point in the bar until another.
pub fn beats_until(from: Beat, to: Beat) -> Beat {
  claim (from + result) % beats_in_bar == to

  (to + beats_in_bar - from) % beats_in_bar
}

pub fn sooner(point: Beat) -> Beat {
  claim beats_until(result, point) == 1

  (point + beats_in_bar - 1) % beats_in_bar
}

pub fn later(point: Beat) -> Beat {
  claim beats_until(point, result) == 1

  (point + 1) % beats_in_bar
}

// Which way a metronome that ticks at `point` is swinging on `beat`. It swings right on the beat of
// its tick and on the three that lead up to it.
pub fn swing(point: Beat, beat: Beat) -> Side {
  claim (result == :right) == any early in 0..=3 { (beat + early) % 8 == point }

  if beats_until(beat, point) < beats_in_bar / 2 { :right } else { :left }
}

// Where a metronome ticks after a shove toward `side` has reached it on `beat`.
pub fn nudged(point: Beat, beat: Beat, side: Side) -> Beat {
  if swing(point, beat) == side { sooner(point) } else { later(point) }
}

// Half a bar later every pendulum is going the other way, so the opposite shove does the same.
pub proof fn half_a_bar_reverses(point: Beat, beat: Beat, other: Beat, side: Side) {
  require beats_until(beat, other) == beats_in_bar / 2
  claim swing(point, other) == swing(point, beat).opposite()
  claim nudged(point, other, side.opposite()) == nudged(point, beat, side)
}
