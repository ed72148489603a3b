// How the whole beats of the rules become smooth movement. A position is a moment in the bar, in
// beats, from 0 up to 8.
import math { pi, tau }
import ./swing { Beat, Side, beats_in_bar }

pub const bar = F64(beats_in_bar)

// A tick's flash is over before the next beat, so that only one beat is ever lit.
const flash_beats = 0.9

// Brings any number of beats back into the bar.
pub fn in_bar(beats: F64) -> F64 { beats - (beats / bar).floor() * bar }

// How far over a pendulum is, from -1 at the left to 1 at the right. It turns half a beat after its
// tick, so no beat catches it standing still.
pub fn lean(point: F64, position: F64) -> F64 { ((position - point - 0.5) * tau / bar).cos() }

// This is 1 at the moment of a tick, and fades to 0.
pub fn flash(point: F64, position: F64) -> F64 {
  max(0.0, 1.0 - in_bar(position - point) / flash_beats)
}

// The shorter way round the bar from one beat to another, which is negative if that's backward.
pub fn steps(from: Beat, to: Beat) -> F64 { in_bar(F64(to - from) + bar / 2.0) - bar / 2.0 }

// Eases from one beat to another, as `progress` goes from 0 to 1.
pub fn between(from: Beat, to: Beat, progress: F64) -> F64 {
  F64(from) + steps(from, to) * (1.0 - (progress * pi).cos()) / 2.0
}

// How far a shoved board has rolled. It goes out quickly, and drifts back.
pub fn lurch(side: Side, progress: F64) -> F64 {
  reach = if side == :right { 16.0 } else { -16.0 }
  reach * (progress.sqrt() * pi).sin()
}
