// How to draw a metronome just now, on the stage, on the dial or in a draft.
import ./hearing
import ./jolt
import ./motion
import ./play
import ./transport

// They swing only while it's their own ticks that would be heard.
live are_resting = hearing.source is not some(:piece | :draft(:start))

// Where one of the piece's metronomes ticks, which is between two beats during a jolt.
pub fn point_of(column: Int) -> F64 {
  point = play.game.pattern[column]
  moving = jolt.current else return F64(point)
  motion.between(moving.before[column], point, moving.progress)
}

pub fn lean_at(point: F64) -> F64 {
  if @are_resting { 0.0 } else { motion.lean(point, transport.position) }
}

pub fn flash_at(point: F64) -> F64 {
  if @are_resting or jolt.current is not none {
    0.0
  } else {
    motion.flash(point, transport.heard_to)
  }
}
