// How to draw a metronome just now, on the stage, on the dial or in a draft.
import ./hearing
import ./jolt
import ./motion
import ./play
import ./transport

// They swing only while it's their own ticks that would be heard.
live are_resting = hearing.source is not some(:piece | :draft(:start))

// These are worked out once a frame for all the metronomes. Nothing ticks during a jolt.
live swing_position = if @are_resting { none } else { some(transport.position) }

live tick_position = if @are_resting or jolt.current is not none {
  none
} else {
  some(transport.heard_to)
}

// Where one of the piece's metronomes ticks, which is between two beats during a jolt.
pub fn point_of(column: Int) -> F64 {
  point = play.game.pattern[column]
  moving = jolt.current else return F64(point)
  motion.between(moving.before[column], point, moving.progress)
}

pub fn lean_at(point: F64) -> F64 { motion.lean(point, @swing_position else return 0.0) }

pub fn flash_at(point: F64) -> F64 { motion.flash(point, @tick_position else return 0.0) }
