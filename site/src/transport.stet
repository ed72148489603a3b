// Keeps time: where in the bar the pendulums are, and whether they're swinging.
import ./motion
import ./play
import ./stack { Pattern, Shove }

const beat_seconds = 0.25
const jolt_ms = 480.0

// A shove that's being acted out. The game has already made it, and `before` is what it changed.
pub data Jolt { shove: Shove, before: Pattern, progress: F64 = 0.0 }

pub var jolt: Jolt? = none

// While they're held, the pendulums stand still at the chosen beat, to be studied.
pub var is_held = false

var clock = 0.0

pub live position = if @is_held { F64(play.beat) } else { @clock }

// The point at which to draw a metronome, which is between two beats during a jolt.
pub fn point_of(column: Int) -> F64 {
  point = play.game.pattern[column]
  moving = @jolt else return F64(point)
  motion.between(moving.before[column], point, moving.progress)
}

pub fn flash_of(column: Int) -> F64 {
  if @jolt is none { motion.flash(point_of(column), @position) } else { 0.0 }
}

pub fn set_held(should_hold: Bool) {
  @clock = @position
  @is_held = should_hold
}

// Goes straight to the shove's beat, and stays there while the board rolls. So the pendulums are
// seen swinging the ways that decided the shove, whenever it was made.
pub action act_out(shove: Shove, before: Pattern) {
  restart if running

  @clock = F64(shove.beat)
  @jolt = Jolt { shove, before }
  started = await Window.next_frame()
  loop {
    progress = (await Window.next_frame() - started) / jolt_ms
    if progress >= 1.0 { break }
    @jolt = Jolt { shove, before, progress }
  }

  @jolt = none
}

pub fn cancel_jolt() {
  act_out.stop()
  @jolt = none
}

task keep_time {
  run while not @is_held and @jolt is none

  from = @clock
  started = await Window.next_frame()
  loop {
    seconds = (await Window.next_frame() - started) / 1000.0
    @clock = motion.in_bar(from + seconds / beat_seconds)
  }
}
