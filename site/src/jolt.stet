// The moment after a shove, in which its board rolls and the metronomes glide to their new beats.
import ./effects
import ./play
import ./stack { Pattern, Shove }

const jolt_ms = 480.0

// The game has already made the shove, and `before` is what it changed.
pub data Jolt { shove: Shove, before: Pattern, progress: F64 = 0.0 }

pub var current: Jolt? = none

pub action roll(shove: Shove, before: Pattern) {
  restart if running

  @current = Jolt { shove, before }
  effects.sound(:rumble)
  started = await Window.next_frame()
  loop {
    progress = (await Window.next_frame() - started) / jolt_ms
    if progress >= 1.0 { break }
    @current = Jolt { shove, before, progress }
  }

  @current = none
  if play.is_won { effects.sound(:swell) }
}

pub fn cut_short() {
  roll.stop()
  @current = none
}
