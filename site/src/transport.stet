// Keeps time: where in the bar the pendulums are.
import ./motion

const beat_seconds = 0.25

pub var position = 0.0

task keep_time {
  started = await Window.next_frame()
  loop {
    now = await Window.next_frame()
    @position = motion.in_bar((now - started) / 1000.0 / beat_seconds)
  }
}
