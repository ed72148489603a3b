// Whether the listener has the sound on.
import ./speaker { Speaker }

// A browser keeps a page silent until something on it has been pressed.
pub type Volume = not_yet | on | muted

pub var setting = Volume.not_yet
pub live is_on = @setting == :on

pub fn turn_on() {
  Speaker.wake()
  @setting = :on
}

// Choosing a beat, shoving and holding call this, so that the sound starts unless it's been muted.
pub fn wake() {
  if @setting != :muted { turn_on() }
}

pub fn toggle() {
  if @is_on { @setting = :muted } else { turn_on() }
}
