// Keeps time: where in the bar the pendulums are, whether they're swinging, and what's heard.
import ./hearing { Source }
import ./motion
import ./play
import ./saved_tempo
import ./schedule { Instant, instant_after, instant_of, pulses_in_beat }
import ./speaker { Speaker }
import ./stack { Pattern, Shove }
import ./synth { Sound }
import ./tempo { pulses_a_second }
import ./visibility
import ./volume

const jolt_ms = 480.0

// A shove that's being acted out. The game has already made it, and `before` is what it changed.
pub data Jolt { shove: Shove, before: Pattern, progress: F64 = 0.0 }

pub var jolt: Jolt? = none

// While they're held, the pendulums stand still at the chosen beat, to be studied.
pub var is_held = false

var clock: Instant = 0
var rewinds = 0

// A loop's sound takes a while to reach the ear, and the clock waits at its start until then.
var is_awaiting_sound = false

// Hold belongs to the piece, so a draft is heard in spite of it.
live is_standing = @is_held and hearing.source == :piece

live is_swinging =
  visibility.is_in_view and hearing.source is not none and not @is_standing and @jolt is none

live instant = if @is_standing { instant_of(play.beat) } else { @clock }

live may_sound =
  volume.is_on and visibility.is_in_view and hearing.source is some(:piece | :request(_))

pub live position = F64(@instant) / F64(pulses_in_beat)

// Whatever marks a tick goes by this. It stops just short of a tick that's still on its way.
pub live heard_to = if @is_awaiting_sound { @position - 0.001 } else { @position }

// The point at which to draw a metronome, which is between two beats during a jolt.
pub fn point_of(column: Int) -> F64 {
  point = play.game.pattern[column]
  moving = @jolt else return F64(point)
  motion.between(moving.before[column], point, moving.progress)
}

pub fn lean_of(column: Int) -> F64 {
  if hearing.is_request { 0.0 } else { motion.lean(point_of(column), @position) }
}

pub fn flash_of(column: Int) -> F64 {
  if @jolt is none and not hearing.is_request {
    motion.flash(point_of(column), @heard_to)
  } else {
    0.0
  }
}

pub fn set_held(should_hold: Bool) {
  @clock = @instant
  @is_held = should_hold
  hearing.choose(:piece)
}

fn sound(it: Sound, gain: F64 = 1.0) {
  if @may_sound { Speaker.play(it, gain) }
}

// Goes straight to the shove's beat, and stays there while the board rolls. So the pendulums are
// seen swinging the ways that decided the shove, whenever it was made.
pub action act_out(shove: Shove, before: Pattern) {
  restart if running

  hearing.choose(:piece)
  @clock = instant_of(shove.beat)
  @jolt = Jolt { shove, before }
  sound(:rumble)
  started = await Window.next_frame()
  loop {
    progress = (await Window.next_frame() - started) / jolt_ms
    if progress >= 1.0 { break }
    @jolt = Jolt { shove, before, progress }
  }

  @jolt = none
  if play.is_won { sound(:swell) }
}

// Goes back to the top of the bar, and plays this from there.
pub fn play_from_top(source: Source) {
  act_out.stop()
  @jolt = none
  hearing.choose(source)
  if source is :request(_) { @is_held = false }
  @clock = 0
  @rewinds += 1
}

pub fn rewind() { play_from_top(:piece) }

// The picture follows the sound's clock when there's sound, since two clocks would drift apart.
task keep_time {
  restart on @is_swinging, hearing.notes, volume.setting, @rewinds

  // All that loops was scheduled by `cues`, from the same instant that the picture counts from.
  claim before Speaker.repeat(booked, _) { booked.is_empty() or schedule.cues returned booked }
  claim before instant_after(start, _) {
    Speaker.repeat called
      and every schedule.cues(_, sound_start) returned _ { sound_start == start }
  }

  from = @clock
  is_heard = @is_swinging and volume.is_on
  Speaker.repeat(if is_heard { schedule.cues(hearing.notes, from) } else { [] }, saved_tempo.tempo)
  @is_awaiting_sound = is_heard
  if not @is_swinging { return }
  var frame = await Window.next_frame(), counted = 0.0
  loop {
    by_frames = counted.to_int_clamped(0, Size.largest())
    elapsed = if is_heard { Speaker.pulses_heard() else by_frames } else { by_frames }
    @clock = instant_after(from, elapsed)
    @is_awaiting_sound = is_heard and elapsed == 0
    next_frame = await Window.next_frame()
    counted += (next_frame - frame) * (pulses_a_second(saved_tempo.tempo) / 1000.0)
    frame = next_frame
  }
}

// Held pendulums can be stepped through the bar, and each beat's ticks sound once.
task sound_held_beat {
  run while @is_held and @jolt is none
  restart on play.beat, hearing.notes

  gain = synth.gain_for(hearing.notes.map(note => note.voice))
  for note in hearing.notes {
    if note.beat == play.beat { sound(:tick(note.voice), gain: gain) }
  }
}

// A chord or a held bell rings for most of a bar, which mustn't outlast Mute or a hidden tab.
task damp_when_silenced {
  run while not @may_sound

  Speaker.damp()
}
