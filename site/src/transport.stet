// Keeps time: where in the bar the pendulums are, and the loop that's in step with them.
import ./hearing { Source }
import ./jolt
import ./play
import ./saved_tempo
import ./schedule { Instant, instant_after, instant_of, pulses_in_beat }
import ./speaker { Speaker }
import ./stack { Pattern, Shove }
import ./tempo { pulses_a_second }
import ./visibility
import ./volume

// While they're held, the pendulums stand still at the chosen beat, to be studied.
pub var is_held = false

var clock: Instant = 0
var rewinds = 0

// A loop's sound takes a while to reach the ear, and the clock waits at its start until then.
var is_awaiting_sound = false

// Hold belongs to the piece, so a draft is heard in spite of it.
live is_standing = @is_held and hearing.source == :piece

live is_swinging =
  visibility.is_in_view and hearing.source is not none and not @is_standing and jolt.current is none

live instant = if @is_standing { instant_of(play.beat) } else { @clock }

pub live position = F64(@instant) / F64(pulses_in_beat)

// Whatever marks a tick goes by this. It stops just short of a tick that's still on its way.
pub live heard_to = if @is_awaiting_sound { @position - 0.001 } else { @position }

pub fn set_held(should_hold: Bool) {
  @clock = @instant
  @is_held = should_hold
  hearing.choose(:piece)
}

// Goes straight to the shove's beat, and stays there while the board rolls. So the pendulums are
// seen swinging the ways that decided the shove, whenever it was made.
pub fn act_out(shove: Shove, before: Pattern) {
  hearing.choose(:piece)
  @clock = instant_of(shove.beat)
  jolt.roll(shove, before)
}

// Goes back to the top of the bar, and plays this from there.
pub fn play_from_top(source: Source) {
  jolt.cut_short()
  hearing.choose(source)
  if source is :request(_) { @is_held = false }
  @clock = 0
  @rewinds += 1
}

pub fn rewind() { play_from_top(:piece) }

// The picture follows the sound's clock when there's sound, since two clocks would drift apart.
task keep_time {
  restart on @is_swinging, hearing.notes, volume.setting, @rewinds

  // All that loops was scheduled by `cues`, from the same instant that the picture counts from.
  claim before Speaker.repeat(booked, _) { booked.is_empty() or schedule.cues returned booked }
  claim before instant_after(start, _) {
    Speaker.repeat called
      and every schedule.cues(_, sound_start) returned _ { sound_start == start }
  }

  from = @clock
  is_heard = @is_swinging and volume.is_on
  Speaker.repeat(if is_heard { schedule.cues(hearing.notes, from) } else { [] }, saved_tempo.tempo)
  @is_awaiting_sound = is_heard
  if not @is_swinging { return }
  var frame = await Window.next_frame(), counted = 0.0
  loop {
    by_frames = counted.to_int_clamped(0, Size.largest())
    elapsed = if is_heard { Speaker.pulses_heard() else by_frames } else { by_frames }
    @clock = instant_after(from, elapsed)
    @is_awaiting_sound = is_heard and elapsed == 0
    next_frame = await Window.next_frame()
    counted += (next_frame - frame) * (pulses_a_second(saved_tempo.tempo) / 1000.0)
    frame = next_frame
  }
}
