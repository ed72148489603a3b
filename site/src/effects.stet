// The sounds that the piece on stage makes just once, beside its loop. A draft has none.
import ./hearing
import ./jolt
import ./play
import ./speaker { Speaker }
import ./synth { Sound }
import ./transport
import ./visibility
import ./volume

live may_sound =
  volume.is_on and visibility.is_in_view and hearing.source is some(:piece | :request(_))

pub fn sound(it: Sound, gain: F64 = 1.0) {
  if @may_sound { Speaker.play(it, gain) }
}

// Held pendulums can be stepped through the bar, and each beat's ticks sound once.
task sound_held_beat {
  run while transport.is_held and jolt.current is none
  restart on play.beat, hearing.notes

  gain = synth.gain_for(hearing.notes.map(note => note.voice))
  for note in hearing.notes {
    if note.beat == play.beat { sound(:tick(note.voice), gain: gain) }
  }
}

// A chord or a held bell rings for most of a bar, which mustn't outlast Mute or a hidden tab.
task damp_when_silenced {
  run while not @may_sound

  Speaker.damp()
}
