// When each tick sounds. The picture and the sound both start from one instant in the bar and count
// the same pulses from there, and this file proves that they then agree for ever.
import ./goal { Note }
import ./swing { Beat, beats_in_bar }
import ./voice { Voice }

// Time is counted in pulses, which are fixed parts of a beat, however long that lasts.
pub const pulses_in_beat = 250
pub const pulses_in_bar = pulses_in_beat * beats_in_bar

// Pulses into the bar.
pub type Instant = Int where 0 <= it < pulses_in_bar

pub fn instant_of(beat: Beat) -> Instant { beat * pulses_in_beat }

// Where the picture is, this many pulses after it started from `from`.
pub fn instant_after(from: Instant, elapsed: Size) -> Instant { (from + elapsed) % pulses_in_bar }

// A tick that first sounds after `delay` pulses, and then once in every bar.
pub data Cue { voice: Voice, delay: Instant }

spec fn Cue.sounds_at(self, elapsed: Size) -> Bool {
  elapsed >= @delay and (elapsed - @delay) % pulses_in_bar == 0
}

// The first of its ticks that comes no sooner than this.
pub fn Cue.next_tick(self, earliest: Size) -> Size {
  claim result >= earliest and @sounds_at(result)
  claim every elapsed in earliest..result { not @sounds_at(elapsed) }

  earliest + (@delay - earliest).floor_mod(pulses_in_bar)
}

pub fn cues(notes: [Note], from: Instant) -> List<Cue> {
  claim result.size == notes.size

  // A note is heard when, and only when, the picture reaches its beat.
  claim every i, note in notes {
    result[i].voice == note.voice and every elapsed: Size {
      result[i].sounds_at(elapsed) == (instant_after(from, elapsed) == note.beat * pulses_in_beat)
    }
  }

  notes.map(note => Cue {
    voice: note.voice,
    delay: (instant_of(note.beat) + pulses_in_bar - from) % pulses_in_bar,
  })
}
