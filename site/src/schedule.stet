// When each tick sounds. The picture and the sound both start from one instant in the bar and count
// the same milliseconds from there, and this file proves that they then agree for ever.
import ./goal { Note }
import ./swing { Beat, beats_in_bar }
import ./voice { Voice }

pub const beat_ms = 250
pub const bar_ms = beat_ms * beats_in_bar

// Milliseconds into the bar.
pub type Instant = Int where 0 <= it < bar_ms

pub fn instant_of(beat: Beat) -> Instant { beat * beat_ms }

// Where the picture is, this long after it started from `from`.
pub fn instant_after(from: Instant, elapsed_ms: Size) -> Instant { (from + elapsed_ms) % bar_ms }

// A tick that first sounds after `delay_ms`, and then once in every bar.
pub data Cue { voice: Voice, delay_ms: Instant }

spec fn Cue.sounds_at(self, elapsed_ms: Size) -> Bool {
  elapsed_ms >= @delay_ms and (elapsed_ms - @delay_ms) % bar_ms == 0
}

// The first of its ticks that comes no sooner than this.
pub fn Cue.next_tick(self, earliest_ms: Size) -> Size {
  claim result >= earliest_ms and @sounds_at(result)
  claim every elapsed_ms in earliest_ms..result { not @sounds_at(elapsed_ms) }

  earliest_ms + (@delay_ms - earliest_ms).floor_mod(bar_ms)
}

pub fn cues(notes: [Note], from: Instant) -> List<Cue> {
  claim result.size == notes.size

  // A note is heard when, and only when, the picture reaches its beat.
  claim every i, note in notes {
    result[i].voice == note.voice and every elapsed_ms: Size {
      result[i].sounds_at(elapsed_ms) == (instant_after(from, elapsed_ms) == note.beat * beat_ms)
    }
  }

  notes.map(note => Cue {
    voice: note.voice,
    delay_ms: (instant_of(note.beat) + bar_ms - from) % bar_ms,
  })
}
