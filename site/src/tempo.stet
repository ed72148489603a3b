// How fast the bar goes by. Nothing in the rules or the schedule knows of it: it only says how long
// a pulse lasts.
import ./schedule { pulses_in_bar }
import ./swing { beats_in_bar }
import ./synth { sample_rate }

// The dial's beats in a minute.
pub type Tempo = Int where 80 <= it <= 320 and it % 20 == 0

pub const slowest: Tempo = 80
const usual: Tempo = 240

pub fn from_saved(text: Str?) -> Tempo {
  claim if text?.to_int() is some(number) and 80 <= number <= 320 and number % 20 == 0 {
    result == number
  } else {
    result == 240
  }

  number = text?.to_int() else return usual
  Tempo.of(number) else usual
}

pub type Step = slower | faster

// This is none at either end.
pub fn stepped(tempo: Tempo, step: Step) -> Tempo? {
  claim if step == :slower {
    result == if tempo == 80 { none } else { some(tempo - 20) }
  }

  claim if step == :faster {
    result == if tempo == 320 { none } else { some(tempo + 20) }
  }

  Tempo.of(if step == :slower { tempo - 20 } else { tempo + 20 })
}

// A bar is a whole number of samples, since a browser may round a loop to one, and the sound would
// then drift from the picture.
pub fn bar_samples(tempo: Tempo) -> Int {
  // The tempo that this makes is true to one part in ten thousand.
  claim 9_999 * tempo * result <= 10_000 * 60 * 8 * sample_rate <= 10_001 * tempo * result

  // The slowest tempo's bar has room for any other's.
  claim 0 < result <= 6 * sample_rate and (tempo != slowest or result == 6 * sample_rate)

  60 * beats_in_bar * sample_rate / tempo
}

pub fn bar_seconds(tempo: Tempo) -> F64 { F64(bar_samples(tempo)) / F64(sample_rate) }

pub fn pulses_a_second(tempo: Tempo) -> F64 { F64(pulses_in_bar) / bar_seconds(tempo) }
