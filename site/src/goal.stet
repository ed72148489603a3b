// What a listener can be asked for.
import ./swing { Beat, beats_in_bar }
import ./voice { Voice }

pub data Note { voice: Voice, beat: Beat }

// Unison may be on any beat. A rhythm names its beats, and any metronome that has the right voice
// may play a note.
pub type Goal = unison | rhythm(List<Note>)

// The note that each metronome plays.
pub fn notes_played(voices: [Voice], pattern: [Beat]) -> List<Note> {
  require voices.size == pattern.size
  claim result.size == pattern.size
  claim every column, note in result {
    note.voice == voices[column] and note.beat == pattern[column]
  }

  List.filled_by(pattern.size, column => Note { voice: voices[column], beat: pattern[column] })
}

pub fn Goal.is_met(self, voices: [Voice], pattern: [Beat]) -> Bool {
  require voices.size == pattern.size
  claim if self is :unison {
    result == every a in pattern {
      every b in pattern { a == b }
    }
  }

  // Every note that was asked for is played, and nothing else is.
  claim if self is :rhythm(asked) {
    result == every note: Note { asked.has(note) == notes_played(voices, pattern).has(note) }
  }

  :rhythm(notes) = self else return pattern.all(beat => beat == pattern[0])
  played = notes_played(voices, pattern)
  played.all(note => notes.has(note)) and notes.all(note => played.has(note))
}

// If the pattern is the right rhythm in the wrong part of the bar, this is the fewest beats by
// which it's late, or a negative number if it's early. The ear can't tell these apart, so the page
// has to.
pub fn Goal.lateness(self, voices: [Voice], pattern: [Beat]) -> Int? {
  require voices.size == pattern.size
  claim if result is some(late) {
    late != 0 and @is_met(voices, brought_forward(pattern, late))
  }

  claim if @is_met(voices, pattern) {
    result is none
  } else {
    every late in -3..=4 {
      if late != 0 and @is_met(voices, brought_forward(pattern, late)) {
        result is some(found) and found.abs() <= late.abs()
      }
    }
  }

  if @is_met(voices, pattern) { return none }
  for late in [1, -1, 2, -2, 3, -3, 4] {
    if @is_met(voices, brought_forward(pattern, late)) { return late }
  }

  none
}

// The pattern with every tick this many beats sooner.
fn brought_forward(pattern: [Beat], beats: Int) -> List<Beat> {
  require -beats_in_bar < beats < beats_in_bar
  claim result.size == pattern.size
  claim every column, beat in result { (beat + beats).floor_mod(8) == pattern[column] }

  pattern.map(beat => (beat + beats_in_bar - beats) % beats_in_bar)
}

// The notes of one voice's part, from beats that are counted from 1 as they are on the page.
pub fn part(voice: Voice, beats: [Int]) -> List<Note> {
  beats.map(beat => Note { voice, beat: beat - 1 })
}

// The beats on which a voice has a note, in order and once each.
pub fn beats_of(voice: Voice, notes: [Note]) -> List<Beat> {
  claim every beat: Beat { result.has(beat) == notes.has(Note { voice, beat }) }

  bar: List<Beat> = List.filled_by(beats_in_bar, beat => beat)
  bar.filter(beat => notes.has(Note { voice, beat }))
}
