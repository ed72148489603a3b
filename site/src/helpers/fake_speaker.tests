// A speaker for the page tests, and what it has been told to play.
import ../schedule { Cue }
import ../speaker { Speaker }
import ../synth { Sound }
import ../tempo { Tempo }
import ../voice { Voice }

// Real sound runs on real time, and a test's page doesn't, so most tests use this speaker.
// It reports `stuck_at` as the pulses that have been heard, whatever the page's own clock says.
pub data FakeSpeaker { stuck_at: Size? = none }

pub FakeSpeaker is Speaker {
  fn wake(self) {}
  fn play(self, _sound: Sound, _gain: F64) {}
  fn damp(self) {}
  fn repeat(self, _cues: [Cue], _tempo: Tempo) {}
  fn retime(self, _tempo: Tempo) {}
  fn pulses_heard(self) -> Size? { @stuck_at }
}

// The tempo that the speaker was given last.
pub fn sounding_tempo() -> Int? {
  booked = try Speaker.repeat.calls.last()
  if Speaker.retime.calls.last() is some(changed) and changed.start_index > booked.start_index {
    return changed.args.tempo
  }

  booked.args.tempo
}

// Each tick of the latest loop, with how many pulses after the loop's start it first sounds.
pub fn repeating() -> List<(Voice, Int)> {
  latest = Speaker.repeat.calls.last() else return []
  latest.args.cues.map(cue => (cue.voice, cue.delay))
}

// Each sound that has been played once.
pub fn played() -> List<Sound> { Speaker.play.calls.map(call => call.args.sound) }
