// Where things lie on the dial, in the drawing's units. The first beat is at the top, the bar runs
// clockwise, and each metronome has a circular track of its own.
import math { tau }
import ./motion { bar }
import ./voice { Voice }

pub const rim = 158.0

const hub = 40.0
const widest_track = 38.0

pub data Spot { x: F64, y: F64 }

pub fn spot(position: F64, radius: F64) -> Spot {
  angle = position * tau / bar
  Spot { x: radius * angle.sin(), y: -radius * angle.cos() }
}

pub fn Spot.text(self) -> Text { "{@x.to_fixed(1)} {@y.to_fixed(1)}" }

pub fn degrees(position: F64) -> Text { (position * 360.0 / bar).to_fixed(1) }

pub fn width(voices: [Voice]) -> F64 { min((rim - hub) / F64(voices.size), widest_track) }

// Metronomes of one voice have neighboring tracks, so that one outline can take in all that may
// play a note.
pub fn radius(voices: [Voice], column: Int) -> F64 {
  voice = voices[column]
  further_out = voices.count(other => Int(other) > Int(voice))
    + voices[column + 1..].count(other => other == voice)
  rim - 5.0 - (F64(further_out) + 0.5) * width(voices)
}

// The radiuses of a voice's innermost and outermost tracks.
pub fn band(voices: [Voice], voice: Voice) -> (F64, F64)? {
  first = try voices.find(voice)
  last = try voices.find_last_where(other => other == voice)
  (radius(voices, first), radius(voices, last))
}

// The path of a slice of the dial, clockwise from one position to another.
pub fn slice(from: F64, to: F64) -> Text {
  "M 0 0 L {spot(from, rim).text()} A {rim} {rim} 0 0 1 {spot(to, rim).text()} Z"
}

// The path along a track between two positions that are less than half a bar apart.
pub fn arc(from: F64, to: F64, track: F64) -> Text {
  sweep = if to > from { 1 } else { 0 }
  "M {spot(from, track).text()} A {track} {track} 0 0 {sweep} {spot(to, track).text()}"
}
