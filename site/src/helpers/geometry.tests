// Reads beats and angles back from the drawings of the stage and the dial.
import math { pi }
import test_tabs { BrowserTab, css }

pub fn metronome(letter: Str) -> Text { `[role=img][aria-label^="` + letter + `,"]` }

// The numbers in a transform, a path or a style, in order.
pub fn numbers_in(text: Str) -> List<F64> {
  var spaced: Text = text
  for mark in ["(", ")", ":", "%"] { spaced = spaced.replace(mark, " ") }
  spaced.split(' ').list().filter_map(word => word.to_float())
}

pub fn transform_of(tab: BrowserTab, selector: Str) -> List<F64> {
  numbers_in(tab.attribute(css(selector), "transform") else panic("it has no transform"))
}

pub fn number_of(tab: BrowserTab, selector: Str, attribute: Str) -> F64 {
  (tab.attribute(css(selector), attribute) else "").to_float() else panic("it isn't a number")
}

// How many degrees to the right a metronome's pendulum is leaning.
pub fn angle_of(tab: BrowserTab, letter: Str) -> F64 {
  transform_of(tab, "{metronome(letter)} .arm")[0]
}

// The beat, counted from 1, that a spot on the dial belongs to. It's none between beats.
pub fn beat_at(x: F64, y: F64) -> Int? {
  eighths = (x.atan2(-y) * 4.0 / pi + 8.0)
  if (eighths - eighths.round()).abs() > 0.01 { return none }
  eighths.round().to_int().map(beat => beat % 8 + 1)
}

// Where the dial draws a metronome, in beats that are counted from 1, even between two of them.
pub fn token_position(tab: BrowserTab, column: Int) -> F64 {
  place = transform_of(tab, ".tokens > :nth-child({column + 1})")
  (place[0].atan2(-place[1]) * 4.0 / pi + 8.0) % 8.0 + 1.0
}

// How many pulses into the bar the dial's hand is. The drawing is rounded, but to less than one.
pub fn hand_pulses(tab: BrowserTab) -> Int {
  (transform_of(tab, ".hand")[0] / 360.0 * 2000.0).round().to_int() else panic("it's an angle")
}

// Where the dial draws each metronome, from A onward.
pub fn dial_beats(tab: BrowserTab) -> List<Int> {
  List.filled_by(tab.count(css(".token")), column => {
    place = transform_of(tab, ".tokens > :nth-child({column + 1})")
    beat_at(place[0], place[1]) else panic("a token is between beats")
  })
}
