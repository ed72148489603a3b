// What the page tests share.
import math { pi }
import test_tabs { BrowserTab, becomes_true, css, open_tab, wait }
import ./design { Design }
import ./game { Puzzle }
import ./goal { Goal, Note, notes_played, part }
import ./names { letter_of }
import ./repertoire
import ./schedule { Cue }
import ./speaker { Speaker }
import ./stack { Board }
import ./synth { Sound }
import ./tempo { Tempo }
import ./voice { Voice }

// Real sound runs on real time, and a test's page doesn't, so most tests use this speaker.
// It reports `stuck_at` as the pulses that have been heard, whatever the page's own clock says.
pub data FakeSpeaker { stuck_at: Size? = none }

pub FakeSpeaker is Speaker {
  fn wake(self) {}
  fn play(self, _sound: Sound, _gain: F64) {}
  fn damp(self) {}
  fn repeat(self, _cues: [Cue], _tempo: Tempo) {}
  fn retime(self, _tempo: Tempo) {}
  fn pulses_heard(self) -> Size? { @stuck_at }
}

pub fn open_piece(id: Str) -> BrowserTab { open_tab("/?piece={id}") }

pub fn metronome(letter: Str) -> Text { `[role=img][aria-label^="` + letter + `,"]` }

// The numbers in a transform, a path or a style, in order.
pub fn numbers_in(text: Str) -> List<F64> {
  var spaced: Text = text
  for mark in ["(", ")", ":", "%"] { spaced = spaced.replace(mark, " ") }
  spaced.split(' ').list().filter_map(word => word.to_float())
}

pub fn transform_of(tab: BrowserTab, selector: Str) -> List<F64> {
  numbers_in(tab.attribute(css(selector), "transform") else panic("it has no transform"))
}

pub fn number_of(tab: BrowserTab, selector: Str, attribute: Str) -> F64 {
  (tab.attribute(css(selector), attribute) else "").to_float() else panic("it isn't a number")
}

// How many degrees to the right a metronome's pendulum is leaning.
pub fn angle_of(tab: BrowserTab, letter: Str) -> F64 {
  transform_of(tab, "{metronome(letter)} .arm")[0]
}

// The beat, counted from 1, that a spot on the dial belongs to. It's none between beats.
pub fn beat_at(x: F64, y: F64) -> Int? {
  eighths = (x.atan2(-y) * 4.0 / pi + 8.0)
  if (eighths - eighths.round()).abs() > 0.01 { return none }
  eighths.round().to_int().map(beat => beat % 8 + 1)
}

// Where the dial draws a metronome, in beats that are counted from 1, even between two of them.
pub fn token_position(tab: BrowserTab, column: Int) -> F64 {
  place = transform_of(tab, ".tokens > :nth-child({column + 1})")
  (place[0].atan2(-place[1]) * 4.0 / pi + 8.0) % 8.0 + 1.0
}

// How many pulses into the bar the dial's hand is. The drawing is rounded, but to less than one.
pub fn hand_pulses(tab: BrowserTab) -> Int {
  (transform_of(tab, ".hand")[0] / 360.0 * 2000.0).round().to_int() else panic("it's an angle")
}

// Where the dial draws each metronome, from A onward.
pub fn dial_beats(tab: BrowserTab) -> List<Int> {
  List.filled_by(tab.count(css(".token")), column => {
    place = transform_of(tab, ".tokens > :nth-child({column + 1})")
    beat_at(place[0], place[1]) else panic("a token is between beats")
  })
}

// Chooses a beat, shoves as in "oak left", and waits for the board to settle. Its click has no
// pointer, since a pointer's position would move the test to Chromium, which is far slower.
pub fn shove_on(tab: BrowserTab, beat: Int, what: Str) {
  tab.click("Beat {beat}")
  tab.fire_event("Shove {what}", "click")
  wait(550ms)
}

pub fn tally(tab: BrowserTab) -> Text { tab.texts(css(".tally b"))[0] }

pub fn status(tab: BrowserTab) -> Text { tab.texts(css(".prompter [role=status]"))[0] }

// Wins the first piece in one shove, after wasting twice this many.
pub fn win_two_bells(tab: BrowserTab, detours: Int) {
  for _ in 0..detours {
    shove_on(tab, 1, "oak right")
    shove_on(tab, 1, "oak left")
  }

  shove_on(tab, 3, "oak right")
}

// All of a puzzle in one line: its boards, each metronome's start, the request and the par. Beats
// are counted from 1.
pub fn in_full(puzzle: Puzzle) -> Text {
  start = notes_played(puzzle.stack.voices, puzzle.start)
  request = if puzzle.goal is :rhythm(notes) { spelled(notes) } else { "unison" }
  "{spans(puzzle.stack.boards)} | {spelled(start)} | {request} | {puzzle.par}"
}

fn spelled(notes: [Note]) -> Text {
  notes.map(note => "{note.voice.name.replace("_bell", "")} {note.beat + 1}").join(", ")
}

// Each board's first and last metronome, as in "AD CD".
pub fn spans(boards: [Board]) -> Text {
  boards.map(board => "{letter_of(board.first)}{letter_of(board.last)}").join(" ")
}

pub fn design_of(id: Str) -> Design {
  piece = repertoire.find(id) else panic("there's no such piece")
  Design.copied_from(piece.puzzle) else panic("it's within the limits")
}

// Beats are counted from 1.
pub fn starting_on(take design: Design, beats: [Int]) -> Design {
  design.set_pattern(beats.map(beat => beat - 1))
  design
}

// Backbeat's stack, with another request and D on 2. Its par is 3.
pub fn hush() -> Design {
  var design = starting_on(design_of("backbeat"), [2, 6, 7, 2])
  design.set_goal(:rhythm(part(:drum, [1, 4]) + part(:clap, [3, 7])))
  design
}

// Six voices on four storeys, which is as wide, tall and wordy as a piece can be. Its par is 9.
pub fn tower() -> Design {
  voices = [Voice.block, :clap, :low_bell, :middle_bell, :high_bell, :top_bell]
  boards = List.filled_by(4, first => Board { first, last: 5 })
  request = Goal.rhythm(notes_played(voices, [0, 2, 3, 4, 5, 7]))
  Design.of(notes_played(voices, [3, 0, 0, 5, 0, 2]), boards, request)
    else panic("it's within the limits")
}

pub const hush_title = "Hush <b> & 100% #1 ü"
pub const hush_code = "0402050115061103230003121648757368203c623e2026203130302520233120c3bcz"

// Waits for a link's par to be worked out.
pub fn open_link(code: Str, browser: Str = "tab") -> BrowserTab {
  tab = open_tab("/?c={code}", browser: browser)
  expect becomes_true(30s, () => not tab.is_visible("Setting the stage…"))
  tab
}

pub fn title_on_stage(tab: BrowserTab) -> Text { tab.texts(css("hgroup h2"))[0] }

pub fn win_hush(tab: BrowserTab) {
  shove_on(tab, 7, "oak right")
  for _ in 0..2 { shove_on(tab, 3, "cherry right") }
}

// Each of Your pieces as in "Again 3", with its stars.
pub fn your_pieces(tab: BrowserTab) -> List<Text> {
  tab.click("Program")
  listed = List.filled_by(tab.count(css(".yours li")), i => {
    row = ".yours li:nth-of-type({i + 1})"
    "{tab.texts(css("{row} b"))[0]} {tab.count(css("{row} .earned"))}"
  })

  tab.click(css("dialog button", text: "Close"))
  listed
}

pub fn compose(tab: BrowserTab) {
  tab.click("Program")
  tab.click(css("dialog button", text: "Compose"))
}

// Waits for the verdict on the draft.
pub fn verdict_of(tab: BrowserTab) -> Text {
  expect becomes_true(1m, () => tab.texts(css(".verdict")) != ["Thinking…"])
  tab.texts(css(".verdict"))[0]
}

// The starting beats on the draft's stack, from A onward.
pub fn draft_beats(tab: BrowserTab) -> List<Int> {
  List.filled_by(tab.count(css(".sketch .tag")), column => {
    tab.texts(css("{metronome(letter_of(column))} .tag"))[0].to_int() else panic("it's a beat")
  })
}

// Composes `hush` from Backbeat.
pub fn compose_hush() -> BrowserTab {
  tab = open_piece("backbeat")
  compose(tab)
  for cell in ["Drum on beat 5", "Drum on beat 4", "Start D on beat 2"] { tab.click(cell) }
  expect verdict_of(tab) == "The par is 3."
  tab
}

pub fn tempo_shown(tab: BrowserTab) -> Int {
  tab.texts(css(".tempo output"))[0].to_int() else panic("it's a number")
}

pub fn set_tempo(tab: BrowserTab, wanted: Int) {
  gap = wanted - tempo_shown(tab)
  for _ in 0..gap.abs() / 20 {
    tab.click(if gap < 0 { "Slower" } else { "Faster" })
  }

  expect tempo_shown(tab) == wanted
}

// The hand goes halfway round in half of this time, and all the way in all of it. A frame's worth
// of the slack is for when it's looked at.
pub fn expect_bar_of(tab: BrowserTab, length: Duration) {
  wait(50ms)
  from = hand_pulses(tab)
  for gone in [1000, 0] {
    wait(length / 2)
    off_by = (hand_pulses(tab) - from - gone + 1000).floor_mod(2000) - 1000
    expect off_by.abs() * length.ms() <= 2000 * 20
  }
}

// The tempo that the speaker was given last.
pub fn sounding_tempo() -> Int? {
  booked = try Speaker.repeat.calls.last()
  if Speaker.retime.calls.last() is some(changed) and changed.start_index > booked.start_index {
    return changed.args.tempo
  }

  booked.args.tempo
}
