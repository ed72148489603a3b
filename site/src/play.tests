// Plays the page at random beside a plain model, which is written from the README's rules and calls
// none of the game's code.
import test_tabs { BrowserTab, css, wait }
import ./helpers/fake_speaker { sounding_tempo }
import ./helpers/geometry { dial_beats, hand_pulses, metronome }
import ./helpers/on_stage { chosen_beat, open_piece, tally }
import ./schedule { Cue }
import ./speaker { Speaker }
import ./synth { Sound }
import ./tempo { Tempo }

// Its clock runs faster than the page's, so a picture that went by its own would soon be wrong.
shared type HastySpeaker { played: Size = 0 }

HastySpeaker is Speaker {
  fn wake(self) {}
  fn play(self, _sound: Sound, _gain: F64) {}
  fn damp(self) {}
  fn repeat(edit self, _cues: [Cue], _tempo: Tempo) { @played = 0 }
  fn retime(self, _tempo: Tempo) {}

  fn pulses_heard(edit self) -> Size? {
    @played += 71
    @played
  }
}

// Beats are counted from 1. A board is the columns that it lies under, and unison has no request.
data Setup {
  id: Text,
  boards: List<List<Int>>,
  voices: List<Text>,
  start: List<Int>,
  request: List<(Text, Int)> = [],
}

// The first two are often won by chance.
const setups: List<Setup> = [
  Setup { id: "two-bells", boards: [[0, 1]], voices: ["low_bell", "high_bell"], start: [2, 4] },
  Setup {
    id: "heartbeat",
    boards: [[0, 1]],
    voices: ["drum", "drum"],
    start: [2, 7],
    request: [("drum", 1), ("drum", 2)],
  },
  Setup {
    id: "backbeat",
    boards: [[0, 1, 2, 3], [2, 3]],
    voices: ["drum", "clap", "drum", "clap"],
    start: [2, 6, 7, 1],
    request: [("drum", 1), ("drum", 5), ("clap", 3), ("clap", 7)],
  },
]

type Which = Int where 0 <= it < 3
type Number = Int where 1 <= it <= 8

type Move =
  | choose(Number)
  | shove(is_upper: Bool, is_right: Bool)
  | choose_and_shove(Number, is_right: Bool)
  | undo
  | start_over
  | hold
  | request
  | sound
  | look_away
  | change_tempo(is_faster: Bool)

// A listener who doesn't pause makes the next move while a board is still rolling.
data Turn { move: Move, pauses: Bool }
type Turns = List<Turn> where it.size <= 14

data Model {
  setup: Setup,

  // Each shove's beat, and the pattern that it left.
  history: List<(Int, List<Int>)> = [],
  chosen: Int = 1,
  is_rolling: Bool = false,
  is_held: Bool = false,
  hears_request: Bool = false,
  is_on: Bool = false,
  is_muted: Bool = false,
  tempo: Int = 240,
}

fn Model.beats(self) -> List<Int> { @history.last()?.1 else @setup.start }

fn Model.notes(self) -> List<(Text, Int)> {
  List.filled_by(@setup.start.size, column => (@setup.voices[column], @beats()[column]))
}

fn Model.has_won(self) -> Bool {
  if @setup.request.is_empty() { return Set.of(@beats()).size == 1 }
  Set.of(@notes()) == Set.of(@setup.request)
}

fn Model.choose(edit self, tab: BrowserTab, number: Int) {
  tab.press("{number}")
  @chosen = number
  @is_on = not @is_muted
}

fn Model.push(edit self, tab: BrowserTab, board: Int, is_right: Bool) {
  tab.fire_event(css("#shove-{board}-{if is_right { "right" } else { "left" }}"), "click")
  @is_on = not @is_muted
  if @has_won() { return }
  var beats = @beats()
  for column in @setup.boards[board] {
    swings_right = [0, 1, 2, 3].any(ahead => (@chosen + ahead - beats[column]) % 8 == 0)
    beats[column] += if swings_right == is_right { -1 } else { 1 }
    if beats[column] == 0 { beats[column] = 8 }
    if beats[column] == 9 { beats[column] = 1 }
  }

  @history.push((@chosen, beats))
  @is_rolling = true
  @hears_request = false
  if @has_won() { @is_held = false }
}

// Makes the move on the page and in the model.
fn Model.make(edit self, tab: BrowserTab, move: Move) {
  match move {
    :choose(number) => @choose(tab, number)
    :shove(is_upper, is_right) =>
      @push(tab, if is_upper { @setup.boards.size - 1 } else { 0 }, is_right)
    :choose_and_shove(number, is_right) => {
      @choose(tab, number)
      @push(tab, 0, is_right)
    }
    :undo => {
      tab.press("u")
      (number, _) = @history.pop() else return
      @chosen = number
      @is_rolling = true
      @hears_request = false
    }
    :start_over => {
      tab.press("s")
      @history.clear()
      @is_rolling = false
      @hears_request = false
    }
    :hold => {
      tab.press("p")
      @is_held = not @is_held
      @is_on = not @is_muted
      @hears_request = false
    }
    :request => {
      tab.press("r")
      if @setup.request.is_empty() { return }
      @hears_request = not @hears_request
      @is_rolling = false
      @is_held = false
      if @hears_request { (@is_on, @is_muted) = (true, false) }
    }
    :sound => {
      tab.press("m")
      @is_muted = @is_on
      @is_on = not @is_on
    }
    :look_away => {
      tab.hide()
      expect sounding(tab).is_empty()
      tab.show()
    }
    :change_tempo(is_faster) => {
      tab.press(if is_faster { "=" } else { "-" })
      @tempo = if is_faster { min(@tempo + 20, 320) } else { max(@tempo - 20, 80) }
    }
  }
}

// Each tick that's booked, with where the hand will be when it sounds, in beats counted from 1.
fn sounding(tab: BrowserTab) -> List<(Text, F64)> {
  booked = Speaker.repeat.calls.last() else return []
  played = if Speaker.pulses_heard.calls.last() is some(asked)
      and asked.start_index > booked.start_index {
    (asked.result else none) else 0
  } else {
    0
  }

  hand = hand_pulses(tab)
  booked.args.cues.map(
    cue => (cue.voice.name, F64((hand + cue.delay - played).floor_mod(2000)) / 250.0 + 1.0)
  )
}

fn Model.expect_same(self, tab: BrowserTab) {
  expect tab.texts(css(".tempo output")) == ["{@tempo}"] and sounding_tempo() == @tempo
  expect tally(tab) == @history.size.with_noun("shove", "shoves")
  expect chosen_beat(tab) == @chosen
  expect tab.is_visible("Next piece") == @has_won() and tab.is_visible("Mute") == @is_on
  for column, number in @beats() {
    expect tab.name_of(css(metronome(["A", "B", "C", "D"][column])))
      .contains("ticks on beat {number},")
  }

  if not @is_rolling {
    expect dial_beats(tab) == if @hears_request { [] } else { @beats() }
  }

  if @is_held { expect hand_pulses(tab) == (@chosen - 1) * 250 }
  is_ticking = @is_on and not @is_held and not @is_rolling
  due = if not is_ticking { [] } else if @hears_request { @setup.request } else { @notes() }
  expect sounding(tab) == due.map(((voice, number)) => (voice, F64(number)))
}

test "whatever is done, and however fast, the page shows and sounds what a plain model says" (
  which: Which,
  turns: Turns,
) with test_tabs, Speaker = HastySpeaker {} {
  set_time_limit(10m)
  var model = Model { setup: setups[which] }
  tab = open_piece(model.setup.id)
  tab.set_frame_rate(10)
  for turn in turns {
    model.make(tab, turn.move)
    model.expect_same(tab)
    if turn.pauses {
      wait(900ms)
      model.is_rolling = false
      model.expect_same(tab)
    }
  }
}
