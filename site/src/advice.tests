import test_tabs { BrowserTab, css, wait }
import ./helpers/fake_speaker { FakeSpeaker }
import ./helpers/in_composer { compose, play_draft }
import ./helpers/in_program { choose_piece }
import ./helpers/on_stage { chosen_beat, open_piece, status }
import ./speaker { Speaker }

with test_tabs, Speaker = FakeSpeaker {}

test "a hint chooses its beat and lights its handle, even if it's asked for early" {
  tab = open_piece("two-bells")
  tab.click("Hint")
  wait(100ms)
  expect status(tab) == "Shove oak right on beat 3, to finish."
  expect chosen_beat(tab) == 3
  expect tab.name_of(css(".hinted")) == "Shove oak right"

  // On another beat the same handle would be the wrong move.
  tab.click("Beat 7")
  expect tab.count(css(".hinted")) == 0
  tab.click("Hint")
  expect tab.count(css(".hinted")) == 1
}

test "a hint counts the shoves that are left" {
  tab = open_piece("backbeat")
  tab.click("Hint")
  wait(100ms)
  expect status(tab).ends_with("and it takes 3 more after that.")
}

test "a hint that's overtaken by a shove is dropped" {
  tab = open_piece("one-chord")
  tab.click("Beat 6")
  tab.click("Shove oak left")
  tab.click("Hint")
  tab.click("Shove oak left")
  wait(550ms)
  expect status(tab).starts_with("Shoving oak left on beat 6")
  expect chosen_beat(tab) == 6
}

test "a hint that's slow to come leaves alone a beat that has been chosen since" {
  tab = open_piece("two-bells")
  tab.click("Hint")
  expect status(tab) == "Thinking…"
  tab.click("Beat 5")
  wait(100ms)
  expect status(tab) == "Shove oak right on beat 3, to finish." and chosen_beat(tab) == 5
}

test "starting over after a hint doesn't give the answer away again" {
  tab = open_piece("two-bells")
  tab.click("Hint")
  wait(100ms)
  tab.click(css(".hinted"))
  tab.click("Start over")
  wait(100ms)
  expect status(tab).starts_with("Choose a beat") and tab.count(css(".hinted")) == 0
}

test "a hint isn't carried over to another piece" {
  tab = open_piece("one-chord")
  tab.click("Hint")
  wait(100ms)
  expect tab.count(css(".hinted")) == 1
  choose_piece(tab, "Two bells")
  wait(100ms)
  expect status(tab).starts_with("Choose a beat") and tab.count(css(".hint")) == 0
}

test "a hint doesn't carry over to a copy of its piece" {
  tab = open_piece("upstairs")
  tab.click("Hint")
  wait(100ms)
  expect tab.count(css(".hinted")) == 1
  compose(tab)
  play_draft(tab)
  wait(100ms)
  expect tab.count(css(".hinted, .advised, .hint")) == 0
}

test "a hint's beat is marked while another is chosen, and its handle lit while it's chosen" {
  tab = open_piece("upstairs")
  tab.click("Hint")
  wait(100ms)
  words = status(tab)
  expect words.starts_with("Shove oak right on beat 6")
  expect tab.name_of(css(".hinted")) == "Shove oak right" and tab.count(css(".advised")) == 0

  tab.click("Beat 3")
  expect status(tab) == words and chosen_beat(tab) == 3 and tab.count(css(".hinted")) == 0
  expect tab.texts(css(".advised:has(+ .bulb)")) == ["6"]
  expect tab.attribute("Beat 6", "aria-description") == "The hint's beat"

  tab.click("Beat 6")
  expect tab.name_of(css(".hinted")) == "Shove oak right" and tab.count(css(".advised")) == 0

  tab.click(each("Beat 3", "Beat 6"))
  tab.click("Shove oak right")
  wait(550ms)
  expect tab.count(css(".advised, .bulb, .hinted")) == 0
}

type Number = Int where 1 <= it <= 8
type Move = ask | choose(Number) | shove(is_right: Bool) | undo | start_over | leave_and_return

// A listener who doesn't pause makes the next move while the page is still thinking.
data Turn { move: Move, pauses: Bool }
type Turns = List<Turn> where it.size <= 10

data Model {
  // The beat of each shove.
  history: List<Int> = [],
  chosen: Int = 1,

  // Whether the latest move was to ask for a hint.
  has_just_asked: Bool = false,

  // Whether a hint has been asked for since the game last changed.
  wants_hint: Bool = false,
}

fn Model.make(edit self, tab: BrowserTab, move: Move) {
  match move {
    :ask => tab.press("h")
    :choose(number) => {
      tab.press("{number}")
      @chosen = number
    }
    :shove(is_right) => {
      tab.fire_event("Shove oak {if is_right { "right" } else { "left" }}", "click")
      @history.push(@chosen)
    }
    :undo => {
      tab.press("u")
      @chosen = @history.pop() else return
    }
    :start_over => {
      tab.press("s")
      if @history.is_empty() { return }
      @history.clear()
    }
    :leave_and_return => {
      choose_piece(tab, "Two bells")
      tab.back()
      self = Model {}
    }
  }

  @has_just_asked = move == :ask
  if move is not :choose(_) { @wants_hint = @has_just_asked }
}

// The beat that the prompter's hint names, if it's giving one.
fn hinted_beat(tab: BrowserTab) -> Int? {
  words = status(tab)
  if not words.starts_with("Shove ") { return none }
  (try words.cut_text("on beat ").1).first_bytes(1).to_int() else panic("it's a beat")
}

fn Model.expect_same(edit self, tab: BrowserTab) {
  if @has_just_asked and hinted_beat(tab) is some(beat) { @chosen = beat }
  expect chosen_beat(tab) == @chosen
  is_hinting = status(tab) == "Thinking…" or hinted_beat(tab) is not none
  expect is_hinting == (@wants_hint and tab.count(css(".stuck")) == 0)
  marked: List<Text> = if hinted_beat(tab) is some(beat) and beat != @chosen {
    ["{beat}"]
  } else {
    []
  }

  expect tab.texts(css(".advised")) == marked
  expect (tab.count(css(".hinted")) == 1) == (hinted_beat(tab) == @chosen)
}

// The oak board alone can't win this piece, so every shove is taken.
test "a hint lasts until the game changes, and the beat is the one chosen last" (turns: Turns) {
  set_time_limit(5m)
  var model = Model {}
  tab = open_piece("backbeat")
  tab.set_frame_rate(10)
  for turn in turns {
    model.make(tab, turn.move)
    model.expect_same(tab)
    if turn.pauses {
      wait(100ms)
      model.expect_same(tab)
    }
  }

  wait(100ms)
  model.expect_same(tab)
}
