import test_tabs { BrowserTab, css, wait }
import ./helpers/fake_speaker { FakeSpeaker }
import ./helpers/geometry { dial_beats }
import ./helpers/in_program { choose_piece }
import ./helpers/on_stage { open_piece, tally }
import ./speaker { Speaker }

with test_tabs, Speaker = FakeSpeaker {}

const stage = css("svg.stage")

// In "backbeat", the middle of the upper board is at (432, -102), and that of the lower at
// (288, -42).
fn pull_upper_board(tab: BrowserTab, distance: F64) {
  tab.point_at(stage, 432.0, -102.0)
  tab.pointer_down()
  tab.point_at(stage, 432.0 + distance, -102.0)
}

test "a drag shows its shove, and makes it when it's let go" {
  tab = open_piece("backbeat")
  pull_upper_board(tab, -40.0)
  expect tab.texts(css(".fate")) == ["hurried", "delayed"] and tally(tab) == "0 shoves"
  tab.pointer_up()
  wait(550ms)
  expect dial_beats(tab) == [2, 6, 6, 2] and tab.count(css(".fate")) == 0
}

test "a drag that ends over a handle is one shove" {
  tab = open_piece("backbeat")
  pull_upper_board(tab, 104.0)
  tab.pointer_up()
  wait(550ms)
  expect dial_beats(tab) == [2, 6, 8, 8] and tally(tab) == "1 shove"
}

test "a drag that's brought back does nothing" {
  tab = open_piece("backbeat")
  pull_upper_board(tab, 60.0)
  tab.point_at(stage, 436.0, -102.0)
  tab.pointer_up()
  expect tally(tab) == "0 shoves" and tab.count(css(".fate")) == 0
}

test "a finger shoves a board by dragging it, or a metronome on it" {
  tab = open_piece("backbeat")
  (x, y) = each((432.0, -102.0), (360.0, -140.0))
  tab.finger_down(stage, x, y)
  tab.finger_move(stage, 300.0, y)
  tab.finger_up()
  wait(550ms)
  expect dial_beats(tab) == [2, 6, 6, 2] and tally(tab) == "1 shove"
}

test "a touch that's interrupted does nothing, and a second finger is ignored" {
  tab = open_piece("backbeat")
  tab.finger_down(stage, 432.0, -102.0)
  tab.finger_move(stage, 380.0, -102.0)
  tab.finger_down(stage, 288.0, -42.0, finger: 2)
  tab.finger_up(finger: 2)
  expect tab.count(css(".fate")) == 2
  tab.cancel_touch()
  expect tally(tab) == "0 shoves" and tab.count(css(".fate")) == 0
}

test "a drag doesn't carry over to another piece" {
  tab = open_piece("two-bells")
  choose_piece(tab, "Backbeat")
  pull_upper_board(tab, 60.0)
  tab.back()
  tab.pointer_up()
  expect dial_beats(tab) == [2, 4] and tally(tab) == "0 shoves"

  tab.forward()
  tab.point_at(stage, 300.0, -42.0)
  expect tab.count(css(".fate")) == 0
}

// A mouse or a finger, which is moved by pixels from where it pressed.
data Hand { tab: BrowserTab, is_finger: Bool, x: F64, y: F64 }

const window = css(".theater")

// Presses the middle of the target.
fn press(tab: BrowserTab, target: Str, is_finger: Bool) -> Hand {
  box = tab.bounding_box(target)
  (x, y) = ((box.x + box.width / 2.0).round(), (box.y + box.height / 2.0).round())
  if is_finger {
    tab.finger_down(window, x, y)
  } else {
    tab.point_at(window, x, y)
    tab.pointer_down()
  }

  Hand { tab, is_finger, x, y }
}

fn Hand.move(self, right: F64, down: F64 = 0.0) {
  if @is_finger {
    @tab.finger_move(window, @x + right, @y + down)
  } else {
    @tab.point_at(window, @x + right, @y + down)
  }
}

fn Hand.let_go(self) {
  if @is_finger { @tab.finger_up() } else { @tab.pointer_up() }
  wait(700ms)
}

test "a board that's pulled by an arrow is shoved once, the way that it's pulled" {
  set_time_limit(2m)
  (arrow, pull, beats) = each(
    ("oak left", 25.0, [1, 6, 8]),
    ("oak left", 100.0, [1, 6, 8]),
    ("cherry right", -25.0, [8, 4, 2]),
    ("oak left", -25.0, [7, 4, 2]),
    ("oak left", 10.0, [7, 4, 2]),
  )
  tab = open_piece("upstairs")
  tab.set_frame_rate(10)
  hand = press(tab, "Shove {arrow}", each(false, true))
  hand.move(pull)
  hand.let_go()
  expect dial_beats(tab) == beats and tally(tab) == "1 shove"
}

test "an arrow that's pulled and brought back, or slid off, does nothing until it's pressed again" {
  set_time_limit(2m)
  tab = open_piece("upstairs")
  tab.set_frame_rate(10)
  hand = press(tab, "Shove oak left", each(false, true))
  if each(true, false) {
    hand.move(40.0)
    hand.move(0.0)
  } else {
    hand.move(0.0, down: -70.0)
  }

  hand.let_go()
  expect tally(tab) == "0 shoves"
  if hand.is_finger { tab.tap("Shove oak left") } else { tab.click("Shove oak left") }
  wait(700ms)
  expect dial_beats(tab) == [7, 4, 2] and tally(tab) == "1 shove"
}

test "an arrow that's been pressed goes on showing its shove while the mouse is on it" {
  tab = open_piece("upstairs")
  hand = press(tab, "Shove oak left", false)
  hand.let_go()
  expect tab.name_of(css(".aimed")) == "Shove oak left"
  hand.move(0.0, down: -70.0)
  expect tab.count(css(".aimed")) == 0
}

test "a finger that slips down an arrow has still pressed it" {
  tab = open_piece("upstairs")
  hand = press(tab, "Shove oak left", true)
  hand.move(0.0, down: 22.0)
  hand.let_go()
  expect dial_beats(tab) == [7, 4, 2]
}

// These lie on both sides of the 16 px that a drag needs.
const pulls: List<F64> = [0.0, 10.0, -10.0, 15.0, -15.0, 16.0, -16.0, 25.0, -25.0, 100.0, -100.0]

type Pull = Int where 0 <= it < pulls.size

table Height | down: F64 {
  level      | 0.0
  lower      | 22.0
  clear      | -70.0
}

data Stop { pull: Pull, height: Height }
type Stops = List<Stop> where it.size <= 3

// A gesture that has no arrow begins on the wood.
data Gesture { is_upper: Bool, arrow: Side?, is_finger: Bool, stops: Stops }

// What each shove on beat 1 makes of "backbeat".
table outcome(is_upper: Bool, side: Side?) -> List<Int> {
  _     | none         => [2, 6, 7, 1]
  false | some(:left)  => [3, 5, 6, 2]
  false | some(:right) => [1, 7, 8, 8]
  true  | some(:left)  => [2, 6, 6, 2]
  true  | some(:right) => [2, 6, 8, 8]
}

fn Gesture.try_on(self, tab: BrowserTab) {
  wood = if @is_upper { "cherry" } else { "oak" }
  target = @arrow.map(side => "Shove {wood} {side.name}") else css(".{wood} .wood")
  hand = press(tab, target, @is_finger)
  var due = @arrow, is_drag = @arrow is none
  for stop in @stops {
    // A finger that goes up or down the wood is scrolling the page.
    height = if @is_finger and @arrow is none { Height.level } else { stop.height }
    pull = pulls[stop.pull]
    hand.move(pull, down: height.down)
    if pull.abs() >= 16.0 {
      is_drag = true
      due = if pull > 0.0 { :right } else { :left }
    } else {
      due = if is_drag or height == :clear { none } else { @arrow }
    }

    shown = if tab.count(css(".aimed")) > 0 { some(tab.name_of(css(".aimed"))) } else { none }
    expect shown == due.map(side => "Shove {wood} {side.name}")
    expect tally(tab) == "0 shoves"
  }

  hand.let_go()
  expect dial_beats(tab) == outcome(@is_upper, due)
  expect tally(tab) == if due is none { "0 shoves" } else { "1 shove" }
}

test "any press or drag shows one shove or none, never against the pull, and makes just that" (
  gesture: Gesture,
) {
  set_time_limit(2m)
  tab = open_piece("backbeat")

  // This leaves room to pull the leftmost arrow left.
  tab.resize(1920, 800)
  tab.set_frame_rate(10)
  gesture.try_on(tab)
}
