import test_tabs { BrowserTab, css, wait }
import ./helpers { FakeSpeaker, dial_beats, open_piece, tally }
import ./speaker { Speaker }

with test_tabs, Speaker = FakeSpeaker {}

const stage = css("svg.stage")

// In "backbeat", the middle of the upper board is at (432, -102), and that of the lower at
// (288, -42).
fn pull_upper_board(tab: BrowserTab, distance: F64) {
  tab.point_at(stage, 432.0, -102.0)
  tab.pointer_down()
  tab.point_at(stage, 432.0 + distance, -102.0)
}

test "a drag shows its shove, and makes it when it's let go" {
  tab = open_piece("backbeat")
  pull_upper_board(tab, -40.0)
  expect tab.texts(css(".fate")) == ["hurried", "delayed"] and tally(tab) == "0 shoves"
  tab.pointer_up()
  wait(550ms)
  expect dial_beats(tab) == [2, 6, 6, 2] and tab.count(css(".fate")) == 0
}

test "a drag that ends over a handle is one shove" {
  tab = open_piece("backbeat")
  pull_upper_board(tab, 104.0)
  tab.pointer_up()
  wait(550ms)
  expect dial_beats(tab) == [2, 6, 8, 8] and tally(tab) == "1 shove"
}

test "a drag that's brought back does nothing" {
  tab = open_piece("backbeat")
  pull_upper_board(tab, 60.0)
  tab.point_at(stage, 436.0, -102.0)
  tab.pointer_up()
  expect tally(tab) == "0 shoves" and tab.count(css(".fate")) == 0
}

test "a finger shoves a board by dragging it, or a metronome on it" {
  tab = open_piece("backbeat")
  (x, y) = each((432.0, -102.0), (360.0, -140.0))
  tab.finger_down(stage, x, y)
  tab.finger_move(stage, 300.0, y)
  tab.finger_up()
  wait(550ms)
  expect dial_beats(tab) == [2, 6, 6, 2] and tally(tab) == "1 shove"
}

test "a touch that's interrupted does nothing, and a second finger is ignored" {
  tab = open_piece("backbeat")
  tab.finger_down(stage, 432.0, -102.0)
  tab.finger_move(stage, 380.0, -102.0)
  tab.finger_down(stage, 288.0, -42.0, finger: 2)
  tab.finger_up(finger: 2)
  expect tab.count(css(".fate")) == 2
  tab.cancel_touch()
  expect tally(tab) == "0 shoves" and tab.count(css(".fate")) == 0
}

test "a drag doesn't carry over to another piece" {
  tab = open_piece("two-bells")
  tab.click("Program")
  tab.click(css("dialog a", showing: "Backbeat"))
  pull_upper_board(tab, 60.0)
  tab.back()
  tab.pointer_up()
  expect dial_beats(tab) == [2, 4] and tally(tab) == "0 shoves"

  tab.forward()
  tab.point_at(stage, 300.0, -42.0)
  expect tab.count(css(".fate")) == 0
}
