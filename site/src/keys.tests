import random
import test_tabs { css, wait }
import ./helpers/fake_speaker { FakeSpeaker }
import ./helpers/geometry { dial_beats }
import ./helpers/in_program { choose_piece }
import ./helpers/on_stage { chosen_beat, open_piece, shove_on, status, tally }
import ./speaker { Speaker }

with test_tabs, Speaker = FakeSpeaker {}

test "a digit, the arrow keys and Enter make a shove, and U takes it back" {
  tab = open_piece("backbeat")
  for key in ["7", "left", "up", "up"] { tab.press(key) }
  expect tab.is_focused("Shove cherry left") and tab.texts(css(".fate")) == ["delayed", "delayed"]
  tab.press("enter")
  wait(550ms)
  expect dial_beats(tab) == [2, 6, 8, 2]

  tab.press("down")
  tab.press("right")
  tab.press("space")
  expect status(tab).starts_with("Shoving oak right on beat 7")
  tab.press("u")
  expect tally(tab) == "1 shove"
  tab.press("s")
  expect tally(tab) == "0 shoves"
}

test "an arrow key goes on from the handle that has the focus, after the pointer has left it" {
  tab = open_piece("dembow")
  tab.click("Shove maple left")
  tab.hover("Beat 4")
  tab.press("right")
  expect tab.is_focused("Shove maple right")
}

test "the other letters do what the help says" {
  tab = open_piece("heartbeat")
  tab.press("m")
  expect tab.is_visible("Mute")
  tab.press("p")
  expect tab.attribute("Hold on beat 1", "aria-pressed") == "true"
  tab.press("r")
  expect tab.attribute("Hear the request", "aria-pressed") == "true"
  tab.press("h")
  wait(50ms)
  expect status(tab).starts_with("Shove oak")
}

test "the sound stays muted if M is held down a little too long" {
  tab = open_piece("two-bells")
  tab.click("Turn on sound")
  tab.key_down("m")
  tab.key_repeat("m")
  tab.key_up("m")
  expect tab.is_visible("Turn on sound")
}

test "a key that's held down acts once, except that Undo and the climb through the boards go on" {
  set_time_limit(120s)
  tab = open_piece("dembow")
  for _ in 0..3 { shove_on(tab, 2, "oak right") }
  commands = listed_keys + other_keys + beat_keys
  command = commands[each(0..commands.size)]
  key = command.keys.replace("mod+", "").replace("shift+", "").replace("plus", "+")
  if command.keys.starts_with("mod+") { tab.key_down("ctrl") }
  if command.keys.starts_with("shift+") { tab.key_down("shift") }
  tab.key_down(key)
  wait(50ms)
  once = (tab.screen(), Speaker.repeat.calls.size)
  tab.key_repeat(key)
  wait(50ms)
  goes_on = command.id is :undo | :climb(1)
  expect ((tab.screen(), Speaker.repeat.calls.size) != once) == goes_on
}

test "keys do nothing to the game while the help is open" {
  tab = open_piece("two-bells")
  tab.click("How to play")
  tab.press("4")
  tab.press("escape")
  expect tab.count(css("dialog")) == 0 and chosen_beat(tab) == 1
}

test "keys for what isn't there do nothing" {
  tab = open_piece("two-bells")
  for key in ["9", "u", "r", "n", "down", "down"] { tab.press(key) }
  expect dial_beats(tab) == [2, 4] and tab.is_focused("Shove oak right")
}

test "N goes on from a win" {
  tab = open_piece("two-bells")
  for key in ["3", "right", "enter", "n"] { tab.press(key) }
  expect tab.address() == "/?piece=one-chord" and dial_beats(tab) == [2, 8, 4, 6]
}

type Way = left | right | up | down

fn handle(board: Int, side: Side) -> Text { css("#shove-{board}-{side.name}") }

// The pointer needs Chromium, where opening a page takes as long as twenty moves. So this makes a
// few long runs, where generated inputs would make many short ones.
test "an arrow key takes one step from the focus and shows that shove, whatever came before" {
  set_time_limit(10m)
  var rng = random.new(each(0..5))

  // Both of these pieces have four boards.
  tab = open_piece("tutti")
  tab.set_frame_rate(10)
  choose_piece(tab, "Dembow")
  tab.press("right")
  var board = 0, side = Side.right, is_on_tutti = false
  for _ in 0..60 {
    // Up to seven other moves come before each key, though most often there are few.
    for _ in 0..rng.below(rng.below(8) + 1) {
      (level, end) = (rng.below(4), Side.all[rng.below(2)])
      match rng.below(4) {
        0 => tab.hover(handle(level, end))
        1 => tab.hover("Beat 4")
        2 => {
          tab.click(handle(level, end))
          tab.press("s")
          (board, side) = (level, end)
        }
        else => {
          if is_on_tutti { tab.forward() } else { tab.back() }
          is_on_tutti = not is_on_tutti
        }
      }
    }

    way = Way.all[rng.below(4)]
    tab.press(way.name)
    match way {
      :left => side = :left
      :right => side = :right
      :up => board = min(board + 1, 3)
      :down => board = max(board - 1, 0)
    }

    expect tab.is_focused(handle(board, side))
    expect tab.attribute(css(".aimed"), "id") == "shove-{board}-{side.name}"
  }
}
