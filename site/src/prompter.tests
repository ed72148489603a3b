import test_tabs { css, wait }
import ./helpers/fake_speaker { FakeSpeaker }
import ./helpers/in_program { choose_piece }
import ./helpers/on_stage { chosen_beat, open_piece, shove_on, status }
import ./speaker { Speaker }

with test_tabs, Speaker = FakeSpeaker {}

test "each shove is reported, with who was hurried and who was delayed" {
  tab = open_piece("backbeat")
  expect status(tab).starts_with("Choose a beat")
  shove_on(tab, 7, "cherry left")
  expect status(tab) == "Shoving cherry left on beat 7 delayed C and D."
  shove_on(tab, 3, "oak right")
  expect status(tab) == "Shoving oak right on beat 3 hurried B, and delayed A, C and D."
}

test "the right rhythm in the wrong place is pointed out" {
  tab = open_piece("stomp-stomp-clap")
  expect status(tab) == "That's the right rhythm, but it's 1 beat late."
}

test "two that have fallen into step and need to part are named, until that's undone" {
  tab = open_piece("stomp-stomp-clap")
  shove_on(tab, 5, "oak right")
  expect status(tab).starts_with("B and C are in step on the same board")
  expect tab.is_disabled("Hint")
  tab.click("Undo")
  expect tab.count(css(".stuck")) == 0 and tab.is_enabled("Hint")
}

test "a hint chooses its beat and lights its handle, even if it's asked for early" {
  tab = open_piece("two-bells")
  tab.click("Hint")
  wait(100ms)
  expect status(tab) == "Shove oak right on beat 3, to finish."
  expect chosen_beat(tab) == 3
  expect tab.name_of(css(".hinted")) == "Shove oak right"

  // On another beat the same handle would be the wrong move.
  tab.click("Beat 7")
  expect tab.count(css(".hinted")) == 0
  tab.click("Hint")
  expect tab.count(css(".hinted")) == 1
}

test "a hint that's overtaken by a shove is dropped" {
  tab = open_piece("one-chord")
  tab.click("Beat 6")
  tab.click("Shove oak left")
  tab.click("Hint")
  tab.click("Shove oak left")
  wait(550ms)
  expect status(tab).starts_with("Shoving oak left on beat 6")
  expect chosen_beat(tab) == 6
}

test "a hint counts the shoves that are left" {
  tab = open_piece("backbeat")
  tab.click("Hint")
  wait(100ms)
  expect status(tab).ends_with("and it takes 3 more after that.")
}

test "a rhythm that's early, or out by several beats, is described so" {
  tab = open_piece("heartbeat")
  shove_on(tab, 1, "oak right")
  expect status(tab) == "That's the right rhythm, but it's 1 beat early."
  shove_on(tab, 8, "oak right")
  expect status(tab) == "That's the right rhythm, but it's 2 beats early."
}

test "two of one voice are named if the request needs each on a beat of its own" {
  tab = open_piece("stomp-stomp-clap")
  shove_on(tab, 3, "oak right")
  expect status(tab).starts_with("A and B are in step on the same board")
}

test "a hint isn't carried over to another piece" {
  tab = open_piece("one-chord")
  tab.click("Hint")
  wait(100ms)
  expect tab.count(css(".hinted")) == 1
  choose_piece(tab, "Two bells")
  wait(100ms)
  expect status(tab).starts_with("Choose a beat") and tab.count(css(".hint")) == 0
}

test "a win is only called perfect in par, and its stars go by how far over it was" {
  tab = open_piece("two-bells")

  // Each of these carries both bells one beat sooner, and leaves them two apart.
  wasted = each(1, 2, 3)
  for beat in [1, 8, 7][..wasted] { shove_on(tab, beat, "oak right") }
  shove_on(tab, [2, 1, 8][wasted - 1], "oak right")
  stars = if wasted == 3 { 1 } else { 2 }
  expect status(tab) == "That's it, in {wasted + 1} shoves! It can be done in 1."
  expect tab.name_of(css(".award .stars")) == "{stars} of 3 stars"
  expect tab.count(css(".award .earned")) == stars
}
