import test_tabs { css, open_tab }
import ./helpers/fake_speaker { FakeSpeaker }
import ./helpers/geometry { dial_beats }
import ./helpers/on_stage {
  chosen_beat, open_piece, shove_on, status, tally, title_on_stage, win_two_bells,
}
import ./speaker { Speaker }

with test_tabs, Speaker = FakeSpeaker {}

test "each shove is reported, with who was hurried and who was delayed" {
  tab = open_piece("backbeat")
  expect status(tab).starts_with("Choose a beat")
  shove_on(tab, 7, "cherry left")
  expect status(tab) == "Shoving cherry left on beat 7 delayed C and D."
  shove_on(tab, 3, "oak right")
  expect status(tab) == "Shoving oak right on beat 3 hurried B, and delayed A, C and D."
}

test "the right rhythm in the wrong place is pointed out" {
  tab = open_piece("stomp-stomp-clap")
  expect status(tab) == "That's the right rhythm, but it's 1 beat late."
}

test "two that have fallen into step and need to part are named, until that's undone" {
  tab = open_piece("stomp-stomp-clap")
  shove_on(tab, 5, "oak right")
  expect status(tab).starts_with("B and C are in step on the same board")
  expect tab.is_disabled("Hint")
  tab.click("Undo")
  expect tab.count(css(".stuck")) == 0 and tab.is_enabled("Hint")
}

test "a rhythm that's early, or out by several beats, is described so" {
  tab = open_piece("heartbeat")
  shove_on(tab, 1, "oak right")
  expect status(tab) == "That's the right rhythm, but it's 1 beat early."
  shove_on(tab, 8, "oak right")
  expect status(tab) == "That's the right rhythm, but it's 2 beats early."
}

test "two of one voice are named if the request needs each on a beat of its own" {
  tab = open_piece("stomp-stomp-clap")
  shove_on(tab, 3, "oak right")
  expect status(tab).starts_with("A and B are in step on the same board")
}

test "a perfect win has three stars, and leads on to the next piece" {
  tab = open_tab("/")
  expect not tab.is_visible("Next piece")
  win_two_bells(tab, 0)
  expect status(tab) == "Perfect! It can't be done in fewer shoves."
  expect tab.name_of(css(".award .stars")) == "3 of 3 stars" and tab.count(css(".earned")) == 3

  tab.click("Next piece")
  expect title_on_stage(tab) == "One chord"
    and tally(tab) == "0 shoves"
    and dial_beats(tab) == [2, 8, 4, 6]
  expect chosen_beat(tab) == 1
  tab.back()
  expect title_on_stage(tab) == "Two bells" and tab.address() == "/?piece=two-bells"
}

test "a win is only called perfect in par, and its stars go by how far over it was" {
  tab = open_piece("two-bells")

  // Each of these carries both bells one beat sooner, and leaves them two apart.
  wasted = each(1, 2, 3)
  for beat in [1, 8, 7][..wasted] { shove_on(tab, beat, "oak right") }
  shove_on(tab, [2, 1, 8][wasted - 1], "oak right")
  stars = if wasted == 3 { 1 } else { 2 }
  expect status(tab) == "That's it, in {wasted + 1} shoves! It can be done in 1."
  expect tab.name_of(css(".award .stars")) == "{stars} of 3 stars"
  expect tab.count(css(".award .earned")) == stars
}
