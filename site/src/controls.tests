import test_tabs { css, wait }
import ./helpers/fake_speaker { FakeSpeaker }
import ./helpers/geometry { angle_of, beat_at, dial_beats, metronome, transform_of }
import ./helpers/on_stage { chosen_beat, open_piece, shove_on, tally, win_two_bells }
import ./speaker { Speaker }

with test_tabs, Speaker = FakeSpeaker {}

test "a shove hurries what swings with it and delays what swings against it, above that board" {
  tab = open_piece("backbeat")
  expect dial_beats(tab) == [2, 6, 7, 1]
  shove_on(tab, 7, "cherry left")
  expect dial_beats(tab) == [2, 6, 8, 2]
  shove_on(tab, 1, "oak right")
  expect dial_beats(tab) == [1, 7, 1, 1]
  expect tally(tab) == "2 shoves"
}

test "a shove does the same however long the listener hesitates" {
  set_time_limit(120s)
  tab = open_piece("backbeat")
  tab.set_frame_rate(10)
  tab.click("Beat 6")
  wait(each(0ms, 300ms, 1100ms, 1m))
  tab.click("Shove oak right")
  wait(1s)
  expect dial_beats(tab) == [3, 5, 6, 8] and tally(tab) == "1 shove"
}

test "pointing at a handle shows what it would do, and does nothing" {
  tab = open_piece("backbeat")
  tab.click("Beat 4")
  tab.hover("Shove cherry right")
  expect tab.texts(css("{metronome("C")} .fate")) == ["hurried"]
  expect tab.texts(css(".fate")) == ["hurried", "delayed"]
  places = [1, 2].map(n => transform_of(tab, ".forecasts > :nth-child({n}) circle"))
  expect places.map(place => beat_at(place[0], place[1]) else 0) == [6, 2]
  expect dial_beats(tab) == [2, 6, 7, 1] and tally(tab) == "0 shoves"

  tab.hover("Beat 4")
  expect tab.count(css(".fate")) == 0 and tab.count(css(".forecast")) == 0
}

test "a shoved board rolls with those above it, while the hand waits on the shove's beat" {
  tab = open_piece("dembow")
  tab.click("Beat 3")
  tab.click("Shove maple left")
  wait(130ms)
  shifts =
    ["oak", "cherry", "maple", "ash"].map(wood => transform_of(tab, ".{wood} .load")[0].round())
  expect shifts == [0.0, 0.0, -16.0, -16.0]
  expect transform_of(tab, ".hand") == [90.0]
}

test "undoing a shove rolls its board the other way" {
  tab = open_piece("dembow")
  shove_on(tab, 3, "maple left")
  tab.click("Undo")
  wait(130ms)
  expect transform_of(tab, ".maple .load")[0].round() == 16.0
    and transform_of(tab, ".hand") == [90.0]
}

test "shoves that come faster than the boards can roll all count" {
  tab = open_piece("one-chord")
  tab.double_click("Shove oak right")
  wait(550ms)
  expect dial_beats(tab) == [8, 8, 2, 8] and tally(tab) == "2 shoves"
}

test "undo goes back a shove and to its beat, and starting over goes back to the start" {
  tab = open_piece("backbeat")
  expect tab.is_disabled("Undo") and tab.is_disabled("Start over")
  shove_on(tab, 7, "cherry left")
  shove_on(tab, 1, "oak right")
  tab.click("Beat 5")
  tab.click("Undo")
  wait(550ms)
  expect dial_beats(tab) == [2, 6, 8, 2] and tally(tab) == "1 shove"
  expect chosen_beat(tab) == 1

  tab.click("Shove oak left")
  tab.click("Start over")
  wait(100ms)
  expect dial_beats(tab) == [2, 6, 7, 1] and tally(tab) == "0 shoves"
}

test "a won piece takes no more shoves, but can be undone" {
  tab = open_piece("two-bells")
  win_two_bells(tab, 0)
  tab.fire_event("Shove oak right", "pointerenter")
  expect tab.count(css(".fate")) == 0
  tab.fire_event("Shove oak right", "click")
  expect dial_beats(tab) == [3, 3] and tally(tab) == "1 shove"
  tab.click("Undo")
  expect not tab.is_visible("Next piece") and tab.is_enabled("Hint")
}

test "held pendulums stand at the chosen beat, and go on from there when they're let go" {
  tab = open_piece("two-bells")
  tab.click("Hold on beat 1")
  tab.click("Beat 4")
  wait(700ms)
  expect transform_of(tab, ".hand") == [135.0]
  expect angle_of(tab, "A") == 8.8 and angle_of(tab, "B") == 21.25
  tab.click("Hold on beat 4")
  wait(260ms)
  expect 170.0 < transform_of(tab, ".hand")[0] < 185.0
}

test "a handle works from the keyboard, and a key that's held down shoves once" {
  tab = open_piece("one-chord")
  tab.focus("Shove oak left")
  tab.press("tab")
  expect tab.texts(css(".fate")) == ["hurried", "delayed", "hurried", "delayed"]
  tab.key_down("enter")
  tab.key_repeat("enter")
  tab.key_up("enter")
  expect tally(tab) == "1 shove"
}

test "the tally gives the piece's par" {
  expect open_piece("gallop").texts(css(".tally")) == ["0 shoves (par 5)"]
}

test "the boards that a shove would spare are dimmed" {
  tab = open_piece("dembow")
  tab.hover("Shove maple left")
  expect tab.texts(css(".spared .wood")) == ["Oak", "Cherry"]
}

test "after a win, a note starts to rise at each tick" {
  tab = open_piece("two-bells")
  shove_on(tab, 3, "oak right")
  tab.click("Hold on beat 3")
  expect tab.count(css(`.note[opacity="1"]`)) == 2
  tab.click("Beat 2")
  expect tab.count(css(`.note[opacity="0"]`)) == 2
}
