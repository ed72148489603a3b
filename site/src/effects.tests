import test_tabs { wait }
import ./helpers/fake_speaker { FakeSpeaker, played, repeating }
import ./helpers/on_stage { open_piece, shove_on }

with test_tabs, Speaker = FakeSpeaker {}

test "held pendulums sound only the ticks of each beat that's chosen" {
  tab = open_piece("two-bells")
  tab.click("Hold on beat 1")
  for beat in [4, 3, 2] { tab.click("Beat {beat}") }
  wait(3s)
  expect repeating().is_empty() and played() == [:tick(:high_bell), :tick(:low_bell)]
}

test "a shove of held pendulums sounds what it brings to their beat, once the board has settled" {
  tab = open_piece("two-bells")
  tab.click("Hold on beat 1")
  tab.click("Shove oak right")
  expect played() == [:rumble]
  wait(550ms)
  expect played() == [:rumble, :tick(:low_bell)]
}

test "starting over while held sounds what it brings back to the chosen beat" {
  tab = open_piece("two-bells")
  shove_on(tab, 1, "oak right")
  tab.click("Beat 4")
  tab.click("Hold on beat 4")
  tab.click("Start over")
  expect played() == [:rumble, :tick(:high_bell)]
}

test "a win lets go of held pendulums, and is greeted with a chord" {
  tab = open_piece("two-bells")
  tab.click("Hold on beat 1")
  shove_on(tab, 3, "oak right")
  expect played() == [:rumble, :swell]
  expect repeating() == [(:low_bell, 0), (:high_bell, 0)]
}
