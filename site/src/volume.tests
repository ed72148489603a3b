import test_tabs { wait }
import ./helpers/fake_speaker { FakeSpeaker, played, repeating }
import ./helpers/geometry { hand_pulses }
import ./helpers/on_stage { open_piece, shove_on }

with test_tabs, Speaker = FakeSpeaker {}

test "the page is silent until something is pressed, and then ticks from where the hand is" {
  tab = open_piece("two-bells")
  wait(600ms)
  expect repeating().is_empty() and Speaker.wake.calls.is_empty()
  hand = hand_pulses(tab)
  tab.click(each("Turn on sound", "Beat 3"))
  expect 550 < hand <= 600
  expect repeating() == [(:low_bell, 2250 - hand), (:high_bell, 750 - hand)]
  expect tab.is_visible("Mute")
}

test "a muted page stays silent through shoves" {
  tab = open_piece("two-bells")
  tab.click("Turn on sound")
  tab.click("Mute")
  shove_on(tab, 3, "oak right")
  expect repeating().is_empty() and played().is_empty()
  tab.click("Turn on sound")
  expect repeating().size == 2
}

test "a hidden tab is silent, and starts again when it's shown" {
  tab = open_piece("two-bells")
  tab.click("Turn on sound")
  tab.hide()
  expect repeating().is_empty()
  tab.show()
  expect repeating().size == 2
}
