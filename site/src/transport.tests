import test_tabs { css, wait }
import ./helpers/fake_speaker { FakeSpeaker, repeating }
import ./helpers/geometry { dial_beats, hand_pulses, metronome, transform_of }
import ./helpers/in_program { choose_piece }
import ./helpers/on_stage { open_piece, shove_on }

with test_tabs, Speaker = FakeSpeaker {}

test "undoing and starting over change what's heard too" {
  tab = open_piece("two-bells")
  shove_on(tab, 1, "oak right")
  expect repeating() == [(:low_bell, 0), (:high_bell, 500)]
  tab.click(each("Undo", "Start over"))
  wait(550ms)
  expect repeating() == [(:low_bell, 250), (:high_bell, 750)]
}

test "starting over goes back to the top of the bar, even if the notes stay the same" {
  tab = open_piece("two-bells")
  shove_on(tab, 8, "oak right")
  shove_on(tab, 8, "oak left")
  expect dial_beats(tab) == [2, 4] and repeating() == [(:low_bell, 500), (:high_bell, 1000)]
  tab.click("Start over")
  expect repeating() == [(:low_bell, 250), (:high_bell, 750)]
  wait(200ms)
  expect 160 < hand_pulses(tab) <= 200
}

test "the picture follows the sound's clock, and not its own"
    with Speaker = FakeSpeaker { stuck_at: 6750 } {
  tab = open_piece("two-bells")
  tab.click("Turn on sound")
  wait(100ms)
  expect transform_of(tab, ".hand") == [135.0]
  expect tab.attribute(css("{metronome("A")} .lamp"), "opacity") == "0"
  expect tab.attribute(css("{metronome("B")} .lamp"), "opacity") == "1"
}

test "a tick at the very start of a loop isn't shown until it has reached the ear"
    with Speaker = FakeSpeaker { stuck_at: 0 } {
  tab = open_piece("two-bells")
  shove_on(tab, 3, "oak right")
  expect repeating() == [(:low_bell, 0), (:high_bell, 0)]
  expect tab.count(css(`.lamp[opacity="0"]`)) == 2 and tab.count(css(`.note[opacity="0"]`)) == 2

  choose_piece(tab, "Heartbeat")
  tab.click("Hear the request")
  wait(100ms)
  expect repeating() == [(:drum, 0), (:drum, 250)]
  expect tab.count(css(`.outline[fill-opacity="0.3"]`)) == 2
}
