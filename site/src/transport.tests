import math { pi }
import test_tabs { BrowserTab, css, wait }
import ./helpers/fake_speaker { FakeSpeaker, played, repeating }
import ./helpers/geometry {
  angle_of, dial_beats, hand_pulses, metronome, token_position, transform_of,
}
import ./helpers/in_program { choose_piece }
import ./helpers/on_stage { open_piece, shove_on }
import ./names { letter_of }

with test_tabs, Speaker = FakeSpeaker {}

test "a board rumbles with no ticks, and then the new pattern starts from the shove's beat" {
  tab = open_piece("backbeat")
  tab.click("Beat 7")
  tab.click("Shove cherry left")
  expect repeating().is_empty() and played() == [:rumble]
  wait(550ms)
  expect dial_beats(tab) == [2, 6, 8, 2]
  expect repeating() == [(:drum, 750), (:clap, 1750), (:drum, 250), (:clap, 750)]
}

test "undoing and starting over change what's heard too" {
  tab = open_piece("two-bells")
  shove_on(tab, 1, "oak right")
  expect repeating() == [(:low_bell, 0), (:high_bell, 500)]
  tab.click(each("Undo", "Start over"))
  wait(550ms)
  expect repeating() == [(:low_bell, 250), (:high_bell, 750)]
}

test "starting over goes back to the top of the bar, even if the notes stay the same" {
  tab = open_piece("two-bells")
  shove_on(tab, 8, "oak right")
  shove_on(tab, 8, "oak left")
  expect dial_beats(tab) == [2, 4] and repeating() == [(:low_bell, 500), (:high_bell, 1000)]
  tab.click("Start over")
  expect repeating() == [(:low_bell, 250), (:high_bell, 750)]
  wait(200ms)
  expect 160 < hand_pulses(tab) <= 200
}

test "during a shove or its undoing, each metronome is drawn going from its old beat to its new" {
  tab = open_piece("backbeat")
  tab.click("Beat 5")
  tab.click("Shove oak right")
  expect_glide(tab, [2, 6, 7, 1], [1.0, -1.0, -1.0, 1.0])
  tab.click("Undo")
  expect_glide(tab, [3, 5, 6, 2], [-1.0, 1.0, 1.0, -1.0])
  tab.click("Beat 1")
  tab.click("Shove cherry right")
  expect_glide(tab, [2, 6, 7, 1], [0.0, 0.0, 1.0, -1.0])
}

// Watches a whole jolt, in which each metronome should go this many beats from where it was.
fn expect_glide(tab: BrowserTab, from: [Int], steps: [F64]) {
  hand = F64(hand_pulses(tab)) / 250.0 + 1.0

  // Each wait leads to a moment at which between this much and that of the way has been gone.
  for (pause, least, most) in [
    (0ms, 0.0, 0.0),
    (130ms, 0.05, 0.25),
    (130ms, 0.4, 0.6),
    (130ms, 0.75, 0.95),
  ] {
    wait(pause)
    for column, beat in from {
      drawn_at = token_position(tab, column)
      gone = (drawn_at - F64(beat) + 12.0) % 8.0 - 4.0
      expect (gone - steps[column] * (least + most) / 2.0).abs()
        < (most - least) / 2.0 * steps[column].abs() + 0.01

      // The pendulum shows the same as the dial does.
      expect (
        angle_of(tab, letter_of(column)) - 23.0 * ((hand - drawn_at - 0.5) * pi / 4.0).cos()
      ).abs() < 0.1
    }

    // Nothing ticks meanwhile, so nothing is lit.
    expect repeating().is_empty() and tab.count(css(`.lamp[opacity="0"]`)) == from.size
  }

  wait(160ms)
}

test "the picture follows the sound's clock, and not its own"
    with Speaker = FakeSpeaker { stuck_at: 6750 } {
  tab = open_piece("two-bells")
  tab.click("Turn on sound")
  wait(100ms)
  expect transform_of(tab, ".hand") == [135.0]
  expect tab.attribute(css("{metronome("A")} .lamp"), "opacity") == "0"
  expect tab.attribute(css("{metronome("B")} .lamp"), "opacity") == "1"
}

test "a tick at the very start of a loop isn't shown until it has reached the ear"
    with Speaker = FakeSpeaker { stuck_at: 0 } {
  tab = open_piece("two-bells")
  shove_on(tab, 3, "oak right")
  expect repeating() == [(:low_bell, 0), (:high_bell, 0)]
  expect tab.count(css(`.lamp[opacity="0"]`)) == 2 and tab.count(css(`.note[opacity="0"]`)) == 2

  choose_piece(tab, "Heartbeat")
  tab.click("Hear the request")
  wait(100ms)
  expect repeating() == [(:drum, 0), (:drum, 250)]
  expect tab.count(css(`.outline[fill-opacity="0.3"]`)) == 2
}

test "held pendulums sound only the ticks of each beat that's chosen" {
  tab = open_piece("two-bells")
  tab.click("Hold on beat 1")
  for beat in [4, 3, 2] { tab.click("Beat {beat}") }
  wait(3s)
  expect repeating().is_empty() and played() == [:tick(:high_bell), :tick(:low_bell)]
}

test "a shove of held pendulums sounds what it brings to their beat, once the board has settled" {
  tab = open_piece("two-bells")
  tab.click("Hold on beat 1")
  tab.click("Shove oak right")
  expect played() == [:rumble]
  wait(550ms)
  expect played() == [:rumble, :tick(:low_bell)]
}

test "starting over while held sounds what it brings back to the chosen beat" {
  tab = open_piece("two-bells")
  shove_on(tab, 1, "oak right")
  tab.click("Beat 4")
  tab.click("Hold on beat 4")
  tab.click("Start over")
  expect played() == [:rumble, :tick(:high_bell)]
}

test "a win lets go of held pendulums, and is greeted with a chord" {
  tab = open_piece("two-bells")
  tab.click("Hold on beat 1")
  shove_on(tab, 3, "oak right")
  expect played() == [:rumble, :swell]
  expect repeating() == [(:low_bell, 0), (:high_bell, 0)]
}
