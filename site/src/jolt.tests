import math { pi }
import test_tabs { BrowserTab, css, wait }
import ./helpers/fake_speaker { FakeSpeaker, played, repeating }
import ./helpers/geometry { angle_of, dial_beats, hand_pulses, token_position }
import ./helpers/on_stage { open_piece }
import ./names { letter_of }
import ./speaker { Speaker }

with test_tabs, Speaker = FakeSpeaker {}

test "a board rumbles with no ticks, and then the new pattern starts from the shove's beat" {
  tab = open_piece("backbeat")
  tab.click("Beat 7")
  tab.click("Shove cherry left")
  expect repeating().is_empty() and played() == [:rumble]
  wait(550ms)
  expect dial_beats(tab) == [2, 6, 8, 2]
  expect repeating() == [(:drum, 750), (:clap, 1750), (:drum, 250), (:clap, 750)]
}

test "during a shove or its undoing, each metronome is drawn going from its old beat to its new" {
  tab = open_piece("backbeat")
  tab.click("Beat 5")
  tab.click("Shove oak right")
  expect_glide(tab, [2, 6, 7, 1], [1.0, -1.0, -1.0, 1.0])
  tab.click("Undo")
  expect_glide(tab, [3, 5, 6, 2], [-1.0, 1.0, 1.0, -1.0])
  tab.click("Beat 1")
  tab.click("Shove cherry right")
  expect_glide(tab, [2, 6, 7, 1], [0.0, 0.0, 1.0, -1.0])
}

// Watches a whole jolt, in which each metronome should go this many beats from where it was.
fn expect_glide(tab: BrowserTab, from: [Int], steps: [F64]) {
  hand = F64(hand_pulses(tab)) / 250.0 + 1.0

  // Each wait leads to a moment at which between this much and that of the way has been gone.
  for (pause, least, most) in [
    (0ms, 0.0, 0.0),
    (130ms, 0.05, 0.25),
    (130ms, 0.4, 0.6),
    (130ms, 0.75, 0.95),
  ] {
    wait(pause)
    for column, beat in from {
      drawn_at = token_position(tab, column)
      gone = (drawn_at - F64(beat) + 12.0) % 8.0 - 4.0
      expect (gone - steps[column] * (least + most) / 2.0).abs()
        < (most - least) / 2.0 * steps[column].abs() + 0.01

      // The pendulum shows the same as the dial does.
      expect (
        angle_of(tab, letter_of(column)) - 23.0 * ((hand - drawn_at - 0.5) * pi / 4.0).cos()
      ).abs() < 0.1
    }

    // Nothing ticks meanwhile, so nothing is lit.
    expect repeating().is_empty() and tab.count(css(`.lamp[opacity="0"]`)) == from.size
  }

  wait(160ms)
}
