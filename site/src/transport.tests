import test_tabs { BrowserTab, css, wait }
import ./helpers {
  FakeSpeaker, angle_of, dial_beats, metronome, open_piece, shove_on, transform_of,
}
import ./voice { Voice }

with test_tabs, Speaker = FakeSpeaker {}

fn repeating() -> List<(Voice, Int)> {
  latest = Speaker.repeat.calls.last() else return []
  latest.args.cues.map(cue => (cue.voice, cue.delay_ms))
}

fn played() -> List<Sound> { Speaker.play.calls.map(call => call.args.sound) }

test "the page is silent until something is pressed, and then ticks from where the hand is" {
  tab = open_piece("two-bells")
  wait(600ms)
  expect repeating().is_empty() and Speaker.wake.calls.is_empty()
  hand_ms = (transform_of(tab, ".hand")[0] / 360.0 * 2000.0).round().to_int() else 0
  tab.click(each("Turn on sound", "Beat 3"))
  expect 550 < hand_ms <= 600
  expect repeating() == [(:low_bell, 2250 - hand_ms), (:high_bell, 750 - hand_ms)]
  expect tab.is_visible("Mute")
}

test "a board rumbles with no ticks, and then the new pattern starts from the shove's beat" {
  tab = open_piece("backbeat")
  tab.click("Beat 7")
  tab.click("Shove cherry left")
  expect repeating().is_empty() and played() == [:rumble]
  wait(550ms)
  expect dial_beats(tab) == [2, 6, 8, 2]
  expect repeating() == [(:drum, 750), (:clap, 1750), (:drum, 250), (:clap, 750)]
}

test "undoing and starting over change what's heard too" {
  tab = open_piece("two-bells")
  shove_on(tab, 1, "oak right")
  expect repeating() == [(:low_bell, 0), (:high_bell, 500)]
  tab.click(each("Undo", "Start over"))
  wait(550ms)
  expect repeating() == [(:low_bell, 250), (:high_bell, 750)]
}

test "the picture follows the sound's clock, and not its own"
    with Speaker = FakeSpeaker { stuck_at_ms: 6750 } {
  tab = open_piece("two-bells")
  tab.click("Turn on sound")
  wait(100ms)
  expect transform_of(tab, ".hand") == [135.0]
  expect tab.attribute(css("{metronome("A")} .lamp"), "opacity") == "0"
  expect tab.attribute(css("{metronome("B")} .lamp"), "opacity") == "1"
}

test "a muted page stays silent through shoves" {
  tab = open_piece("two-bells")
  tab.click("Turn on sound")
  tab.click("Mute")
  shove_on(tab, 3, "oak right")
  expect repeating().is_empty() and played().is_empty()
  tab.click("Turn on sound")
  expect repeating().size == 2
}

test "held pendulums sound only the ticks of each beat that's chosen" {
  tab = open_piece("two-bells")
  tab.click("Hold on beat 1")
  for beat in [4, 3, 2] { tab.click("Beat {beat}") }
  wait(3s)
  expect repeating().is_empty() and played() == [:tick(:high_bell), :tick(:low_bell)]
}

test "a win lets go of held pendulums, and is greeted with a chord" {
  tab = open_piece("two-bells")
  tab.click("Hold on beat 1")
  shove_on(tab, 3, "oak right")
  expect played() == [:rumble, :swell]
  expect repeating() == [(:low_bell, 0), (:high_bell, 0)]
}

test "a hidden tab is silent, and starts again when it's shown" {
  tab = open_piece("two-bells")
  tab.click("Turn on sound")
  tab.hide()
  expect repeating().is_empty()
  tab.show()
  expect repeating().size == 2
}

test "while the request is heard, it's all that's shown" {
  tab = open_piece("stomp-stomp-clap")
  tab.click("Hold on beat 1")
  tab.click("Hear the request")
  expect repeating() == [(:drum, 0), (:drum, 500), (:clap, 1000)]
  wait(550ms)
  expect tab.count(css(".token")) == 0 and angle_of(tab, "A") == 0.0
  shades =
    [1, 2, 3].map(n => tab.attribute(css(".outline:nth-of-type({n})"), "fill-opacity") else "")
  expect shades[0] == "0.3" and (shades[1].to_float() else 0.0) > 0.8 and shades[2] == "0.3"
}

test "any move brings the metronomes back from hearing the request" {
  tab = open_piece("stomp-stomp-clap")
  shove_on(tab, 1, "oak left")
  tab.click("Hear the request")
  tab.click(each("Hear the request", "Shove oak right", "Undo", "Start over"))
  wait(550ms)
  expect repeating().map(((_, delay_ms)) => delay_ms / 250 + 1) == dial_beats(tab)
}

test "unison has no request to hear" {
  expect not open_piece("two-bells").is_visible("Hear the request")
}
