import test_tabs { css, wait }
import ./helpers/fake_speaker { FakeSpeaker, repeating }
import ./helpers/geometry { angle_of, dial_beats, hand_pulses, metronome }
import ./helpers/in_composer { compose, compose_hush }
import ./helpers/in_program { choose_piece }
import ./helpers/on_stage { open_piece, shove_on }
import ./speaker { Speaker }

with test_tabs, Speaker = FakeSpeaker {}

test "the request is heard from the top of the bar, even if it's what is being played" {
  tab = open_piece("heartbeat")
  shove_on(tab, 1, "oak right")
  shove_on(tab, 1, "oak right")
  shove_on(tab, 8, "oak left")
  expect dial_beats(tab) == [1, 2]

  // The second press ends the request, and goes back to the top too.
  for _ in 0..2 {
    wait(700ms)
    tab.click("Hear the request")
    expect repeating() == [(:drum, 0), (:drum, 250)]
    wait(200ms)
    expect 160 < hand_pulses(tab) <= 200
  }
}

test "while the request is heard, it's all that's shown" {
  tab = open_piece("stomp-stomp-clap")
  tab.click("Hold on beat 1")
  tab.click("Hear the request")
  expect repeating() == [(:drum, 0), (:drum, 500), (:clap, 1000)]
  wait(550ms)
  expect tab.count(css(".token")) == 0 and angle_of(tab, "A") == 0.0
  shades =
    [1, 2, 3].map(n => tab.attribute(css(".outline:nth-of-type({n})"), "fill-opacity") else "")
  expect shades[0] == "0.3" and (shades[1].to_float() else 0.0) > 0.8 and shades[2] == "0.3"
}

test "any move brings the metronomes back from hearing the request" {
  tab = open_piece("stomp-stomp-clap")
  shove_on(tab, 1, "oak left")
  tab.click("Hear the request")
  tab.click(each("Hear the request", "Shove oak right", "Undo", "Start over"))
  wait(550ms)
  expect repeating().map(((_, delay)) => delay / 250 + 1) == dial_beats(tab)
}

test "choosing the piece that's open lets its request play on" {
  tab = open_piece("heartbeat")
  tab.click("Hear the request")
  choose_piece(tab, "Heartbeat")
  expect repeating() == [(:drum, 0), (:drum, 250)] and tab.count(css(".token")) == 0
}

test "unison has no request to hear" {
  expect not open_piece("two-bells").is_visible("Hear the request")
}

test "a draft's start or its request loops from the top of the bar, until it's pressed again" {
  tab = compose_hush()
  expect repeating().is_empty()
  tab.click("Hear the start")
  expect repeating() == [(:drum, 250), (:clap, 1250), (:drum, 1500), (:clap, 250)]
  wait(600ms)
  tab.click("Hear the request")
  expect repeating() == [(:drum, 0), (:drum, 750), (:clap, 500), (:clap, 1500)]
  tab.click("Hear the request")
  expect repeating().is_empty()
}

test "what's heard is what's lit" with Speaker = FakeSpeaker { stuck_at: 1500 } {
  tab = compose_hush()
  tab.click("Hear the start")
  wait(100ms)
  expect tab.attribute(css("{metronome("C")} .lamp"), "opacity") == "1"
  expect tab.count(css(`.lamp[opacity="0"]`)) == 3 and angle_of(tab, "C") == 21.25
  expect tab.texts(css(".player .now")) == ["7", "7", "7", "7"] and tab.count(css(".now")) == 4

  tab.click("Hear the request")
  wait(100ms)
  expect tab.count(css(`.lamp[opacity="0"]`)) == 4 and angle_of(tab, "C") == 0.0
  expect tab.texts(css(".part .now")) == ["7", "7"] and tab.count(css(".now")) == 2
}

test "an edit is heard at once, without going back to the top of the bar"
    with Speaker = FakeSpeaker { stuck_at: 500 } {
  tab = open_piece("two-bells")
  compose(tab)
  tab.click("Hear the start")
  wait(100ms)
  tab.click("Start A on beat 8")
  expect repeating() == [(:low_bell, 1250), (:high_bell, 250)]
}

test "a draft is heard even if the piece was muted or held, and is silent when muted or hidden" {
  tab = open_piece("two-bells")
  for label in ["Beat 3", "Hold on beat 3", "Mute"] { tab.click(label) }
  compose(tab)
  tab.click("Hear the request")
  expect repeating() == [(:low_bell, 0), (:high_bell, 0)]
  wait(400ms)
  tab.click("Hear the start")
  wait(400ms)
  expect tab.texts(css(".now")) == ["2", "2"]
  tab.hide()
  expect repeating().is_empty()
  tab.show()
  tab.click("Mute")
  expect repeating().is_empty()

  tab.click("Close")
  expect tab.attribute("Hold on beat 3", "aria-pressed") == "true"
}

test "a draft stops sounding when it's left" {
  tab = compose_hush()
  tab.click("Hear the request")
  (way, last_clap) = each(("Close", 0), ("Play", 250))
  tab.click(way)
  expect repeating() == [(:drum, 250), (:clap, 1250), (:drum, 1500), (:clap, last_clap)]
  compose(tab)
  expect repeating().is_empty()
}
