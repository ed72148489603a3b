import test_tabs { becomes_true, css, wait }
import ./helpers/fake_speaker { FakeSpeaker, sounding_tempo }
import ./helpers/geometry { dial_beats, hand_pulses }
import ./helpers/in_composer { compose, verdict_of }
import ./helpers/on_stage { open_link, open_piece, shove_on, status, tally }
import ./helpers/tempos { expect_bar_of, set_tempo, tempo_shown }
import ./speaker { Speaker }

with test_tabs, Speaker = FakeSpeaker {}

fn tempo_of_loop() -> Int? {
  latest = try Speaker.repeat.calls.last()
  if latest.args.cues.is_empty() { none } else { sounding_tempo() }
}

test "a bar lasts 2 s at first, 4 s at 120 and 6 s at 80, where Slower is unavailable" {
  tab = open_piece("two-bells")
  expect tempo_shown(tab) == 240
  expect_bar_of(tab, 2s)
  for (presses, tempo, bar) in [(6, 120, 4s), (2, 80, 6s)] {
    expect not tab.is_disabled("Slower")
    tab.click("Hold on beat 1")
    for _ in 0..presses { tab.click("Slower") }
    tab.click("Hold on beat 1")
    expect tempo_shown(tab) == tempo and tempo_of_loop() == tempo
    expect_bar_of(tab, bar)
  }

  expect tab.is_disabled("Slower") and not tab.is_disabled("Faster")
}

test "at every tempo, the hand passes that many beats in a minute" {
  tempo = 20 * each(4..=16)
  tab = open_piece("two-bells")
  set_tempo(tab, tempo)
  expect_bar_of(tab, 8m / tempo)
  expect tab.is_disabled("Faster") == (tempo == 320)
}

test "a change takes effect at once, and the bar goes on from where it was" {
  tab = open_piece("two-bells")
  is_heard = each(false, true)
  if is_heard { tab.click("Turn on sound") }
  wait(700ms)
  (hand, loops) = (hand_pulses(tab), Speaker.repeat.calls.size)
  set_tempo(tab, 120)
  expect hand > 650 and hand_pulses(tab) == hand
  wait(400ms)
  expect (hand_pulses(tab) - hand - 200).abs() <= 10
  expect Speaker.repeat.calls.size == loops
  expect Speaker.retime.calls.map(call => call.args.tempo) == [220, 200, 180, 160, 140, 120]
  expect tab.is_visible("Mute") == is_heard and Speaker.wake.calls.is_empty() != is_heard
}

test "a change leaves the attempt, the beat, Hold and a hint as they were" {
  tab = open_piece("upstairs")
  tab.click("Hold on beat 1")
  shove_on(tab, 6, "oak right")
  expect dial_beats(tab) == [7, 6, 8]
  tab.click("Hint")
  wait(100ms)
  (hint, sounds) = (status(tab), Speaker.play.calls.size)
  set_tempo(tab, 120)
  wait(1s)
  expect dial_beats(tab) == [7, 6, 8] and tally(tab) == "1 shove"
  expect tab.attribute("Hold on beat 7", "aria-pressed") == "true" and hand_pulses(tab) == 1500
  expect status(tab) == hint and tab.name_of(css(".hinted")) == "Shove cherry right"
  expect Speaker.play.calls.size == sounds

  shove_on(tab, 7, "cherry right")
  expect tab.count(css(".award .earned")) == 3
  tab.click("Next piece")
  expect tempo_shown(tab) == 120 and tempo_of_loop() == 120
}

test "a hint that's on its way still chooses its beat" {
  tab = open_piece("two-bells")
  tab.click("Hint")
  tab.click("Slower")
  expect status(tab) == "Thinking…"
  wait(100ms)
  expect tab.is_visible("Hold on beat 3")
}

test "a board takes as long to roll at any tempo, even one that's changed meanwhile" {
  tab = open_piece("two-bells")
  set_tempo(tab, each(80, 300))
  tab.fire_event("Shove oak right", "click")
  wait(200ms)
  tab.click("Faster")
  wait(250ms)
  expect tempo_of_loop() is none
  wait(100ms)
  expect tempo_of_loop() == tempo_shown(tab)
}

test "the request is heard at the tempo, and goes on through a change" {
  tab = open_piece("backbeat")
  set_tempo(tab, 120)
  tab.click("Hear the request")
  expect tempo_of_loop() == 120
  expect_bar_of(tab, 4s)
  set_tempo(tab, 160)
  expect tab.attribute("Hear the request", "aria-pressed") == "true"
  expect_bar_of(tab, 3s)
}

test "plus and equals go as far as 320 without a sound, and minus comes back" {
  tab = open_piece("two-bells")
  for key in ["+", "+", "=", "="] { tab.press(key) }
  expect tempo_shown(tab) == 320 and tab.is_disabled("Faster")
  tab.press("+")
  expect tempo_shown(tab) == 320 and tab.is_visible("Turn on sound") and tally(tab) == "0 shoves"
  tab.press("ctrl+-")
  expect tempo_shown(tab) == 320
  tab.press("-")
  expect tempo_shown(tab) == 300
}

test "a plus is Faster with Shift, and without as on a number pad" {
  tab = open_piece("two-bells")
  if each(true, false) { tab.key_down("shift") }
  tab.key_down("+")
  expect tempo_shown(tab) == 260
}

test "with Ctrl or Cmd the keys are left to the browser" {
  tab = open_piece("two-bells")
  tab.key_down(each("ctrl", "meta"))
  tab.press(each("-", "+", "="))
  expect tempo_shown(tab) == 240
}

test "the keys still work once the button that had the focus is unavailable" {
  tab = open_piece("two-bells")
  set_tempo(tab, 80)
  tab.press("-")
  tab.press("+")
  expect tempo_shown(tab) == 100
}

test "the help lists the keys" {
  tab = open_piece("two-bells")
  tab.click("How to play")
  expect tab.texts(css(".keys dt"))[7..] == ["Slower", "Faster", "Faster"]
  expect tab.texts(css(".keys dd"))[7..] == ["-", "+", "="]
}

test "every tempo is read back as it was saved" {
  tempo = 20 * each(4..=16)
  expect from_saved("{tempo}") == tempo
}

test "a draft is heard at the tempo, which its buttons change and its keys don't" {
  tab = open_piece("backbeat")
  set_tempo(tab, 120)
  compose(tab)
  tab.click("Hear the start")
  expect tempo_of_loop() == 120

  // In a bar of 4 s, beat 2 is lit from 0.5 s to 1 s.
  for _ in 0..2 {
    wait(750ms)
    expect tab.texts(css(".player .now")) == ["2", "2", "2", "2"]
    wait(3250ms)
  }

  for key in ["-", "=", "+"] {
    tab.press(key)
    tab.press_in("Title", key)
    expect tempo_shown(tab) == 120
  }

  tab.type("Title", "A-B + C=")
  expect tab.value("Title") == "A-B + C=" and tempo_shown(tab) == 120
  set_tempo(tab, 160)
  expect tab.attribute("Hear the start", "aria-pressed") == "true"
  expect tempo_of_loop() == 160
  tab.click("Close")
  expect tempo_shown(tab) == 160 and tempo_of_loop() == 160
}

test "a draft's link is the same at any tempo, and opens at 240 where nothing is saved" {
  tab = open_piece("backbeat")
  compose(tab)
  expect verdict_of(tab).starts_with("The par is")
  var links = List<Text>()
  for tempo in [240, 120] {
    set_tempo(tab, tempo)
    tab.click("Copy link")
    expect becomes_true(5s, () => tab.is_visible("Link copied."))
    links.push(tab.copied() else panic("it was copied"))
  }

  expect links[0] == links[1]
  (_, code) = links[1].cut_text("/?c=")
  expect tempo_shown(open_link(code else panic("it has a code"), browser: "friend")) == 240
}
