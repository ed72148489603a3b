import test_tabs { BrowserTab, css, wait }
import ./helpers/fake_speaker { FakeSpeaker }
import ./helpers/geometry { beat_at, dial_beats, metronome, number_of, numbers_in, transform_of }
import ./helpers/on_stage { chosen_beat, open_piece, shove_on }
import ./program
import ./speaker { Speaker }

with test_tabs, Speaker = FakeSpeaker {}

// Which way the arrow over each metronome points, going by where its line ends.
fn arrows(tab: BrowserTab, letters: [Str]) -> Text {
  letters
    .map(letter => {
      path = tab.attribute(css("{metronome(letter)} .tag .arrow"), "d") else ""
      if path.starts_with("M -11 0 H 11") { "R" } else { "L" }
    })
    .join("")
}

test "the dial shows each metronome on the beat of its tick" {
  expect dial_beats(open_piece("boom-bap")) == [8, 5, 7, 4, 2, 3]
}

test "the request is given in words, and a part that's already right is ticked" {
  tab = open_piece("clock-tower")
  expect tab.texts(css(".request li"))
    == ["Low bell on 7", "Middle bell on 3", "High bell on 5", "Top bell on 1"]
  expect open_piece("boom-bap").texts(css(".request li"))[0] == "Drum on 1, 4 and 6"
  expect open_piece("staircase").count(css(".request .met")) == 0
}

test "each note of the request is outlined on its beat, and filled if it's being played" {
  tab = open_piece("boom-bap")
  turns = List.filled_by(6, i => transform_of(tab, ".outline:nth-of-type({i + 1})")[0])
  expect turns == [0.0, 135.0, 225.0, 90.0, 270.0, 315.0]
  expect tab.count(css(".outline.filled")) == 0
  expect transform_of(open_piece("cinquillo"), ".outline.filled:nth-of-type(5)") == [270.0]
}

test "an outline takes in the tracks of its own voice and no others" {
  players = program.pieces[each(0..16)].puzzle.stack.voices
  for voice in players {
    (inner, outer) = tracks.band(players, voice) else panic("the voice is on the stage")
    for column, other in players {
      expect (inner <= tracks.radius(players, column) <= outer) == (other == voice)
    }
  }
}

test "choosing a beat turns the arrows, and moves no metronome" {
  tab = open_piece("one-chord")
  expect arrows(tab, ["A", "B", "C", "D"]) == "RLRL"
  tab.click("Beat 6")
  expect chosen_beat(tab) == 6
  expect arrows(tab, ["A", "B", "C", "D"]) == "LRLR"
  tab.click("Beat 4")
  expect arrows(tab, ["A", "B", "C", "D"]) == "LLRR"
  expect dial_beats(tab) == [2, 8, 4, 6]
}

test "the light half of the dial is the chosen beat and the three after it" {
  tab = open_piece("one-chord")
  tab.click("Beat 3")
  expect tab.attribute(css(".light-half"), "d")
    == "M 0 0 L 146.0 -60.5 A 158 158 0 0 1 -146.0 60.5 Z"
}

test "the hand goes round once in two seconds" {
  tab = open_piece("two-bells")
  wait(2500ms)
  expect 84.0 < transform_of(tab, ".hand")[0] <= 90.0
}

test "the arrow in the light half points right, and the other points left" {
  tab = open_piece("one-chord")
  expect transform_of(tab, `.dial g:has(> [d^="M -11 0 H 11"])`)[..2] == [20.3, -8.4]
  expect transform_of(tab, `.dial g:has(> [d^="M 11 0 H -11"])`)[..2] == [-20.3, 8.4]
}

test "only the token whose tick is sounding glows" {
  tab = open_piece("one-chord")
  tab.click("Hold on beat 1")
  tab.click("Beat 4")
  expect tab.texts(css(".token text")) == ["A", "B", "C", "D"]
  expect tab.texts(css(`.token:not(:has(.glow[opacity="0"])) text`)) == ["C"]
}

test "a forecast's trail runs along its track, the short way" {
  expect tracks.arc(0.0, 1.0, 100.0) == "M 0.0 -100.0 A 100 100 0 0 1 70.7 -70.7"
  expect tracks.arc(1.0, 0.0, 100.0) == "M 70.7 -70.7 A 100 100 0 0 0 0.0 -100.0"
}

test "a beat's button and its slice of the dial both lie on that beat, and choose it" {
  tab = open_piece("two-bells")
  for beat in reverse 1..=8 {
    place = numbers_in(tab.attribute("Beat {beat}", "style") else "")
    expect beat_at(place[0] - 50.0, place[1] - 50.0) == beat

    // The slice's path has the two ends of its arc, and the beat is midway between them.
    slice = css(":nth-child({beat} of .slice)")
    path = numbers_in(tab.attribute(slice, "d") else "")
    expect beat_at(path[2] + path[9], path[3] + path[10]) == beat
    tab.fire_event(slice, "click")
    expect chosen_beat(tab) == beat
  }
}

test "a note's outline is drawn across the tokens that may play it, and no others" {
  tab = open_piece("boom-bap")

  // The first, fourth and sixth notes are a drum's, a clap's and the bell's.
  for (note, columns) in [(1, "136"), (4, "25"), (6, "4")] {
    outline = ".outline:nth-of-type({note})"
    outer = -number_of(tab, outline, "y")
    inner = outer - number_of(tab, outline, "height")
    across = [1, 2, 3, 4, 5, 6].filter(column => {
      place = transform_of(tab, ".tokens > :nth-child({column})")
      inner < place[0].hypot(place[1]) < outer
    })

    expect across.map(column => "{column}").join("") == columns
  }
}

test "a part of the request isn't ticked while its voice has a note too many" {
  tab = open_piece("gallop")

  // This leaves the drums on 4 and 1, where only 1 was asked for.
  shove_on(tab, 1, "maple right")
  shove_on(tab, 2, "oak right")
  expect dial_beats(tab)[0] == 4 and dial_beats(tab)[3] == 1
  expect tab.count(css(".request .met")) == 0
}

test "unison isn't ticked until it's met" {
  tab = open_piece("two-bells")
  expect tab.count(css(".request .met")) == 0
  shove_on(tab, 3, "oak right")
  expect tab.count(css(".request .met")) == 1
}
