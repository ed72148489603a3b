import test_tabs { BrowserTab, css, open_tab, wait }
import ./helpers/geometry { angle_of, metronome, number_of, transform_of }
import ./helpers/in_composer { compose, draft_beats }
import ./helpers/on_stage { open_piece, shove_on, title_on_stage }

with test_tabs

test "the page opens on the first piece, and so does an address that it doesn't know" {
  tab = open_tab(each("/", "/?piece=nonsense"))
  expect title_on_stage(tab) == "Two bells"
  expect tab.name_of(css(metronome("A"))) == "A, Low bell, ticks on beat 2, swings right on beat 1"
  expect tab.name_of(css(metronome("B"))) == "B, High bell, ticks on beat 4, swings right on beat 1"
}

test "each metronome stands at the height of its own board" {
  tab = open_piece("dembow")
  expect tab.texts(css(".wood")) == ["Oak", "Cherry", "Maple", "Ash"]
  heights = ["A", "B", "C", "D", "E"].map(letter => transform_of(tab, metronome(letter))[1])
  expect heights == [-120.0, -120.0, -120.0, -180.0, -180.0]
}

test "a pendulum is at the right just after its tick, and at the left half a bar later" {
  tab = open_piece("two-bells")
  wait(390ms)
  expect angle_of(tab, "A") > 22.5 and angle_of(tab, "B").abs() < 2.0
  wait(1s)
  expect angle_of(tab, "A") < -22.5
}

test "each board is drawn under just the metronomes that it moves" {
  tab = open_piece("dembow")
  (wood, carried) = each(("oak", "ABCDE"), ("cherry", "AB"), ("maple", "CDE"), ("ash", "DE"))
  timber = ".{wood} .load > g:has(> .wood)"
  left = transform_of(tab, timber)[0]
  right = left + number_of(tab, "{timber} > rect:first-child", "width")
  letters = ["A", "B", "C", "D", "E"]
  expect letters.filter(letter => left < transform_of(tab, metronome(letter))[0] < right).join("")
    == carried

  tab.hover("Shove {wood} left")
  expect letters.filter(letter => tab.count(css("{metronome(letter)} .fate")) == 1).join("")
    == carried
}

test "a handle is at the end that it shoves toward, and its arrow points that way" {
  tab = open_piece("two-bells")
  expect transform_of(tab, "#shove-0-left")[0] < transform_of(tab, "#shove-0-right")[0]
  expect tab.count(css(`#shove-0-left .arrow[d^="M 11 0 H -11"]`)) == 1
  expect tab.count(css(`#shove-0-right .arrow[d^="M -11 0 H 11"]`)) == 1
}

test "a metronome and its token on the dial have one letter, and the color of their voice" {
  tab = open_piece("boom-bap")
  (drum, clap, bell) = ("240, 112, 90", "244, 192, 78", "247, 154, 196")
  for column, color in [drum, clap, drum, bell, clap, drum] {
    letter = "ABCDEF"[column..column + 1]
    token = ".tokens > :nth-child({column + 1})"
    expect tab.texts(css("{metronome(letter)} .letter")) == [letter]
    expect tab.texts(css("{token} text")) == [letter]
    for drawing in ["{metronome(letter)} .metronome", token] {
      expect tab.attribute(css(drawing), "style") == "color: rgb({color});"
    }
  }
}

fn caption(tab: BrowserTab) -> Text { tab.texts(css(".caption"))[0] }

test "the caption says what the stage is showing, also after a draft is closed" {
  tab = open_piece("heartbeat")
  tab.click("Beat 5")
  expect caption(tab) == "The arrows show which way each one swings on beat 5"
  tab.click("Hear the request")
  expect caption(tab) == "The metronomes are resting while you hear the request"
  for beat in [1, 2] { shove_on(tab, beat, "oak right") }
  won = "Just as requested. Stay and listen for as long as you like"
  expect caption(tab) == won

  compose(tab)
  expect draft_beats(tab) == [2, 7]
  tab.click("Close")
  expect caption(tab) == won and tab.texts(css(".tally")) == ["2 shoves (par 2)"]
}
