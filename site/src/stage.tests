import test_tabs { css, open_tab, wait }
import ./helpers { angle_of, metronome, open_piece, transform_of }

with test_tabs

test "the page opens on the first piece, and so does an address that it doesn't know" {
  tab = open_tab(each("/", "/?piece=nonsense"))
  expect tab.texts(css("hgroup h2")) == ["Two bells"]
  expect tab.name_of(css(metronome("A"))) == "A, Low bell, ticks on beat 2, swings right on beat 1"
  expect tab.name_of(css(metronome("B"))) == "B, High bell, ticks on beat 4, swings right on beat 1"
}

test "each metronome stands at the height of its own board" {
  tab = open_piece("dembow")
  expect tab.texts(css(".wood")) == ["Oak", "Cherry", "Maple", "Ash"]
  heights = ["A", "B", "C", "D", "E"].map(letter => transform_of(tab, metronome(letter))[1])
  expect heights == [-120.0, -120.0, -120.0, -180.0, -180.0]
}

test "a pendulum is at the right just after its tick, and at the left half a bar later" {
  tab = open_piece("two-bells")
  wait(390ms)
  expect angle_of(tab, "A") > 22.5 and angle_of(tab, "B").abs() < 2.0
  wait(1s)
  expect angle_of(tab, "A") < -22.5
}
