import test_tabs { BrowserTab, css, wait }
import ./helpers { FakeSpeaker, open_piece, status }
import ./speaker { Speaker }

with test_tabs, Speaker = FakeSpeaker {}

fn chosen_beat(tab: BrowserTab) -> Text { tab.texts(css(".beat[aria-pressed=true]"))[0] }

test "a hint that's slow to come leaves alone a beat that has been chosen since" {
  tab = open_piece("two-bells")
  tab.click("Hint")
  expect status(tab) == "Thinking…"
  tab.click("Beat 5")
  wait(100ms)
  expect status(tab) == "Shove oak right on beat 3, to finish." and chosen_beat(tab) == "5"
}
