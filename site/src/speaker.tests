import test_tabs { wait }
import ./helpers/geometry { dial_beats }
import ./helpers/on_stage { open_piece, shove_on }

test "the browser's own audio takes every kind of call" with test_tabs {
  tab = open_piece("two-bells")
  tab.click("Turn on sound")
  tab.click("Hold on beat 1")
  tab.click("Beat 2")
  shove_on(tab, 3, "oak right")
  tab.click("Mute")
  wait(100ms)
  expect dial_beats(tab) == [3, 3] and tab.is_visible("Turn on sound")
}
