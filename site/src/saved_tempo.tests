import test_tabs { css }
import ./helpers/in_program { your_pieces }
import ./helpers/on_stage { open_link, open_piece, shove_on, win_hush, win_two_bells }
import ./helpers/samples { hush_code }
import ./helpers/tempos { expect_bar_of, set_tempo, tempo_shown }

// These have the real speaker, since a tab can't be reloaded with a fake one.
with test_tabs

test "the tempo is remembered after the next piece and a reload" {
  tab = open_piece("upstairs")
  shove_on(tab, 6, "oak right")
  set_tempo(tab, 120)
  shove_on(tab, 7, "cherry right")
  tab.click("Next piece")
  tab.reload()
  expect tempo_shown(tab) == 120
  expect_bar_of(tab, 4s)
}

test "a tab that's open keeps its own tempo, and a win there leaves alone the one that's saved" {
  (first, second) = (open_piece("two-bells"), open_piece("two-bells"))
  set_tempo(first, 160)
  win_two_bells(second, 0)
  expect tempo_shown(second) == 240 and second.stored(:local, "tempo") == "160"
  for tab in [first, second] {
    tab.reload()
    expect tempo_shown(tab) == 160
    tab.click("Program")
    expect tab.count(css(`a[href="?piece=two-bells"] .earned`)) == 3
  }
}

test "nothing is saved until the tempo changes, and the latest change in any tab is remembered" {
  (first, second) = (open_piece("two-bells"), open_piece("two-bells"))
  expect first.stored(:local, "tempo") is none
  set_tempo(first, 320)
  second.click("Slower")
  first.press("+")
  expect tempo_shown(first) == 320 and tempo_shown(open_piece("two-bells")) == 220
  first.press("-")
  expect tempo_shown(second) == 220 and tempo_shown(open_piece("two-bells")) == 300
}

test "anything saved that isn't a tempo gives 240, and the scores and Your pieces are all there" {
  set_time_limit(120s)
  tab = open_link(hush_code)
  win_hush(tab)
  for saved in [
    "fast", "0", "250", "9000", "", "60", "340", "-120", "120.5", "99999999999999999999",
  ] {
    tab.click("Slower")
    tab.store(:local, "tempo", saved)
    tab.visit("/?piece=two-bells")
    expect tempo_shown(tab) == 240 and your_pieces(tab) == ["Hush <b> & 100% #1 ü 3"]
  }
}

test "the tempo changes even if it can't be saved" {
  tab = open_piece("two-bells")
  tab.set_storage_full(true)
  set_tempo(tab, 120)
  expect_bar_of(tab, 4s)
}
