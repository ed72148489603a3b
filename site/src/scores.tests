import test_tabs { BrowserTab, css }
import ./helpers { open_piece, shove_on, status, win_two_bells }

// A page hushes its speaker as it unloads, when it can no longer reach a fake. So this has the real
// one.
with test_tabs

fn stars_on_program(tab: BrowserTab, id: Str) -> Text {
  tab.name_of(css(`dialog a[href$="piece=` + id + `"] .stars`))
}

test "the program keeps the best of several wins, through a reload" {
  set_time_limit(120s)
  tab = open_piece("two-bells")
  win_two_bells(tab, 2)
  expect status(tab) == "That's it, in 5 shoves! It can be done in 1."
  expect tab.name_of(css(".award .stars")) == "1 of 3 stars"
  for detours in [1, 2] {
    tab.click("Start over")
    win_two_bells(tab, detours)
  }

  tab.reload()
  tab.click("Program")
  expect stars_on_program(tab, "two-bells") == "2 of 3 stars"
  expect stars_on_program(tab, "one-chord") == "0 of 3 stars"
  expect tab.texts(css(".total")) == ["2 of 48 stars"]
}

test "only a win is saved, and only for the piece that was won" {
  tab = open_piece("two-bells")
  shove_on(tab, 1, "oak right")
  expect tab.stored(:local, "scores") is none
  shove_on(tab, 1, "oak left")
  win_two_bells(tab, 2)
  expect tab.stored(:local, "scores") == `{"fewest":{"two-bells":7}}`
}
