// Opens a piece, plays it, and reads what the page says about it.
import test_tabs { BrowserTab, becomes_true, css, open_blank_tab, open_tab, wait }

pub fn open_piece(id: Str) -> BrowserTab { open_tab("/?piece={id}") }

pub fn open_with_scores(saved: Str, at: Str = "/?piece=two-bells") -> BrowserTab {
  tab = open_blank_tab()
  tab.store(:local, "scores", saved)
  tab.visit(at)
  tab
}

// Waits for a link's par to be worked out.
pub fn open_link(code: Str, browser: Str = "tab") -> BrowserTab {
  tab = open_tab("/?c={code}", browser: browser)
  expect becomes_true(30s, () => not tab.is_visible("Setting the stage…"))
  tab
}

pub fn title_on_stage(tab: BrowserTab) -> Text { tab.texts(css("hgroup h2"))[0] }

// Chooses a beat, shoves as in "oak left", and waits for the board to settle. Its click has no
// pointer, since a pointer's position would move the test to Chromium, which is far slower.
pub fn shove_on(tab: BrowserTab, beat: Int, what: Str) {
  tab.click("Beat {beat}")
  tab.fire_event("Shove {what}", "click")
  wait(550ms)
}

// It's counted from 1.
pub fn chosen_beat(tab: BrowserTab) -> Int {
  [number] = tab.texts(css(".beat[aria-pressed=true]")) else panic("just one beat is chosen")
  number.to_int() else panic("it's a beat")
}

pub fn tally(tab: BrowserTab) -> Text { tab.texts(css(".tally b"))[0] }

pub fn status(tab: BrowserTab) -> Text { tab.texts(css(".prompter [role=status]"))[0] }

// Wins the first piece in one shove, after wasting twice this many.
pub fn win_two_bells(tab: BrowserTab, detours: Int) {
  for _ in 0..detours {
    shove_on(tab, 1, "oak right")
    shove_on(tab, 1, "oak left")
  }

  shove_on(tab, 3, "oak right")
}

pub fn win_hush(tab: BrowserTab) {
  shove_on(tab, 7, "oak right")
  for _ in 0..2 { shove_on(tab, 3, "cherry right") }
}
