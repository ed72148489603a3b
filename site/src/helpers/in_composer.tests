// Opens a draft, and reads what Compose says about it.
import test_tabs { BrowserTab, becomes_true, css }
import ../names { letter_of }
import ./geometry { metronome }
import ./on_stage { open_piece }

pub fn compose(tab: BrowserTab) {
  tab.click("Program")
  tab.click(css("dialog button", text: "Compose"))
}

// Waits for the verdict on the draft.
pub fn verdict_of(tab: BrowserTab) -> Text {
  expect becomes_true(1m, () => tab.texts(css(".verdict")) != ["Thinking…"])
  tab.texts(css(".verdict"))[0]
}

// The starting beats on the draft's stack, from A onward.
pub fn draft_beats(tab: BrowserTab) -> List<Int> {
  List.filled_by(tab.count(css(".sketch .tag")), column => {
    tab.texts(css("{metronome(letter_of(column))} .tag"))[0].to_int() else panic("it's a beat")
  })
}

// Composes `hush` from Backbeat.
pub fn compose_hush() -> BrowserTab {
  tab = open_piece("backbeat")
  compose(tab)
  for cell in ["Drum on beat 5", "Drum on beat 4", "Start D on beat 2"] { tab.click(cell) }
  expect verdict_of(tab) == "The par is 3."
  tab
}

pub fn play_draft(tab: BrowserTab) {
  _ = verdict_of(tab)
  tab.click("Play")
}
