// Chooses pieces in the Program, and reads its stars.
import test_tabs { BrowserTab, css }

// A piece's card, in a Program that's already open.
pub fn card(title: Str) -> Text { css("dialog a", showing: title) }

pub fn choose_piece(tab: BrowserTab, title: Str) {
  tab.click("Program")
  tab.click(card(title))
}

// As in "3 of 48 stars".
pub fn total_stars(tab: BrowserTab) -> Text {
  tab.click("Program")
  [shown] = tab.texts(css(".total")) else panic("there's one total")
  tab.click(css("dialog button", text: "Close"))
  shown
}

// Each of Your pieces as in "Again 3", with its stars.
pub fn your_pieces(tab: BrowserTab) -> List<Text> {
  tab.click("Program")
  listed = List.filled_by(tab.count(css(".yours li")), i => {
    row = ".yours li:nth-of-type({i + 1})"
    "{tab.texts(css("{row} b"))[0]} {tab.count(css("{row} .earned"))}"
  })

  tab.click(css("dialog button", text: "Close"))
  listed
}
