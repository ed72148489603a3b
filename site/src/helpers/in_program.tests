// Uses the Program. Each of these opens it, and leaves it closed.
import test_tabs { BrowserTab, css }

// Each of Your pieces as in "Again 3", with its stars.
pub fn your_pieces(tab: BrowserTab) -> List<Text> {
  tab.click("Program")
  listed = List.filled_by(tab.count(css(".yours li")), i => {
    row = ".yours li:nth-of-type({i + 1})"
    "{tab.texts(css("{row} b"))[0]} {tab.count(css("{row} .earned"))}"
  })

  tab.click(css("dialog button", text: "Close"))
  listed
}
