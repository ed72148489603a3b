// What the page tests share.
import test_tabs { BrowserTab, css, open_tab }

pub fn open_piece(id: Str) -> BrowserTab { open_tab("/?piece={id}") }

pub fn metronome(letter: Str) -> Text { `[role=img][aria-label^="` + letter + `,"]` }

// The numbers in an element's transform, in order.
pub fn transform_of(tab: BrowserTab, selector: Str) -> List<F64> {
  transform = tab.attribute(css(selector), "transform") else panic("it has no transform")
  transform
    .replace("(", " ")
    .replace(")", " ")
    .split(' ')
    .list()
    .filter_map(word => word.to_float())
}

// How many degrees to the right a metronome's pendulum is leaning.
pub fn angle_of(tab: BrowserTab, letter: Str) -> F64 {
  transform_of(tab, "{metronome(letter)} .arm")[0]
}
