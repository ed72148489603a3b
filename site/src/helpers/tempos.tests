// Sets the tempo, and times the bar.
import test_tabs { BrowserTab, css, wait }
import ./geometry { hand_pulses }

pub fn tempo_shown(tab: BrowserTab) -> Int {
  tab.texts(css(".tempo output"))[0].to_int() else panic("it's a number")
}

pub fn set_tempo(tab: BrowserTab, wanted: Int) {
  gap = wanted - tempo_shown(tab)
  for _ in 0..gap.abs() / 20 {
    tab.click(if gap < 0 { "Slower" } else { "Faster" })
  }

  expect tempo_shown(tab) == wanted
}

// The hand goes halfway round in half of this time, and all the way in all of it. A frame's worth
// of the slack is for when it's looked at.
pub fn expect_bar_of(tab: BrowserTab, length: Duration) {
  wait(50ms)
  from = hand_pulses(tab)
  for gone in [1000, 0] {
    wait(length / 2)
    off_by = (hand_pulses(tab) - from - gone + 1000).floor_mod(2000) - 1000
    expect off_by.abs() * length.ms() <= 2000 * 20
  }
}
