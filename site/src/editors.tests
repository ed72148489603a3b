import test_tabs { BrowserTab, css }
import ./helpers/fake_speaker { FakeSpeaker }
import ./helpers/in_composer { compose, compose_hush, draft_beats, verdict_of }
import ./helpers/in_program { choose_piece }
import ./helpers/on_stage { open_piece }
import ./helpers/samples { hush_code, hush_title }
import ./speaker { Speaker }

with test_tabs, Speaker = FakeSpeaker {}

fn boards(tab: BrowserTab) -> List<Text> { tab.texts(css(".laid span")) }

fn rows(tab: BrowserTab) -> List<Text> { tab.texts(css(".part .name")) }

test "a rhythm is marked on the grid, and is what's played" {
  tab = open_piece("backbeat")
  compose(tab)
  expect draft_beats(tab) == [2, 6, 7, 1] and rows(tab) == ["Drum", "Clap"]
  expect boards(tab) == ["Oak under A to D", "Cherry under C and D"]
  expect tab.is_checked("Drum on beat 5") and tab.count(css(".part :checked")) == 4
  for beat in [5, 4] { tab.click("Drum on beat {beat}") }
  expect verdict_of(tab) == "No run of shoves wins."
  tab.click("Start D on beat 2")
  expect verdict_of(tab) == "The par is 3."
  tab.type("Title", hush_title)
  tab.click("Play")
  expect tab.address() == "/?c={hush_code}"
}

test "the verdict names a voice that can't play its part" {
  tab = compose_hush()
  tab.click("Drum on beat 6")
  expect verdict_of(tab) == "Drum has 3 notes but 2 metronomes." and tab.is_disabled("Play")
  for cell in ["Drum on beat 6", "Clap on beat 3", "Clap on beat 7"] { tab.click(cell) }
  expect verdict_of(tab) == "Clap has 2 metronomes but no notes."
}

test "a voice with no metronome keeps its row until its notes are taken off" {
  tab = compose_hush()
  for letter in ["A", "C"] { tab.type("Voice of {letter}", "Low bell") }
  expect rows(tab) == ["Drum", "Clap", "Low bell"]
  expect verdict_of(tab) == "Drum has 2 notes but no metronome."
  for beat in [1, 4] {
    tab.click("Drum on beat {beat}")
    tab.click("Low bell on beat {beat}")
  }

  expect rows(tab) == ["Clap", "Low bell"] and verdict_of(tab) == "The par is 3."
}

test "a rhythm's marks come back after unison, but not in another draft" {
  tab = compose_hush()
  tab.click("Rhythm")
  for _ in 0..2 { tab.click("Unison") }
  expect rows(tab).is_empty() and tab.texts(css("[aria-pressed=true]")) == ["Unison"]
  expect verdict_of(tab) == "No run of shoves wins."
  tab.click("Rhythm")
  expect verdict_of(tab) == "The par is 3."

  choose_piece(tab, "Two bells")
  compose(tab)
  tab.click("Rhythm")
  expect tab.count(css(".part :checked")) == 0 and rows(tab) == ["Low bell", "High bell"]
}

test "only boards that have a place are offered, and the woods go by left end" {
  tab = compose_hush()
  expect tab.texts(css(".room button")) == ["A and B", "B to D"]
  tab.click("Add a board under A and B")
  expect boards(tab) == ["Oak under A to D", "Cherry under A and B", "Maple under C and D"]
  expect tab.texts(css(".sketch .maple .letter")) == ["C", "D"]
  expect tab.count(css(".room button")) == 0 and tab.count(css(".laid button")) == 2

  tab.click(each("Remove Cherry", "Remove A"))
  expect boards(tab).size == 2 and boards(tab)[1].starts_with("Cherry")
  expect tab.count(css(".sketch .wood")) == 2 and tab.count(css(".sketch .cherry .letter")) == 2
}

test "a draft with no room for a board says why, and the par to find begins at the piece's own" {
  (id, why, par) = each(
    (
      "upstairs",
      "Another board needs two or more neighbors, beside the others or wholly on one.",
      "2",
    ),
    ("tutti", "Four boards are the most.", "4"),
  )
  tab = open_piece(id)
  compose(tab)
  expect tab.count(css(".room button")) == 0 and tab.texts(css(".room p")) == [why]
  expect tab.value("Par to find") == par
}

test "the arrow keys move about the grid" {
  tab = compose_hush()
  tab.press_in("Drum on beat 1", "left")
  expect tab.is_focused("Drum on beat 8")
  for key in ["down", "right", "right", "space"] { tab.press(key) }
  expect tab.is_checked("Clap on beat 2")
  tab.press("up")
  expect tab.is_focused("Drum on beat 2")
}

test "the arrow keys step a starting beat, and Enter adds a board without losing the focus" {
  tab = compose_hush()
  tab.press_in("Start A on beat 2", "right")
  expect draft_beats(tab) == [3, 6, 7, 2]
  tab.press_in("Add a board under A and B", "enter")
  expect boards(tab).size == 3 and tab.is_focused(css(".boards section"))
}
