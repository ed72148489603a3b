import test_tabs { BrowserTab, becomes_true, css, wait }
import ./helpers/fake_speaker { FakeSpeaker }
import ./helpers/geometry { dial_beats, metronome }
import ./helpers/in_composer { compose, compose_hush, draft_beats, play_draft, verdict_of }
import ./helpers/in_program { card, choose_piece, your_pieces }
import ./helpers/on_stage { open_link, open_piece, shove_on, tally, title_on_stage, win_hush }
import ./helpers/samples { hush_code, hush_title }
import ./names { letter_of }
import ./speaker { Speaker }

with test_tabs, Speaker = FakeSpeaker {}

fn start_on(tab: BrowserTab, beats: [Int]) {
  for column, beat in beats { tab.click("Start {letter_of(column)} on beat {beat}") }
}

test "a draft is copied from the start of the piece, and gets a verdict after each edit" {
  tab = open_piece("upstairs")
  shove_on(tab, 1, "oak right")
  compose(tab)
  expect ["A", "B", "C"].map(letter => tab.value("Voice of {letter}"))
    == ["low_bell", "middle_bell", "high_bell"]
  expect draft_beats(tab) == [8, 5, 1] and tab.is_checked("Start B on beat 5")
  expect tab.texts(css(".oak .letter")) == ["A"] and tab.texts(css(".cherry .letter")) == ["B", "C"]
  expect verdict_of(tab) == "The par is 2." and tab.is_enabled("Play")

  tab.click("Start C on beat 2")
  expect verdict_of(tab) == "No run of shoves wins." and tab.is_disabled("Play")
  start_on(tab, [4, 4, 4])
  expect verdict_of(tab) == "The start already wins." and tab.is_disabled("Play")
  start_on(tab, [4, 5, 1])
  expect verdict_of(tab) == "The par is 2." and draft_beats(tab) == [4, 5, 1]
}

test "an earlier draft's verdict is never shown, and can't be played" {
  tab = open_piece("upstairs")
  compose(tab)
  expect verdict_of(tab) == "The par is 2."
  tab.click("Start C on beat 2")
  expect tab.texts(css(".verdict")) == ["Thinking…"] and tab.is_disabled("Play")
  start_on(tab, [4, 4, 4])
  expect verdict_of(tab) == "The start already wins."
  wait(1s)
  expect verdict_of(tab) == "The start already wins."
}

test "a draft has two to six metronomes, each with any voice" {
  tab = open_piece("two-bells")
  compose(tab)
  expect tab.is_disabled("Remove A") and tab.is_disabled("Remove B")
  for _ in 0..4 { tab.click("Add a metronome") }
  expect tab.is_disabled("Add a metronome") and draft_beats(tab) == [2, 4, 4, 4, 4, 4]
  tab.type("Voice of C", "Wood block")
  tab.click("Start C on beat 6")
  tab.click("Remove A")
  expect tab.name_of(css(metronome("B"))) == "B, Wood block, starts on beat 6"
  expect tab.value("Voice of B") == "block" and tab.is_checked("Start B on beat 6")
  expect draft_beats(tab) == [4, 6, 4, 4, 4] and verdict_of(tab) == "The par is 1."
}

test "an exact copy is listed when it's played, and its stars are its own" {
  tab = open_piece("upstairs")
  compose(tab)
  play_draft(tab)
  expect tab.address() == "/?c=03020037445002125570737461697273z"
  tab.press("4")
  expect tab.is_visible("Hold on beat 4") and your_pieces(tab) == ["Upstairs 0"]
  shove_on(tab, 6, "oak right")
  shove_on(tab, 7, "cherry right")
  expect your_pieces(tab) == ["Upstairs 3"]
  tab.click("Program")
  expect tab.texts(css(".total")) == ["0 of 48 stars"] and tab.count(css(".pieces .earned")) == 0
  tab.click("Close")
  tab.click("Next piece")
  expect title_on_stage(tab) == "Two bells"
}

test "a won piece starts afresh under any title, and keeps its stars and its one place" {
  tab = open_link(hush_code)
  win_hush(tab)
  compose(tab)
  expect tab.value("Title") == hush_title and verdict_of(tab) == "The par is 3."
  (typed, shown) = each(("Again", "Again"), (hush_title, hush_title), ("  ", "Untitled"))
  tab.type("Title", typed)
  tab.click("Play")
  expect title_on_stage(tab) == shown and tally(tab) == "0 shoves"
  expect your_pieces(tab) == ["{shown} 3"]
}

test "a title stops at thirty characters" {
  tab = open_piece("two-bells")
  compose(tab)
  tab.type("Title", "{"🥁".repeat(29)}abc")
  expect tab.value("Title") == "{"🥁".repeat(29)}a"
}

test "what's pasted at the front of a title is cut to fit, and typing goes on after it" {
  tab = open_piece("two-bells")
  compose(tab)
  tab.type("Title", "abcdefghijklmnopqrstuvwxyz12")
  tab.press("home")
  tab.paste("Title", "My ")
  expect tab.value("Title") == "Myabcdefghijklmnopqrstuvwxyz12"
  for key in ["backspace", "e", "x"] { tab.press(key) }
  expect tab.value("Title") == "Meabcdefghijklmnopqrstuvwxyz12"
}

test "the piece is silent and deaf to its keys meanwhile, and comes back as it was left" {
  tab = open_piece("backbeat")
  shove_on(tab, 7, "cherry left")
  damps = Speaker.damp.calls.size
  compose(tab)
  for key in ["u", "s", "h", "p", "r", "m", "3", "ctrl+z", "up", "enter"] { tab.press(key) }
  wait(1s)
  expect Speaker.repeat.calls.last()?.args.cues.size == 0 and Speaker.damp.calls.size > damps
  expect Speaker.play.calls.size == 1

  if each(true, false) { tab.click("Close") } else { choose_piece(tab, "Backbeat") }

  expect dial_beats(tab) == [2, 6, 8, 2] and tally(tab) == "1 shove" and tab.is_focused("Program")
  expect tab.is_visible("Hold on beat 7") and Speaker.repeat.calls.last()?.args.cues.size == 4
  expect tab.stored_keys(:local).is_empty()
}

test "a piece that's opened in another tab leaves the draft, and one chosen for this tab drops it" {
  tab = open_piece("upstairs")
  compose(tab)
  tab.click("Add a metronome")
  tab.click("Program")
  tab.key_down("ctrl")
  tab.click(card("Backbeat"))
  tab.key_up("ctrl")
  expect draft_beats(tab) == [8, 5, 1, 1] and tab.count(css("dialog")) == 1

  tab.click(card("Upstairs"))
  expect draft_beats(tab).is_empty() and title_on_stage(tab) == "Upstairs"
}

test "a copied link opens the very piece in a browser that has nothing saved" {
  tab = compose_hush()
  tab.type("Title", hush_title)
  expect tab.is_visible("Turn on sound") and verdict_of(tab) == "The par is 3."
  tab.click("Copy link")
  expect becomes_true(5s, () => tab.is_visible("Link copied."))
  (origin, code) = (tab.copied() else "").cut_text("/?c=")
  expect origin.starts_with("http") and code == hush_code and your_pieces(tab).is_empty()

  tab.type("Title", "Another")
  expect not tab.is_visible("Link copied.")
  tab.click("Start D on beat 1")
  expect tab.is_disabled("Copy link")
  expect verdict_of(tab) == "No run of shoves wins." and tab.is_disabled("Copy link")

  friend = open_link(code else "", browser: "friend")
  expect title_on_stage(friend) == hush_title and dial_beats(friend) == [2, 6, 7, 2]
}

test "a link keeps even an odd title as it was typed" {
  tab = open_piece("two-bells")
  compose(tab)
  title = each("\u{feff}a  +b%20", "\u{202e}שלום \t\"'\\", "\u{0}z")
  tab.type("Title", "")
  tab.paste("Title", title)
  expect verdict_of(tab) == "The par is 1."
  tab.click("Play")
  friend = open_link(tab.address().cut('=').1 else "", browser: "friend")
  compose(friend)
  expect friend.value("Title") == title
}
