import test_tabs { BrowserTab, css, open_blank_tab, wait }
import ./composition { Composition, Title }
import ./helpers/in_composer { compose, play_draft }
import ./helpers/in_program { choose_piece, total_stars, your_pieces }
import ./helpers/on_stage {
  open_link, open_piece, shove_on, title_on_stage, win_hush, win_two_bells,
}
import ./helpers/samples { design_of, hush, hush_code, hush_title }
import ./link

// These reload the page, so they have the real speaker, as those of the scores do.
with test_tabs

fn open_two_bells(title: Title) -> BrowserTab {
  open_link(link.code_of(Composition { title, design: design_of("two-bells") }))
}

test "a link's piece is listed only once it's won, and adds nothing to the total" {
  set_time_limit(120s)
  tab = open_link(hush_code)
  expect your_pieces(tab).is_empty()
  win_hush(tab)
  tab.reload()
  expect your_pieces(tab) == ["{hush_title} 3"]
  tab.visit("/")
  tab.click("Program")
  expect tab.texts(css(".total")) == ["0 of 48 stars"]
  tab.click(css(".yours a"))
  wait(100ms)
  expect title_on_stage(tab) == hush_title and tab.address() == "/?c={hush_code}"
}

test "a piece that's removed keeps its score" {
  set_time_limit(120s)
  tab = open_link(link.code_of(Composition { title: "Again", design: hush() }))
  win_hush(tab)
  tab.click("Program")
  tab.click("Remove Again")
  tab.reload()
  expect your_pieces(tab).is_empty()

  tab.visit("/?c={hush_code}")
  wait(100ms)
  for beat in [1, 5] { shove_on(tab, beat, "oak right") }
  win_hush(tab)
  expect tab.name_of(css(".award .stars")) == "2 of 3 stars"
  expect your_pieces(tab) == ["{hush_title} 3"]
}

test "tabs keep each other's pieces, and each puzzle is listed once, as it was last added" {
  set_time_limit(120s)
  (first, second, third) = (open_two_bells("One"), open_link(hush_code), open_two_bells(" "))
  win_two_bells(first, 1)
  win_hush(second)
  expect your_pieces(first) == ["{hush_title} 3", "One 2"]
  win_two_bells(third, 2)
  expect your_pieces(second) == ["Untitled 2", "{hush_title} 3"]
}

// Neither has heard of the other's save, as if both came at the same moment.
test "a tab that missed another's save still keeps its piece" {
  tab = open_two_bells("Mine")
  theirs = json.encode(Saved { code: hush_code, par: 3, rank: 1 })
  tab.store(:local, "piece/{link.id_of(hush())}", theirs, is_heard: false)
  win_two_bells(tab, 0)
  expect your_pieces(tab) == ["Mine 3", "{hush_title} 0"]
  expect tab.stored(:local, "piece/{link.id_of(hush())}") == theirs
}

test "a damaged entry leaves the scores alone, and has no say in a par" {
  tab = open_blank_tab()
  tab.store(:local, "scores", `{"fewest":{"gallop":5}}`)
  tab.store(:local, "piece/a", "rubbish")
  tab.store(:local, "piece/b", json.encode(Saved { code: "nonsense", par: 1, rank: 1 }))
  too_easy = json.encode(Saved { code: hush_code, par: 1, rank: 2 })
  for id in ["gallop", link.id_of(hush())] { tab.store(:local, "piece/{id}", too_easy) }
  tab.visit("/?c={hush_code}")
  wait(100ms)
  expect tab.texts(css(".tally")) == ["0 shoves (par 3)"]
  expect your_pieces(tab) == ["{hush_title} 0"]
  expect total_stars(tab) == "3 of 48 stars"
}

test "a piece that can't be saved is still played, and the Program says so" {
  tab = open_link(hush_code)
  tab.set_storage_full(true)
  compose(tab)
  play_draft(tab)
  expect title_on_stage(tab) == hush_title
  tab.click("Program")
  expect tab.has_text(css("dialog [role=alert]"), "wouldn't save")
}

test "a double click removes one piece, which stays on stage and is listed again when it's won" {
  set_time_limit(120s)
  tab = open_piece("gallop")
  for (piece, title) in [("Upstairs", "One"), ("Two bells", "Two"), ("Backbeat", "Three")] {
    choose_piece(tab, piece)
    compose(tab)
    tab.type("Title", title)
    play_draft(tab)
  }

  expect your_pieces(tab) == ["Three 0", "Two 0", "One 0"]
  tab.click("Program")
  expect tab.texts(css("dialog [aria-current] b")) == ["Three"]
  tab.double_click("Remove Three")
  tab.click("Close")
  expect your_pieces(tab) == ["Two 0", "One 0"] and title_on_stage(tab) == "Three"

  for beat in [2, 5, 7] { shove_on(tab, beat, "oak right") }
  shove_on(tab, 3, "cherry right")
  expect your_pieces(tab) == ["Three 3", "Two 0", "One 0"] and total_stars(tab) == "0 of 48 stars"
}
