import test_tabs { css, open_tab, wait }
import ./helpers/fake_speaker { FakeSpeaker }
import ./helpers/geometry { dial_beats }
import ./helpers/in_composer { compose, draft_beats, play_draft, verdict_of }
import ./helpers/in_program { card, choose_piece }
import ./helpers/on_stage {
  open_link, open_piece, open_with_scores, shove_on, status, tally, title_on_stage, win_hush,
}
import ./helpers/samples { design_of, hush, hush_code, hush_title, starting_on }
import ./speaker { Speaker }

with test_tabs, Speaker = FakeSpeaker {}

test "a listener who comes back starts at the first piece that they haven't won" {
  (saved, expected) =
    each((`{"fewest":{"two-bells":1,"heartbeat":2}}`, "One chord"), ("rubbish", "Two bells"))
  expect title_on_stage(open_with_scores(saved, at: "/")) == expected
}

test "another piece can be opened while a board is still rolling, and Back returns" {
  tab = open_piece("two-bells")
  tab.click("Shove oak left")
  choose_piece(tab, "Boom bap")
  expect tab.count(css("dialog")) == 0 and dial_beats(tab) == [8, 5, 7, 4, 2, 3]
  tab.click("Shove ash left")
  tab.hover("Shove ash right")
  tab.back()
  wait(600ms)
  expect title_on_stage(tab) == "Two bells" and dial_beats(tab) == [2, 4]
}

fn code_for(id: Str, beats: [Int]) -> Text {
  link.code_of(Composition { title: "", design: starting_on(design_of(id), beats) })
}

test "a link opens its piece, which stays at that address and is won like any other" {
  tab = open_link(hush_code)
  expect title_on_stage(tab) == hush_title and tab.title() == "{hush_title} · Nudge the Metronomes"
  expect tab.texts(css(".tally")) == ["0 shoves (par 3)"] and dial_beats(tab) == [2, 6, 7, 2]
  expect tab.texts(css(".request li")) == ["Drum on 1 and 4", "Clap on 3 and 7"]
  win_hush(tab)
  expect dial_beats(tab) == [1, 7, 4, 3] and tab.name_of(css(".award .stars")) == "3 of 3 stars"
  expect tab.address() == "/?c={hush_code}"
}

test "a composed piece has hints and dead ends" {
  tab = open_link(code_for("stomp-stomp-clap", [2, 4, 6]))
  expect title_on_stage(tab) == "Untitled"
  shove_on(tab, 5, "oak right")
  expect tab.count(css(".stuck")) == 1
  tab.click("Undo")
  wait(550ms)
  tab.click("Hint")
  wait(100ms)
  expect status(tab).ends_with("and it takes 2 more after that.")
}

test "an exact copy has its own score, and leads on to the first piece that hasn't been won" {
  saved = `{"fewest":{"two-bells":1,"upstairs":9}}`
  tab = open_with_scores(saved, at: "/?c={code_for("upstairs", [8, 5, 1])}")
  wait(100ms)
  shove_on(tab, 6, "oak right")
  shove_on(tab, 7, "cherry right")
  expect tab.stored(:local, "scores")
    == `{"fewest":{"two-bells":1,"upstairs":9,"composed-0302003744500212":2}}`
  if each(true, false) { tab.click("Next piece") } else { tab.press("n") }
  expect title_on_stage(tab) == "One chord"
  tab.back()
  wait(100ms)
  expect title_on_stage(tab) == "Untitled" and tally(tab) == "0 shoves"
}

test "a link that's cut short, breaks the limits or has no par gives a message and no puzzle" {
  tab = open_link(
    each(
      hush_code[..hush_code.size - 1],
      hush_code[..hush_code.size - 10],
      "",
      "04030001030507031223z",
      "02010201030120z",
      code_for("upstairs", [8, 5, 2]),
      code_for("upstairs", [4, 4, 4]),
    )
  )
  expect tab.is_visible("This link can't be played") and tab.count(css(".stage, .dial")) == 0

  // The piece that's waiting behind the message can't be heard or played.
  tab.click("Turn on sound")
  for key in ["3", "p", "m"] { tab.press(key) }
  expect Speaker.repeat.calls.all(call => call.args.cues.is_empty()) and tab.is_visible("Mute")

  tab.click("Open the Program")
  expect tab.count(css("[aria-current]")) == 0
  tab.click(card("Two bells"))
  expect title_on_stage(tab) == "Two bells" and tab.is_visible("Hold on beat 1")
  tab.back()
  expect tab.is_visible("This link can't be played")
}

test "no puzzle is shown while a link opens, and leaving then isn't overruled" {
  tab = open_tab("/?c={hush_code}")
  expect tab.is_visible("Setting the stage…") and tab.count(css(".stage")) == 0
  choose_piece(tab, "Gallop")
  wait(1s)
  expect title_on_stage(tab) == "Gallop" and tab.address() == "/?piece=gallop"
}

test "other addresses are no links, but a link cut down to its name is" {
  expect title_on_stage(open_piece("nonsense")) == "Two bells"
  expect title_on_stage(open_piece(link.id_of(hush()))) == "Two bells"
  expect title_on_stage(open_piece("gallop&c=mail")) == "Gallop"
  tab = open_tab("/?c")
  wait(100ms)
  expect tab.is_visible("This link can't be played")
}

test "behind a link that can't be played, the draft is of the first piece that hasn't been won" {
  tab = open_with_scores(`{"fewest":{"two-bells":1}}`, at: "/?c=00z")
  wait(100ms)
  compose(tab)
  expect tab.value("Title") == "One chord" and draft_beats(tab) == [2, 8, 4, 6]
  expect verdict_of(tab) == "The par is 3."
  tab.click("Close")
  expect tab.is_visible("This link can't be played") and tab.address() == "/?c=00z"
}

test "playing a draft that's the same as the piece on stage adds no step for Back" {
  tab = open_piece("upstairs")
  shove_on(tab, 6, "oak right")
  compose(tab)
  tab.type("Title", "Mine")
  play_draft(tab)
  compose(tab)
  play_draft(tab)
  tab.back()
  expect title_on_stage(tab) == "Upstairs" and dial_beats(tab) == [8, 5, 1]
  expect tab.texts(css(".tally")) == ["0 shoves (par 2)"]
  tab.forward()
  wait(100ms)
  expect title_on_stage(tab) == "Mine"
}

test "going Back leaves the draft" {
  tab = open_piece("two-bells")
  choose_piece(tab, "Gallop")
  compose(tab)
  tab.back()
  expect title_on_stage(tab) == "Two bells"
}
