import test_tabs { css, open_tab, wait }
import ./helpers/fake_speaker { FakeSpeaker }
import ./helpers/geometry { dial_beats }
import ./helpers/in_program { choose_piece, total_stars }
import ./helpers/on_stage {
  chosen_beat, open_piece, open_with_scores, shove_on, status, tally, title_on_stage, win_two_bells,
}
import ./names { wood_of }
import ./solver { shortest_route }
import ./speaker { Speaker }

with test_tabs, Speaker = FakeSpeaker {}

test "a perfect win has three stars, and leads on to the next piece" {
  tab = open_tab("/")
  expect not tab.is_visible("Next piece")
  win_two_bells(tab, 0)
  expect status(tab) == "Perfect! It can't be done in fewer shoves."
  expect tab.name_of(css(".award .stars")) == "3 of 3 stars" and tab.count(css(".earned")) == 3

  tab.click("Next piece")
  expect title_on_stage(tab) == "One chord"
    and tally(tab) == "0 shoves"
    and dial_beats(tab) == [2, 8, 4, 6]
  expect chosen_beat(tab) == 1
  tab.back()
  expect title_on_stage(tab) == "Two bells" and tab.address() == "/?piece=two-bells"
}

test "a won piece takes no more shoves, but can be undone" {
  tab = open_piece("two-bells")
  win_two_bells(tab, 0)
  tab.fire_event("Shove oak right", "pointerenter")
  expect tab.count(css(".fate")) == 0
  tab.fire_event("Shove oak right", "click")
  expect dial_beats(tab) == [3, 3] and tally(tab) == "1 shove"
  tab.click("Undo")
  expect not tab.is_visible("Next piece") and tab.is_enabled("Hint")
}

test "two tabs keep each other's wins" {
  (first, second) = (open_piece("two-bells"), open_piece("heartbeat"))
  win_two_bells(first, 0)
  shove_on(second, 1, "oak right")
  shove_on(second, 2, "oak right")
  expect total_stars(first) == "6 of 48 stars"
}

test "a listener who comes back starts at the first piece that they haven't won" {
  (saved, expected) =
    each((`{"fewest":{"two-bells":1,"heartbeat":2}}`, "One chord"), ("rubbish", "Two bells"))
  expect title_on_stage(open_with_scores(saved, at: "/")) == expected
}

test "another piece can be opened while a board is still rolling, and Back returns" {
  tab = open_piece("two-bells")
  tab.click("Shove oak left")
  choose_piece(tab, "Boom bap")
  expect tab.count(css("dialog")) == 0 and dial_beats(tab) == [8, 5, 7, 4, 2, 3]
  tab.click("Shove ash left")
  tab.hover("Shove ash right")
  tab.back()
  wait(600ms)
  expect title_on_stage(tab) == "Two bells" and dial_beats(tab) == [2, 4]
}

test "choosing the piece that's open keeps the attempt" {
  tab = open_tab("/")
  shove_on(tab, 1, "oak right")
  choose_piece(tab, "Two bells")
  expect tab.count(css("dialog")) == 0 and tally(tab) == "1 shove"
}

test "the whole program can be played through, for every star" {
  set_time_limit(120s)
  tab = open_tab("/")
  for piece in program.pieces {
    if piece.id != "two-bells" { tab.click("Next piece") }
    expect title_on_stage(tab) == piece.title
    route = shortest_route(piece.puzzle.stack, piece.puzzle.goal, piece.puzzle.start) else []
    for shove in route {
      tab.click("Beat {shove.beat + 1}")
      tab.click("Shove {wood_of(shove.board).name} right")
    }

    expect tab.count(css(".request li:not(.met)")) == 0
  }

  expect total_stars(tab) == "48 of 48 stars"
  tab.click("Next piece")
  expect title_on_stage(tab) == "Encore 1"
  expect title_on_stage(open_tab("/")) == "Encore 1"
}

test "an encore can be won by its hints, and then the next is offered" {
  tab = open_piece("encore-1")
  while not tab.is_visible("Next piece") {
    tab.click("Hint")
    wait(50ms)
    tab.click(css(".hinted"))
  }

  expect status(tab).starts_with("Perfect!")
  tab.click("Program")
  expect tab.texts(css(".encore b")) == ["Encore 2"]
  tab.click("Close")
  tab.click("Next piece")
  expect title_on_stage(tab) == "Encore 2"
}

test "each piece's stars go by its own par, and the encore on offer is the first not yet won" {
  saved = `{"fewest":{"two-bells":4,"gallop":7,"encore-1":9,"encore-2":9,"encore-4":9}}`
  tab = open_with_scores(saved, at: "/?piece=boom-bap")
  tab.click("Program")
  expect tab.texts(css(".total")) == ["3 of 48 stars"]
  expect tab.texts(css(".encore b")) == ["Encore 3"]
}

test "each encore leads to the next" { expect repertoire.id_after("encore-41") == "encore-42" }
