import test_tabs { css, open_tab, wait }
import ./helpers/fake_speaker { FakeSpeaker }
import ./helpers/in_program { choose_piece, total_stars }
import ./helpers/on_stage { open_piece, shove_on, status, tally, title_on_stage }
import ./names { wood_of }
import ./solver { shortest_route }
import ./speaker { Speaker }

with test_tabs, Speaker = FakeSpeaker {}

test "choosing the piece that's open keeps the attempt" {
  tab = open_tab("/")
  shove_on(tab, 1, "oak right")
  choose_piece(tab, "Two bells")
  expect tab.count(css("dialog")) == 0 and tally(tab) == "1 shove"
}

test "the whole program can be played through, for every star" {
  set_time_limit(120s)
  tab = open_tab("/")
  for piece in program.pieces {
    if piece.id != "two-bells" { tab.click("Next piece") }
    expect title_on_stage(tab) == piece.title
    route = shortest_route(piece.puzzle.stack, piece.puzzle.goal, piece.puzzle.start) else []
    for shove in route {
      tab.click("Beat {shove.beat + 1}")
      tab.click("Shove {wood_of(shove.board).name} right")
    }

    expect tab.count(css(".request li:not(.met)")) == 0
  }

  expect total_stars(tab) == "48 of 48 stars"
  tab.click("Next piece")
  expect title_on_stage(tab) == "Encore 1"
  expect title_on_stage(open_tab("/")) == "Encore 1"
}

test "an encore can be won by its hints, and then the next is offered" {
  tab = open_piece("encore-1")
  while not tab.is_visible("Next piece") {
    tab.click("Hint")
    wait(50ms)
    tab.click(css(".hinted"))
  }

  expect status(tab).starts_with("Perfect!")
  tab.click("Program")
  expect tab.texts(css(".encore b")) == ["Encore 2"]
  tab.click("Close")
  tab.click("Next piece")
  expect title_on_stage(tab) == "Encore 2"
}
