import test_tabs { css }
import ./helpers/in_composer { compose_hush }
import ./helpers/on_stage { open_piece, shove_on, tally }

with test_tabs

test "the widest piece fits a small phone, a tablet and a laptop" {
  tab = open_piece("boom-bap")
  (width, height) = each((340, 640), (820, 1180), (1024, 640))
  tab.resize(width, height)
  expect not tab.overflows_horizontally(css("html"))
  expect not tab.bounding_box(css(".dial")).overlaps(tab.bounding_box(css("svg.stage")))
}

test "on a phone, everything that's played with is in sight and big enough to press" {
  tab = open_piece(each("boom-bap", "staircase"))
  (width, height) = each((360, 640), (390, 800), (800, 390))
  tab.resize(width, height)
  parts = tab.bounding_boxes(css(".request, svg.stage, .dial, .prompter, .tally, .buttons button"))
  expect parts.size == 12
  for i, part in parts {
    expect part.x >= 0.0 and part.x + part.width <= F64(width)
    expect part.y >= 0.0 and part.y + part.height <= F64(height)
    expect not parts[..i].any(other => other.overlaps(part))
  }

  for box in tab.bounding_boxes(css(".handle, .beat, .tempo button")) {
    expect min(box.width, box.height) >= 24.0
  }
}

test "the remark and the legend can be read at any size, if need be by a button" {
  tab = open_piece("upstairs")
  (width, height, is_folded) = each(
    (360, 640, true),
    (390, 800, true),
    (800, 390, true),
    (820, 1180, false),
    (1280, 800, false),
  )
  tab.resize(width, height)
  expect tab.is_visible("About this piece") == is_folded
  if is_folded { tab.click("About this piece") }
  words = tab.texts(css(if is_folded { "dialog p" } else { "hgroup p, .legend" }))
  expect words.size == 2
  expect words[0].starts_with("The top board moves") and words[1].starts_with("Choose a beat to")
  if is_folded { tab.click("Close") }
  expect tab.count(css("dialog")) == 0
}

test "on a short phone the moves stay on one line, in front of the dial" {
  tab = open_piece("stomp-stomp-clap")
  tab.resize(340, 640)
  shove_on(tab, 5, "oak right")
  expect tab.bounding_box("Start over").y == tab.bounding_box("Hint").y
  tab.click("Undo")
  expect tally(tab) == "0 shoves"
}

test "the boards stay where they are when the prompter has more to say" {
  tab = open_piece("stomp-stomp-clap")
  tab.resize(each(390, 1280), 800)
  before = tab.bounding_box("Shove oak right")
  shove_on(tab, 5, "oak right")
  expect tab.count(css(".stuck")) == 1
  expect tab.bounding_box(css("#shove-0-right")) == before
}

test "the page survives being prodded at random" {
  set_time_limit(120s)
  open_piece("backbeat").run_random_steps(60)
}

test "so does the composer" {
  set_time_limit(120s)
  compose_hush().run_random_steps(40)
}
