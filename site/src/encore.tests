import codec
import sha256 { sha256 }
import test_tabs { css }
import ./helpers/geometry { dial_beats }
import ./helpers/on_stage { open_piece }
import ./helpers/samples { in_full }

test "an encore can be won in its par, which is at least four" (number: u32) {
  set_time_limit(120s)
  puzzle = piece(Int(number) + 1).puzzle
  expect puzzle.par >= 4
  expect shortest_route(puzzle.stack, puzzle.goal, puzzle.start)?.size == puzzle.par
}

test "an encore stays the same, since links and scores go by its number" {
  expect (piece(1).puzzle.start, piece(1).puzzle.par) == ([3, 5, 7, 1], 5)
}

// The first encore to use each groove, in the grooves' order.
const firsts: List<(Int, Text)> = [
  (9, "AD AC BC | clap 1, clap 7, drum 1, drum 5 | clap 3, clap 7, drum 1, drum 4 | 4"),
  (
    2,
    "AE AB DE | clap 2, drum 4, drum 6, drum 2, clap 4 | clap 7, drum 5, drum 6, drum 1, clap 3 | 4",
  ),
  (
    11,
    "AE BE DE | drum 7, clap 6, drum 1, clap 7, drum 3 | drum 6, clap 3, drum 2, clap 7, drum 1 | 4",
  ),
  (
    5,
    "AE AD BC | drum 7, drum 1, block 7, drum 5, block 5 | drum 1, drum 4, block 6, drum 7, block 3 | 5",
  ),
  (
    33,
    "AE AD AB | drum 5, block 1, block 3, drum 5, block 5 | drum 5, block 7, block 3, drum 1, block 4 | 6",
  ),
  (77, "AD BD CD | block 7, clap 1, drum 7, drum 1 | block 4, clap 5, drum 7, drum 1 | 6"),
  (
    52,
    "AE BE DE | top 1, top 8, drum 2, drum 1, clap 5 | top 2, top 6, drum 4, drum 1, clap 7 | 4",
  ),
  (
    17,
    "AE AD BC | drum 5, drum 5, middle 7, high 8, high 6 | drum 1, drum 5, middle 3, high 8, high 7 | 4",
  ),
  (1, "AD AC AB | clap 4, low 6, high 8, high 2 | clap 5, low 1, high 4, high 7 | 5"),
  (
    6,
    "AE AB DE | middle 3, high 6, low 1, block 2, block 1 | middle 4, high 7, low 1, block 3, block 6 | 4",
  ),
  (4, "AE AD BC | low 7, top 5, low 1, top 6, high 4 | low 1, top 7, low 5, top 4, high 3 | 4"),
  (
    10,
    "AE AB DE | high 4, drum 1, drum 4, top 6, middle 4 | high 2, drum 7, drum 5, top 1, middle 3 | 4",
  ),
]

test "an encore of every groove stays the same in every detail" {
  expect firsts.size == grooves.size
  for i, (number, pinned) in firsts {
    puzzle = piece(number).puzzle
    expect in_full(puzzle) == pinned
    expect is_groove(puzzle, grooves[i])
  }
}

fn is_groove(puzzle: Puzzle, groove: [Note]) -> Bool {
  puzzle.goal is :rhythm(notes)
    and notes.size == groove.size
    and groove.all(note => notes.has(note))
}

// If this fails, links that people have shared have changed. Mend the code, and not the digest.
test "the first three hundred encores stay the same in every detail" {
  set_time_limit(120s)
  all = List.filled_by(300, i => in_full(piece(i + 1).puzzle))
  expect codec.hex(sha256(all.join("\n")))
    == "c63d1ba1390a021aabb6972c11c14757ff1dedfed50f722c4c8a6cdc4d94d65d"
}

// The page runs as JavaScript, whose own numbers are exact only up to 2^53.
test "a link gives the same encore on the page, however large its number" with test_tabs {
  (number, beats, par) = each(
    (2, [2, 4, 6, 2, 4], 4),
    (4_294_967_297, [2, 6, 8, 8, 3], 5),
    (9_007_199_254_740_993, [3, 5, 3, 1, 4], 4),
    (9_223_372_036_854_775_806, [4, 8, 6, 6, 1], 4),
  )
  tab = open_piece("encore-{number}")
  expect dial_beats(tab) == beats and tab.texts(css(".tally")) == ["0 shoves (par {par})"]
}

test "an encore has one id" {
  expect number_in("encore-12") == 12
  for id in [
    "encore-0", "encore--1", "encore-012", "encore-+3", "encore-", "tutti",
    "encore-9223372036854775807",
  ] {
    expect number_in(id) is none
  }
}
