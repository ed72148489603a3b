test "an encore can be won in its par, which is at least four" (number: u32) {
  set_time_limit(120s)
  puzzle = piece(Int(number) + 1).puzzle
  expect puzzle.par >= 4
  expect shortest_route(puzzle.stack, puzzle.goal, puzzle.start)?.size == puzzle.par
}

test "an encore stays the same, since links and scores go by its number" {
  expect (piece(1).puzzle.start, piece(1).puzzle.par) == ([3, 5, 7, 1], 5)
}

test "an encore has one id" {
  expect number_in("encore-12") == 12
  for id in [
    "encore-0", "encore--1", "encore-012", "encore-+3", "encore-", "tutti",
    "encore-9223372036854775807",
  ] {
    expect number_in(id) is none
  }
}
