import ./encore
import ./solver { shortest_route }

test "each piece can be won, and its par is the fewest shoves that do it" {
  set_time_limit(120s)
  puzzle = pieces[each(0..16)].puzzle
  expect shortest_route(puzzle.stack, puzzle.goal, puzzle.start)?.size == puzzle.par
}

test "there are sixteen pieces, each with an id of its own" {
  expect pieces.size == 16 and Set.of(pieces.map(piece => piece.id)).size == 16
}

// If one of these changed, people's links would break, and their stars would be lost or wrong.
test "the pieces keep their ids, their order and their pars" {
  expect pieces.map(piece => "{piece.id} {piece.puzzle.par}") == [
    "two-bells 1", "one-chord 3", "heartbeat 2", "stomp-stomp-clap 3", "upstairs 2", "tresillo 3",
    "backbeat 4", "clock-tower 4", "neighbors 4", "habanera 4", "gallop 5", "cinquillo 5",
    "tutti 4", "dembow 5", "staircase 6", "boom-bap 6",
  ]
}

test "each metronome stands on one board, and each board lies wholly on those below it" {
  for piece in pieces + List.filled_by(40, i => encore.piece(i + 1)) {
    stack = piece.puzzle.stack
    expect stack.boards[0] == Board { first: 0, last: stack.voices.size - 1 }
    for column in 0..stack.voices.size {
      expect List
          .filled_by(stack.boards.size, board => board)
          .count(board => stack.stands_on(board, column))
        == 1
    }

    for i, upper in stack.boards {
      for lower in stack.boards[..i] { expect lower.holds(upper) or lower.last < upper.first }
    }
  }
}
