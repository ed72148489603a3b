import ./game { Puzzle }
import ./program
import ./solver { shortest_route }
import ./swing { Beat }

// These pieces have spare metronomes, voices that share a beat, and neither.
test "a pair is only blamed in a game that can't be won" (moves: [(u8, Beat); 4]) {
  id = each("backbeat", "gallop", "dembow")
  piece = program.pieces.first_where(it => it.id == id) else panic("it's on the program")
  var game = Game(piece.puzzle)
  for (board, beat) in moves {
    _ = game.shove(Shove { board: Int(board) % piece.puzzle.stack.boards.size, beat, side: :right })
  }

  if stuck_pair(game) is not none {
    expect shortest_route(piece.puzzle.stack, piece.puzzle.goal, game.pattern) is none
  }
}

test "a dead end with no pair to blame says only that" {
  stack = program.stack_of([(0, 1)], [:drum, :clap])
  game = Game(Puzzle { stack, start: [0, 3], goal: :unison, par: 0 })
  expect dead_end(game) == "No shoves can reach the request from here. Undo, and try another way."
}
