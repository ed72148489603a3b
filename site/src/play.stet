// The piece that's open, and the listener's attempt at it.
import router
import ./game { Game }
import ./program { Piece }

pub var piece = piece_at_address()
pub var game = Game(piece_at_address().puzzle)

pub live stack = @game.puzzle.stack

fn piece_at_address() -> Piece {
  id = router.query("piece")
  program.pieces.first_where(it => it.id == id) else program.pieces[0]
}
