// The piece that's open, and the listener's attempt at it.
import router
import ./game { Game }
import ./program { Piece }
import ./swing { Beat }

pub var piece = piece_at_address()
pub var game = Game(piece_at_address().puzzle)

// The beat on which the next shove will land, whenever it's made.
pub var beat: Beat = 0

pub live stack = @game.puzzle.stack

fn piece_at_address() -> Piece {
  id = router.query("piece")
  program.pieces.first_where(it => it.id == id) else program.pieces[0]
}

pub fn choose_beat(chosen: Beat) { @beat = chosen }
