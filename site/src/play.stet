// The piece that's open, and the listener's attempt at it.
import router
import ./game { Game }
import ./program { Piece }
import ./stack { Shove }
import ./swing { Beat }

pub var piece = piece_at_address()
pub var game = Game(piece_at_address().puzzle)

// The beat on which the next shove will land, whenever it's made.
pub var beat: Beat = 0

pub live stack = @game.puzzle.stack
pub live is_won = @game.is_won()

fn piece_at_address() -> Piece {
  id = router.query("piece")
  program.pieces.first_where(it => it.id == id) else program.pieces[0]
}

pub fn choose_beat(chosen: Beat) { @beat = chosen }

pub fn shove(made: Shove) -> Bool { @game.shove(made) }

pub fn undo() -> Shove? { @game.undo() }

pub fn start_over() { @game = Game(@piece.puzzle) }
