// The piece that's open, the listener's attempt at it, and their scores.
import router
import storage
import ./game { Game }
import ./program { Piece }
import ./repertoire
import ./scores { Scores, Stars }
import ./stack { Shove }
import ./swing { Beat }

pub live saved = storage.slot("scores", Scores {})

pub var piece = piece_at_address()
pub var game = Game(@piece.puzzle)

// The beat on which the next shove will land, whenever it's made.
pub var beat: Beat = 0

pub live stack = @game.puzzle.stack
pub live is_won = @game.is_won()

pub fn stars_of(it: Piece) -> Stars { @saved.value.stars(it.id, it.puzzle.par) }

// An address that names no piece leads to the first that hasn't been won.
pub fn piece_at_address() -> Piece {
  repertoire.find(router.query("piece") else "") else repertoire.first_unwon(@saved.value)
}

pub fn open(next: Piece) {
  @piece = next
  @game = Game(next.puzzle)
  @beat = 0
}

pub fn choose_beat(chosen: Beat) { @beat = chosen }

pub fn shove(made: Shove) -> Bool {
  if not @game.shove(made) { return false }
  if @is_won {
    (id, shoves) = (copy @piece.id, @game.route.size)
    @saved.change(it => it.record(id, shoves))
  }

  true
}

pub fn undo() -> Shove? { @game.undo() }

pub fn start_over() { @game = Game(@piece.puzzle) }
