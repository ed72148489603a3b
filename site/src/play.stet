// The piece that's open, the listener's attempt at it, and their scores. address.stet decides which
// piece that is.
import storage
import ./address
import ./drafting
import ./game { Game }
import ./program { Piece }
import ./repertoire { Work }
import ./scores { Scores, Stars }
import ./shelf
import ./stack { Shove }
import ./swing { Beat }

pub live saved = storage.slot("scores", Scores {}, from_text: scores.from_saved)

pub var piece = address.piece_named()
pub var game = Game(@piece.puzzle)

// What the piece was made from, if it's a composed one.
pub var work: Work? = none

// The piece stays open behind a draft or a curtain, where it can't be heard or played.
pub live is_on_stage = address.curtain == :up and drafting.draft is none

// The beat on which the next shove will land, whenever it's made.
pub var beat: Beat = 0

pub live stack = @game.puzzle.stack
pub live is_won = @game.is_won()

pub live next_id = if @work is none {
  repertoire.id_after(@piece.id)
} else {
  repertoire.first_unwon_id(@saved.value)
}

pub fn stars_of(it: Piece) -> Stars { @saved.value.stars(it.id, it.puzzle.par) }

pub fn open(next: Piece) {
  @piece = next
  @game = Game(next.puzzle)
  @beat = 0
  @work = none
}

pub fn open_work(next: Work) {
  open(next.piece())
  @work = next
}

pub fn choose_beat(chosen: Beat) { @beat = chosen }

pub fn shove(made: Shove) -> Bool {
  if not @game.shove(made) { return false }
  if @is_won {
    (id, shoves) = (copy @piece.id, @game.route.size)
    @saved.change(it => it.record(id, shoves))
    if @work is some(won) { shelf.add(won) }
  }

  true
}

pub fn undo() -> Shove? { @game.undo() }

pub fn start_over() { @game = Game(@piece.puzzle) }
