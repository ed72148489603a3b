// The piece that's open, the listener's attempt at it, and their scores.
import router
import storage
import ./drafting
import ./game { Game }
import ./link
import ./program { Piece }
import ./repertoire { Work }
import ./scores { Scores, Stars }
import ./shelf
import ./stack { Shove }
import ./swing { Beat }

pub live saved = storage.slot("scores", Scores {}, from_text: scores.from_saved)

pub var piece = piece_at_address()
pub var game = Game(@piece.puzzle)

// What the piece was made from, if it's a composed one.
var work: Work? = none
pub live code = @work.map(it => link.code_of(it.composition()))

// The name is one letter, so that a link can't be cut short within it.
pub live code_at_address = if router.query("piece") is none { router.query("c") } else { none }

var refused_code: Text? = none

// No puzzle is shown while a link's par is being worked out, or if the link gives none.
pub type Curtain = up | opening | refused

pub live curtain: Curtain = if @code_at_address is none or @code_at_address == @code {
  :up
} else if @code_at_address == @refused_code {
  :refused
} else {
  :opening
}

pub live is_on_stage = @curtain == :up and drafting.draft is none

// The beat on which the next shove will land, whenever it's made.
pub var beat: Beat = 0

pub live stack = @game.puzzle.stack
pub live is_won = @game.is_won()

pub live next_id = if @work is none {
  repertoire.id_after(@piece.id)
} else {
  repertoire.first_unwon_id(@saved.value)
}

pub fn stars_of(it: Piece) -> Stars { @saved.value.stars(it.id, it.puzzle.par) }

// An address that names no piece leads to the first that hasn't been won.
pub fn piece_at_address() -> Piece {
  repertoire.find(router.query("piece") else "") else repertoire.first_unwon(@saved.value)
}

pub fn open(next: Piece) {
  @piece = next
  @game = Game(next.puzzle)
  @beat = 0
  @work = none
}

pub fn open_work(next: Work) {
  open(next.piece())
  @work = next
}

pub fn refuse(linked: Str) { @refused_code = linked }

pub fn choose_beat(chosen: Beat) { @beat = chosen }

pub fn shove(made: Shove) -> Bool {
  if not @game.shove(made) { return false }
  if @is_won {
    (id, shoves) = (copy @piece.id, @game.route.size)
    @saved.change(it => it.record(id, shoves))
    if @work is some(won) { shelf.add(won) }
  }

  true
}

pub fn undo() -> Shove? { @game.undo() }

pub fn start_over() { @game = Game(@piece.puzzle) }
