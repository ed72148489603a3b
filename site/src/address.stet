// The page's address, which says which piece is open. It's `?piece=` and an id for one of the
// sixteen or an encore, and `?c=` and a link's code for a composed one.
import browser
import router
import ./background
import ./composition { Composition }
import ./controls
import ./drafting
import ./link
import ./play
import ./program { Piece }
import ./repertoire

pub fn of_piece(id: Str) -> Href { "?piece={id}" }

// The name is one letter, so that a link can't be cut short within it.
pub fn of_composition(composition: Composition) -> Href { "?c={link.code_of(composition)}" }

// The whole address, for sending to someone.
pub fn to_share(composition: Composition) -> Text {
  "{window.origin}{window.location.pathname}{of_composition(composition)}"
}

// This is a function so that play.stet, which starts before this file, can find its first piece.
fn id_in_address() -> Text? { router.query("piece") }

live code_in_address = if id_in_address() is none { router.query("c") } else { none }
live code_of_open_piece = play.work.map(it => link.code_of(it.composition()))

var refused_code: Text? = none

// No puzzle is shown while a link's par is being worked out, or if the link gives none.
pub type Curtain = up | opening | refused

pub live curtain: Curtain = if @code_in_address is none or @code_in_address == @code_of_open_piece {
  :up
} else if @code_in_address == @refused_code {
  :refused
} else {
  :opening
}

// An address that names no piece leads to the first that hasn't been won.
pub fn piece_named() -> Piece {
  repertoire.find(id_in_address() else "") else repertoire.first_unwon(play.saved.value)
}

pub fn go_to_piece(id: Str) { router.push(of_piece(id)) }

// If the page is already there, Back gains no step.
pub fn go_to_composition(composition: Composition) {
  if link.code_of(composition) != @code_in_address { router.push(of_composition(composition)) }
}

task follow_address {
  restart on router.url

  drafting.close()
  if @code_in_address is some(code) {
    if code != @code_of_open_piece { await open_code(copy code) }
    return
  }

  wanted = piece_named()

  // The address always names the piece, so that it can be shared and Back comes to the same one.
  if id_in_address() != wanted.id { router.replace(of_piece(wanted.id)) }
  if wanted.id == play.piece.id { return }
  controls.clear_stage()
  play.open(wanted)
}

fn open_code(code: Text) {
  controls.clear_stage()
  found = await background.run(() => repertoire.work_at(code))
  if found is some(work) { play.open_work(work) } else { @refused_code = code }
}
