// Everything that can be played, which is the program, the encores and whatever has been composed.
//
// Six types describe these. The first two are played, and the rest are the steps of composing one.
// - A Puzzle (game.stet) is a stack, a start, a request and a par. A Game is one attempt at it.
// - A Piece (program.stet) is a Puzzle with an id, a title and a remark. It's what is on stage.
// - A Design (design.stet) is what Compose edits. It has no par, and perhaps can't be won.
// - A Composition (composition.stet) is a Design with a title. A draft or a link is one.
// - A Solved (verdict.stet) is a Design with the par that the solver found for it.
// - A Work (below) is a Solved with a title, and so a Composition that can be played as a Piece.
import ./composition { Composition, Title }
import ./encore
import ./link
import ./program { Piece }
import ./scores { Scores }
import ./solver { has_true_par }
import ./verdict { Solved, verdict_on }

pub fn find(id: Str) -> Piece? {
  if encore.number_in(id) is some(number) { return encore.piece(number) }
  program.pieces.first_where(piece => piece.id == id)
}

pub fn id_after(id: Str) -> Text {
  if encore.number_in(id) is some(number) { return encore.id_of(number + 1) }
  next = program.pieces.find_where(piece => piece.id == id).map(at => at + 1) else 0
  program.pieces.get(next)?.id else encore.id_of(1)
}

// The lowest encore that hasn't been won.
pub fn next_encore(scores: Scores) -> Int {
  var number = 1
  while scores.fewest.has(encore.id_of(number)) { number += 1 }
  number
}

pub fn first_unwon_id(scores: Scores) -> Text {
  program.pieces.first_where(piece => not scores.fewest.has(piece.id))?.id
    else encore.id_of(next_encore(scores))
}

pub fn first_unwon(scores: Scores) -> Piece {
  find(first_unwon_id(scores)) else panic("it's the id of a piece or an encore")
}

pub data Work { title: Title, solved: Solved }

pub fn Work.composition(self) -> Composition {
  Composition { title: @title, design: @solved.design }
}

pub fn Work.piece(self) -> Piece {
  claim has_true_par(result.puzzle) and result.puzzle == @solved.puzzle()
  claim result.id == link.id_of(@solved.design)

  Piece {
    id: link.id_of(@solved.design),
    title: @composition().shown_title(),
    remark: "Composed by a player. To share it, send this page's address.",
    puzzle: @solved.puzzle(),
  }
}

// Returns none if the link is damaged, or its piece has no par.
pub fn work_at(code: Str) -> Work? {
  claim if result is some(work) { link.code_of(work.composition()) == code }

  composition = try link.read(code)
  :playable(solved) = verdict_on(composition.design) else return none
  Work { title: composition.title, solved }
}
