// Everything that can be played, which is the program and then the encores.
import ./encore
import ./program { Piece }
import ./scores { Scores }

pub fn find(id: Str) -> Piece? {
  if encore.number_in(id) is some(number) { return encore.piece(number) }
  program.pieces.first_where(piece => piece.id == id)
}

pub fn id_after(id: Str) -> Text {
  if encore.number_in(id) is some(number) { return encore.id_of(number + 1) }
  next = program.pieces.find_where(piece => piece.id == id).map(at => at + 1) else 0
  program.pieces.get(next)?.id else encore.id_of(1)
}

// The lowest encore that hasn't been won.
pub fn next_encore(scores: Scores) -> Int {
  var number = 1
  while scores.fewest.has(encore.id_of(number)) { number += 1 }
  number
}

pub fn first_unwon(scores: Scores) -> Piece {
  program.pieces.first_where(piece => not scores.fewest.has(piece.id))
    else encore.piece(next_encore(scores))
}
