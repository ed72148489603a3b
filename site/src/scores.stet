// The listener's best results.
import json { Json }

pub type Stars = Int where 0 <= it <= 3

// The fewest shoves in which each piece has been won, by its id.
pub data Scores { fewest: Map<Text, Int> = Map() }
Scores is Json

pub fn Scores.record(edit self, id: Str, shoves: Int) {
  claim @fewest.get(id) == min(shoves, (old @fewest).get(id) else shoves)

  // No other piece's score changes, and a piece that had none still has none.
  claim every other: Text {
    other == id or @fewest.get(other) == (old @fewest).get(other)
  }

  // Playing again can't lose a score or make one worse.
  claim every other, before in old @fewest {
    @fewest.get(other) is some(now) and (now == before or (other == id and now < before))
  }

  // Nor can it take away a star.
  claim every piece: Text {
    every par: Int { @stars(piece, par) >= (old self).stars(piece, par) }
  }

  @fewest[id] = min(shoves, @fewest.get(id) else shoves)
}

pub fn Scores.stars(self, id: Str, par: Int) -> Stars {
  claim result == if @fewest.get(id) is some(best) { stars_for(best, par) } else { 0 }

  shoves = @fewest.get(id) else return 0
  stars_for(shoves, par)
}

pub fn stars_for(shoves: Int, par: Int) -> Stars {
  claim result >= 1
  claim (result == 3) == (shoves <= par)
  claim (result >= 2) == (shoves - par <= 2)

  if shoves <= par { 3 } else if shoves <= par + 2 { 2 } else { 1 }
}

expect [4, 5, 6, 7, 40].map(shoves => stars_for(shoves, 4)) == [3, 2, 2, 1, 1]
