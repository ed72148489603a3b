// The listener's best results.
import json { Json }

pub type Stars = Int where 0 <= it <= 3

// The fewest shoves in which each piece has been won, by its id.
pub data Scores { fewest: Map<Text, Int> = Map() }
Scores is Json

// Returns none if the text isn't scores at all. A damaged count is no score, and the rest are read.
pub fn from_saved(text: Str) -> Scores? {
  claim if result is some(found) {
    every _, best in found.fewest { best >= 1 }
  }

  best_of(try (counts_if_intact(text) else counts_in(text)))
}

// The counts, if the text is just as the page would write it. `counts_in` would find the same ones.
// This is here for `stet check`, which guards people's saved scores against a change to the Scores
// type. It can only do that while some code decodes that type, and it fails if none does.
fn counts_if_intact(text: Str) -> List<(Text, Int)>? {
  whole = try json.try_decode<Scores>(text)
  if json.encode(whole) != text { return none }
  whole.fewest.map((id, count) => (id, count))
}

// Each whole number that's saved, with its piece's id, however damaged the others are.
fn counts_in(text: Str) -> List<(Text, Int)>? {
  // Neither a repeated name nor a count's deep nesting may stop the others from being read.
  options = json.Options { allow_duplicates: true, keep_deeper_raw: true }
  saved = json.parse_with(text, options) catch _ { return none }
  var counts = List<(Text, Int)>()
  for part in try saved.root().as_object() {
    if part.name != "fewest" or not part.value.has_value() { continue }
    for entry in try part.value.as_object() {
      if entry.value.value() is not :number(_) { continue }
      count = entry.value.decimal(Int.min_value(), Int.max_value(), places: 0) catch _ { continue }
      counts.push((entry.name, count))
    }
  }

  counts
}

fn best_of(counts: [(Text, Int)]) -> Scores {
  // No count of 1 or more is lost or made worse, whatever the others are.
  claim every (id, count) in counts {
    count < 1 or (result.fewest.get(id) is some(best) and best <= count)
  }

  // A piece has no score but one that was saved for it, and none that a win couldn't give.
  claim every id, best in result.fewest { best >= 1 and counts.has((id, best)) }

  var scores = Scores {}
  for (id, count) in counts {
    if count >= 1 { scores.record(id, count) }
  }

  scores
}

pub fn Scores.record(edit self, id: Str, shoves: Int) {
  claim @fewest.get(id) == min(shoves, (old @fewest).get(id) else shoves)

  // No other piece's score changes, and a piece that had none still has none.
  claim every other: Text {
    other == id or @fewest.get(other) == (old @fewest).get(other)
  }

  // Playing again can't lose a score or make one worse.
  claim every other, before in old @fewest {
    @fewest.get(other) is some(now) and (now == before or (other == id and now < before))
  }

  // Nor can it take away a star.
  claim every piece: Text {
    every par: Int { @stars(piece, par) >= (old self).stars(piece, par) }
  }

  @fewest[id] = min(shoves, @fewest.get(id) else shoves)
}

pub fn Scores.stars(self, id: Str, par: Int) -> Stars {
  claim result == if @fewest.get(id) is some(best) { stars_for(best, par) } else { 0 }

  shoves = @fewest.get(id) else return 0
  stars_for(shoves, par)
}

pub fn stars_for(shoves: Int, par: Int) -> Stars {
  claim result >= 1
  claim (result == 3) == (shoves <= par)
  claim (result >= 2) == (shoves - par <= 2)

  if shoves <= par { 3 } else if shoves <= par + 2 { 2 } else { 1 }
}

expect [4, 5, 6, 7, 40].map(shoves => stars_for(shoves, 4)) == [3, 2, 2, 1, 1]
