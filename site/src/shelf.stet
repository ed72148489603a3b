// The listener's own pieces, which the Program lists.
import json { Json }

// `id` names the puzzle, and `code` is its link's. `par` is only for counting its stars, since the
// solver is too slow to ask about a whole list. It has no say when the piece is played.
pub data Entry { key id: Text, code: Text, par: Int }
Entry is Json

// The newest is first.
pub data Shelf { entries: List<Entry> = [] }
Shelf is Json

pub fn Shelf.add(edit self, entry: Entry) {
  claim @entries.first() == entry and every other in @entries[1..] { other.id != entry.id }
  claim every other in old @entries { other.id == entry.id or @entries.has(other) }

  @remove(entry.id)
  @entries.insert(0, entry)
}

pub fn Shelf.remove(edit self, id: Str) {
  claim @entries == (old @entries).filter(entry => entry.id != id)

  @entries.retain(entry => entry.id != id)
}
