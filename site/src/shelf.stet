// The listener's own pieces, which the Program lists. Each is saved under its puzzle's id, so it's
// there once, and two tabs that save at the same moment can't lose each other's.
import json { Json }
import storage
import ./composition { Composition }
import ./link
import ./repertoire { Work }

const prefix = "piece/"

// `par` is only for counting stars, since the solver is too slow to ask about a whole list. It has
// no say when the piece is played. `rank` is higher for a piece that was added later.
data Saved { code: Text, par: Int, rank: Size }
Saved is Json { is_saved = true }

pub data Entry { key id: Text, composition: Composition, par: Int, rank: Size }

// The newest is first.
pub var entries = load()
pub var has_failed = false

live _other_tabs = storage.watch(prefix, on.outside_change: @entries = load())

fn load() -> List<Entry> {
  Storage.keys(:local).filter_map(key => entry_at(key)).sorted_by(entry => -entry.rank)
}

// Returns none for any other key, and for a damaged entry.
fn entry_at(key: Str) -> Entry? {
  id = try key.strip_prefix(prefix)
  saved = try json.try_decode<Saved>(try Storage.get(:local, key))
  composition = try link.read(saved.code)
  if id != link.id_of(composition.design) { return none }
  Entry { id, composition, par: saved.par, rank: saved.rank }
}

pub fn add(work: Work) {
  rank = (load().first()?.rank else 0) + 1
  saved = Saved { code: link.code_of(work.composition()), par: work.solved.par, rank }
  store(link.id_of(work.solved.design), json.encode(saved))
}

pub fn remove(id: Str) { store(id, none) }

fn store(id: Str, text: Str?) {
  @has_failed = not Storage.set(:local, prefix + id, text)
  @entries = load()
}
