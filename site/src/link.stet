// Writes a composition as the code in its link, and reads it back.
//
// A code is these bytes in hex, and then a "z", by which one that's been cut short is known:
// - how many metronomes and boards there are, and 0 for unison or else 1 more than the notes
// - a byte for each metronome, each board and each note
// - the title
//
// People keep links, and their scores go by these bytes, so the format and the voices' order
// mustn't change.
import codec
import ./composition { Composition, Title }
import ./design { Design }
import ./goal { Goal, Note }
import ./stack { Board }
import ./swing { beats_in_bar }
import ./voice { Voice }

pub fn code_of(composition: Composition) -> Text {
  codec.hex(bytes_of(composition.design) + composition.title.bytes) + "z"
}

// The name under which a puzzle's score is kept. No other kind of piece has an id that starts so.
pub fn id_of(design: Design) -> Text {
  claim result.starts_with("composed-")

  "composed-" + codec.hex(bytes_of(design))
}

// Returns none for any text but one that `code_of` writes.
pub fn read(code: Str) -> Composition? {
  claim if result is some(found) { code_of(found) == code }

  bytes = try codec.from_hex(try code.strip_suffix("z"))
  (design, size) = try design_at_start_of(bytes)
  found = Composition { title: try Title.of(try bytes[size..].utf8()), design }
  if code_of(found) == code { found } else { none }
}

fn bytes_of(design: Design) -> List<u8> {
  notes: List<Note> = if design.goal is :rhythm(asked) { asked } else { [] }
  request = if design.goal is :unison { 0 } else { notes.size + 1 }
  sizes: List<u8> = [u8(design.start.size), u8(design.boards.size), u8(request)]
  sizes + design.start.map(note_byte) + design.boards.map(board_byte) + notes.map(note_byte)
}

// Also gives how many of the bytes it took.
fn design_at_start_of(bytes: [u8]) -> (Design, Size)? {
  [columns, boards, request, ..] = bytes else return none
  boards_at = 3 + Int(columns)
  notes_at = boards_at + boards
  end = notes_at + max(Int(request) - 1, 0)
  if end > bytes.size { return none }
  goal: Goal = if request == 0 { :unison } else { :rhythm(try notes_in(bytes[notes_at..end])) }
  start = try notes_in(bytes[3..boards_at])
  (try Design.of(start, try boards_in(bytes[boards_at..notes_at]), goal), end)
}

fn note_byte(note: Note) -> u8 { u8(16 * Int(note.voice) + note.beat) }

fn notes_in(bytes: [u8]) -> List<Note>? {
  if not bytes.all(byte => byte / 16 < Voice.all.size and byte % 16 < beats_in_bar) { return none }

  bytes.map(byte => Note { voice: Voice.all[byte / 16], beat: byte % 16 })
}

fn board_byte(board: Board) -> u8 { u8(16 * board.first + board.last) }

fn boards_in(bytes: [u8]) -> List<Board>? {
  if not bytes.all(byte => byte / 16 <= byte % 16) { return none }
  bytes.map(byte => Board { first: byte / 16, last: byte % 16 })
}

// A link gives everyone the very piece that was composed.
pub proof fn reads_back(composition: Composition) {
  claim read(code_of(composition)) == composition

  proof design_reads_back(composition.design, composition.title.bytes)
  proof codec.hex_round_trip(bytes_of(composition.design) + composition.title.bytes)
}

proof fn design_reads_back(design: Design, rest: [u8]) {
  require rest.size <= 2000  // No title is longer.
  claim design_at_start_of(bytes_of(design) + rest) == some((design, bytes_of(design).size))
}

// A link that's cut short gives no piece at all.
pub proof fn cut_short_is_refused(composition: Composition, cut: Str) {
  require code_of(composition).starts_with(cut) and cut != code_of(composition)
  claim read(cut) is none

  // Hex has no "z", so only a whole code ends in one.
  proof codec.hex_digits_match_bytes(bytes_of(composition.design) + composition.title.bytes)
}

// Two puzzles never share a score.
pub proof fn ids_differ(a: Design, b: Design) {
  claim (id_of(a) == id_of(b)) == (a == b)

  // Each design can be read back from its id.
  proof design_reads_back(a, [])
  proof design_reads_back(b, [])
  proof codec.hex_round_trip(bytes_of(a))
  proof codec.hex_round_trip(bytes_of(b))
}
