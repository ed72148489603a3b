import ./encore
import ./goal { part }
import ./helpers/samples { design_of, spans }
import ./program

fn board(first: Int, last: Int) -> Board { Board { first, last } }

test "any piece or encore can be copied, with its own woods" {
  for piece in program.pieces + List.filled_by(80, i => encore.piece(i + 1)) {
    design = Design.copied_from(piece.puzzle) else panic("it's within the limits")
    expect design.stack() == piece.puzzle.stack and design.pattern() == piece.puzzle.start
  }
}

test "a board goes beside the others or wholly on them, and woods go by left end" {
  var design = design_of("backbeat")
  for refused in [board(1, 2), board(3, 3), board(2, 3), board(0, 3), board(3, 4)] {
    design.add_board(refused)
    expect spans(design.boards) == "AD CD"
  }

  expect spans(design.room_for_boards()) == "AB BD"
  design.add_board(board(0, 1))
  expect spans(design.boards) == "AD AB CD"
  design.add_metronome()
  design.add_board(board(0, 3))
  expect spans(design.boards) == "AE AD AB CD" and design.room_for_boards().is_empty()
}

test "removing a metronome shortens the boards under it, and drops those left with no place" {
  (id, column, left) = each(
    ("boom-bap", 0, "AE AB CE DE"),
    ("boom-bap", 3, "AE AC DE"),
    ("boom-bap", 5, "AE AC DE"),
    ("staircase", 0, "AD BD CD"),
    ("tutti", 1, "AE BD CD"),
    ("upstairs", 0, "AB"),
    ("two-bells", 1, "AB"),
  )
  var design = design_of(id)
  design.remove_metronome(column)
  expect spans(design.boards) == left
}

test "the order of the edits leaves no trace" {
  var one = design_of("one-chord"), other = design_of("one-chord")
  one.set_goal(:rhythm(part(:top_bell, [2]) + part(:drum, [7, 1])))
  one.add_board(board(0, 1))
  one.add_board(board(2, 3))
  other.add_board(board(2, 3))
  other.add_board(board(0, 1))
  other.set_goal(:rhythm([]))
  for note in part(:drum, [1, 3, 7, 3]) + part(:top_bell, [2]) { other.toggle_note(note) }
  expect one == other
}

type Column = Int where 0 <= it < 6
type Edit = add | remove(Column) | lay(Column, Column) | lift(Column)

// README.md's rules for a draft's boards, with each board as the set of metronomes above it.
fn is_sound(columns: Int, boards: [Board]) -> Bool {
  sets = boards.map(it => (1 << (it.last + 1)) - (1 << it.first))
  2 <= columns <= 6
    and boards.size <= 4
    and sets.has((1 << columns) - 1)
    and boards.all(it => it.first < it.last < columns)
    and Set.of(sets).size == sets.size
    and sets.all(a => sets.all(b => [0, a, b].has(a & b)))
}

test "no edits break the stack, and a board is refused only if it would" (edits: List<Edit>) {
  var design = design_of(each("two-bells", "tutti", "dembow"))
  for step in edits {
    before = copy design.boards
    match step {
      :add => design.add_metronome()
      :remove(column) => design.remove_metronome(column % design.start.size)
      :lift(place) => design.remove_board(before[place % before.size])
      :lay(a, b) => {
        laid = board(min(a, b), max(a, b))
        design.add_board(laid)
        expect (design.boards != before) == is_sound(design.start.size, before + [laid])
      }
    }

    expect is_sound(design.start.size, design.boards)
    expect design.boards == design.boards.sorted_by(it => (it.first, -it.last))
  }
}
