// A puzzle that someone is composing, and the edits that they can make to it.
import ./game { Puzzle }
import ./goal { Goal, Note }
import ./stack { Board, Pattern, Stack }
import ./swing { Beat, beats_in_bar }
import ./voice { Voice }

pub const fewest_metronomes = 2
pub const most_metronomes = 6
pub const most_boards = 4

// `start` has each metronome's voice and starting beat. The boards and the request's notes are kept
// in one order, so a puzzle has just one design, whatever edits led to it.
pub type Design {
  pub readonly start: List<Note>,
  pub readonly boards: List<Board>,
  pub readonly goal: Goal,
}
  claim is_within_limits(@start.size, @boards)
  claim if @goal is :rhythm(notes) { notes == in_order(notes) }

spec fn is_within_limits(columns: Int, boards: [Board]) -> Bool {
  2 <= columns <= 6
    and 1 <= boards.size <= 4
    and boards[0].first == 0
    and boards[0].last == columns - 1
    and (every board in boards { board.first < board.last < columns })
    and every later in 0..boards.size {
      every earlier in 0..later { may_follow(boards[earlier], boards[later]) }
    }
}

// The later of two boards is wholly to the right of the earlier, or is shorter and wholly on it.
spec fn may_follow(earlier: Board, later: Board) -> Bool {
  earlier.last < later.first
    or (earlier.first <= later.first and later.last <= earlier.last and earlier != later)
}

fn every_note() -> List<Note> {
  claim every note: Note { result.has(note) }

  List.filled_by(Voice.all.size * beats_in_bar, i => Note {
    voice: Voice.all[i / beats_in_bar],
    beat: i % beats_in_bar,
  })
}

// These notes by voice and then by beat, once each.
fn in_order(notes: [Note]) -> List<Note> {
  claim every note: Note { result.has(note) == notes.has(note) }

  every_note().filter(note => notes.has(note))
}

// The order in which a rhythm's notes were marked leaves no trace.
pub proof fn same_notes_same_order(a: [Note], b: [Note]) {
  require every note: Note { a.has(note) == b.has(note) }
  claim in_order(a) == in_order(b)

  proof filter_same(every_note(), note => a.has(note), note => b.has(note))
}

fn tidied(goal: Goal) -> Goal {
  claim if result is :rhythm(notes) { notes == in_order(notes) }

  :rhythm(marked) = goal else return :unison
  proof same_notes_same_order(marked, in_order(marked))
  :rhythm(in_order(marked))
}

// Returns none if this breaks the limits, or its boards aren't in their usual order.
pub fn Design.of(take start: List<Note>, take boards: List<Board>, goal: Goal) -> Design? {
  claim (result is not none) == is_within_limits(start.size, boards)
  claim if result is some(made) {
    made.start == start and made.boards == boards and made.goal == tidied(goal)
  }

  if not (fewest_metronomes <= start.size <= most_metronomes) { return none }
  if boards.size > most_boards or boards.first() != oak(start.size) { return none }
  for i, board in boards {
    if board.first == board.last or board.last >= start.size { return none }
    if not boards[..i].all(
      earlier => can_stack(earlier, board) and is_named_first(earlier, board)
    ) {
      return none
    }
  }

  Design { start, boards, goal: tidied(goal) }
}

pub fn Design.copied_from(puzzle: Puzzle) -> Design? {
  start = goal.notes_played(puzzle.stack.voices, puzzle.start)
  Design.of(start, puzzle.stack.boards, puzzle.goal)
}

fn oak(columns: Int) -> Board { Board { first: 0, last: columns - 1 } }

fn can_stack(a: Board, b: Board) -> Bool {
  a.last < b.first or b.last < a.first or a.holds(b) != b.holds(a)
}

fn is_named_first(a: Board, b: Board) -> Bool {
  a.first < b.first or (a.first == b.first and a.last > b.last)
}

pub fn Design.stack(self) -> Stack {
  Stack { boards: @boards, voices: @start.map(it => it.voice) }
}

pub fn Design.pattern(self) -> Pattern { @start.map(it => it.beat) }

pub fn Design.set_voice(edit self, column: Size, voice: Voice) { @start[column].voice = voice }

pub fn Design.set_beat(edit self, column: Size, beat: Beat) { @start[column].beat = beat }

pub fn Design.set_pattern(edit self, pattern: [Beat]) {
  require pattern.size == @start.size
  claim @pattern() == pattern
  claim @stack() == old @stack() and @goal == old @goal

  @start = goal.notes_played(@stack().voices, pattern)
}

pub fn Design.set_goal(edit self, goal: Goal) { @goal = tidied(goal) }

// Marks a note in the rhythm, or takes it off if it's there.
pub fn Design.toggle_note(edit self, note: Note) {
  :rhythm(notes) = @goal else return
  marked = if notes.has(note) { notes.filter(other => other != note) } else { notes + [note] }
  @set_goal(:rhythm(marked))
}

// The new one stands at the right, on Oak, and is like its neighbor.
pub fn Design.add_metronome(edit self) {
  if @start.size == most_metronomes { return }
  @start.push(@start[@start.size - 1])
  @boards[0] = oak(@start.size)
}

// The boards under it get shorter, and any that then has no place goes too.
pub fn Design.remove_metronome(edit self, column: Size) {
  require column < @start.size

  if @start.size == fewest_metronomes { return }
  upper = copy @boards[1..]
  _ = @start.remove(column)
  @boards = [oak(@start.size)]
  for board in upper {
    first = if column < board.first { board.first - 1 } else { board.first }
    last = if column <= board.last { board.last - 1 } else { board.last }
    @add_board(Board { first, last })
  }
}

pub fn Design.has_room_for(self, board: Board) -> Bool {
  claim result
    == (@boards.size < 4
      and board.first < board.last < @start.size
      and every other in @boards { may_follow(other, board) or may_follow(board, other) })

  @boards.size < most_boards
    and board.first < board.last < @start.size
    and @boards.all(other => can_stack(other, board))
}

// Every board that could be added, in the order in which they'd be named.
pub fn Design.room_for_boards(self) -> List<Board> {
  var found = List<Board>()
  for first in 0..@start.size {
    for last in reverse first..@start.size {
      if @has_room_for(Board { first, last }) { found.push(Board { first, last }) }
    }
  }

  found
}

pub fn Design.add_board(edit self, board: Board) {
  claim @start == old @start and @goal == old @goal
  claim if old @has_room_for(board) {
    @boards.has(board) and @boards.size == old @boards.size + 1
  } else {
    @boards == old @boards
  }

  if not @has_room_for(board) { return }
  place = @boards.find_where(other => is_named_first(board, other)) else @boards.size
  @boards.insert(place, board)
}

// Oak stays.
pub fn Design.remove_board(edit self, board: Board) {
  place = @boards.find(board) else return
  if place > 0 { _ = @boards.remove(place) }
}
