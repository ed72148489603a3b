// The stack of boards, and what a shove does to the metronomes on it.
//
// The metronomes stand in a row of columns, one in each, and a board lies under a run of columns.
// So "above a board" means here just what it does in the picture.
import ./swing { Beat, Side, beats_until, nudged, swing }
import ./voice { Voice }

pub data Board { first: Size, last: Size } where first <= last

pub fn Board.is_under(self, column: Int) -> Bool { @first <= column <= @last }

// Whether `other` is this board, or is somewhere on top of it.
pub fn Board.holds(self, other: Board) -> Bool { @first <= other.first and other.last <= @last }

// `voices` has the sound of the metronome in each column.
pub data Stack { boards: List<Board>, voices: List<Voice> }

// The point in the bar at which each column's metronome ticks.
pub type Pattern = List<Beat>

// `board` is a position in the stack's list of boards.
pub data Shove { board: Size, beat: Beat, side: Side }

pub fn Stack.carries(self, board: Size, column: Int) -> Bool {
  claim result == (@boards.get(board) is some(it) and it.first <= column and column <= it.last)

  board < @boards.size and @boards[board].is_under(column)
}

// Whether a metronome stands right on this board, with no other in between.
pub fn Stack.stands_on(self, board: Size, column: Int) -> Bool {
  // It's above this board, and any shove that reaches it reaches all that this board carries.
  claim result
    == (@carries(board, column) and every other in 0..@boards.size {
      if @carries(other, column) {
        @carries(other, @boards[board].first) and @carries(other, @boards[board].last)
      }
    })

  @carries(board, column)
    and @boards.all(other => not other.is_under(column) or other.holds(@boards[board]))
}

pub fn Stack.share_a_board(self, a: Int, b: Int) -> Bool {
  claim result == any board in 0..@boards.size { @stands_on(board, a) and @stands_on(board, b) }

  for board in 0..@boards.size {
    if @stands_on(board, a) and @stands_on(board, b) { return true }
  }

  false
}

pub fn Stack.shoved(self, pattern: [Beat], shove: Shove) -> Pattern {
  claim result.size == pattern.size

  // What's above the board moves by exactly one step, which is to sooner if it's swinging with the
  // shove and to later if it's swinging against it. Nothing else moves.
  claim every column, point in pattern {
    if not @carries(shove.board, column) {
      result[column] == point
    } else if swing(point, shove.beat) == shove.side {
      beats_until(result[column], point) == 1
    } else {
      beats_until(point, result[column]) == 1
    }
  }

  List.filled_by(pattern.size, column => {
    point = pattern[column]
    if @carries(shove.board, column) { nudged(point, shove.beat, shove.side) } else { point }
  })
}

// The pattern that a run of shoves leaves.
pub spec fn Stack.after(self, start: [Beat], route: [Shove]) -> Pattern {
  require start.size <= Size.max_items()  // This is true of any list that a page can hold.
  claim result.size == start.size
  claim if route.is_empty() { result == start }

  last = route.last() else return copy start
  @shoved(@after(start, route[..route.size - 1]), last)
}

// Works that out in a loop, since a run can be longer than a browser's stack is deep.
pub fn Stack.replay(self, start: [Beat], route: [Shove]) -> Pattern {
  claim result == @after(start, route)

  var pattern: Pattern = start
  for made, shove in route {
    invariant pattern == @after(start, route[..made])

    pattern = @shoved(pattern, shove)
  }

  pattern
}

// Two metronomes that are in step on the same board never separate, whatever is shoved.
pub proof fn never_separate(
  stack: Stack,
  start: [Beat],
  route: [Shove],
  board: Size,
  a: Size,
  b: Size,
) {
  require a < start.size and b < start.size
  require stack.stands_on(board, a) and stack.stands_on(board, b)
  require start[a] == start[b]
  claim stack.after(start, route)[a] == stack.after(start, route)[b]

  if route.size > 0 {
    never_separate(stack, start, route[..route.size - 1], board, a, b)
  }
}

// Two on the same board that are an odd number of beats apart stay so, and can never meet.
pub proof fn odd_gaps_stay_odd(
  stack: Stack,
  start: [Beat],
  route: [Shove],
  board: Size,
  a: Size,
  b: Size,
) {
  require a < start.size and b < start.size
  require stack.stands_on(board, a) and stack.stands_on(board, b)
  require beats_until(start[a], start[b]) % 2 == 1
  claim beats_until(stack.after(start, route)[a], stack.after(start, route)[b]) % 2 == 1

  if route.size > 0 {
    odd_gaps_stay_odd(stack, start, route[..route.size - 1], board, a, b)
  }
}
