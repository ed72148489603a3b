// Encores are pieces that are made up from their numbers, so there's no end to them and a link to
// one is the same for everyone.
import random { Rng }
import ./game { Puzzle }
import ./goal { Goal, Note, part }
import ./program { Piece, stack_of }
import ./solver { has_true_par, shortest_route, wins }
import ./stack { Pattern, Shove, Stack }
import ./swing { Beat, beats_in_bar, later, nudged, sooner }

const least_par = 4
const scrambling_tries = 40

// A change to these lists, or to how they're drawn from, changes every encore.
const grooves: List<List<Note>> = [
  part(:drum, [1, 4]) + part(:clap, [3, 7]),
  part(:drum, [1, 5, 6]) + part(:clap, [3, 7]),
  part(:drum, [1, 2, 6]) + part(:clap, [3, 7]),
  part(:drum, [1, 4, 7]) + part(:block, [3, 6]),
  part(:drum, [1, 5]) + part(:block, [3, 4, 7]),
  part(:drum, [1, 7]) + part(:clap, [5]) + part(:block, [4]),
  part(:drum, [1, 4]) + part(:clap, [7]) + part(:top_bell, [2, 6]),
  part(:drum, [1, 5]) + part(:middle_bell, [3]) + part(:high_bell, [7, 8]),
  part(:low_bell, [1]) + part(:high_bell, [4, 7]) + part(:clap, [5]),
  part(:low_bell, [1]) + part(:middle_bell, [4]) + part(:high_bell, [7]) + part(:block, [3, 6]),
  part(:low_bell, [1, 5]) + part(:high_bell, [3]) + part(:top_bell, [4, 7]),
  part(:top_bell, [1]) + part(:high_bell, [2]) + part(:middle_bell, [3]) + part(:drum, [5, 7]),
]

pub fn id_of(number: Int) -> Text { "encore-{number}" }

// The number in an encore's id. Each encore has just one id, so that it has just one score.
pub fn number_in(id: Str) -> Int? {
  number = try (try id.strip_prefix("encore-")).to_int()
  if 1 <= number < Int.max_value() and id == id_of(number) { number } else { none }
}

pub fn piece(number: Int) -> Piece {
  claim has_true_par(result.puzzle) and result.puzzle.par >= 4

  // The number is all that an encore depends on.
  claim never uses Random
  claim never uses Clock

  var rng = random.new(number)
  loop {
    puzzle = deal(edit rng)
    if puzzle.par < least_par { continue }
    return Piece {
      id: id_of(number),
      title: "Encore {number}",
      remark: "The encores never run out. Send a friend this page's address, and they'll get the same one.",
      puzzle,
    }
  }
}

// Starts from the finished rhythm and works backward, so that there's always a way to win.
fn deal(edit rng: Rng) -> Puzzle {
  claim has_true_par(result)

  var notes = copy grooves[rng.below(grooves.size)]
  rng.shuffle(edit notes)
  stack = stack_of(boards_for(notes.size, edit rng), notes.map(note => note.voice))
  var start: Pattern = notes.map(note => note.beat)
  prove wins(stack, :rhythm(notes), start, [])
  for tried in 0..scrambling_tries {
    invariant start.size == notes.size
    invariant can_win_within(stack, :rhythm(notes), start, tried)

    shove = Shove {
      board: rng.below(stack.boards.size),
      beat: rng.below(beats_in_bar),
      side: :right,
    }

    if before(stack, start, shove, edit rng) is some(earlier) {
      proof can_win_from_earlier(stack, :rhythm(notes), earlier, shove, tried)
      start = earlier
    }
  }

  found = shortest_route(stack, :rhythm(notes), start)

  // No claim needs this step. It shows that no link can lead to the panic below.
  prove found is not none
  route = found else panic("the scramble can be played forward")
  Puzzle { stack, start, goal: :rhythm(notes), par: route.size }
}

fn boards_for(columns: Int, edit rng: Rng) -> List<(Int, Int)> {
  last = columns - 1
  upper = match rng.below(4) {
    0 => [(0, 1), (last - 1, last)]
    1 => [(1, last), (last - 1, last)]
    2 => [(0, last - 1), (0, 1)]
    else => [(0, last - 1), (1, 2)]
  }

  [(0, last)] + upper
}

// A pattern that this shove turns into `after`. There may be several, or none.
fn before(stack: Stack, after: Pattern, shove: Shove, edit rng: Rng) -> Pattern? {
  claim if result is some(earlier) { stack.shoved(earlier, shove) == after }

  var earlier = copy after
  for column, point in after {
    invariant every i in 0..after.size {
      if i < column and stack.carries(shove.board, i) {
        nudged(earlier[i], shove.beat, shove.side) == after[i]
      } else {
        earlier[i] == after[i]
      }
    }

    if not stack.carries(shove.board, column) { continue }
    origins: List<Beat> = [sooner(point), later(point)].filter(
      origin => nudged(origin, shove.beat, shove.side) == point
    )
    earlier[column] = try rng.choice(origins)
  }

  earlier
}

spec fn can_win_within(stack: Stack, goal: Goal, start: Pattern, most: Int) -> Bool {
  any route: List<Shove> { route.size <= most and wins(stack, goal, start, route) }
}

proof fn can_win_from_earlier(stack: Stack, goal: Goal, earlier: Pattern, shove: Shove, most: Int) {
  require earlier.size == stack.voices.size and most < scrambling_tries
  require can_win_within(stack, goal, stack.shoved(earlier, shove), most)
  claim can_win_within(stack, goal, earlier, most + 1)

  prove every rest: List<Shove> {
    if rest.size <= most {
      stack.after(earlier, [shove] + rest) == stack.after(stack.shoved(earlier, shove), rest)
    }
  } by {
    if rest.size <= most { first_then_rest(stack, earlier, shove, rest) }
  }
}

proof fn first_then_rest(stack: Stack, start: Pattern, first: Shove, rest: [Shove]) {
  require rest.size < scrambling_tries
  claim stack.after(start, [first] + rest) == stack.after(stack.shoved(start, first), rest)

  if rest.size > 0 { first_then_rest(stack, start, first, rest[..rest.size - 1]) }
}
