// A puzzle, and one attempt at it.
import ./goal { Goal }
import ./stack { Pattern, Shove, Stack }

// `par` is the fewest shoves that meet the goal.
pub data Puzzle { stack: Stack, start: Pattern, goal: Goal, par: Int }
  where start.size == stack.voices.size

// A game knows nothing of the clock. Its pattern follows from its shoves alone, which is why
// hesitation costs nothing.
pub type Game {
  pub readonly puzzle: Puzzle,
  pub readonly route: List<Shove>,
  pub readonly pattern: Pattern,
}
  claim @pattern == @puzzle.stack.after(@puzzle.start, @route)

pub fn Game.new(take puzzle: Puzzle) -> Game {
  claim result.puzzle == puzzle and result.route.is_empty() and result.pattern == puzzle.start

  Game { pattern: puzzle.start, route: [], puzzle }
}

pub fn Game.is_won(self) -> Bool {
  claim result
    == @puzzle.goal.is_met(@puzzle.stack.voices, @puzzle.stack.after(@puzzle.start, @route))

  @puzzle.goal.is_met(@puzzle.stack.voices, @pattern)
}

// Returns false if the game is already won, so that a stray press can't spoil the rhythm.
pub fn Game.shove(edit self, shove: Shove) -> Bool {
  claim never panics
  claim result == not old @is_won()
  claim if result {
    @puzzle == old @puzzle
      and @route == old @route + [shove]
      and @pattern == @puzzle.stack.shoved(old @pattern, shove)
  } else {
    identical(self, old self)
  }

  if @is_won() { return false }
  @pattern = @puzzle.stack.shoved(@pattern, shove)
  @route.push(shove)
  true
}

// Takes back the latest shove, and returns it. The opposite shove wouldn't do, since it can't part
// metronomes that have met, so this plays the others again.
pub fn Game.undo(edit self) -> Shove? {
  claim never panics
  claim result == old @route.last()
  claim @puzzle == old @puzzle and @route == (old @route)[..max(old @route.size - 1, 0)]

  last = try @route.pop()
  @pattern = @puzzle.stack.replay(@puzzle.start, @route)
  last
}
