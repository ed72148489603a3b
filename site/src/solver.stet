// Finds the fewest shoves that meet a goal, by a search that goes one shove deeper at a time.
import ./game { Puzzle }
import ./goal { Goal }
import ./stack { Pattern, Shove, Stack }
import ./swing { Beat, beats_in_bar }

// The patterns that the search has only just reached, each with a route to it.
type Frontier = Map<Pattern, List<Shove>>

pub spec fn wins(stack: Stack, goal: Goal, start: [Beat], route: [Shove]) -> Bool {
  goal.is_met(stack.voices, stack.after(start, route))
}

// Whether the puzzle can be won in its par, and in no fewer shoves.
pub spec fn has_true_par(puzzle: Puzzle) -> Bool {
  (any route: List<Shove> {
    wins(puzzle.stack, puzzle.goal, puzzle.start, route) and route.size == puzzle.par
  })
    and every route: List<Shove> {
      if wins(puzzle.stack, puzzle.goal, puzzle.start, route) { route.size >= puzzle.par }
    }
}

// Whether `seen` has every pattern that's one shove on from this one.
spec fn is_explored(stack: Stack, pattern: Pattern, seen: Set<Pattern>) -> Bool {
  every shove: Shove { seen.has(stack.shoved(pattern, shove)) }
}

// Returns none if no run of shoves, however long, meets the goal.
pub fn shortest_route(stack: Stack, goal: Goal, start: Pattern) -> List<Shove>? {
  require start.size == stack.voices.size
  claim if result is some(route) { wins(stack, goal, start, route) }
  claim every other: List<Shove> {
    if wins(stack, goal, start, other) { result is some(route) and route.size <= other.size }
  }

  var seen = Set<Pattern>(), frontier = Map<Pattern, List<Shove>>()
  seen.add(start)
  frontier[start] = []
  var depth = 0
  while not frontier.is_empty() {
    invariant depth >= 0 and seen.has(start)
    invariant every pattern, route in frontier {
      seen.has(pattern) and route.size == depth and stack.after(start, route) == pattern
    }

    // All that's behind the frontier has been explored, and none of it met the goal.
    invariant every pattern in seen {
      frontier.has(pattern)
        or (is_explored(stack, pattern, seen) and not goal.is_met(stack.voices, pattern))
    }

    // No route can outrun the search, so no shorter one wins.
    invariant every other: List<Shove> {
      if other.size <= depth { seen.has(stack.after(start, other)) }
    }

    invariant every other: List<Shove> {
      if other.size < depth { not wins(stack, goal, start, other) }
    }

    for pattern, route in frontier {
      if goal.is_met(stack.voices, pattern) { return route }
    }

    frontier = one_shove_on(stack, frontier, edit seen)
    depth += 1
  }

  prove every other: List<Shove> { seen.has(stack.after(start, other)) } by {
    stays_inside(stack, start, other, seen)
  }

  none
}

// The patterns that are one shove on from the frontier and hadn't been seen, which they now are.
fn one_shove_on(stack: Stack, frontier: Frontier, edit seen: Set<Pattern>) -> Frontier {
  require every pattern, _ in frontier { seen.has(pattern) }
  claim has_grown_by(old seen, result, seen)
  claim every pattern, _ in frontier { is_explored(stack, pattern, seen) }
  claim every reached, route in result { follows(stack, frontier, reached, route) }

  shoves = shoves_to_try(stack)
  var next = Map<Pattern, List<Shove>>()
  for pattern, route in frontier {
    invariant has_grown_by(old seen, next, seen)
    invariant every done, _ in frontier { _rest.has(done) or is_explored(stack, done, seen) }
    invariant every found, way in next { follows(stack, frontier, found, way) }

    spec before = seen
    for at, shove in shoves {
      invariant every known in before { seen.has(known) }
      invariant has_grown_by(old seen, next, seen)
      invariant every found, way in next { follows(stack, frontier, found, way) }
      invariant every i in 0..at { seen.has(stack.shoved(pattern, shoves[i])) }

      reached = stack.shoved(pattern, shove)
      if seen.add(reached) { next[reached] = route + [shove] }
    }

    prove every shove: Shove { seen.has(stack.shoved(pattern, shove)) } by {
      is_tried(stack, pattern, shove)
    }
  }

  next
}

spec fn has_grown_by(before: Set<Pattern>, added: Frontier, seen: Set<Pattern>) -> Bool {
  every pattern: Pattern {
    seen.has(pattern) == (before.has(pattern) or added.has(pattern))
  }
}

// Whether this route is one of the frontier's with one more shove, and leads to `reached`.
spec fn follows(stack: Stack, frontier: Frontier, reached: Pattern, route: [Shove]) -> Bool {
  route.size > 0 and any pattern, earlier in frontier {
    earlier == route[..route.size - 1] and reached == stack.shoved(pattern, route[route.size - 1])
  }
}

// A shove to the left is the same as one to the right half a bar later, so those are left out.
pub fn shoves_to_try(stack: Stack) -> List<Shove> {
  List.filled_by(stack.boards.size * beats_in_bar, i => Shove {
    board: i / beats_in_bar,
    beat: i % beats_in_bar,
    side: :right,
  })
}

// Any shove at all does what one of those does, or else does nothing.
proof fn is_tried(stack: Stack, pattern: Pattern, shove: Shove) {
  spec beat = if shove.side == :right { shove.beat } else { (shove.beat + 4) % beats_in_bar }
  claim stack.shoved(pattern, shove)
    == if shove.board < stack.boards.size {
      stack.shoved(pattern, shoves_to_try(stack)[shove.board * beats_in_bar + beat])
    } else {
      pattern
    }
}

// No route leaves a set of patterns that have all been explored.
proof fn stays_inside(stack: Stack, start: Pattern, route: [Shove], seen: Set<Pattern>) {
  require seen.has(start) and every pattern in seen { is_explored(stack, pattern, seen) }
  claim seen.has(stack.after(start, route))

  if route.size > 0 { stays_inside(stack, start, route[..route.size - 1], seen) }
}
