import ./goal { part }
import ./stack { Board }
import ./swing { Side }

const one_board = Stack { boards: [Board { first: 0, last: 1 }], voices: [:drum, :drum] }

const two_boards = Stack {
  boards: [Board { first: 0, last: 2 }, Board { first: 1, last: 2 }],
  voices: [:drum, :clap, :clap],
}

// Tries every run of up to `most` shoves, to both sides, and remembers nothing.
fn can_win_within(stack: Stack, goal: Goal, pattern: Pattern, most: Int) -> Bool {
  if goal.is_met(stack.voices, pattern) { return true }
  if most == 0 { return false }
  for board in 0..stack.boards.size {
    for beat in 0..8 {
      for side in Side.all {
        next = stack.shoved(pattern, Shove { board, beat, side })
        if can_win_within(stack, goal, next, most - 1) { return true }
      }
    }
  }

  false
}

test "a goal that's already met takes no shoves" {
  expect shortest_route(one_board, :unison, [3, 3]) == some([])
}

test "two that are half a bar apart meet in two shoves" {
  expect shortest_route(one_board, :unison, [0, 4])?.size == 2
}

test "there's no route to close an odd gap on one board, or to part two that are in step" {
  expect shortest_route(one_board, :unison, [0, 3]) is none
  expect shortest_route(one_board, :rhythm(part(:drum, [1, 5])), [2, 2]) is none
}

test "the search agrees with trying every run of up to two shoves" (a: Beat, b: Beat, c: Beat) {
  goal = each(Goal.unison, Goal.rhythm(part(:drum, [1]) + part(:clap, [3, 7])))
  found = shortest_route(two_boards, goal, [a, b, c])
  for most in 0..=2 {
    expect can_win_within(two_boards, goal, [a, b, c], most)
      == (found is some(route) and route.size <= most)
  }
}
