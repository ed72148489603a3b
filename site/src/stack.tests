// The bottom board has a metronome of its own, and two boards on top with two and one.
const stack = Stack {
  boards: [Board { first: 0, last: 3 }, Board { first: 1, last: 2 }, Board { first: 3, last: 3 }],
  voices: [:drum, :clap, :clap, :block],
}

test "a shove of the bottom board reaches the boards on top of it" {
  expect stack.shoved([0, 3, 4, 7], Shove { board: 0, beat: 0, side: :right }) == [7, 2, 5, 0]
}

test "a shove of an upper board leaves alone what's under it and beside it" {
  expect stack.shoved([0, 3, 4, 7], Shove { board: 1, beat: 0, side: :left }) == [0, 4, 3, 7]
}

test "shoves take effect in the order that they were made" {
  first = Shove { board: 1, beat: 0, side: :right }
  second = Shove { board: 0, beat: 3, side: :right }
  expect stack.replay([0, 3, 4, 7], [first, second]) == [1, 3, 4, 0]
  expect stack.replay([0, 3, 4, 7], [second, first]) == [1, 1, 2, 0]
}

test "a metronome stands on the highest board that's under it" {
  for column, board in [0, 1, 1, 2] {
    for other in 0..3 { expect stack.stands_on(other, column) == (other == board) }
  }
}
