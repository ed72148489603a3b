import ./stack { Board }

const pair = Puzzle {
  stack: Stack { boards: [Board { first: 0, last: 1 }], voices: [:drum, :clap] },
  start: [0, 4],
  goal: :unison,
  par: 2,
}

const squeeze = Shove { board: 0, beat: 2, side: :right }

test "a game is won when its goal is met, and then takes no more shoves" {
  var game = Game(pair)
  expect game.shove(squeeze) and game.pattern == [1, 3] and not game.is_won()
  expect game.shove(squeeze) and game.pattern == [2, 2] and game.is_won()
  expect not game.shove(squeeze) and game.pattern == [2, 2] and game.route.size == 2
}

test "undo parts metronomes that have met, and stops at the start" {
  var game = Game(pair)
  expect game.shove(squeeze) and game.shove(squeeze)
  expect game.undo() == squeeze and game.pattern == [1, 3]
  expect game.undo() == squeeze and game.pattern == [0, 4]
  expect game.undo() is none and game == Game(pair)
}
