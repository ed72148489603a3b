// Sentences about how a game stands.
import ./game { Game }
import ./goal { beats_of }
import ./names { letter_of, listed, wood_of }
import ./stack { Shove }
import ./swing { sooner }

pub fn instruction(shove: Shove) -> Text {
  "{wood_of(shove.board).name} {shove.side.name} on beat {shove.beat + 1}"
}

pub fn latest_shove(game: Game) -> Text? {
  // A game of any length can be reported, as long as its boards and metronomes have names.
  claim never panics except [letter_of, wood_of]

  shove = try game.route.last()
  before = game.puzzle.stack.replay(game.puzzle.start, game.route[..game.route.size - 1])
  var hurried = List<Text>(), delayed = List<Text>()
  for column, point in game.pattern {
    if point == sooner(before[column]) {
      hurried.push(letter_of(column))
    } else if point != before[column] {
      delayed.push(letter_of(column))
    }
  }

  var effects = List<Text>()
  if not hurried.is_empty() { effects.push("hurried {listed(hurried)}") }
  if not delayed.is_empty() { effects.push("delayed {listed(delayed)}") }
  "Shoving {instruction(shove)} {effects.join(", and ")}."
}

pub fn near_miss(game: Game) -> Text? {
  late = try game.puzzle.goal.lateness(game.puzzle.stack.voices, game.pattern)
  way = if late > 0 { "late" } else { "early" }
  "That's the right rhythm, but it's {late.abs().with_noun("beat", "beats")} {way}."
}

// Why a game can't be won, for one that the solver has given up on.
pub fn dead_end(game: Game) -> Text {
  (a, b) = stuck_pair(game)
    else return "No shoves can reach the request from here. Undo, and try another way."
  "{letter_of(a)} and {letter_of(b)} are in step on the same board, so they'll never part. Undo, and try another way."
}

// Two metronomes that can't separate, and that the request needs on different beats.
fn stuck_pair(game: Game) -> (Size, Size)? {
  // This is all that `never_separate` asks, so it's true that they'll never part.
  claim if result is some((a, b)) {
    a < b < game.pattern.size
      and game.pattern[a] == game.pattern[b]
      and game.puzzle.stack.share_a_board(a, b)
  }

  stack = game.puzzle.stack
  for b, point in game.pattern {
    for a in 0..b {
      if game.pattern[a] == point
          and stack.share_a_board(a, b)
          and not may_share_a_beat(game, a, b) {
        return (a, b)
      }
    }
  }

  none
}

fn may_share_a_beat(game: Game, a: Size, b: Size) -> Bool {
  :rhythm(notes) = game.puzzle.goal else return true
  voices = game.puzzle.stack.voices
  beats = beats_of(voices[a], notes)
  if voices[a] == voices[b] {
    voices.count(voice => voice == voices[a]) > beats.size
  } else {
    beats_of(voices[b], notes).any(beat => beats.has(beat))
  }
}

pub fn applause(game: Game) -> Text {
  (shoves, par) = (game.route.size, game.puzzle.par)
  if shoves == par { return "Perfect! It can't be done in fewer shoves." }
  "That's it, in {shoves} shoves! It can be done in {par}."
}
