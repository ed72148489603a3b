// Sample designs, and short ways to write a puzzle down.
import ../design { Design }
import ../game { Puzzle }
import ../goal { Goal, Note, notes_played, part }
import ../names { letter_of }
import ../repertoire
import ../stack { Board }
import ../voice { Voice }

pub fn design_of(id: Str) -> Design {
  piece = repertoire.find(id) else panic("there's no such piece")
  Design.copied_from(piece.puzzle) else panic("it's within the limits")
}

// Beats are counted from 1.
pub fn starting_on(take design: Design, beats: [Int]) -> Design {
  design.set_pattern(beats.map(beat => beat - 1))
  design
}

// Backbeat's stack, with another request and D on 2. Its par is 3.
pub fn hush() -> Design {
  var design = starting_on(design_of("backbeat"), [2, 6, 7, 2])
  design.set_goal(:rhythm(part(:drum, [1, 4]) + part(:clap, [3, 7])))
  design
}

pub const hush_title = "Hush <b> & 100% #1 ü"
pub const hush_code = "0402050115061103230003121648757368203c623e2026203130302520233120c3bcz"

// Six voices on four storeys, which is as wide, tall and wordy as a piece can be. Its par is 9.
pub fn largest() -> Design {
  voices = [Voice.block, :clap, :low_bell, :middle_bell, :high_bell, :top_bell]
  boards = List.filled_by(4, first => Board { first, last: 5 })
  request = Goal.rhythm(notes_played(voices, [0, 2, 3, 4, 5, 7]))
  Design.of(notes_played(voices, [3, 0, 0, 5, 0, 2]), boards, request)
    else panic("it's within the limits")
}

// All of a puzzle in one line: its boards, each metronome's start, the request and the par. Beats
// are counted from 1.
pub fn in_full(puzzle: Puzzle) -> Text {
  start = notes_played(puzzle.stack.voices, puzzle.start)
  request = if puzzle.goal is :rhythm(notes) { spelled(notes) } else { "unison" }
  "{spans(puzzle.stack.boards)} | {spelled(start)} | {request} | {puzzle.par}"
}

fn spelled(notes: [Note]) -> Text {
  notes.map(note => "{note.voice.name.replace("_bell", "")} {note.beat + 1}").join(", ")
}

// Each board's first and last metronome, as in "AD CD".
pub fn spans(boards: [Board]) -> Text {
  boards.map(board => "{letter_of(board.first)}{letter_of(board.last)}").join(" ")
}
