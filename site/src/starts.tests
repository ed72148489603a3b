import ./goal { Note, notes_played, part }
import ./helpers/samples { design_of, hush, largest }
import ./solver { shortest_route }
import ./stack { Board }
import ./voice { Voice }

fn par_of(design: Design, start: Pattern) -> Int? {
  shortest_route(design.stack(), design.goal, start)?.size
}

fn found(design: Design, par: Int, luck: Size) -> Pattern {
  :start(start) = find_start(design, par, luck) else panic("no start was found")
  start
}

test "four starts have par 8, none has 9, and with Oak alone one has 12" {
  var design = hush()
  starts = Set.of(List.filled_by(9, luck => found(design, 8, luck)))
  expect starts.size == 4
  for start in starts { expect par_of(design, start) == 8 }
  expect find_start(design, each(9, 12), 0) == :highest(8)

  design.remove_board(Board { first: 2, last: 3 })
  expect par_of(design, found(design, 12, 0)) == 12
}

test "the start that's there isn't found again" {
  var design = hush()
  design.set_pattern(found(design, 8, 0))
  for luck in 0..8 { expect found(design, 8, luck) != design.pattern() }
}

test "the largest stack has a start with par 9, and none higher" {
  set_time_limit(120s)
  expect find_start(largest(), 10, 0).words(10) == "No start has par 10. The highest is 9."
  expect par_of(largest(), found(largest(), 9, 0)) == 9
}

test "a voice that can't play its part is named" {
  var design = hush()
  design.toggle_note(Note { voice: :drum, beat: 5 })
  expect find_start(design, 3, 0).words(3) == "Drum has 3 notes but 2 metronomes."
}

// A shove always leaves two neighboring beats empty on its board.
test "no start has a par if no shove leads to the request" {
  var design = design_of("one-chord")
  for column in 0..4 { design.set_voice(column, :drum) }
  design.set_goal(:rhythm(part(:drum, [1, 3, 5, 7])))
  expect find_start(design, 1, 0) == :highest(0)
}

test "a start that's the only one with its par is left as it is" {
  var design = design_of("two-bells")
  design.set_goal(:rhythm(part(:low_bell, [1]) + part(:high_bell, [5])))
  design.set_pattern(found(design, 6, 0))
  expect design.pattern() == [4, 0]
  expect find_start(design, 6, 0).words(6) == "This is the only start with par 6."
}

type Few = List<(Bool, Beat)> where 2 <= it.size <= 3

test "the starts of each par are those to which the solver gives it" (request: Few, stacking: u8) {
  set_time_limit(120s)
  voices = request.map(((is_drum, _)) => if is_drum { Voice.drum } else { Voice.clap })
  notes = notes_played(voices, request.map(((_, beat)) => beat))
  oak = Board { first: 0, last: voices.size - 1 }
  goal: Goal = if stacking % 5 == 0 { :unison } else { :rhythm(notes) }
  var design = Design.of(notes, [oak], goal) else panic("it's within the limits")
  design.add_board(Board { first: stacking % 3, last: stacking % 3 + 1 })

  all = List.filled_by(beats_in_bar.pow(voices.size), number => number)
  pars = all.map(number => par_of(design, pattern_of(number, voices.size)) else -1)
  highest = pars.max() else 0
  for most in 1..=highest + 1 {
    par = min(most, highest)
    expect furthest_starts(design.stack(), design.goal, most)
      == (par, all.filter(number => pars[number] == par))
  }
}
