import ./goal { Note, part }
import ./helpers/samples { design_of, hush, largest, starting_on }

test "a start has a par, or already wins, or can't be won" {
  (beats, words) = each(
    ([8, 5, 1], "The par is 2."),
    ([8, 5, 2], "No run of shoves wins."),
    ([4, 4, 4], "The start already wins."),
    ([4, 5, 1], "The par is 2."),
  )
  expect verdict_on(starting_on(design_of("upstairs"), beats)).words() == words
}

test "a rhythm's par goes by its start" {
  expect verdict_on(hush()).words() == "The par is 3."
  expect verdict_on(starting_on(hush(), [2, 6, 7, 1])) == :unwinnable
}

test "the largest stack has its par" {
  set_time_limit(120s)
  expect verdict_on(largest()).words() == "The par is 9."
}

test "the first voice with too many notes, or none, is named" {
  (toggled, words) = each(
    (part(:drum, [6]), "Drum has 3 notes but 2 metronomes."),
    (part(:clap, [3, 7]), "Clap has 2 metronomes but no notes."),
    (part(:top_bell, [1]), "Top bell has 1 note but no metronome."),
    (part(:clap, [1]) + part(:drum, [1, 4]), "Drum has 2 metronomes but no notes."),
  )
  var design = hush()
  for note in toggled { design.toggle_note(note) }
  expect verdict_on(design).words() == words
}

test "spare metronomes may double up on a note" {
  var design = starting_on(hush(), [1, 3, 1, 7])
  design.toggle_note(Note { voice: :drum, beat: 3 })
  expect verdict_on(design) == :already_won
}
