const voices: List<Voice> = [:drum, :drum, :clap]
const march = Goal.rhythm(part(:drum, [1, 5]) + part(:clap, [3]))

test "unison may be on any beat, and has to include everyone" {
  expect Goal.unison.is_met(voices, [6, 6, 6])
  expect not Goal.unison.is_met(voices, [6, 6, 5])
}

test "either drum may take either of the drum's notes, but the clap may not" {
  expect march.is_met(voices, [0, 4, 2]) and march.is_met(voices, [4, 0, 2])
  expect not march.is_met(voices, [0, 2, 4])
}

test "a rhythm isn't met with a note missing, or with one too many" {
  expect not march.is_met(voices, [0, 0, 2])
  expect not Goal.rhythm(part(:drum, [1]) + part(:clap, [3])).is_met(voices, [0, 4, 2])
}

test "spare metronomes may double a note" {
  expect Goal.rhythm(part(:drum, [1]) + part(:clap, [3])).is_met(voices, [0, 0, 2])
}

test "the right rhythm in the wrong place is early or late" {
  expect march.lateness(voices, [1, 5, 3]) == 1
  expect march.lateness(voices, [6, 2, 0]) == -2
  expect march.lateness(voices, [0, 4, 6]) == 4
  expect march.lateness(voices, [0, 4, 2]) is none
  expect march.lateness(voices, [0, 3, 2]) is none
  expect Goal.unison.lateness(voices, [0, 3, 2]) is none
}
