// Whether a design can be played, and in how few shoves.
import ./design { Design }
import ./game { Puzzle }
import ./goal { beats_of }
import ./solver { has_true_par, shortest_route, wins }
import ./stack { Shove }
import ./voice { Voice }

// A design with its par. Only the solver can give it one, so no link or stored text has a say.
pub type Solved { pub readonly design: Design, pub readonly par: Int }
  claim @par >= 1 and has_true_par(with_par(@design, @par))

fn with_par(design: Design, par: Int) -> Puzzle {
  Puzzle { stack: design.stack(), start: design.pattern(), goal: design.goal, par }
}

pub fn Solved.puzzle(self) -> Puzzle {
  claim has_true_par(result) and result.par >= 1
  claim result.stack == @design.stack()
    and result.start == @design.pattern()
    and result.goal == @design.goal

  with_par(@design, @par)
}

// A voice whose metronomes can't play its part, wherever they start.
pub data Mismatch { voice: Voice, notes: Int, metronomes: Int }

pub type Verdict = playable(Solved) | mismatched(Mismatch) | already_won | unwinnable

pub fn mismatch_in(design: Design) -> Mismatch? {
  claim if result is some(found) {
    found.notes > found.metronomes or (found.metronomes > 0 and found.notes == 0)
  }

  :rhythm(asked) = design.goal else return none
  for voice in Voice.all {
    notes = beats_of(voice, asked).size
    metronomes = design.start.count(it => it.voice == voice)
    if notes > metronomes or (metronomes > 0 and notes == 0) {
      return Mismatch { voice, notes, metronomes }
    }
  }

  none
}

pub fn verdict_on(design: Design) -> Verdict {
  spec stack = design.stack()
  spec start = design.pattern()
  claim (result is :mismatched(_)) == (mismatch_in(design) is not none)
  claim if result is :playable(solved) { solved.design == design }
  claim if result is :already_won { wins(stack, design.goal, start, []) }
  claim if result is :unwinnable {
    every route: List<Shove> { not wins(stack, design.goal, start, route) }
  }

  if mismatch_in(design) is some(mismatch) { return :mismatched(mismatch) }
  route = shortest_route(design.stack(), design.goal, design.pattern()) else return :unwinnable
  if route.is_empty() { :already_won } else { :playable(Solved { design, par: route.size }) }
}

pub fn Mismatch.words(self) -> Text {
  metronomes = if @metronomes == 0 {
    "no metronome"
  } else {
    @metronomes.with_noun("metronome", "metronomes")
  }

  if @notes == 0 { return "{@voice.label} has {metronomes} but no notes." }
  "{@voice.label} has {@notes.with_noun("note", "notes")} but {metronomes}."
}

pub fn Verdict.words(self) -> Text {
  match self {
    :playable(solved) => "The par is {solved.par}."
    :mismatched(mismatch) => mismatch.words()
    :already_won => "The start already wins."
    :unwinnable => "No run of shoves wins."
  }
}
