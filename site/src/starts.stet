// Finds a start that has a chosen par. Asking the solver about each of up to 262,144 starts would
// take far too long, so this works outward from the goal, for all of them at once. It only proposes
// a start, whose par the solver then gives as it does any other's.
import ./design { Design }
import ./goal { Goal }
import ./solver { shoves_to_try }
import ./stack { Pattern, Shove, Stack }
import ./swing { Beat, beats_in_bar }
import ./verdict { Mismatch, mismatch_in }

pub const highest_par_to_find = 12

pub type Finding = start(Pattern) | no_other | highest(Int) | mismatched(Mismatch)

// `luck` is any number, which picks among the starts that will do.
pub fn find_start(design: Design, par: Int, luck: Size) -> Finding {
  require par >= 1

  if mismatch_in(design) is some(mismatch) { return :mismatched(mismatch) }
  (reached, starts) = furthest_starts(design.stack(), design.goal, par)
  if reached < par { return :highest(reached) }
  present = number_of(design.pattern())
  others = starts.filter(start => start != present)
  if others.is_empty() { return :no_other }
  :start(pattern_of(others[luck % others.size], design.start.size))
}

// The highest par that any start has, up to `most`, and the numbers of all the starts that have it.
fn furthest_starts(stack: Stack, goal: Goal, most: Int) -> (Int, List<Int>) {
  columns = stack.voices.size
  all = List.filled_by(beats_in_bar.pow(columns), number => number)
  effects = shoves_to_try(stack).map(shove => Effect(stack, shove))
  var is_reached = all.map(number => goal.is_met(stack.voices, pattern_of(number, columns)))
  var latest = all.filter(number => is_reached[number])
  for par in 0..most {
    next = all.filter(number => not is_reached[number] and leads_into(is_reached, number, effects))
    if next.is_empty() { return (par, latest) }
    for number in next { is_reached[number] = true }
    latest = next
  }

  (most, latest)
}

// A pattern's number has a digit in base 8 for each metronome.
fn number_of(pattern: [Beat]) -> Int {
  var number = 0
  for beat in reverse pattern { number = number * beats_in_bar + beat }
  number
}

fn pattern_of(number: Int, columns: Int) -> Pattern {
  List.filled_by(columns, column => (number >> (3 * column)) % beats_in_bar)
}

// There are this many patterns of three metronomes.
const half = 512

// What a shove does to a pattern's number. No metronome affects another, so the first three digits
// and the rest each have a small table.
data Effect { low: List<Int>, high: List<Int> }

fn Effect.new(stack: Stack, shove: Shove) -> Effect {
  Effect {
    low: List.filled_by(half, low => after(stack, low, shove) % half),
    high: List.filled_by(half, high => after(stack, high * half, shove) / half * half),
  }
}

fn after(stack: Stack, number: Int, shove: Shove) -> Int {
  number_of(stack.shoved(pattern_of(number, stack.voices.size), shove))
}

fn leads_into(is_reached: [Bool], number: Int, effects: [Effect]) -> Bool {
  (low, high) = (number % half, number / half)
  effects.any(effect => is_reached[effect.low[low] + effect.high[high]])
}

pub fn Finding.words(self, par: Int) -> Text {
  match self {
    :start(_) => "Found a start with par {par}."
    :no_other => "This is the only start with par {par}."
    :highest(0) => "No start has par {par}. The highest is 0, since no shove leads to this request."
    :highest(highest) => "No start has par {par}. The highest is {highest}."
    :mismatched(mismatch) => mismatch.words()
  }
}
