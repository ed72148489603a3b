// The evening's program, which is sixteen pieces in four acts. Beats are counted from 1 here, as
// they are on the page.
import ./game { Puzzle }
import ./goal { Goal, part }
import ./stack { Board, Stack }
import ./voice { Voice }

// A piece's id is in its address and in people's saved scores, so it mustn't change.
pub data Piece { key id: Text, title: Text, remark: Text, puzzle: Puzzle }

pub data Act { key title: Text, pieces: List<Piece> }

// Each board is given by the first and last of the columns that it lies under.
pub fn stack_of(boards: [(Int, Int)], take voices: List<Voice>) -> Stack {
  Stack { boards: boards.map(((first, last)) => Board { first, last }), voices }
}

fn puzzle(take stack: Stack, start: [Int], take goal: Goal, par: Int) -> Puzzle {
  Puzzle { stack, start: start.map(beat => beat - 1), goal, par }
}

const bells: List<Voice> = [:low_bell, :middle_bell, :high_bell, :top_bell]

const first_act: List<Piece> = [
  Piece {
    id: "two-bells",
    title: "Two bells",
    remark: "A shove hurries whatever is swinging with it, and delays whatever is swinging against it. So find a beat on which these two swing opposite ways.",
    puzzle: puzzle(stack_of([(0, 1)], [:low_bell, :high_bell]), [2, 4], :unison, 1),
  },
  Piece {
    id: "one-chord",
    title: "One chord",
    remark: "Once two on the same board are in step, they stay in step. So gather them up, a pair at a time.",
    puzzle: puzzle(stack_of([(0, 3)], bells), [2, 8, 4, 6], :unison, 3),
  },
  Piece {
    id: "heartbeat",
    title: "Heartbeat",
    remark: "Now for a rhythm. Fill each outline on the dial. Either drum may take either beat.",
    puzzle: puzzle(stack_of([(0, 1)], [:drum, :drum]), [2, 7], :rhythm(part(:drum, [1, 2])), 2),
  },
  Piece {
    id: "stomp-stomp-clap",
    title: "Stomp, stomp, clap",
    remark: "So close! But these three never all swing the same way, so the rhythm has to bend before it can move.",
    puzzle: puzzle(
      stack_of([(0, 2)], [:drum, :drum, :clap]),
      [2, 4, 6],
      :rhythm(part(:drum, [1, 3]) + part(:clap, [5])),
      3,
    ),
  },
]

const second_act: List<Piece> = [
  Piece {
    id: "upstairs",
    title: "Upstairs",
    remark: "The top board moves only its own two bells. The bottom board moves all three.",
    puzzle: puzzle(stack_of([(0, 2), (1, 2)], bells[..3]), [8, 5, 1], :unison, 2),
  },
  Piece {
    id: "tresillo",
    title: "Tresillo",
    remark: "Three, three and two is the step behind much of the world's dance music.",
    puzzle: puzzle(
      stack_of([(0, 2), (0, 1)], [:drum, :drum, :drum]),
      [2, 8, 6],
      :rhythm(part(:drum, [1, 4, 7])),
      3,
    ),
  },
  Piece {
    id: "backbeat",
    title: "Backbeat",
    remark: "You can't shove the bottom board without upsetting the top one, so settle downstairs first.",
    puzzle: puzzle(
      stack_of([(0, 3), (2, 3)], [:drum, :clap, :drum, :clap]),
      [2, 6, 7, 1],
      :rhythm(part(:drum, [1, 5]) + part(:clap, [3, 7])),
      4,
    ),
  },
  Piece {
    id: "clock-tower",
    title: "Clock tower",
    remark: "Each bell has one place in the tune. Don't let two on the same board fall into step.",
    puzzle: puzzle(
      stack_of([(0, 3), (1, 2)], bells),
      [6, 1, 7, 2],
      :rhythm(
        part(:top_bell, [1])
          + part(:middle_bell, [3])
          + part(:high_bell, [5])
          + part(:low_bell, [7])
      ),
      4,
    ),
  },
]

const third_act: List<Piece> = [
  Piece {
    id: "neighbors",
    title: "Neighbors",
    remark: "Boards that lie side by side don't disturb each other.",
    puzzle: puzzle(
      stack_of([(0, 4), (0, 1), (3, 4)], [:low_bell, :middle_bell, :drum, :high_bell, :top_bell]),
      [8, 4, 7, 2, 6],
      :unison,
      4,
    ),
  },
  Piece {
    id: "habanera",
    title: "Habanera",
    remark: "A shove turns odd beats into even ones, and even into odd. That tells you which boards need one.",
    puzzle: puzzle(
      stack_of([(0, 3), (1, 3), (2, 3)], [:drum, :block, :block, :block]),
      [7, 6, 1, 2],
      :rhythm(part(:drum, [1]) + part(:block, [4, 5, 7])),
      4,
    ),
  },
  Piece {
    id: "gallop",
    title: "Gallop",
    remark: "There are five metronomes and only three hoofbeats, so some will have to share.",
    puzzle: puzzle(
      stack_of([(0, 4), (0, 2), (3, 4)], [:drum, :block, :block, :drum, :block]),
      [5, 3, 1, 7, 4],
      :rhythm(part(:drum, [1]) + part(:block, [7, 8])),
      5,
    ),
  },
  Piece {
    id: "cinquillo",
    title: "Cinquillo",
    remark: "Any of the five may take any beat. The hard part is deciding which goes where.",
    puzzle: puzzle(
      stack_of([(0, 4), (0, 3), (1, 2)], List.filled(5, Voice.block)),
      [7, 4, 8, 2, 1],
      :rhythm(part(:block, [1, 3, 4, 6, 7])),
      5,
    ),
  },
]

const fourth_act: List<Piece> = [
  Piece {
    id: "tutti",
    title: "Tutti",
    remark: "Bring all six together. To do it in four, make every shove do more than one job.",
    puzzle: puzzle(
      stack_of([(0, 5), (1, 4), (1, 2), (3, 4)], [Voice.drum] + bells + [Voice.clap]),
      [5, 3, 7, 4, 6, 1],
      :unison,
      4,
    ),
  },
  Piece {
    id: "dembow",
    title: "Dembow",
    remark: "Nothing stands on the bottom board, but one shove there can do the work of two.",
    puzzle: puzzle(
      stack_of([(0, 4), (0, 1), (2, 4), (3, 4)], [:drum, :clap, :low_bell, :drum, :clap]),
      [4, 1, 8, 5, 3],
      :rhythm(part(:drum, [1, 5]) + part(:clap, [4, 7]) + part(:low_bell, [1])),
      5,
    ),
  },
  Piece {
    id: "staircase",
    title: "Staircase",
    remark: "Climb one step at a time, and choose beats that help the floors above you.",
    puzzle: puzzle(
      stack_of([(0, 4), (1, 4), (2, 4), (3, 4)], [Voice.drum] + bells),
      [6, 5, 7, 3, 8],
      :rhythm(
        part(:drum, [1])
          + part(:low_bell, [3])
          + part(:middle_bell, [4])
          + part(:high_bell, [5])
          + part(:top_bell, [6])
      ),
      6,
    ),
  },
  Piece {
    id: "boom-bap",
    title: "Boom bap",
    remark: "This is the whole band. Take your time, since they'll keep swinging all night.",
    puzzle: puzzle(
      stack_of([(0, 5), (0, 2), (3, 5), (4, 5)], [:drum, :clap, :drum, :top_bell, :clap, :drum]),
      [8, 5, 7, 4, 2, 3],
      :rhythm(part(:drum, [1, 4, 6]) + part(:clap, [3, 7]) + part(:top_bell, [8])),
      6,
    ),
  },
]

pub const acts: List<Act> = [
  Act { title: "One board", pieces: first_act },
  Act { title: "Two boards", pieces: second_act },
  Act { title: "Three boards", pieces: third_act },
  Act { title: "Four boards", pieces: fourth_act },
]

pub const pieces: List<Piece> = acts.flat_map(act => act.pieces)
