// The sounds that a metronome can make. The four bells make a chord when they ring together.

pub table Voice | label: Str    | color: Literal {
  drum          | "Drum"        | "#f0705a"
  clap          | "Clap"        | "#f4c04e"
  block         | "Wood block"  | "#9fd17b"
  low_bell      | "Low bell"    | "#b79cf2"
  middle_bell   | "Middle bell" | "#6fb7f5"
  high_bell     | "High bell"   | "#5fdac6"
  top_bell      | "Top bell"    | "#f79ac4"
}
