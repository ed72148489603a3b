// Playing from the keyboard.
import widgets/shortcuts { Command, Listener }
import ./controls
import ./play
import ./swing { Beat, Side, beats_in_bar }
import ./tempo { Step }

pub type Deed =
  | beat(Beat)
  | climb(Int)
  | face(Side)
  | undo
  | start_over
  | hint
  | hold
  | request
  | sound
  | go_on
  | tempo(Step)

// The help lists these, and speaks of the beats and the arrow keys as a whole.
pub const listed_keys: List<Command<Deed>> = [
  Command { id: :undo, label: "Undo", keys: "u" },
  Command { id: :start_over, label: "Start over", keys: "s" },
  Command { id: :hint, label: "Hint", keys: "h" },
  Command { id: :hold, label: "Hold or let go", keys: "p" },
  Command { id: :request, label: "Hear the request", keys: "r" },
  Command { id: :sound, label: "Sound on or off", keys: "m" },
  Command { id: :go_on, label: "Next piece, after a win", keys: "n" },
  Command { id: :tempo(:slower), label: "Slower", keys: "-" },
  Command { id: :tempo(:faster), label: "Faster", keys: "plus" },
  Command { id: :tempo(:faster), label: "Faster", keys: "=" },
]

const other_keys: List<Command<Deed>> = [
  Command { id: :undo, label: "Undo", keys: "mod+z" },

  // Most keyboards need Shift for a plus, and "plus" by itself is only the one without.
  Command { id: :tempo(:faster), label: "Faster", keys: "shift+plus" },
  Command { id: :climb(1), label: "Next board", keys: "up" },
  Command { id: :climb(-1), label: "Previous board", keys: "down" },
  Command { id: :face(:left), label: "Aim left", keys: "left" },
  Command { id: :face(:right), label: "Aim right", keys: "right" },
]

const beat_keys: List<Command<Deed>> = List.filled_by(beats_in_bar, beat => Command {
  id: Deed.beat(beat),
  label: "Beat {beat + 1}",
  keys: "{beat + 1}",
})

var listener = Listener()

// This is apart from `press` so that the proof about what's saved needn't look into the keys.
fn deed_for(event: KeyEvent) -> Deed? {
  @listener.press(event, listed_keys + other_keys + beat_keys)
}

pub fn press(event: KeyEvent) {
  if not play.is_on_stage { return }
  deed = deed_for(event) else return
  if event.repeat and deed is not :undo | :climb(_) { return }
  match deed {
    :beat(beat) => controls.choose_beat(beat)
    :climb(step) =>
      go_to_handle(controls.aim.map(it => it.board + step) else 0, controls.aim?.side else :right)
    :face(side) => go_to_handle(controls.aim?.board else 0, side)
    :undo => controls.undo()
    :start_over => controls.start_over()
    :hint => controls.ask_for_hint()
    :hold => controls.toggle_hold()
    :request => controls.toggle_request()
    :sound => controls.toggle_sound()
    :go_on => controls.go_on()
    :tempo(step) => controls.change_tempo(step)
  }
}

// The arrow keys move the focus among the handles, so Enter then shoves as it does after Tab.
fn go_to_handle(wanted: Int, side: Side) {
  board = wanted.clamp(0, play.stack.boards.size - 1)
  Window.focus("shove-{board}-{side.name}")
  controls.take_aim(board, side)
}
