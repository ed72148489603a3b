// What a listener can do to the stage and the sound, by a button, a gesture or a key. Editing or
// closing a draft concerns nothing else, so Compose's buttons for that call drafting.stet instead.
import ./address
import ./advice
import ./drafting { Audition }
import ./dragging
import ./hearing
import ./jolt
import ./play
import ./saved_tempo
import ./shelf
import ./stack { Shove }
import ./swing { Beat, Side }
import ./tempo { Step }
import ./transport
import ./volume

pub data Aim { board: Size, side: Side }

pub var aim: Aim? = none

// The shove that the listener is about to make, whose effect the page shows beforehand.
pub live planned: Shove? = if @aim is some(it) and jolt.current is none and not play.is_won {
  Shove { board: it.board, beat: play.beat, side: it.side }
} else {
  none
}

pub live foreseen = if @planned is some(shove) {
  play.stack.shoved(play.game.pattern, shove)
} else {
  play.game.pattern
}

pub fn take_aim(board: Size, side: Side) { @aim = Aim { board, side } }

pub fn drop_aim() { @aim = none }

pub fn choose_beat(beat: Beat) {
  volume.wake()
  advice.leave_beat_alone()
  play.choose_beat(beat)
}

pub fn toggle_hold() {
  volume.wake()
  transport.set_held(not transport.is_held)
}

pub fn toggle_request() {
  if hearing.is_request {
    transport.rewind()
  } else if play.game.puzzle.goal is :rhythm(asked) {
    volume.turn_on()
    transport.play_from_top(:request(asked))
  }
}

pub fn toggle_sound() { volume.toggle() }

pub fn change_tempo(step: Step) { saved_tempo.change_tempo(step) }

pub fn shove(board: Size, side: Side) {
  volume.wake()
  before = copy play.game.pattern
  made = Shove { board, beat: play.beat, side }
  if not play.shove(made) { return }
  transport.act_out(made, before)

  // The reward is to hear it.
  if play.is_won { transport.set_held(false) }
}

pub fn undo() {
  before = copy play.game.pattern
  undone = play.undo() else return
  play.choose_beat(undone.beat)
  transport.act_out(Shove { ..undone, side: undone.side.opposite() }, before)
}

pub fn ask_for_hint() {
  if not play.is_won { advice.ask_for_hint() }
}

pub fn start_over() {
  transport.rewind()
  play.start_over()
}

pub fn go_on() {
  if play.is_won { address.go_to_piece(play.next_id) }
}

pub fn compose() {
  clear_stage()
  drafting.open(play.piece)
}

pub fn toggle_audition(part: Audition) {
  if hearing.source == :draft(part) {
    transport.rewind()
  } else {
    volume.turn_on()
    transport.play_from_top(:draft(part))
  }
}

pub fn play_draft() {
  work = copy drafting.work else return
  drafting.close()
  clear_stage()
  play.open_work(work)
  shelf.add(work)
  address.go_to_composition(work.composition())
}

// Ends whatever is under way on stage, before something else takes its place.
pub fn clear_stage() {
  dragging.cancel()
  transport.rewind()
}
