// Shoving a board by dragging it. Nothing happens until it's let go, so a drag is also how a finger
// sees what a shove would do.
import ./controls
import ./swing { Side }

// A drag of fewer pixels than this is a change of mind.
const least_pull = 16.0

data Grip { board: Size, pointer: Int, from_x: F64, pull: F64 = 0.0 }

var grip: Grip? = none

// The board that's being dragged, and how far it has given, in the drawing's units.
pub live give = @grip.map(it => (it.board, 10.0 * (it.pull / 50.0).tanh()))

fn Grip.side(self) -> Side? {
  if @pull.abs() < least_pull { return none }
  if @pull > 0.0 { :right } else { :left }
}

pub fn begin(board: Size, event: PointerEvent) {
  if @grip is none and event.button == 0 {
    @grip = Grip { board, pointer: event.id, from_x: event.client_x }
  }
}

pub fn follow(event: PointerEvent) {
  var held = grip_of(event) else return
  held.pull = event.client_x - held.from_x
  @grip = held
  if held.side() is some(side) { controls.take_aim(held.board, side) } else { controls.drop_aim() }
}

pub fn finish(event: PointerEvent) {
  held = grip_of(event) else return
  cancel()
  if held.side() is some(side) { controls.shove(held.board, side) }
}

pub fn interrupt(event: PointerEvent) {
  if grip_of(event) is not none { cancel() }
}

pub fn cancel() {
  @grip = none
  controls.drop_aim()
}

// Only the pointer that began a drag has any say in it.
fn grip_of(event: PointerEvent) -> Grip? {
  held = try @grip
  if held.pointer == event.id { held } else { none }
}
