// Shoving a board by dragging it, or by pressing one of its arrows. Nothing happens until it's let
// go, so a drag is also how a finger sees what a shove would do.
import ./controls
import ./swing { Side }

// A drag of fewer pixels than this is a change of mind.
const least_pull = 16.0

data Grip {
  board: Size,
  pointer: Int,
  from_x: F64,
  pull: F64 = 0.0,

  // The arrow that's being pressed. It's none for a drag, even one that began on an arrow.
  arrow: Side?,
  has_slid_off: Bool = false,

  // A browser gives an arrow a touch that just misses it, and that one may lift this far from it.
  leeway: F64,
}

var grip: Grip? = none

// A browser may follow each press of an arrow with a click, which mustn't shove again.
var clicks_due = 0

// The board that's being dragged, and how far it has given, in the drawing's units.
pub live give = if @grip is some(it) and it.arrow is none {
  some((it.board, 10.0 * (it.pull / 50.0).tanh()))
} else {
  none
}

// The way that letting go would shove.
fn Grip.side(self) -> Side? {
  if @pull.abs() >= least_pull {
    return if @pull > 0.0 { :right } else { :left }
  }

  if @has_slid_off { none } else { @arrow }
}

// Whether the pointer is on the element that heard this, which hears a held one wherever it goes.
pub fn is_over(event: PointerEvent, leeway: F64 = 0.0) -> Bool {
  -leeway <= event.x <= event.width + leeway and -leeway <= event.y <= event.height + leeway
}

pub fn begin(board: Size, event: PointerEvent, arrow: Side? = none) {
  if arrow is not none { @clicks_due += 1 }
  if @grip is none and event.button == 0 {
    leeway = if is_over(event) { 0.0 } else { least_pull }
    @grip = Grip { board, pointer: event.id, from_x: event.client_x, arrow, leeway }
  }
}

pub fn follow(event: PointerEvent) {
  var held = grip_of(event) else return
  held.pull = event.client_x - held.from_x
  held.has_slid_off = not is_over(event, leeway: held.leeway)
  if held.pull.abs() >= least_pull { held.arrow = none }
  @grip = held
  if held.side() is some(side) { controls.take_aim(held.board, side) } else { controls.drop_aim() }
}

pub fn finish(event: PointerEvent) {
  // A finger's first few pixels aren't reported as moves.
  follow(event)
  held = grip_of(event) else return
  cancel()
  if held.side() is some(side) { controls.shove(held.board, side) }
}

// An arrow can also be clicked with no pointer, as it is by a screen reader.
pub fn click(board: Size, arrow: Side, click_count: Int) {
  if click_count > 0 and @clicks_due > 0 { @clicks_due -= 1 } else { controls.shove(board, arrow) }
}

pub fn interrupt(event: PointerEvent) {
  if grip_of(event) is not none { cancel() }
}

pub fn cancel() {
  @grip = none
  controls.drop_aim()
}

// Only the pointer that began a drag has any say in it.
fn grip_of(event: PointerEvent) -> Grip? {
  held = try @grip
  if held.pointer == event.id { held } else { none }
}
