// The parts of a board.
import ./advice
import ./arrow { Arrow }
import ./controls { Aim }
import ./dragging
import ./layout { Plank, plank_height, roller_radius, storey_height }
import ./names { Wood, wood_of }
import ./play
import ./stack { Shove }
import ./swing { Side }

pub view Timber(plank: Plank, wood: Wood) {
  live length = plank.right - plank.left

  <g transform="translate({plank.left} {plank.top})">
    <rect width={@length} height={plank_height} rx="6" fill={wood.color}/>
    <path
      class="grain"
      transform="scale({@length / 100.0} 1)"
      d="M 2 8 C 20 4 30 13 52 8 S 80 5 98 9 M 3 27 C 15 31 35 22 55 28 S 85 30 97 26"
    />
    <rect class="edge" y={plank_height - 4.0} width={@length} height="4" rx="2"/>
    <text class="wood" x={@length / 2.0} y="23">{wood.label}</text>
  </g>
}

// A roller travels half as far as the board that rolls on it.
pub view Rollers(plank: Plank, rolled: F64) {
  live y = plank.top + plank_height + roller_radius
  live turn = (rolled / 2.0 / roller_radius).to_degrees()

  for i, x in [plank.left + 44.0, plank.right - 44.0] key i {
    <g class="roller" transform="translate({x - rolled / 2.0} {@y}) rotate({@turn})">
      <circle r={roller_radius - 1.0}/>
      <path d="M -7 0 H 7 M 0 -7 V 7"/>
    </g>
  }
}

// The button at one end of a board, by which the board can also be dragged. Its picture goes with
// the board, but the area to press stays under the pointer.
pub view Handle(board: Size, side: Side, plank: Plank, shift: F64) {
  live x = if side == :left { plank.left + 32.0 } else { plank.right - 32.0 }
  live shove = Shove { board, beat: play.beat, side }

  <g
    id="shove-{board}-{side.name}"
    class="handle"
    class.aimed={controls.planned == @shove}
    class.hinted={advice.hint == @shove}
    role="button"
    tabindex="0"
    aria-label="Shove {wood_of(board).name} {side.name}"
    aria-disabled={play.is_won}
    transform="translate({@x} {plank.top + plank_height / 2.0})"
    on.pointerdown={dragging.begin(board, event, arrow: side)}
    on.pointermove={dragging.follow(event)}
    on.pointerup={
      dragging.finish(event)

      // A mouse that stays on the arrow goes on showing its shove.
      if dragging.is_over(event) { controls.take_aim(board, side) }
    }
    on.pointercancel={dragging.interrupt(event)}
    on.lostpointercapture={dragging.interrupt(event)}
    on.click={dragging.click(board, side, event.click_count)}
    on.keydown={
      if event.key is "Enter" | " " {
        event.prevent_default()
        if not event.repeat { controls.shove(board, side) }
      } else if event.key.starts_with("Arrow") {
        // The page's keys hear this next and step from the aim, which the pointer may have taken.
        controls.take_aim(board, side)
      }
    }
    on.pointerenter={controls.take_aim(board, side)}
    on.pointerleave={controls.drop_aim()}
    // A tap gives the focus too, so it's the Tab key that takes aim.
    on.keyup={if event.key == "Tab" { controls.take_aim(board, side) }}
    on.blur={if controls.aim == Aim { board, side } { controls.drop_aim() }}
  >
    <rect class="reach" x="-44" y={-storey_height / 2.0} width="88" height={storey_height}/>
    <g transform="translate({shift.to_fixed(1)} -1)">
      <rect class="plate" x="-27" y="-14" width="54" height="28" rx="6"/>
      <Arrow side={side}/>
    </g>
  </g>
}
