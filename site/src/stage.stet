// The stack of boards, with the metronomes on it.
import ./arrow { Arrow }
import ./board { Handle, Rollers, Timber }
import ./controls
import ./dragging
import ./hearing
import ./jolt
import ./layout
import ./metronome { Metronome }
import ./motion
import ./names { letter_of, wood_of }
import ./play
import ./pose
import ./swing { Side, sooner, swing }
import ./transport

pub view Stage() {
  <svg
    class="stage"
    class.resting={hearing.is_request}
    viewBox={layout.view_box(play.stack)}
    preserveAspectRatio="xMidYMax meet"
    role="group"
    aria-label="The stage"
  >
    for board in 0..play.stack.boards.size { <Storey board={board}/> }
  </svg>
}

// The board that's out of its resting place, if any, and by how far.
live rolling: (Size, F64)? = if jolt.current is some(it) {
  (it.shove.board, motion.lurch(it.shove.side, it.progress))
} else if play.is_won {
  none
} else {
  dragging.give
}

fn is_moved_by(mover: Size, board: Size) -> Bool {
  play.stack.boards[mover].holds(play.stack.boards[board])
}

// How far a board has gone, and how much of that it has rolled on its own rollers.
fn travel_of(board: Size) -> (F64, F64) {
  (mover, distance) = @rolling else return (0.0, 0.0)
  if not is_moved_by(mover, board) { return (0.0, 0.0) }
  (distance, if mover == board { distance } else { 0.0 })
}

// A board, with its rollers and the metronomes that stand right on it.
view Storey(board: Size) {
  live plank = layout.plank_of(play.stack, board)
  live travel = travel_of(board)
  live is_spared = controls.planned is some(shove) and not is_moved_by(shove.board, board)

  <g class="storey {wood_of(board).name}" class.spared={@is_spared}>
    <g
      class="load"
      transform="translate({@travel.0.to_fixed(1)} 0)"
      on.pointerdown={dragging.begin(board, event)}
      on.pointermove={dragging.follow(event)}
      on.pointerup={dragging.finish(event)}
      on.pointercancel={dragging.interrupt(event)}
      // This is all that's heard of a button that came up behind a menu or another window.
      on.lostpointercapture={dragging.interrupt(event)}
    >
      <Rollers plank={@plank} rolled={@travel.1}/>
      <Timber plank={@plank} wood={wood_of(board)}/>
      for column in 0..play.stack.voices.size if play.stack.stands_on(board, column) {
        <StageMetronome column={column} floor={@plank.top}/>
      }
    </g>
    for side in Side.all {
      <Handle board={board} side={side} plank={@plank} shift={@travel.0}/>
    }
  </g>
}

// A metronome in its place, under a tag that shows which way it swings on the chosen beat.
view StageMetronome(column: Size, floor: F64) {
  live voice = play.stack.voices[column]
  live point = play.game.pattern[column]
  live side = swing(@point, play.beat)

  <g
    role="img"
    aria-label="{letter_of(column)}, {@voice.label}, ticks on beat {@point + 1}, swings {@side.name} on beat {play.beat + 1}"
    transform="translate({layout.column_middle(column)} {floor})"
  >
    <Metronome column={column} voice={@voice} point={pose.point_of(column)}/>
    if not play.is_won {
      <g class="tag {@side.name}" transform="translate(0 -198)">
        <path
          class="bubble"
          d="M -9 -14 H 9 a 14 14 0 0 1 0 28 H 6 L 0 22 L -6 14 H -9 a 14 14 0 0 1 0 -28 Z"
        />
        <g transform="scale(0.85)"><Arrow side={@side}/></g>
      </g>
    } else if jolt.current is none {
      <RisingNote
        color={@voice.color}
        age={motion.in_bar(transport.heard_to - F64(@point)) / motion.bar}
      />
    }
    if controls.foreseen[column] != @point {
      <text class="fate" y="-222">
        if controls.foreseen[column] == sooner(@point) { "hurried" } else { "delayed" }
      </text>
    }
  </g>
}

// Once a piece is won, each tick sends up a note. `age` goes from 0 to 1 before the next.
view RisingNote(color: Literal, age: F64) {
  <path
    class="note"
    d="M 0 0 a 8 6 -20 1 1 -3 -6 V -34 c 3 8 16 9 12 22 c -1 -7 -5 -9 -9 -11 Z"
    fill={color}
    opacity={max(0.0, 1.0 - 1.6 * age)}
    transform="translate({58.0 - 70.0 * age + 8.0 * (age * 12.0).sin()} {-180.0 - 95.0 * age.sqrt()})"
  />
}
