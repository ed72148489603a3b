// The stack of boards, with the metronomes on it.
import ./arrow { Arrow }
import ./layout { Plank, plank_height, roller_radius }
import ./metronome { Metronome }
import ./names { Wood, letter_of, wood_of }
import ./play
import ./swing { Beat, swing }
import ./transport

pub view Stage() {
  <svg
    class="stage"
    viewBox={layout.view_box(play.stack)}
    preserveAspectRatio="xMidYMax meet"
    role="group"
    aria-label="The stage"
  >
    for board in 0..play.stack.boards.size { <Storey board={board}/> }
  </svg>
}

// A board, with its rollers and the metronomes that stand right on it.
view Storey(board: Int) {
  live plank = layout.plank_of(play.stack, board)

  <Roller x={@plank.left + 44.0} y={@plank.top + plank_height + roller_radius}/>
  <Roller x={@plank.right - 44.0} y={@plank.top + plank_height + roller_radius}/>
  <g class="board">
    <Timber plank={@plank} wood={wood_of(board)}/>
    for column, voice in play.stack.voices if play.stack.stands_on(board, column) key column {
      point = play.game.pattern[column]
      side = swing(point, play.beat)
      <g
        role="img"
        aria-label="{letter_of(column)}, {voice.label}, ticks on beat {point + 1}, swings {side.name} on beat {play.beat + 1}"
        transform="translate({layout.column_middle(column)} {@plank.top})"
      >
        <Metronome column={column} voice={voice} point={F64(point)} position={transport.position}/>
        <g class="tag {side.name}" transform="translate(0 -202)">
          <rect x="-27" y="-16" width="54" height="32" rx="16"/>
          <Arrow side={side}/>
        </g>
      </g>
    }
  </g>
}

view Timber(plank: Plank, wood: Wood) {
  live length = plank.right - plank.left

  <g transform="translate({plank.left} {plank.top})">
    <rect class="plank" width={@length} height={plank_height} rx="6" fill={wood.color}/>
    <path
      class="grain"
      transform="scale({@length / 100.0} 1)"
      d="M 2 8 C 20 4 30 13 52 8 S 80 5 98 9 M 3 27 C 15 31 35 22 55 28 S 85 30 97 26 M 12 17 C 20 14 28 20 38 17 M 63 18 C 72 21 80 14 90 18"
    />
    <rect class="edge" y={plank_height - 5.0} width={@length} height="5" rx="2.5"/>
    <text class="wood" x={@length / 2.0} y="23">{wood.label}</text>
  </g>
}

view Roller(x: F64, y: F64) {
  <g class="roller" transform="translate({x} {y})">
    <circle r={roller_radius - 1.0}/>
    <path d="M -7 0 H 7 M 0 -7 V 7"/>
  </g>
}
