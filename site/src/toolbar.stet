// The buttons under the stage and under the dial.
import icons { Icon }
import ./controls
import ./play
import ./transport

pub view Moves() {
  live shoves = play.game.route.size

  <div class="buttons">
    <p class="tally">
      <b>{@shoves.with_noun("shove", "shoves")}</b> " of a perfect {play.game.puzzle.par}"
    </p>
    <button disabled={@shoves == 0} on.click={controls.undo()}>
      <Icon name={icons.undo_2}/>"Undo"
    </button>
    <button disabled={@shoves == 0} on.click={controls.start_over()}>
      <Icon name={icons.rotate_ccw}/>"Start over"
    </button>
  </div>
}

pub view Playback() {
  <div class="buttons centered">
    <button aria-pressed={transport.is_held} on.click={transport.set_held(not transport.is_held)}>
      <Icon name={icons.pause}/>
      "Hold on beat {play.beat + 1}"
    </button>
  </div>
}
