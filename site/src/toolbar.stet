// The buttons under the stage and under the dial.
import icons { Icon }
import ./advice
import ./controls
import ./hearing
import ./play
import ./saved_tempo
import ./tempo { Step, stepped }
import ./transport
import ./volume

pub view Moves() {
  live shoves = play.game.route.size

  <div class="buttons">
    <p class="tally">
      <b>{@shoves.with_noun("shove", "shoves")}</b> " (par {play.game.puzzle.par})"
    </p>
    <button
      disabled={play.is_won or advice.outlook == :dead_end}
      on.click={controls.ask_for_hint()}
    >
      <Icon name={icons.lightbulb}/>"Hint"
    </button>
    <button
      class.primary={advice.outlook == :dead_end}
      disabled={@shoves == 0}
      on.click={controls.undo()}
    >
      <Icon name={icons.undo_2}/>"Undo"
    </button>
    <button disabled={@shoves == 0} on.click={controls.start_over()}>
      <Icon name={icons.rotate_ccw}/>"Start over"
    </button>
  </div>
}

pub view Playback() {
  <div class="buttons centered">
    <button aria-pressed={transport.is_held} on.click={controls.toggle_hold()}>
      <Icon name={icons.pause}/>
      "Hold on beat {play.beat + 1}"
    </button>
    if play.game.puzzle.goal is :rhythm(_) {
      <button aria-pressed={hearing.is_request} on.click={controls.toggle_request()}>
        <Icon name={icons.ear}/>
        "Hear the request"
      </button>
    }
    <TempoButtons/>
  </div>
}

pub view TempoButtons() {
  <div class="tempo" role="group" aria-label="Tempo">
    <StepButton step={:slower} label="Slower"><Icon name={icons.minus}/></StepButton>
    <p><output>"{saved_tempo.tempo}"</output><small aria-hidden="true">"tempo"</small></p>
    <StepButton step={:faster} label="Faster"><Icon name={icons.plus}/></StepButton>
  </div>
}

view StepButton(step: Step, label: Str, children: view()) {
  <button
    aria-label={label}
    disabled={stepped(saved_tempo.tempo, step) is none}
    on.click={controls.change_tempo(step)}
  >
    children()<span>{label}</span>
  </button>
}

pub view SoundButton() {
  <button
    class="sound"
    class.primary={volume.setting == :not_yet}
    on.click={controls.toggle_sound()}
  >
    <Icon name={if volume.is_on { icons.volume_2 } else { icons.volume_x }}/>
    <span>
      if volume.is_on { "Mute" } else { "Turn on sound" }
    </span>
  </button>
}
