import icons { Icon }
import site
import widgets/dialog
import ./controls
import ./dial { Dial }
import ./game { Game }
import ./help { Help }
import ./keys
import ./play
import ./playbill { Playbill }
import ./prompter { Prompter }
import ./request { Request }
import ./speaker { Speaker, WebSpeaker }
import ./stage { Stage }
import ./toolbar { Moves, Playback, SoundButton }
import ./transport

const config = site.Config { base: "./" }

with Speaker = WebSpeaker {}

// Only these loop or play through the speaker, shove or save. The claims don't say who may call
// them, or keep other code from using Web Audio itself.
claim never uses Speaker.repeat except [transport.keep_time]
claim never uses Speaker.play except [transport.sound]
claim never uses Game.shove except [controls.shove]
claim never uses Storage.set except [play.shove]

// Nothing is saved but for a shove that the game has taken.
claim before Storage.set { Game.shove returned true }

const legend = "Choose a beat to shove on. Those in the light half will be swinging right, and those in the dark half left."

type Sheet = help | playbill

view Page() {
  <div class="theater" on.keydown={keys.press(event)}>
    <title>"{play.piece.title} · Nudge the Metronomes"</title>
    <TopBar/>
    <main>
      <div class="house">
        <Billing/>
        <div class="spotlight" class.lit={play.is_won}><Stage/><Caption/></div>
        <div class="moves"><Prompter/><Moves/></div>
      </div>
      <div class="desk">
        <div class="asked"><Request/></div>
        <div class="clock"><Dial/></div>
        <div class="playback">
          <p class="legend">{legend}</p>
          <Playback/>
        </div>
      </div>
    </main>
  </div>
}

view TopBar() {
  var open: Sheet? = none

  <header>
    <h1>"Nudge the Metronomes"</h1>
    <button class="ghost" aria-label="How to play" on.click={@open = :help}>
      <Icon name={icons.circle_question_mark}/><span class="wide-only">"How to play"</span>
    </button>
    <button class="ghost" aria-label="Program" on.click={@open = :playbill}>
      <Icon name={icons.list_music}/><span class="wide-only">"Program"</span>
    </button>
    <SoundButton/>
  </header>
  if @open == :help { <Help on.close={@open = none}/> }
  if @open == :playbill { <Playbill on.close={@open = none}/> }
}

// Where there's no room for the remark or the legend, a button beside the title opens them.
view Billing() {
  var is_open = false

  <div class="billing">
    <hgroup>
      <h2>{play.piece.title}</h2>
      <p>{play.piece.remark}</p>
    </hgroup>
    <button class="ghost unfold" aria-label="About this piece" on.click={@is_open = true}>
      <Icon name={icons.info}/>"About"
    </button>
  </div>
  if @is_open {
    <dialog.Dialog class="about" aria-label="About this piece" on.close={@is_open = false}>
      <h2>{play.piece.title}</h2>
      <p>{play.piece.remark}</p>
      <h3>"The dial"</h3>
      <p>{legend}</p>
      <button on.click={@is_open = false}>"Close"</button>
    </dialog.Dialog>
  }
}

view Caption() {
  <p class="caption">
    if transport.is_playing_request {
      "The metronomes are resting while you hear the request"
    } else if play.is_won {
      "Just as requested. Stay and listen for as long as you like"
    } else {
      "The arrows show which way each one swings on " <b>"beat {play.beat + 1}"</b>
    }
  </p>
}
