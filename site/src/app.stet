import icons { Icon }
import site
import widgets/dialog
import ./address
import ./composer { Composer }
import ./controls
import ./dial { Dial }
import ./drafting
import ./effects
import ./game { Game }
import ./hearing
import ./help { Help }
import ./keys
import ./play
import ./playbill { Playbill }
import ./prompter { Prompter }
import ./request { Request }
import ./saved_tempo
import ./shelf
import ./speaker { Speaker, WebSpeaker }
import ./stage { Stage }
import ./toolbar { Moves, Playback, SoundButton }
import ./transport

const config = site.Config { base: "./" }

with Speaker = WebSpeaker {}

// Only these loop or play through the speaker, shove or save. The claims don't say who may call
// them, or keep other code from using Web Audio itself.
claim never uses Speaker.repeat except [transport.keep_time]
claim never uses Speaker.retime except [saved_tempo.change_tempo]
claim never uses Speaker.play except [effects.sound]
claim never uses Game.shove except [controls.shove]
claim never uses Storage.set except [play.shove, shelf.store, saved_tempo.change_tempo]

// Nothing is saved but for a shove that the game has taken, apart from Your pieces and the tempo,
// which have keys of their own. So neither can touch a score.
claim before Storage.set(_, key, _) {
  Game.shove returned true or key.starts_with("piece/") or key == "tempo"
}

const legend = "Choose a beat to shove on. Those in the light half will be swinging right, and those in the dark half left."

type Sheet = help | playbill

var sheet: Sheet? = none

view Page() {
  <div class="theater" on.keydown={keys.press(event)}>
    <TopBar/>
    if drafting.draft is some(draft) {
      <Composer draft={draft}/>
    } else if play.is_on_stage {
      <Performance/>
    } else {
      <Curtain/>
    }
  </div>
}

view Performance() {
  <title>"{play.piece.title} · Nudge the Metronomes"</title>
  <main>
    <div class="house">
      <Billing/>
      <div class="spotlight" class.lit={play.is_won}><Stage/><Caption/></div>
      <div class="moves"><Prompter/><Moves/></div>
    </div>
    <div class="desk">
      <div class="asked"><Request/></div>
      <div class="clock"><Dial/></div>
      <div class="playback">
        <p class="legend">{legend}</p>
        <Playback/>
      </div>
    </div>
  </main>
}

view Curtain() {
  <title>"Nudge the Metronomes"</title>
  <main class="curtain">
    if address.curtain == :refused {
      <h2>"This link can't be played"</h2>
      <p role="alert">
        "It may have been cut short or changed, or its piece can't be won. Ask for it again, or choose another piece."
      </p>
      <button class="primary" on.click={@sheet = :playbill}>"Open the Program"</button>
    } else {
      <p role="status">"Setting the stage…"</p>
    }
  </main>
}

view TopBar() {
  <header>
    <h1>"Nudge the Metronomes"</h1>
    <button class="ghost" aria-label="How to play" on.click={@sheet = :help}>
      <Icon name={icons.circle_question_mark}/><span class="wide-only">"How to play"</span>
    </button>
    <button id="program" class="ghost" aria-label="Program" on.click={@sheet = :playbill}>
      <Icon name={icons.list_music}/><span class="wide-only">"Program"</span>
    </button>
    <SoundButton/>
  </header>
  if @sheet == :help { <Help on.close={@sheet = none}/> }
  if @sheet == :playbill { <Playbill on.close={@sheet = none}/> }
}

// Where there's no room for the remark or the legend, a button beside the title opens them.
view Billing() {
  var is_open = false

  <div class="billing">
    <hgroup>
      <h2 class.composed={play.work is not none}>{play.piece.title}</h2>
      <p>{play.piece.remark}</p>
    </hgroup>
    <button class="ghost unfold" aria-label="About this piece" on.click={@is_open = true}>
      <Icon name={icons.info}/>"About"
    </button>
  </div>
  if @is_open {
    <dialog.Dialog class="about" aria-label="About this piece" on.close={@is_open = false}>
      <h2>{play.piece.title}</h2>
      <p>{play.piece.remark}</p>
      <h3>"The dial"</h3>
      <p>{legend}</p>
      <button on.click={@is_open = false}>"Close"</button>
    </dialog.Dialog>
  }
}

view Caption() {
  <p class="caption">
    if hearing.is_request {
      "The metronomes are resting while you hear the request"
    } else if play.is_won {
      "Just as requested. Stay and listen for as long as you like"
    } else {
      "The arrows show which way each one swings on " <b>"beat {play.beat + 1}"</b>
    }
  </p>
}
