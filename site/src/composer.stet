// The screen on which a piece is composed, which takes the place of the piece on stage.
import browser
import icons { Icon }
import ./composition { Composition, title_from }
import ./controls
import ./drafting
import ./editors { Boards, Metronomes, RequestGrid, StartFinder }
import ./link
import ./sketch { Sketch }
import ./toolbar { TempoButtons }

pub view Composer(draft: Composition) {
  <title>"Compose · Nudge the Metronomes"</title>
  <main>
    <div class="billing">
      <h2 tabindex="-1" autofocus>"Compose"</h2>
      <TempoButtons/>
      <button
        on.click={
          drafting.close()
          Window.focus("program")
        }
      >
        "Close"
      </button>
    </div>
    <div class="spotlight"><Sketch design={draft.design}/></div>
    <div class="form">
      <TitleField title={draft.title}/>
      <div class="boards"><Boards design={draft.design}/></div>
      <div class="desk">
        <Metronomes design={draft.design}/>
        <RequestGrid design={draft.design}/>
        <StartFinder/>
      </div>
    </div>
    <Judgment/>
  </main>
}

view TitleField(title: Str) {
  var field: HTMLInputElement? = none

  <label class="title">
    "Title"
    <input
      placeholder="Untitled"
      autocomplete="off"
      value={title}
      on.mount={@field = element}
      on.input={
        kept = title_from(value)
        drafting.set_title(kept)

        // A full title doesn't change, so the field wouldn't be drawn again.
        if kept != value and @field is some(field) { field.value = kept }
      }
    />
  </label>
}

// A link that was asked for. It keeps the draft that it's for, so it isn't shown after an edit.
data Offer { composition: Composition, address: Text, is_copied: Bool }

view Judgment() {
  var latest: Offer? = none
  live offered = if @latest?.composition == drafting.draft { @latest } else { none }

  action copy_link() {
    restart if running

    composition = drafting.work?.composition() else return
    address = "{window.origin}{window.location.pathname}?c={link.code_of(composition)}"
    @latest = none
    is_copied = await Clipboard.write(address)
    @latest = Offer { composition, address, is_copied }

    // The field can't take the focus as it appears, since taking back an edit shows it again.
    if not is_copied { Window.focus("uncopied") }
  }

  <div class="judgment">
    <p
      role="status"
      class="verdict"
      class.playable={drafting.work is not none}
      class.stuck={drafting.ruling is not none and drafting.work is none}
    >
      {drafting.ruling?.words() else "Thinking…"}
    </p>
    <p role="status" class="copied">
      if @offered?.is_copied == true { "Link copied." }
    </p>
    <button disabled={drafting.work is none} on.click={copy_link()}>
      <Icon name={icons.link}/>"Copy link"
    </button>
    <button class="primary" disabled={drafting.work is none} on.click={controls.play_draft()}>
      <Icon name={icons.play}/>"Play"
    </button>
    if @offered is some(offer) and not offer.is_copied {
      <label class="uncopied">
        "This browser wouldn't copy it, so here's the link to select."
        <input
          id="uncopied"
          readonly
          value={offer.address}
          on.mount={element.on_focus(_ => element.select())}
        />
      </label>
    }
  </div>
}
