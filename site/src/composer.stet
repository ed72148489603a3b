// The screen on which a piece is composed, which takes the place of the piece on stage.
import browser
import icons { Icon }
import ./address
import ./composition { Composition, Title, edited }
import ./controls
import ./drafting
import ./editors { Boards, Metronomes, RequestGrid, StartFinder }
import ./sketch { Sketch }
import ./toolbar { TempoButtons }

pub view Composer(draft: Composition) {
  <title>"Compose · Nudge the Metronomes"</title>
  <main>
    <div class="billing">
      <h2 tabindex="-1" autofocus>"Compose"</h2>
      <TempoButtons/>
      <button
        on.click={
          drafting.close()
          Window.focus("program")
        }
      >
        "Close"
      </button>
    </div>
    <div class="spotlight"><Sketch design={draft.design}/></div>
    <div class="form">
      <TitleField title={draft.title}/>
      <div class="boards"><Boards design={draft.design}/></div>
      <div class="desk">
        <Metronomes design={draft.design}/>
        <RequestGrid design={draft.design}/>
        <StartFinder/>
      </div>
    </div>
    <Judgment/>
  </main>
}

// While an input method is at work, the field has all its spelling, and the draft has what fits.
data Spelling { title_before: Title, shown: Text }

view TitleField(title: Title) {
  var field: HTMLInputElement? = none
  var spelling: Spelling? = none

  fn take_edit(is_spelling: Bool) {
    input = @field else return
    title_before = @spelling?.title_before else drafting.draft?.title else return
    shown = input.value
    caret = caret_in_bytes(input)
    kept = edited(title_before, shown[..caret], shown[caret..])
    drafting.set_title(kept.title)
    @spelling = if is_spelling { Spelling { title_before, shown } } else { none }

    // Setting a field's text ends any spelling, and sends the caret to the end.
    if not is_spelling and kept.title != shown {
      input.value = kept.title
      set_caret_in_bytes(input, kept.caret)
    }
  }

  <label class="title small-heading">
    "Title"
    <input
      placeholder="Untitled"
      autocomplete="off"
      value={@spelling?.shown else title}
      on.mount={@field = element}
      on.input={take_edit(browser.event_of(event.handle)?.as<InputEvent>()?.is_composing == true)}
      on.compositionend={take_edit(false)}
    />
  </label>
}

// The browser places a caret by UTF-16 units, and Stet by bytes of UTF-8. So these two cut the text
// at the caret by one count, and measure it by the other. `String.slice` is the browser's.
fn caret_in_bytes(input: HTMLInputElement) -> Size {
  units = input.selection_end else panic("a text field has one")
  String.slice(input.value, 0, units).size
}

fn set_caret_in_bytes(input: HTMLInputElement, bytes: Size) {
  units = input.value.first_bytes(bytes).utf16_size()
  input.set_selection_range(units, units)
}

// A link that was asked for. It keeps the draft that it's for, so it isn't shown after an edit.
data Offer { composition: Composition, link: Text, is_copied: Bool }

view Judgment() {
  var latest: Offer? = none
  live offered = if @latest?.composition == drafting.draft { @latest } else { none }

  action copy_link() {
    restart if running

    composition = drafting.work?.composition() else return
    link = address.to_share(composition)
    @latest = none
    is_copied = await Clipboard.write(link)
    @latest = Offer { composition, link, is_copied }

    // The field can't take the focus as it appears, since taking back an edit shows it again.
    if not is_copied { Window.focus("uncopied") }
  }

  <div class="judgment">
    <p
      role="status"
      class="verdict"
      class.playable={drafting.work is not none}
      class.stuck={drafting.verdict is not none and drafting.work is none}
    >
      {drafting.verdict?.words() else "Thinking…"}
    </p>
    <p role="status" class="copied">
      if @offered?.is_copied == true { "Link copied." }
    </p>
    <button disabled={drafting.work is none} on.click={copy_link()}>
      <Icon name={icons.link}/>"Copy link"
    </button>
    <button class="primary" disabled={drafting.work is none} on.click={controls.play_draft()}>
      <Icon name={icons.play}/>"Play"
    </button>
    if @offered is some(offer) and not offer.is_copied {
      <label class="uncopied">
        "This browser wouldn't copy it, so here's the link to select."
        <input
          id="uncopied"
          readonly
          value={offer.link}
          on.mount={element.on_focus(_ => element.select())}
        />
      </label>
    }
  </div>
}
