// The dialog that lists the pieces.
import icons { Icon }
import widgets/dialog
import ./address
import ./controls
import ./drafting
import ./encore
import ./play
import ./program
import ./repertoire
import ./scores { Stars }
import ./shelf
import ./stars { StarRow }
import ./voice { Voice }

pub view Playbill(on.close) {
  live earned = program.pieces.sum(piece => play.stars_of(piece))
  live next_encore = repertoire.next_encore(play.saved.value)

  // A link to the address that's open changes nothing, so it wouldn't leave a draft by itself.
  fn leave() {
    drafting.close()
    on.close()
  }

  <dialog.Dialog class="playbill" aria-label="Program" on.close={on.close()}>
    <header>
      <h2>"Program"</h2>
      <p class="total">"{@earned} of {3 * program.pieces.size} stars"</p>
      <button
        class="primary"
        on.click={
          on.close()
          controls.compose()
        }
      >
        "Compose"
      </button>
      <button autofocus on.click={on.close()}>"Close"</button>
    </header>
    for act in program.acts {
      <h3>{act.title}</h3>
      <div class="pieces">
        for piece in act.pieces {
          <Card to={address.of_piece(piece.id)} is_open={is_on_stage(piece.id)} on.choose={leave()}>
            <Face
              voices={piece.puzzle.stack.voices}
              title={piece.title}
              stars={play.stars_of(piece)}
            />
          </Card>
        }
      </div>
    }
    <Card class="encore" to={address.of_piece(encore.id_of(@next_encore))} on.choose={leave()}>
      <b>"Encore {@next_encore}"</b>
      <span>"A new puzzle, for as long as you want another"</span>
    </Card>
    <YourPieces on.choose={leave()}/>
  </dialog.Dialog>
}

view YourPieces(on.choose) {
  <h3>"Your pieces"</h3>

  if shelf.entries.is_empty() {
    <p class="none">"Compose a piece, or win one from a friend's link, and it's kept here."</p>
  }

  if shelf.has_failed {
    <p class="none" role="alert">
      "This browser wouldn't save your latest piece, so keep its link."
    </p>
  }

  // This takes the focus when a piece is removed.
  <ul class="yours" tabindex="-1" aria-label="Your pieces">
    for entry in shelf.entries {
      title = entry.composition.shown_title()
      <li>
        <Card
          to={address.of_composition(entry.composition)}
          is_open={is_on_stage(entry.id)}
          on.choose={on.choose()}
        >
          <Face
            voices={entry.composition.design.stack().voices}
            title={title}
            stars={play.saved.value.stars(entry.id, entry.par)}
          />
        </Card>
        <button class="ghost icon" aria-label="Remove {title}" on.click={shelf.remove(entry.id)}>
          <Icon name={icons.x}/>
        </button>
      </li>
    }
  </ul>
}

fn is_on_stage(id: Str) -> Bool { play.is_on_stage and id == play.piece.id }

// A link to a piece. With a key held, a click is the browser's to act on, as by opening the link in
// another tab, so that doesn't count as choosing it.
view Card(to: Href, is_open: Bool = false, children: view(), on.choose, ...a) {
  <a
    href={to}
    aria-current={if is_open { "page" }}
    on.click={if not (event.ctrl or event.meta or event.shift or event.alt) { on.choose() }}
    ...
  >
    children()
  </a>
}

view Face(voices: [Voice], title: Str, stars: Stars) {
  <svg viewBox="0 0 72 12" aria-hidden="true">
    for i, voice in voices key i {
      <path d="M {12 * i} 12 l 3.5 -12 h 3 l 3.5 12 Z" fill={voice.color}/>
    }
  </svg>
  <b>{title}</b>
  <StarRow stars={stars}/>
}
