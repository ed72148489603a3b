// The line under the stage, which says how things stand.
import icons { Icon }
import ./address
import ./advice
import ./commentary
import ./play
import ./scores { stars_for }
import ./stars { StarRow }

live message = if play.is_won {
  commentary.applause(play.game)
} else if advice.outlook == :dead_end {
  commentary.dead_end(play.game)
} else if advice.is_hint_wanted {
  hint_text()
} else {
  commentary.near_miss(play.game)
    else commentary.latest_shove(play.game)
    else "Choose a beat on the dial. Then shove a board, by an arrow at either end."
}

fn hint_text() -> Text {
  :route(route) = advice.outlook else return "Thinking…"
  next = route.first() else return ""
  ending = if route.size == 1 {
    "to finish"
  } else {
    "and it takes {route.size - 1} more after that"
  }

  "Shove {commentary.instruction(next)}, {ending}."
}

pub view Prompter() {
  <div class="prompter" class.won={play.is_won}>
    if play.is_won {
      <span class="award">
        <StarRow stars={stars_for(play.game.route.size, play.game.puzzle.par)}/>
      </span>
    }
    <p role="status" class.stuck={advice.outlook == :dead_end} class.hint={advice.hint is not none}>
      {@message}
    </p>
    if play.is_won {
      <a class="button primary" href={address.of_piece(play.next_id)}>
        "Next piece"<Icon name={icons.arrow_right}/>
      </a>
    }
  </div>
}
